// One qualification: its course, its dates, and how it relates to the rest of the catalogue.
import calls
import locale
import router
import widgets/dialog
import ../../src/account
import ../../src/catalogue { Qualification }
import ../../src/qualifications
import ./layout { Shell }
import ./parts { BackLink, Figure, KindBadge, EntryLinks }
import ./wording

view QualificationScreen(id: Text) at "/qualifications/{id}" in Shell {
  live me = await Server.account.me()
  live page = await Server.qualifications.one(id)
  live details = @page.details
  live next_start = @page.upcoming.first().map(session => locale.date(session.start))

  <title>{@details.name}</title>
  <header>
    <hgroup>
      <BackLink to="/qualifications" label="All qualifications"/>
      <h1>{@details.name}</h1>
      <p>
        <KindBadge kind={@details.kind}/>
        " " <span class="badge">{@details.pace.label}</span>
        " {@details.provider}"
      </p>
    </hgroup>
    if @me.allowed.has(:edit_catalogue) { <Buttons id={id} details={@details}/> }
  </header>
  <dl class="stats">
    <Figure label="Fee" value={wording.money(@details.fee)}/>
    <Figure label="Length" value={wording.length(@details.length)}/>
    <Figure label="Next start" value={@next_start else "None listed"}/>
  </dl>
  if not @details.notes.is_blank() { <p class="notes">{@details.notes}</p> }
  <div class="cards">
    <section class="card stack" id="dates">
      <h2>"Dates"</h2>
      if @page.upcoming.is_empty() { <p class="muted">"No start dates are coming up."</p> }
      <ul class="list">
        for session in @page.upcoming key "{session.start}" { <li>{wording.dates(session)}</li> }
      </ul>
    </section>
    <section class="card stack" id="equivalents">
      <h2>"Accepted equivalents"</h2>
      if @page.equivalents.is_empty() {
        <p class="muted">"Nothing is accepted in its place."</p>
      }
      <ul class="list">
        for entry in @page.equivalents { <li>{entry.name}</li> }
      </ul>
      <h2>"Accepted for"</h2>
      <EntryLinks entries={@page.accepted_for} empty="No other qualification accepts it."/>
    </section>
    <section class="card stack" id="related">
      <h2>"Prerequisites"</h2>
      <EntryLinks entries={@page.prerequisites} empty="Anyone can start it."/>
      <h2>"Leads to"</h2>
      <EntryLinks entries={@page.leads_to} empty="No other course needs it."/>
    </section>
    <section class="card stack" id="occupations">
      <h2>"Required for"</h2>
      <EntryLinks
        section="occupations"
        entries={@page.occupations}
        empty="No occupation asks for it directly."
      />
    </section>
  </div>
}

view Buttons(id: Str, details: Qualification) {
  live decision = calls.deciding_on(details)

  <button
    class="ghost"
    on.click={
      if await dialog.confirm("Remove {details.name}?", accept: "Remove it", is_destructive: true) {
        await Server.qualifications.remove(id, @decision.seen)
        router.replace("/qualifications")
      }
    }
  >
    "Remove"
  </button>
  <a class="button primary" href="/qualifications/{id}/edit">"Edit"</a>
}
