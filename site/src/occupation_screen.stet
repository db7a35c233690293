// One occupation, and the whole route to it.
import calls
import router
import widgets/dialog
import ../../src/account
import ../../src/occupations { ListedOccupation }
import ./course_list { CourseList }
import ./layout { Shell }
import ./occupation_forms { OccupationEditor }
import ./parts { BackLink, EntryLinks }
import ./timeline { Timeline }

view OccupationScreen(id: Text) at "/occupations/{id}" in Shell {
  live me = await Server.account.me()
  live occupation = await Server.occupations.one(id)
  live route = await Server.occupations.from_scratch(id)
  live details = @occupation.details

  <title>{@details.name}</title>
  <header>
    <hgroup>
      <BackLink to="/occupations" label="All occupations"/>
      <h1>{@details.name}</h1>
      <p>{@details.sector}</p>
    </hgroup>
    if @me.allowed.has(:edit_catalogue) { <Buttons occupation={@occupation}/> }
  </header>
  if not @details.notes.is_blank() { <p class="notes">{@details.notes}</p> }
  <section class="card stack" id="requirements">
    <h2>"Required qualifications"</h2>
    <EntryLinks entries={@occupation.requirements} empty="It needs no qualifications."/>
  </section>
  if not @route.legs.is_empty() {
    <section class="card stack">
      <h2>"The route for someone who starts today with nothing"</h2>
      <Timeline route={@route}/>
      <CourseList route={@route}/>
    </section>
  }
}

view Buttons(occupation: ListedOccupation) {
  live decision = calls.deciding_on(occupation.details)
  var is_editing = false

  action remove() {
    skip if running

    question = "Remove {occupation.details.name}?"
    detail = "Any client who is aiming for it will need a new occupation."
    if await dialog.confirm(question, detail, accept: "Remove it", is_destructive: true) {
      await Server.occupations.remove(occupation.id, @decision.seen)
      router.replace("/occupations")
    }
  }

  <button class="ghost" on.click={remove()}>"Remove"</button>
  <button class="primary" on.click={@is_editing = true}>"Edit"</button>
  if @is_editing {
    <OccupationEditor occupation={occupation} on.close={@is_editing = false}/>
  }
}
