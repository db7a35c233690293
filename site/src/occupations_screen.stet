// The list of occupations.
import icons { Icon }
import text_search
import ../../src/account
import ../../src/occupations { ListedOccupation }
import ../../src/qualifications
import ./layout { Shell }
import ./occupation_forms { NewOccupation }
import ./parts { EntryLinks }
import ../../src/example

view OccupationsScreen(edit search: Text = "") at "/occupations" in Shell {
  live me = await Server.account.me()
  live listed = await Server.occupations.list()
  live may_edit = @me.allowed.has(:edit_catalogue)
  live shown =
    @listed.filter(it => text_search.contains("{it.details.name} {it.details.sector}", @search))
  var is_adding = false

  <title>"Occupations"</title>
  <header>
    <hgroup>
      <h1>"Occupations"</h1>
      <p>"The jobs that a client can aim for, and what each requires."</p>
    </hgroup>
    if @may_edit {
      <button class="primary" on.click={@is_adding = true}>
        <Icon name={icons.plus}/>"Add an occupation"
      </button>
    }
  </header>
  if @listed.is_empty() {
    if @may_edit {
      <GettingStarted/>
    } else {
      <p class="empty">"Your researcher hasn't listed any occupations yet."</p>
    }
  } else {
    <input
      type="search"
      class="short-form"
      aria-label="Search"
      placeholder="Search"
      value={edit @search}
    />
    if @shown.is_empty() { <p class="empty">"No occupation matches that."</p> }
    <div class="cards tiles">
      for occupation in @shown { <OccupationCard occupation={occupation}/> }
    </div>
  }
  if @is_adding { <NewOccupation on.close={@is_adding = false}/> }
}

view GettingStarted() {
  live choices = Server.qualifications.choices()

  <div class="empty">
    <Icon name={icons.briefcase}/>
    <h2>"No occupations yet"</h2>
    <p>
      "List the "
      <a href="/qualifications">"qualifications"</a>
      " first, and then the occupations that require them."
    </p>
    if @choices is some(choices)
        and choices.qualifications.is_empty()
        and choices.credentials.is_empty() {
      <button on.click={await Server.example.load()}>"Load an example catalogue"</button>
      <small>"It's invented, and only for trying the app."</small>
    }
  </div>
}

view OccupationCard(occupation: ListedOccupation) {
  <article class="card stack">
    <div class="titled">
      <h2><a href="/occupations/{occupation.id}">{occupation.details.name}</a></h2>
      <small>{occupation.details.sector}</small>
    </div>
    <EntryLinks entries={occupation.requirements} empty="It needs no qualifications."/>
  </article>
}
