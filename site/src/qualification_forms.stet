// The screens on which a researcher adds a qualification or edits one.
import editing { Draft }
import icons { Icon }
import router
import ../../src/catalogue { Day, Entry, Kind, Pace, Qualification, Unit }
import ../../src/qualifications { Choices }
import ./credentials_screen { NewCredential }
import ./forms { EntryPicker, Field, FormButtons, NotesField }
import ./layout { Shell }
import ./wording { currency }

view NewQualification() at "/qualifications/new" in Shell {
  live choices = await Server.qualifications.choices()
  var draft = Draft<Qualification>.blank()
  var is_adding_credential = false

  <title>"New qualification"</title>
  <form
    class="long-form"
    edits={edit @draft}
    key="new"
    on.submit={
      id = await Server.qualifications.add(form)
      router.replace("/qualifications/{id}")
    }
  >
    <h1>"New qualification"</h1>
    <CourseFields draft={edit @draft}/>
    <StartDates dates={edit @draft.start_dates}/>
    <EntryFields
      draft={edit @draft}
      choices={@choices}
      on.new_credential={@is_adding_credential = true}
    />
    <FormButtons on.cancel={router.return_to("/qualifications")}/>
  </form>
  if @is_adding_credential {
    <NewCredential
      on.add={@draft.equivalents.push(Draft.of(value))}
      on.close={@is_adding_credential = false}
    />
  }
}

view EditQualification(id: Text) at "/qualifications/{id}/edit" in Shell {
  live page = await Server.qualifications.one(id)
  live choices = await Server.qualifications.choices()
  live others = Choices {
    ..@choices,
    qualifications: @choices.qualifications.filter(it => it.id != id),
  }

  var draft = Draft.of(@page.details)
  var is_adding_credential = false

  <title>"Edit {@page.details.name}"</title>
  <form
    class="long-form"
    edits={edit @draft}
    key={id}
    on.submit={
      await Server.qualifications.update(id, form)
      router.return_to("/qualifications/{id}")
    }
  >
    <h1>"Edit {@page.details.name}"</h1>
    <CourseFields draft={edit @draft}/>
    <StartDates
      dates={edit @draft.start_dates}
      past_count={@page.details.start_dates.size - @page.upcoming.size}
    />
    <EntryFields
      draft={edit @draft}
      choices={@others}
      on.new_credential={@is_adding_credential = true}
    />
    <FormButtons on.cancel={router.return_to("/qualifications/{id}")}/>
  </form>
  if @is_adding_credential {
    <NewCredential
      on.add={@draft.equivalents.push(Draft.of(value))}
      on.close={@is_adding_credential = false}
    />
  }
}

view CourseFields(edit draft: Draft<Qualification>) {
  <Field label="Name" value={edit @draft.name} required autofocus/>
  <div class="columns">
    <Field label="Provider" value={edit @draft.provider}/>
    <label>
      "Kind"
      <select value={edit @draft.kind}>
        for kind in Kind.all { <option value={kind.name}>{kind.label}</option> }
      </select>
    </label>
    <label>
      "Full-time or part-time"
      <select value={edit @draft.pace}>
        for pace in Pace.all { <option value={pace.name}>{pace.label}</option> }
      </select>
    </label>
  </div>
  <div class="columns">
    <Field label="Fee ({currency})" inputmode="decimal" value={edit @draft.fee} required/>
    <Field label="Course length" inputmode="numeric" value={edit @draft.length.count} required/>
    <label>
      "Counted in"
      <select value={edit @draft.length.unit}>
        for unit in Unit.all { <option value={unit.name}>"calendar {unit.name}"</option> }
      </select>
    </label>
  </div>
}

// The saved dates are in order, so those that have passed come first, and are folded away.
view StartDates(edit dates: Draft<List<Day>>, past_count: Int = 0) {
  var shows_past = false

  <fieldset>
    <legend>"Start dates"</legend>
    <div class="start-dates">
      for i, _ in @dates if @shows_past or i >= past_count key i {
        <div>
          <span class="input">
            <input type="date" aria-label="Start date {i + 1}" value={edit @dates[i]} required/>
            <button
              type="button"
              class="ghost icon small"
              aria-label="Remove start date {i + 1}"
              on.click={_ = @dates.remove(i)}
            >
              <Icon name={icons.x}/>
            </button>
          </span>
        </div>
      }
      <button type="button" on.click={_ = @dates.add()}>
        <Icon name={icons.plus}/>"Add a date"
      </button>
      if past_count > 0 and not @shows_past {
        <button type="button" class="ghost" on.click={@shows_past = true}>
          "Show {past_count.with_noun("past date", "past dates")}"
        </button>
      }
    </div>
  </fieldset>
}

view EntryFields(edit draft: Draft<Qualification>, choices: Choices, on.new_credential) {
  <EntryPicker
    label="Prerequisites"
    entries={choices.qualifications}
    ids={edit @draft.prerequisites}
  >
    "All of these have to be held or finished before the course starts."
  </EntryPicker>
  <EntryPicker
    label="Accepted equivalents"
    entries={choices.credentials + choices.qualifications}
    ids={edit @draft.equivalents}
  >
    "Someone who holds any one of these, foreign or local, skips the course. "
    <button type="button" class="link" on.click={on.new_credential()}>
      "List a new credential"
    </button>
  </EntryPicker>
  <NotesField value={edit @draft.notes}/>
}
