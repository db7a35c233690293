// The dialogs in which a researcher adds an occupation or edits one.
import editing { Draft }
import router
import ../../src/catalogue { Occupation }
import ../../src/occupations { ListedOccupation }
import ../../src/qualifications
import ./forms { EntryPicker, Field, FormButtons, FormDialog, NotesField }

pub view NewOccupation(on.close) {
  var draft = Draft<Occupation>.blank()

  <FormDialog title="New occupation" on.close={on.close()}>
    <form
      edits={edit @draft}
      key="new"
      on.submit={
        id = await Server.occupations.add(form)
        router.push("/occupations/{id}")
      }
    >
      <OccupationFields draft={edit @draft}/>
      <FormButtons save="Add" on.cancel={on.close()}/>
    </form>
  </FormDialog>
}

pub view OccupationEditor(occupation: ListedOccupation, on.close) {
  var draft = Draft.of(occupation.details)

  <FormDialog title="Edit an occupation" on.close={on.close()}>
    <form
      edits={edit @draft}
      key={occupation.id}
      on.submit={
        await Server.occupations.update(occupation.id, form)
        on.close()
      }
    >
      <OccupationFields draft={edit @draft}/>
      <FormButtons on.cancel={on.close()}/>
    </form>
  </FormDialog>
}

view OccupationFields(edit draft: Draft<Occupation>) {
  live choices = Server.qualifications.choices()

  <Field label="Name" value={edit @draft.name} required autofocus/>
  <Field label="Sector" value={edit @draft.sector}/>
  if @choices is some(choices) {
    <EntryPicker label="Requires" entries={choices.qualifications} ids={edit @draft.requirements}>
      "List just what an employer asks for. Routes add the prerequisites."
    </EntryPicker>
  }
  <NotesField value={edit @draft.notes}/>
}
