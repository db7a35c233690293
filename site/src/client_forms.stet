// The dialogs in which a coach adds, edits or hands over a client. A charity's computers are often
// shared, so what's typed here isn't stored on the device.
import editing { Draft }
import router
import widgets/toasts
import ../../src/client { Profile }
import ../../src/clients
import ../../src/handover
import ./forms { Field, FormButtons, FormDialog, NotesField }
import ./wording { currency }

pub view NewClient(on.close) {
  var draft = Draft<Profile>.blank()

  <FormDialog title="New client" on.close={on.close()}>
    <form
      data-never-store=""
      autocomplete="off"
      edits={edit @draft}
      key="new"
      on.submit={
        id = await Server.clients.add(form)
        router.push("/clients/{id}")
      }
    >
      <ProfileFields draft={edit @draft}/>
      <FormButtons save="Add" on.cancel={on.close()}/>
    </form>
  </FormDialog>
}

pub view ProfileEditor(id: Str, profile: Profile, on.close) {
  var draft = Draft.of(profile)

  <FormDialog title="Edit a client" on.close={on.close()}>
    <form
      data-never-store=""
      autocomplete="off"
      edits={edit @draft}
      key={id}
      on.submit={
        await Server.clients.update(id, form)
        on.close()
      }
    >
      <ProfileFields draft={edit @draft}/>
      <FormButtons on.cancel={on.close()}/>
    </form>
  </FormDialog>
}

view ProfileFields(edit draft: Draft<Profile>) {
  <Field label="Name" value={edit @draft.name} required autofocus/>
  <Field label="Previous work" value={edit @draft.background}/>
  <Field label="Phone or email" value={edit @draft.contact}/>
  <div class="columns">
    <Field
      label="Budget for fees ({currency})"
      inputmode="decimal"
      value={edit @draft.budget}
      required
    />
    <Field
      label="Spent so far ({currency})"
      inputmode="decimal"
      value={edit @draft.spent}
      required
    />
  </div>
  <Field label="Free from, if not now" type="date" value={edit @draft.free_from}/>
  <label>
    <input type="checkbox" checked={edit @draft.takes_one_at_a_time}/> "Takes one course at a time"
  </label>
  <NotesField value={edit @draft.notes}/>
}

pub view HandOver(id: Str, name: Str, on.close) {
  live colleagues = Server.handover.colleagues()

  <FormDialog title="Hand over {name}" on.close={on.close()}>
    <form
      data-never-store=""
      on.submit={
        await Server.handover.hand_over(id, form)
        toasts.show("{name} has been handed over.", kind: :success)
        router.replace("/clients")
      }
    >
      <p>
        "Their new coach will see everything here, including your notes. You will no longer see any of it."
      </p>
      <div>
        <label>
          "New coach"
          <select name="coach_id" required>
            <option value="">"Choose someone"</option>
            for colleague in @colleagues else [] {
              <option value={colleague.id}>"{colleague.name} ({colleague.email})"</option>
            }
          </select>
        </label>
      </div>
      <FormButtons save="Hand over" on.cancel={on.close()}/>
    </form>
  </FormDialog>
}
