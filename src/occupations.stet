// The occupations, and the qualifications that each requires.
import calls { Edit, Seen }
import server/backend { Now, ServerZone, Tx, User }
import ./access
import ./calendar
import ./catalogue { Entry, Occupation, is_same_name }
import ./itinerary { Itinerary }
import ./lookup
import ./planner { Learner }
import ./state { State }

pub data ListedOccupation { key id: Text, details: Occupation, requirements: List<Entry> }

fn listed(db: State, id: Str) -> ListedOccupation {
  details = find(db, id)
  requirements = details.requirements.filter_map(it => lookup.qualification(db, it))
  ListedOccupation { id, details, requirements }
}

export query list(_user: User, db: State) -> List<ListedOccupation> {
  lookup.occupations_where(db, _ => true).map(entry => listed(db, entry.id))
}

export query one(_user: User, db: State, id: Text) -> ListedOccupation { listed(db, id) }

// The route for someone who holds nothing, which shows a researcher whether the dates join up.
export query from_scratch(
  _user: User,
  db: State,
  now: Now,
  zone: ServerZone,
  id: Text,
) -> Itinerary {
  spec day = calendar.today(now, zone)
  claim if succeeds {
    db.occupations.row(id) is some(aim)
      and result.shows(
        planner.plan(lookup.courses(db), aim.requirements, Learner { free_from: day }),
        day,
      )
  }

  today = calendar.today(now, zone)
  learner = Learner { free_from: today }
  Itinerary(planner.plan(lookup.courses(db), find(db, id).requirements, learner), learner, today)
}

// allow(mass-assignment): A researcher sets every field.
export mutation add(edit db: State, edit tx: Tx, details: Occupation) -> Text {
  access.permit(tx.role, :edit_catalogue)
  id = tx.new_id()
  save(edit db, id, tidied(details))
  id
}

// allow(mass-assignment): A researcher sets every field.
export mutation update(
  edit db: State,
  edit tx: Tx,
  id: Text,
  change: Edit<Occupation>,
) -> Occupation {
  access.permit(tx.role, :edit_catalogue)
  details = tidied(change.over(find(db, id)))
  save(edit db, id, details)
  details
}

// This doesn't ask whether a client is aiming for it, since a refusal would tell the researcher so.
// allow(mass-assignment): `seen` is only compared.
export mutation remove(edit db: State, edit tx: Tx, id: Text, seen: Seen<Occupation>) {
  access.permit(tx.role, :edit_catalogue)
  seen.check_unchanged(find(db, id))
  db.occupations.remove(id)
}

pub fn find(db: State, id: Str) -> Occupation {
  db.occupations.get(id) else fail calls.not_found("That occupation isn't in the catalogue.")
}

fn tidied(details: Occupation) -> Occupation {
  Occupation { ..details, requirements: Set.of(details.requirements).into_list() }
}

fn save(edit db: State, id: Str, details: Occupation) {
  namesakes = lookup.occupations_where(db, other => is_same_name(other.name, details.name))
  if namesakes.any(other => other.id != id) {
    fail calls.invalid("There's already an occupation with that name.", field: "name")
  }

  if not db.has_qualifications(details.requirements) {
    fail calls.invalid("A qualification that you chose has just been removed from the catalogue.")
  }

  db.occupations.put(id, details)
}
