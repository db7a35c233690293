// The local qualifications, and the courses that lead to them.
import calls { Edit, Seen }
import fields
import time { Date }
import server/backend { Now, ServerZone, Tx, User }
import ./access
import ./calendar
import ./catalogue { Entry, Kind, Length, Money, Qualification, Session, is_same_name }
import ./lookup
import ./state { State }

pub data ListedQualification {
  key id: Text,
  name: Text,
  kind: Kind,
  provider: Text,
  fee: Money,
  length: Length,
  next_start: Date?,
  equivalent_count: Int,
}

pub ListedQualification is fields.Fields

export query list(_user: User, db: State, now: Now, zone: ServerZone) -> List<ListedQualification> {
  today = calendar.today(now, zone)
  db.qualifications.all().to_list().map(((id, details)) => ListedQualification {
    id,
    name: details.name,
    kind: details.kind,
    provider: details.provider,
    fee: details.fee,
    length: details.length,
    next_start: details.sessions_from(today).first()?.start,
    equivalent_count: details.equivalents.size,
  })
}

// What a form can pick from, in the order of their names.
pub data Choices { qualifications: List<Entry>, credentials: List<Entry> }

export query choices(_user: User, db: State) -> Choices {
  Choices {
    qualifications: lookup.qualifications_where(db, _ => true),
    credentials: lookup.credentials(db),
  }
}

pub data QualificationPage {
  details: Qualification,
  upcoming: List<Session>,
  prerequisites: List<Entry>,
  equivalents: List<Entry>,
  accepted_for: List<Entry>,
  leads_to: List<Entry>,
  occupations: List<Entry>,
}

export query one(
  _user: User,
  db: State,
  now: Now,
  zone: ServerZone,
  id: Text,
) -> QualificationPage {
  details = find(db, id)
  QualificationPage {
    upcoming: details.sessions_from(calendar.today(now, zone)),
    prerequisites: details.prerequisites.filter_map(it => lookup.qualification(db, it)),
    equivalents: details.equivalents.filter_map(it => lookup.qualification_or_credential(db, it)),
    accepted_for: lookup.qualifications_accepting(db, id),
    leads_to: lookup.qualifications_needing(db, id),
    occupations: lookup.occupations_needing(db, id),
    details,
  }
}

// allow(mass-assignment): A researcher sets every field.
export mutation add(edit db: State, edit tx: Tx, details: Qualification) -> Text {
  access.permit(tx.role, :edit_catalogue)
  id = tx.new_id()
  save(edit db, id, tidied(details))
  id
}

// allow(mass-assignment): A researcher sets every field.
export mutation update(
  edit db: State,
  edit tx: Tx,
  id: Text,
  change: Edit<Qualification>,
) -> Qualification {
  access.permit(tx.role, :edit_catalogue)
  details = tidied(change.over(find(db, id)))
  save(edit db, id, details)
  details
}

// This doesn't ask whether a client holds it, since a refusal would tell the researcher so.
// allow(mass-assignment): `seen` is only compared.
export mutation remove(edit db: State, edit tx: Tx, id: Text, seen: Seen<Qualification>) {
  access.permit(tx.role, :edit_catalogue)
  seen.check_unchanged(find(db, id))
  users = lookup.qualifications_needing(db, id) + lookup.occupations_needing(db, id)
  if not users.is_empty() {
    fail calls.invalid("It can't be removed while it's needed for {lookup.names(users)}.")
  }

  accepting = lookup.qualifications_accepting(db, id)
  if not accepting.is_empty() {
    fail calls.invalid("It can't be removed while it's accepted for {lookup.names(accepting)}.")
  }

  db.qualifications.remove(id)
}

pub fn find(db: State, id: Str) -> Qualification {
  db.qualifications.get(id) else fail calls.not_found("That qualification isn't in the catalogue.")
}

fn tidied(details: Qualification) -> Qualification {
  Qualification {
    ..details,
    start_dates: Set.of(details.start_dates).into_list().sorted(),
    prerequisites: Set.of(details.prerequisites).into_list(),
    equivalents: Set.of(details.equivalents).into_list(),
  }
}

fn save(edit db: State, id: Str, details: Qualification) {
  namesakes = lookup.qualifications_where(db, other => is_same_name(other.name, details.name))
  if namesakes.any(other => other.id != id) {
    fail calls.invalid("There's already a qualification with that name.", field: "name")
  }

  if details.equivalents.has(id) {
    fail calls.invalid("A qualification can't be an equivalent of itself.")
  }

  if not db.has_all_named_by(details) {
    fail calls.invalid(
      "A prerequisite or an equivalent that you chose has just been removed from the catalogue."
    )
  }

  db.qualifications.put(id, details)

  // Failing undoes the line above.
  if db.syllabus() is none {
    fail calls.invalid(
      "Those prerequisites go round in a circle, so nobody could ever start {details.name}."
    )
  }
}
