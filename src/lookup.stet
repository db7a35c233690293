// Finds the catalogue's entries by id, or by what they refer to.
import extra/text_order
import ./catalogue { Entry, Occupation, Qualification }
import ./state { State }
import ./syllabus { Course, Syllabus }

pub fn qualification(db: State, id: Str) -> Entry? {
  db.qualifications.get(id).map(details => Entry { id, name: details.name })
}

pub fn credential(db: State, id: Str) -> Entry? {
  db.credentials.get(id).map(details => Entry { id, name: details.label() })
}

// A client can hold either kind, and a qualification can accept either.
pub fn qualification_or_credential(db: State, id: Str) -> Entry? {
  qualification(db, id) else credential(db, id)
}

pub fn credentials(db: State) -> List<Entry> {
  by_name(db.credentials.all().keys().filter_map(id => credential(db, id)))
}

pub fn qualifications_where(db: State, matches: fn(Qualification) -> Bool) -> List<Entry> {
  found = db.qualifications.all().to_list().filter(((_, details)) => matches(details))
  by_name(found.map(((id, details)) => Entry { id, name: details.name }))
}

pub fn qualifications_needing(db: State, id: Str) -> List<Entry> {
  qualifications_where(db, details => details.prerequisites.has(id))
}

pub fn qualifications_accepting(db: State, id: Str) -> List<Entry> {
  qualifications_where(db, details => details.equivalents.has(id))
}

pub fn occupations_where(db: State, matches: fn(Occupation) -> Bool) -> List<Entry> {
  found = db.occupations.all().to_list().filter(((_, details)) => matches(details))
  by_name(found.map(((id, details)) => Entry { id, name: details.name }))
}

pub fn occupations_needing(db: State, id: Str) -> List<Entry> {
  occupations_where(db, details => details.requirements.has(id))
}

pub fn courses(db: State) -> Syllabus {
  claim is_syllabus_of(result, db)

  db.syllabus() else panic("a circle is never saved")
}

// It has each saved qualification, and nothing else.
pub spec fn is_syllabus_of(listed: Syllabus, db: State) -> Bool {
  listed.courses.all(course => db.qualifications.row(course.id) == course.details)
    and every id: Text {
      if db.qualifications.row(id) is some(details) { listed.courses.has(Course { id, details }) }
    }
}

pub fn names(entries: [Entry]) -> Text { entries.map(entry => entry.name).join(", ") }

fn by_name(take entries: List<Entry>) -> List<Entry> {
  text_order.sort_by(edit entries, entry => entry.name)
  entries
}
