// What the researcher lists. Everyone who is signed in may read all of these fields, and a
// researcher may set them all, so the rows go to the page and back just as they are saved.
import json { Json }
import time
import unicode

// A form shows the message that follows each `where`.
pub type Name = Text
  where not it.is_blank() and it.char_count() <= 100, "Enter a name of up to 100 characters."

pub type Label = Text where it.char_count() <= 100, "Keep this to 100 characters."
pub type Notes = Text where it.char_count() <= 4_000, "Keep this to 4,000 characters."

pub type Money = Decimal(2)
pub type Amount = Money where 0 <= it <= 1_000_000, "Enter an amount from 0 to 1,000,000."

// The range catches a mistyped year, such as 0027.
pub type Day = time.Date where 2000 <= it.year <= 2099, "Enter a date from 2000 to 2099."

// A qualification from abroad. `origin` is the country or the body that awards it.
pub data Credential { name: Name, origin: Name }

pub Credential is Json

pub fn Credential.label(self) -> Text { "{unicode.trim(@name)} ({unicode.trim(@origin)})" }

pub table Kind | label: Str {
  language     | "Language"
  training     | "Training"
  safety       | "Safety"
  exam         | "Exam or licence"
}

pub table Pace | label: Str {
  part_time    | "Part-time"
  full_time    | "Full-time"
}

pub type Count = Int where 1 <= it <= 999, "Enter a whole number from 1 to 999."
pub type Unit = days | weeks

// A course's length on the calendar, which counts its first day, its last day and any weekends.
pub data Length { count: Count, unit: Unit = :weeks }

pub fn Length.in_days(self) -> Int {
  match @unit {
    :days => @count
    :weeks => @count * 7
  }
}

// A local qualification, and the course that leads to it.
pub data Qualification {
  name: Name,
  kind: Kind = :training,
  provider: Label = "",
  fee: Amount,
  length: Length,
  pace: Pace = :part_time,
  start_dates: List<Day> = [],
  prerequisites: List<Text> = [],  // the ids of other qualifications
  equivalents: List<Text> = [],    // the ids of credentials or qualifications, and one is enough
  notes: Notes = "",
}

pub Qualification is Json

// One run of a course. `end` is its last day.
pub data Session { start: time.Date, end: time.Date } where start <= end

pub fn Session.overlaps(self, other: Session) -> Bool {
  @start <= other.end and other.start <= @end
}

pub spec fn Session.lasts(self, length: Length) -> Bool {
  @end.day_number() - @start.day_number() + 1
    == length.count * (if length.unit is :weeks { 7 } else { 1 })
}

// What a place on a course costs, and how long it lasts.
pub data Terms { fee: Amount, length: Length }

pub fn Qualification.terms(self) -> Terms { Terms { fee: @fee, length: @length } }

pub fn Terms.session(self, start: Day) -> Session {
  claim result.start == start and result.lasts(@length)

  end = start.plus_days(@length.in_days() - 1) else panic("a Day is long before the year 9999")
  Session { start, end }
}

pub fn Qualification.session(self, start: Day) -> Session {
  claim result.start == start and result.lasts(@length)

  @terms().session(start)
}

// The sessions that start on `first` or later.
pub fn Qualification.sessions_from(self, first: time.Date) -> List<Session> {
  @start_dates.filter(start => first <= start).map(start => @session(start))
}

pub data Occupation {
  name: Name,
  sector: Label = "",
  requirements: List<Text> = [],  // the ids of qualifications, all of which are needed
  notes: Notes = "",
}

pub Occupation is Json

// A reference to something in the catalogue, with the name to show for it.
pub data Entry { key id: Text, name: Text }

pub fn is_same_name(first: Str, second: Str) -> Bool {
  unicode.name_key(first) == unicode.name_key(second)
}
