// An invented catalogue, for trying the app before the real one has been entered.
import calls
import time { Date }
import server/backend { ServerZone, Tx }
import ./access
import ./calendar
import ./catalogue { Amount, Credential, Kind, Length, Occupation, Qualification }
import ./state { State }

// An entry refers to others by their cases' names, with spaces between them.
table Paper          | title: Str                         | origin: Str {
  ielts              | "IELTS, band 6.5 or above"         | "International"
  preliminary        | "Cambridge B1 Preliminary"         | "International"
  electrical_syria   | "Diploma in Electrical Technology" | "Syria"
  electrical_ukraine | "Electrician, Grade 4"             | "Ukraine"
  nursing_eritrea    | "Diploma in Nursing"               | "Eritrea"
  nursing_iran       | "BSc in Nursing"                   | "Iran"
  teaching           | "Teacher Training Diploma"         | "Afghanistan"
  accounting         | "Bachelor of Accounting"           | "Sudan"
  red_crescent       | "First Aid Certificate"            | "Red Crescent"
}

// A course first starts in week `first`, counting from this one, and then every `gap` weeks.
table Course   | title: Str                 | kind: Kind | fee: Amount | days: Int | first: Int | gap: Int {
  english_b1   | "English B1"               | :language  | 240         | 56        | 1          | 6
  english_b2   | "English B2"               | :language  | 320         | 70        | 2          | 8
  installation | "Electrical Installation"  | :training  | 1450        | 140       | 4          | 13
  wiring       | "Wiring Regulations"       | :training  | 395         | 21        | 3          | 7
  inspection   | "Electrician's Assessment" | :exam      | 560         | 5         | 6          | 9
  site_safety  | "Site Safety Card"         | :safety    | 58.50       | 5         | 2          | 3
  first_aid    | "First Aid at Work"        | :safety    | 135         | 3         | 3          | 4
  safeguarding | "Safeguarding"             | :safety    | 45          | 2         | 2          | 4
  care         | "Care Certificate"         | :training  | 0           | 84        | 5          | 10
  classroom    | "Supporting Learning"      | :training  | 680         | 112       | 8          | 14
  bookkeeping  | "Bookkeeping"              | :training  | 520         | 84        | 4          | 12
  payroll      | "Payroll Exam"             | :exam      | 90          | 1         | 7          | 8
}

table Course.prerequisites(self) -> Str {
  :english_b1 or :first_aid => ""
  :wiring                   => "english_b1 installation"
  :inspection               => "wiring site_safety"
  :classroom                => "english_b2 safeguarding"
  :payroll                  => "english_b2 bookkeeping"
  else                      => "english_b1"
}

table Course.equivalents(self) -> Str {
  :english_b1   => "ielts preliminary english_b2"
  :english_b2   => "ielts"
  :installation => "electrical_syria electrical_ukraine"
  :first_aid    => "red_crescent nursing_iran"
  :care         => "nursing_eritrea nursing_iran"
  :classroom    => "teaching"
  :bookkeeping  => "accounting"
  else          => ""
}

table provider(kind: Kind) -> Str {
  :language => "Riverside Adult Learning"
  :training => "City College"
  :safety   => "Northgate Training Centre"
  :exam     => "Trades Assessment Board"
}

table Job     | title: Str           | sector: Str       | requirements: Str {
  electrician | "Electrician"        | "Construction"    | "english_b1 installation site_safety inspection"
  labourer    | "Site labourer"      | "Construction"    | "site_safety"
  carer       | "Care worker"        | "Health and care" | "care first_aid safeguarding"
  assistant   | "Teaching assistant" | "Education"       | "english_b2 classroom safeguarding"
  clerk       | "Payroll clerk"      | "Finance"         | "bookkeeping payroll"
}

export mutation load(edit db: State, edit tx: Tx, zone: ServerZone) {
  access.permit(tx.role, :edit_catalogue)
  if db.credentials.size() > 0 or db.qualifications.size() > 0 or db.occupations.size() > 0 {
    fail calls.invalid("The example can only be loaded into an empty catalogue.")
  }

  // A client may still refer to an example that was removed, so each load has its own ids. They're
  // made in the order of the names, which then settles any tie in a list.
  names = Paper.all.map(it => it.name) + Course.all.map(it => it.name) + Job.all.map(it => it.name)
  var ids = Map<Text, Text>()
  for name in names.sorted() { ids[name] = tx.new_id() }

  for paper in Paper.all {
    db.credentials.insert(ids[paper.name], Credential { name: paper.title, origin: paper.origin })
  }

  monday = calendar.today(tx.now, zone).monday()
  for course in Course.all {
    db.qualifications.insert(ids[course.name], course.qualification(monday, ids))
  }

  for job in Job.all {
    requirements = ids_of(job.requirements, ids)
    db.occupations.insert(ids[job.name], Occupation {
      name: job.title,
      sector: job.sector,
      requirements,
    })
  }
}

fn Course.qualification(self, monday: Date, ids: Map<Text, Text>) -> Qualification {
  weeks = List.filled_by(8, run => @first + run * @gap)
  Qualification {
    name: @title,
    kind: @kind,
    provider: provider(@kind),
    fee: @fee,
    length: if @days % 7 == 0 {
      Length { count: @days / 7 }
    } else {
      Length { count: @days, unit: :days }
    },
    pace: if self is :english_b1 | :english_b2 { :part_time } else { :full_time },
    start_dates: weeks.filter_map(week => catalogue.Day.of(try monday.plus_days(week * 7))),
    prerequisites: ids_of(@prerequisites(), ids),
    equivalents: ids_of(@equivalents(), ids),
    notes: "This is an invented example. Don't advise anyone from it.",
  }
}

fn ids_of(names: Str, ids: Map<Text, Text>) -> List<Text> {
  names.words().list().map(name => ids[name])
}
