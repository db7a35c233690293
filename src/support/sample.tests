// A small catalogue for scenes, which start on Monday 1 March 2027. Wiring and Safety both need
// English, and Exam needs both of them.
import server/scenarios { TestClient }
import ../catalogue { Credential, Length, Occupation, Qualification }
import ../credentials
import ../occupations
import ../people { researcher }
import ../qualifications
import ./by_call { change_course }
import ./days { date }

// Rita is the researcher, and the other fields are ids.
pub data Sample {
  rita: TestClient,
  ielts: Text,
  diploma: Text,
  english: Text,
  wiring: Text,
  safety: Text,
  exam: Text,
  electrician: Text,
  labourer: Text,
}

pub fn Sample.new() -> Sample {
  rita = researcher()
  ielts = rita.send(Server.credentials.add(Credential { name: "IELTS", origin: "International" }))
  diploma = rita.send(Server.credentials.add(Credential { name: "Diploma", origin: "Syria" }))
  english = rita.send(Server.qualifications.add(Qualification {
    name: "English",
    kind: :language,
    fee: 120,
    length: Length { count: 4 },
    start_dates: [date(2, 15), date(3, 8), date(5, 3)],
    equivalents: [ielts],
  }))

  wiring = rita.send(Server.qualifications.add(Qualification {
    name: "Wiring",
    provider: "City College",
    fee: 450,
    length: Length { count: 3 },
    start_dates: [date(3, 15), date(4, 5), date(6, 7)],
    prerequisites: [english],
    equivalents: [diploma],
  }))

  safety = rita.send(Server.qualifications.add(Qualification {
    name: "Safety",
    kind: :safety,
    fee: 35.50,
    length: Length { count: 2, unit: :days },
    start_dates: [date(3, 1), date(4, 4), date(4, 12)],
    prerequisites: [english],
  }))

  exam = rita.send(Server.qualifications.add(Qualification {
    name: "Exam",
    kind: :exam,
    fee: 80,
    length: Length { count: 1, unit: :days },
    start_dates: [date(4, 20), date(5, 10), date(7, 1)],
    prerequisites: [wiring, safety],
  }))

  electrician = rita.send(Server.occupations.add(Occupation {
    name: "Electrician",
    requirements: [exam, safety, english],
  }))

  labourer = rita.send(Server.occupations.add(Occupation {
    name: "Labourer",
    sector: "Building",
    requirements: [safety],
  }))

  Sample { rita, ielts, diploma, english, wiring, safety, exam, electrician, labourer }
}

pub fn Sample.qualification(self, id: Str) -> Qualification {
  @rita.send(Server.qualifications.one(id)).details
}

// Has Rita edit a qualification.
pub fn Sample.change(self, id: Str, make_edit: fn(edit Qualification)) {
  change_course(@rita, id, make_edit)
}
