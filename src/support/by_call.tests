// What scenes do by calling the server, as the page would.
import calls { Edit, Seen }
import server/scenarios { TestClient }
import ../catalogue { Amount, Count, Day, Length, Occupation, Pace, Qualification }
import ../client { Profile, TimeAway }
import ../client_plan { Goal, Plan }
import ../clients
import ../holdings { ListedHolding }
import ../itinerary { Itinerary, Leg }
import ../occupations
import ../plans
import ../qualifications
import ../results { DueResult }
import ../times_away
import ./days { date, number_of }

// ## The catalogue

pub fn add_course(
  rita: TestClient,
  name: Str,
  fee: Amount,
  days: Count,
  start_dates: List<Day>,
  needs: List<Text> = [],
  pace: Pace = :part_time,
) -> Text {
  length = Length { count: days, unit: :days }
  details = Qualification { name, fee, length, pace, start_dates, prerequisites: needs }
  rita.send(Server.qualifications.add(details))
}

pub fn change_course(editor: TestClient, id: Str, make_edit: fn(edit Qualification)) {
  seen = editor.send(Server.qualifications.one(id)).details
  var edited = copy seen
  make_edit(edit edited)
  _ = editor.send(Server.qualifications.update(id, Edit.of(seen, edited)))
}

pub fn remove_course(rita: TestClient, id: Str) {
  seen = rita.send(Server.qualifications.one(id)).details
  rita.send(Server.qualifications.remove(id, Seen.of(seen)))
}

pub fn add_job(rita: TestClient, name: Str, requirements: List<Text>) -> Text {
  rita.send(Server.occupations.add(Occupation { name, requirements }))
}

pub fn remove_job(rita: TestClient, id: Str) {
  seen = rita.send(Server.occupations.one(id)).details
  rita.send(Server.occupations.remove(id, Seen.of(seen)))
}

// ## A client

pub const amal = Profile { name: "Amal", budget: 600 }

pub fn add_amal(coach: TestClient) -> Text { coach.send(Server.clients.add(amal)) }

// Adds Amal, who has £600, chooses her occupation, and returns her id.
pub fn aiming_for(coach: TestClient, occupation_id: Str) -> Text {
  id = add_amal(coach)
  coach.send(Server.plans.choose(id, occupation_id))
  id
}

pub const surgery = TimeAway { first: date(6, 1), last: date(6, 20), reason: "Surgery" }

pub fn add_surgery(coach: TestClient, id: Str) {
  coach.send(Server.times_away.add(id, surgery.first, surgery.last, surgery.reason))
}

// All that a coach can see of a client.
pub fn everything_about(
  coach: TestClient,
  id: Str,
) -> (Profile, List<ListedHolding>, Goal, List<TimeAway>) {
  (
    coach.send(Server.clients.profile(id)),
    coach.send(Server.holdings.list(id)),
    coach.send(Server.plans.goal(id)),
    coach.send(Server.times_away.list(id)),
  )
}

// ## Their route

pub fn plan_of(coach: TestClient, id: Str) -> Plan {
  :planned(plan) = coach.send(Server.plans.goal(id)) else panic("they have no route")
  plan
}

pub fn first_leg(coach: TestClient, id: Str) -> Leg { plan_of(coach, id).route.legs[0] }

// What a coach's page sends to record this course's result.
pub fn result_of(leg: Leg) -> Seen<DueResult> {
  session = leg.session else panic("it has no date")
  Seen.of(DueResult { course_id: leg.id, name: leg.name, session, fee: leg.fee })
}

// Each course and its days, as in "Wiring 10-29, Exam 30, Safety ?".
pub fn dates_of(route: Itinerary) -> Text {
  route.legs
    .map(leg => {
      session = leg.session else return "{leg.name} ?"
      (first, last) = (number_of(session.start), number_of(session.end))
      if first == last { "{leg.name} {first}" } else { "{leg.name} {first}-{last}" }
    })
    .join(", ")
}
