// The start of a scene that lists its own courses. Days are counted from today, which is day 0 and
// 1 March 2027.
import test_tabs { BrowserTab }
import server/scenarios { TestClient }
import ../client { Profile }
import ../clients
import ../holdings
import ../people { invited, researcher }
import ../plans
import ../bookings
import ./by_call { add_job, dates_of, plan_of }
import ./days { day }

// Rita is the researcher. Amal is Ann's client, has £700 and holds nothing, and this is her id.
pub data Office { rita: TestClient, ann: TestClient, amal: Text }

pub fn Office.new() -> Office {
  (rita, (ann, _)) = (researcher(), invited("ann"))
  amal = ann.send(Server.clients.add(Profile { name: "Amal", budget: 700 }))
  Office { rita, ann, amal }
}

// Has Rita list a job and Ann choose it for Amal, and returns its id.
pub fn Office.aim_for(self, name: Str, requirements: List<Text>) -> Text {
  job = add_job(@rita, name, requirements)
  @ann.send(Server.plans.choose(@amal, job))
  job
}

pub fn Office.book(self, course_id: Str, start: Int) {
  @ann.send(Server.bookings.book(@amal, course_id, day(start)))
}

pub fn Office.hold(self, id: Str) { @ann.send(Server.holdings.add(@amal, id)) }

pub fn Office.open_amal(self) -> BrowserTab { @ann.open_tab("/clients/{@amal}") }

// Amal's route, and what she has to spare.
pub fn Office.route(self) -> Text {
  plan = plan_of(@ann, @amal)
  "{dates_of(plan.route)} | {plan.budget_left}"
}
