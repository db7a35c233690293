// The start of any scene that lists its own courses. Its steps know the catalogue's entries by
// name, and count days from today, which is day 0.
import test_tabs { BrowserTab }
import server/scenarios { TestClient }
import ../bookings
import ../catalogue { Amount, Count, Pace, Qualification }
import ../client { Profile }
import ../client_plan { Plan }
import ../clients
import ../holdings
import ../occupations
import ../people { invited, researcher }
import ../plans
import ../qualifications
import ../times_away
import ./by_call {
  add_course, add_job, change_course, dates_of, plan_of, remove_course, remove_job,
}
import ./days { day }
import ./on_page { table_rows }

// Rita is the researcher, and Ann is a coach. `amal` is the id of Ann's client, who holds nothing.
pub data Office { rita: TestClient, ann: TestClient, ann_id: Text, amal: Text }

pub fn Office.new(budget: Amount = 700) -> Office {
  (rita, (ann, ann_id)) = (researcher(), invited("ann"))
  amal = ann.send(Server.clients.add(Profile { name: "Amal", budget }))
  Office { rita, ann, ann_id, amal }
}

// The id of a qualification, a credential or an occupation.
pub fn Office.id(self, name: Str) -> Text {
  choices = @rita.send(Server.qualifications.choices())
  if (choices.qualifications + choices.credentials).first_where(it => it.name == name) is some(it) {
    return it.id
  }

  jobs = @rita.send(Server.occupations.list())
  jobs.first_where(it => it.details.name == name)?.id else panic("{name} isn't listed")
}

fn Office.ids(self, names: [Text]) -> List<Text> { names.map(name => @id(name)) }

// ## What Rita does

pub fn Office.add_course(
  self,
  name: Str,
  fee: Amount,
  days: Count,
  starts: [Int],
  needs: List<Text> = [],
  pace: Pace = :part_time,
) {
  _ = add_course(@rita, name, fee, days, starts.map(day), @ids(needs), pace)
}

pub fn Office.change(self, course: Str, make_edit: fn(edit Qualification)) {
  change_course(@rita, @id(course), make_edit)
}

pub fn Office.set_starts(self, course: Str, starts: [Int]) {
  @change(course, it => it.start_dates = starts.map(day))
}

pub fn Office.set_needs(self, course: Str, names: [Text]) {
  @change(course, it => it.prerequisites = @ids(names))
}

pub fn Office.set_equivalents(self, course: Str, names: [Text]) {
  @change(course, it => it.equivalents = @ids(names))
}

pub fn Office.remove_course(self, name: Str) { remove_course(@rita, @id(name)) }

pub fn Office.add_job(self, name: Str, requirements: [Text]) {
  _ = add_job(@rita, name, @ids(requirements))
}

pub fn Office.remove_job(self, name: Str) { remove_job(@rita, @id(name)) }

// ## What Ann does for Amal

pub fn Office.choose(self, job: Str) { @ann.send(Server.plans.choose(@amal, @id(job))) }

// Has Rita list the job first.
pub fn Office.aim_for(self, job: Str, requirements: [Text]) {
  @add_job(job, requirements)
  @choose(job)
}

pub fn Office.book(self, course: Str, start: Int) {
  @ann.send(Server.bookings.book(@amal, @id(course), day(start)))
}

pub fn Office.cancel(self, course: Str, start: Int) {
  @ann.send(Server.bookings.cancel(@amal, @id(course), day(start)))
}

pub fn Office.hold(self, name: Str) { @ann.send(Server.holdings.add(@amal, @id(name))) }

pub fn Office.add_time_away(self, first: Int, last: Int) {
  @ann.send(Server.times_away.add(@amal, day(first), day(last), ""))
}

// ## What Ann sees

pub fn Office.open_amal(self) -> BrowserTab { @ann.open_tab("/clients/{@amal}") }

// Amal's line in the list of clients.
pub fn Office.list_row(self) -> Text {
  tab = @ann.open_tab("/clients")
  rows = table_rows(tab)
  tab.close()
  rows[0]
}

pub fn Office.plan(self) -> Plan { plan_of(@ann, @amal) }

pub fn Office.dates(self) -> Text { dates_of(@plan().route) }

// Amal's dates, and what she has to spare.
pub fn Office.route(self) -> Text {
  plan = @plan()
  "{dates_of(plan.route)} | {plan.budget_left}"
}
