import calls { Seen }
import server/access_test { Customer }
import server/scenarios { TestClient, anonymous }
import server/two_worlds
import ./account { joined, signed_in }
import ./bookings { first_leg }
import ./caseload
import ./catalogue { Length, Occupation, Qualification }
import ./clients { amal }
import ./holdings
import ./main { play }
import ./people { invited }
import ./plans
import ./sample { Sample, day }
import ./qualifications
import ./occupations

// This fails if a user can see or change what's another's, or use what isn't for their role. It
// finds each export by itself, so it covers those that are added later.
test "each route keeps users apart" with scenarios {
  set_time_limit(5m)
  access_test.run(play, set_up_users, [
    :shared("/_calls/account/join"),
    :shared("/_calls/reset/*"),

    // Everyone works from the same catalogue.
    :shared("/_calls/credentials/* /_calls/occupations/* /_calls/qualifications/*"),
    :shared_input("/_calls/holdings/add", "entry_id"),
    :shared_input("/_calls/plans/choose", "occupation_id"),
    :shared_reply("/_calls/plans/prospects"),  // It has a row for each occupation.

    // A coach may hand a client to any other.
    :shared_reply("/_calls/handover/colleagues"),
    :shared_input("/_calls/handover/hand_over", "coach_id"),
    :grants_access("/_calls/handover/hand_over"),
  ])
}

// This plays a scene twice, changing only a secret, and fails if any route then sends an outsider
// something different.
test "only an admin can tell which address has been invited" with scenarios {
  set_time_limit(5m)
  two_worlds.run(play, worlds => {
    (admin, (bo, _)) = (signed_in("admin"), invited("bo"))
    _ = worlds.secretly_either(
      owner: admin,
      outsiders: [bo, anonymous()],
      () => admin.post_call(Server.people.invite("Ann", "ann@example.com", :coach)),
      () => admin.post_call(Server.people.invite("Ann", "amy@example.com", :coach)),
    )
  })
}

test "nobody else can tell that a coach has a client" with scenarios {
  set_time_limit(10m)
  two_worlds.run(play, worlds => {
    (sample, ann, bo, admin) = (Sample(), joined("ann"), joined("bo"), signed_in("admin"))
    _ = worlds.secretly(owner: ann, outsiders: [bo, sample.rita, admin], () => {
      added = ann.post_call(Server.clients.add(amal))
      id = ann.send(Server.caseload.list())[0].id
      ann.send(Server.holdings.add(id, sample.diploma))
      ann.send(Server.plans.choose(id, sample.electrician))
      ann.send(Server.bookings.book(id, sample.english, day(3, 8)))
      added
    })
  })
}

// This is called for each of two coaches, on one server.
fn set_up_users(name: Str) -> Customer {
  (coach, signed_out, admin) = (joined(name), joined("old-{name}"), signed_in("admin"))
  expect signed_out.post("/_calls/sign_out", "").status() == 204
  (researcher, _) = invited("researcher-{name}", :researcher)
  (leaver, leaver_id) = invited("left-{name}", :admin)
  set_up_client(coach, researcher, name)
  Customer {
    people: [coach],
    staff: [copy admin, copy researcher],
    staff_only: ["/_calls/people/*", "/_calls/example/load"],
    refused: [(signed_out, "/_calls/account/me"), (researcher, "/_calls/people/*")],
    leavers: [(leaver, admin.new_call(Server.people.set_disabled(leaver_id, true)))],
  }
}

// It begins and ends today, so that its result can be recorded at once.
fn add_course(researcher: TestClient) -> Text {
  name = "Course {"I".repeat(researcher.send(Server.qualifications.list()).size)}"
  length = Length { count: 1, unit: :days }
  researcher.send(Server.qualifications.add(Qualification {
    name,
    fee: 10,
    length,
    start_dates: [day(3, 1)],
  }))
}

// Takes a client through each step of a route, so that the test has a working call to copy. The
// test may have edited the catalogue by now, so this adds entries of its own.
fn set_up_client(coach: TestClient, researcher: TestClient, name: Str) {
  (held, course, today) = (add_course(researcher), add_course(researcher), day(3, 1))
  title = "Job {"I".repeat(researcher.send(Server.occupations.list()).size)}"
  job = researcher.send(Server.occupations.add(Occupation { name: title, requirements: [course] }))
  id = coach.send(Server.clients.add(client.Profile { name: "Client of {name}", budget: 100 }))
  coach.send(Server.holdings.add(id, held))
  coach.send(Server.plans.choose(id, job))
  booking = Server.bookings.book(id, course, today)
  coach.send(booking)
  coach.send(Server.bookings.cancel(id, course, today))
  coach.send(booking)
  coach.send(Server.bookings.record_result(id, Seen.of(first_leg(coach, id)), false))
}
