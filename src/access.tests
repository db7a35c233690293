import calls { Edit, Seen }
import server/access_test { Customer }
import server/scenarios { TestClient, anonymous }
import server/two_worlds
import ./account { joined, signed_in }
import ./bookings
import ./caseload
import ./client { Profile }
import ./clients
import ./example
import ./handover
import ./holdings
import ./main { play }
import ./people { id_of, invited }
import ./plans
import ./results { DueResult }
import ./support/by_call {
  add_course, add_job, add_surgery, aiming_for, amal, first_leg, plan_of, result_of, surgery,
}
import ./support/sample { Sample }
import ./qualifications
import ./occupations
import ./support/days { date }
import ./times_away

// This fails if a user can see or change what's another's, or use what isn't for their role. It
// finds each export by itself, so it covers those that are added later.
test "each route keeps users apart" with scenarios {
  set_time_limit(5m)
  access_test.run(play, set_up_users, [
    :shared("/_calls/account/join"),
    :shared("/_calls/reset/*"),

    // Everyone works from the same catalogue.
    :shared("/_calls/credentials/* /_calls/occupations/* /_calls/qualifications/*"),
    :shared_input("/_calls/holdings/add", "entry_id"),
    :shared_input("/_calls/plans/choose", "occupation_id"),
    :shared_reply("/_calls/plans/prospects"),  // It has a row for each occupation.

    // A coach may hand a client to any other.
    :shared_reply("/_calls/handover/colleagues"),
    :shared_input("/_calls/handover/hand_over", "coach_id"),
    :grants_access("/_calls/handover/hand_over"),
  ])
}

// This plays a scene twice, changing only a secret, and fails if any route then sends an outsider
// something different.
test "only an admin can tell which address has been invited" with scenarios {
  set_time_limit(5m)
  two_worlds.run(play, worlds => {
    (admin, (bo, _)) = (signed_in("admin"), invited("bo"))
    _ = worlds.secretly_either(
      owner: admin,
      outsiders: [bo, anonymous()],
      () => admin.post_call(Server.people.invite("Ann", "ann@example.com", :coach)),
      () => admin.post_call(Server.people.invite("Ann", "amy@example.com", :coach)),
    )

    move_a_leavers_clients(admin)
  })
}

test "nobody else can tell that a coach has a client" with scenarios {
  set_time_limit(10m)
  two_worlds.run(play, worlds => {
    (sample, ann, bo, admin) =
      (sample_with_results_today(), joined("ann"), joined("bo"), signed_in("admin"))
    spare = add_course_for_today(sample.rita)
    _ = worlds.secretly(owner: ann, outsiders: [bo, sample.rita, admin], () => {
      added = ann.post_call(Server.clients.add(Profile { ..amal, takes_one_at_a_time: true }))
      id = ann.send(Server.caseload.list())[0].id
      ann.send(Server.holdings.add(id, sample.diploma))
      ann.send(Server.holdings.add(id, spare))
      add_surgery(ann, id)
      ann.send(Server.plans.choose(id, sample.electrician))
      ann.send(Server.bookings.book(id, sample.english, date(3, 8)))
      ann.send(Server.bookings.record_result(id, book_today(ann, id, sample.safety), true))
      ann.send(Server.bookings.record_result(id, book_today(ann, id, sample.exam), false))
      added
    })

    move_a_leavers_clients(admin)

    // Only the client refers to this.
    sample.rita.send(Server.qualifications.remove(spare, Seen.of(sample.qualification(spare))))
  })
}

// The scene above can't reach this, since it only loads into an empty catalogue.
test "loading the example catalogue doesn't reveal a client" with scenarios {
  set_time_limit(10m)
  two_worlds.run(play, worlds => {
    (ann, (rita, _)) = (joined("ann"), invited("rita", :researcher))
    _ = worlds.secretly(
      owner: ann,
      outsiders: [rita],
      () => ann.post_call(Server.clients.add(amal)),
    )
    rita.send(Server.example.load())
  })
}

test "an admin who moves a disabled account's clients can't tell whether there were any"
    with scenarios {
  set_time_limit(10m)
  two_worlds.run(play, worlds => {
    (sample, (ann, ann_id), (bo, bo_id), admin) =
      (Sample(), invited("ann"), invited("bo"), signed_in("admin"))

    // Bo counts as the secret's owner, since it ends up with him.
    _ = worlds.secretly(owner: bo, outsiders: [admin], () => {
      id = aiming_for(ann, sample.labourer)
      ann.send(Server.bookings.book(id, sample.english, date(3, 8)))
      ann.post_call(Server.clients.add(amal))
    })

    moving = Server.handover.move_all(ann_id, bo_id)
    expect admin.post_call(moving).status() == 400
    admin.send(Server.people.set_disabled(ann_id, true))
    expect admin.post_call(Server.handover.move_all(ann_id, ann_id)).status() == 400
    admin.send(moving)
  })
}

type Sequel = results | deleted | handed_on

test "a former coach can't tell what became of a client whom they handed over" with scenarios {
  set_time_limit(10m)
  sequel = each(Sequel.results, :deleted, :handed_on)
  two_worlds.run(play, worlds => {
    (sample, (ann, ann_id), (bo, bo_id), (_, cy_id)) =
      (sample_with_results_today(), invited("ann"), invited("bo"), invited("cy"))
    id = aiming_for(ann, sample.electrician)
    leg = book_today(ann, id, sample.safety)
    ann.send(Server.handover.hand_over(id, bo_id))
    _ = worlds.secretly(owner: bo, outsiders: [ann], () => match sequel {
      :results => {
        _ = bo.send(Server.clients.update(id, Edit.of(amal, Profile { ..amal, name: "Amal K" })))
        add_surgery(bo, id)
        bo.send(Server.bookings.record_result(id, leg, true))
        bo.post_call(Server.bookings.record_result(id, book_today(bo, id, sample.exam), false))
      }
      :deleted => bo.post_call(Server.clients.remove(id, Seen.of(amal)))
      :handed_on => bo.post_call(Server.handover.hand_over(id, cy_id))
    })

    // Ann still knows what her screens showed, so "someone has changed that" would tell her a lot.
    replies = [
      ann.post_call(Server.clients.profile(id)),
      ann.post_call(Server.clients.update(id, Edit.of(amal, amal))),
      ann.post_call(Server.clients.remove(id, Seen.of(amal))),
      ann.post_call(Server.holdings.list(id)),
      ann.post_call(Server.holdings.add(id, sample.safety)),
      ann.post_call(Server.holdings.remove(id, sample.safety)),
      ann.post_call(Server.times_away.list(id)),
      ann.post_call(Server.times_away.add(id, date(3, 1), date(3, 2), "")),
      ann.post_call(Server.times_away.remove(id, surgery)),
      ann.post_call(Server.plans.goal(id)),
      ann.post_call(Server.plans.prospects(id)),
      ann.post_call(Server.plans.choose(id, sample.electrician)),
      ann.post_call(Server.bookings.book(id, sample.exam, date(3, 1))),
      ann.post_call(Server.bookings.cancel(id, sample.safety, date(3, 1))),
      ann.post_call(Server.bookings.record_result(id, leg, true)),
      ann.post_call(Server.handover.hand_over(id, ann_id)),
    ]
    expect replies.all(reply => reply.contains("That isn't one of your clients."))
    expect ann.send(Server.caseload.list()).is_empty()
    _ = ann.post_call(Server.example.load())
  })
}

// A test can't make up a move that works, so this gives it one to vary.
fn move_a_leavers_clients(admin: TestClient) {
  leaver_id = invited("leaver").1
  admin.send(Server.people.set_disabled(leaver_id, true))
  admin.send(Server.handover.move_all(leaver_id, id_of(admin, "bo")))
}

// Safety and Exam need nothing else here, and begin and end today, so their results are due at
// once.
fn sample_with_results_today() -> Sample {
  sample = Sample()
  for id in [sample.safety, sample.exam] {
    sample.change(id, it => {
      it.length.count = 1
      it.prerequisites = []
      it.start_dates.push(date(3, 1))
    })
  }

  sample
}

// Returns the course as the coach then sees it.
fn book_today(coach: TestClient, id: Str, course_id: Str) -> Seen<DueResult> {
  coach.send(Server.bookings.book(id, course_id, date(3, 1)))
  legs = plan_of(coach, id).route.legs
  result_of(legs.first_where(leg => leg.id == course_id) else panic("it was just booked"))
}

// This is called for each of two coaches, on one server.
fn set_up_users(name: Str) -> Customer {
  (coach, signed_out, admin) = (joined(name), joined("old-{name}"), signed_in("admin"))
  expect signed_out.post("/_calls/sign_out", "").status() == 204
  (researcher, _) = invited("researcher-{name}", :researcher)
  (leaver, leaver_id) = invited("left-{name}", :admin)
  set_up_client(coach, researcher, name)
  Customer {
    people: [coach],
    staff: [copy admin, copy researcher],
    staff_only: [
      "/_calls/people/*", "/_calls/example/load", "/_calls/handover/move_all",
      "/_calls/handover/moves",
    ],
    refused: [
      (signed_out, "/_calls/account/me"),
      (researcher, "/_calls/people/* /_calls/handover/move_all /_calls/handover/moves"),
    ],
    leavers: [(leaver, admin.new_call(Server.people.set_disabled(leaver_id, true)))],
  }
}

// It begins and ends today, so that its result can be recorded at once.
fn add_course_for_today(researcher: TestClient) -> Text {
  name = "Course {"I".repeat(researcher.send(Server.qualifications.list()).size)}"
  add_course(researcher, name, 10, 1, [date(3, 1)])
}

// Takes a client through each step of a route, so that the test has a working call to copy. The
// test may have edited the catalogue by now, so this adds entries of its own.
fn set_up_client(coach: TestClient, researcher: TestClient, name: Str) {
  (held, course, today) =
    (add_course_for_today(researcher), add_course_for_today(researcher), date(3, 1))
  title = "Job {"I".repeat(researcher.send(Server.occupations.list()).size)}"
  job = add_job(researcher, title, [course])
  id = coach.send(Server.clients.add(Profile { name: "Client of {name}", budget: 100 }))
  coach.send(Server.holdings.add(id, held))
  add_surgery(coach, id)
  coach.send(Server.times_away.remove(id, surgery))
  add_surgery(coach, id)
  coach.send(Server.plans.choose(id, job))
  booking = Server.bookings.book(id, course, today)
  coach.send(booking)
  coach.send(Server.bookings.cancel(id, course, today))
  coach.send(booking)
  coach.send(Server.bookings.record_result(id, result_of(first_leg(coach, id)), false))
}
