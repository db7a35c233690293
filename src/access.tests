import server/access_test { Customer }
import server/scenarios { anonymous }
import server/two_worlds
import ./account { joined, signed_in }
import ./bookings
import ./caseload
import ./clients { amal }
import ./holdings
import ./main { play }
import ./people { invited }
import ./plans
import ./sample { Sample, day }

// This fails if a user can see or change what's another's, or use what isn't for their role. It
// finds each export by itself, so it covers those that are added later.
test "each route keeps users apart" with scenarios {
  set_time_limit(5m)
  access_test.run(play, set_up_users, [
    :shared("/_calls/account/join"),
    :shared("/_calls/reset/*"),
    :shared("/_calls/credentials/*"),
    :shared_reply("/_calls/handover/colleagues"),
    :shared_input("/_calls/handover/hand_over", "coach_id"),
    :grants_access("/_calls/handover/hand_over"),
    :shared("/_calls/occupations/*"),
    :shared("/_calls/qualifications/*"),
  ])
}

// This plays a scene twice, changing only a secret, and fails if any route then sends an outsider
// something different.
test "only an admin can tell which address has been invited" with scenarios {
  set_time_limit(5m)
  two_worlds.run(play, worlds => {
    (admin, (bo, _)) = (signed_in("admin"), invited("bo"))
    _ = worlds.secretly_either(
      owner: admin,
      outsiders: [bo, anonymous()],
      () => admin.post_call(Server.people.invite("Ann", "ann@example.com", :coach)),
      () => admin.post_call(Server.people.invite("Ann", "amy@example.com", :coach)),
    )
  })
}

test "nobody else can tell that a coach has a client" with scenarios {
  set_time_limit(10m)
  two_worlds.run(play, worlds => {
    (sample, ann, bo, admin) = (Sample(), joined("ann"), joined("bo"), signed_in("admin"))
    _ = worlds.secretly(owner: ann, outsiders: [bo, sample.rita, admin], () => {
      added = ann.post_call(Server.clients.add(amal))
      id = ann.send(Server.caseload.list())[0].id
      ann.send(Server.holdings.add(id, sample.diploma))
      ann.send(Server.plans.choose(id, sample.electrician))
      ann.send(Server.bookings.book(id, sample.english, day(3, 8)))
      added
    })
  })
}

// This is called for each of two coaches, on one server.
fn set_up_users(name: Str) -> Customer {
  (coach, signed_out, admin) = (joined(name), joined("old-{name}"), signed_in("admin"))
  expect signed_out.post("/_calls/sign_out", "").status() == 204
  (researcher, _) = invited("researcher-{name}", :researcher)
  (leaver, leaver_id) = invited("left-{name}", :admin)
  Customer {
    people: [coach],
    staff: [copy admin, copy researcher],
    staff_only: ["/_calls/people/*", "/_calls/example/load"],
    refused: [(signed_out, "/_calls/account/me"), (researcher, "/_calls/people/*")],
    leavers: [(leaver, admin.new_call(Server.people.set_disabled(leaver_id, true)))],
  }
}
