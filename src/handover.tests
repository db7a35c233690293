import calls { Seen }
import tasks
import test_tabs { css }
import server/scenarios { TestClient, becomes_true }
import ./account { joined, signed_in }
import ./caseload
import ./clients
import ./main { play }
import ./people { id_of, invited }
import ./support/by_call { add_amal, aiming_for, everything_about }
import ./support/sample { Sample }
import ./support/set_ups { a_week_into_english }

test "a client who is handed over keeps their route, and only the new coach sees them"
    with scenarios, test_tabs {
  play(() => {
    (sample, ann, bo) = (Sample(), joined("ann"), joined("bo"))
    address = "/clients/{aiming_for(ann, sample.labourer)}"
    (tab, other_tab) = (ann.open_tab(address), ann.open_tab(address, browser: "phone"))
    tab.click("More")
    tab.click("Hand over to another coach")
    expect tab.texts(css("option"))[1..] == ["Admin (admin@example.com)", "bo (bo@example.com)"]
    tab.type("New coach", "bo (bo@example.com)")
    tab.click("Hand over")

    expect tab.is_visible("No clients yet")
    expect becomes_true(15s, () => other_tab.is_visible("That isn't one of your clients."))
    expect bo.open_tab(address).is_visible("Route to Labourer")
  })
}

test "a client can only go to a coach who can sign in" with scenarios {
  play(() => {
    (admin, ann) = (signed_in("admin"), joined("ann"))
    _ = invited("rita", :researcher)
    admin.send(Server.people.set_disabled(invited("bo").1, true))
    admin.send(Server.people.invite("cy", "cy@example.com", :coach))
    unfit = admin.send(Server.people.list()).filter(it => it.name is "rita" | "bo" | "cy")
    id = add_amal(ann)
    for coach_id in unfit.map(person => person.id) + ["unknown"] {
      expect ann.send(Server.handover.hand_over(id, coach_id)) fails e
        and e.message == "That person can't take over a client."
    }
  })
}

test "a coach who becomes a researcher can still hand over their clients" with scenarios {
  play(() => {
    ((ann, ann_id), (_, bo_id)) = (invited("ann"), invited("bo"))
    id = add_amal(ann)
    signed_in("admin").send(Server.people.set_role(ann_id, :researcher))
    researcher = signed_in("ann")
    expect researcher.send(Server.account.me()).has_caseload
    researcher.send(Server.handover.hand_over(id, bo_id))
    expect not researcher.send(Server.account.me()).has_caseload
  })
}

// ## A coach who leaves without a handover

fn client_ids(coach: TestClient) -> List<Text> {
  coach.send(Server.caseload.list()).map(case => case.id)
}

test "an admin moves all of a disabled account's clients, who are otherwise unchanged"
    with scenarios {
  play(() => {
    (office, (bo, bo_id), cy, admin) =
      (a_week_into_english(), invited("bo"), joined("cy"), signed_in("admin"))
    (second, cys_own) = (add_amal(office.ann), add_amal(cy))
    before = everything_about(office.ann, office.amal)
    admin.send(Server.people.set_disabled(office.ann_id, true))
    admin.send(Server.handover.move_all(office.ann_id, bo_id))
    expect client_ids(bo) == [office.amal, second] and client_ids(cy) == [cys_own]
    expect everything_about(bo, office.amal) == before
    expect admin.send(Server.clients.profile(office.amal)) fails e and e.kind is :not_found

    admin.send(Server.people.set_disabled(office.ann_id, false))
    expect client_ids(signed_in("ann")).is_empty()
    bo.send(Server.clients.remove(office.amal, Seen.of(before.0)))
    expect client_ids(bo) == [second]
  })
}

test "only an admin can move clients, from a disabled account to someone else who could take them"
    with scenarios {
  play(() => {
    (office, (bo, bo_id), (_, cy_id), admin) =
      (a_week_into_english(), invited("bo"), invited("cy"), signed_in("admin"))
    moving = Server.handover.move_all(office.ann_id, bo_id)
    for call in [copy moving, Server.handover.move_all("unknown", bo_id)] {
      expect admin.send(call) fails e
        and e.message == "Only a disabled account's clients can be moved."
    }

    for id in [office.ann_id, cy_id] { admin.send(Server.people.set_disabled(id, true)) }
    for other in [bo, office.rita] { expect other.send(moving) fails e and e.kind is :forbidden }

    admin.send(Server.people.invite("di", "di@example.com", :coach))
    for coach_id in ["admin", "rita", "ann", "cy", "di"].map(it => id_of(admin, it)) + ["unknown"] {
      expect admin.send(Server.handover.move_all(office.ann_id, coach_id)) fails e
        and e.message == "That person can't take over a client."
    }

    admin.send(Server.people.set_disabled(office.ann_id, false))
    expect client_ids(signed_in("ann")) == [office.amal]
  })
}

// Returns the admin, and the id of Ann, who has left three clients behind.
fn after_ann_has_left() -> (TestClient, Text) {
  (admin, (ann, ann_id)) = (signed_in("admin"), invited("ann"))
  for _ in 0..3 { _ = add_amal(ann) }
  admin.send(Server.people.set_disabled(ann_id, true))
  (admin, ann_id)
}

test "clients stay together if two moves and an enabling happen at once" with scenarios {
  set_time_limit(5m)
  play(() => {
    ((admin, ann_id), (bo, bo_id), (cy, cy_id)) =
      (after_ann_has_left(), invited("bo"), invited("cy"))
    simulate(only: [], () => {
      replies = tasks.map_index(3, i => match i {
        0 => admin.post_call(Server.handover.move_all(ann_id, bo_id))
        1 => admin.post_call(Server.handover.move_all(ann_id, cy_id))
        else => admin.post_call(Server.people.set_disabled(ann_id, false))
      })

      counts = [bo, cy, signed_in("ann")].map(coach => client_ids(coach).size)
      expect counts.sorted() == [0, 0, 3]
      expect (counts[2] == 3) == replies[..2].all(reply => reply.status() == 400)
    })
  })
}

test "all of the clients move or none do, even if the server crashes or its disk fails"
    with scenarios {
  set_time_limit(5m)
  play(() => {
    ((admin, ann_id), (bo, bo_id)) = (after_ann_has_left(), invited("bo"))
    reply = simulate(() => admin.post_call(Server.handover.move_all(ann_id, bo_id)))
    count = client_ids(bo).size
    expect count == 3 or (count == 0 and reply.end is not :status(200))
  })
}
