import test_tabs { css }
import server/scenarios { becomes_true }
import ./account { joined, signed_in }
import ./clients { add_amal }
import ./main { play }
import ./people { invited }
import ./plans { aiming_for }
import ./sample { Sample }

test "a client who is handed over keeps their route, and only the new coach sees them"
    with scenarios, test_tabs {
  play(() => {
    (sample, ann, bo) = (Sample(), joined("ann"), joined("bo"))
    address = "/clients/{aiming_for(ann, sample.labourer)}"
    (tab, other_tab) = (ann.open_tab(address), ann.open_tab(address, browser: "phone"))
    tab.click("More")
    tab.click("Hand over to another coach")
    expect tab.texts(css("option"))[1..] == ["Admin (admin@example.com)", "bo (bo@example.com)"]
    tab.type("New coach", "bo (bo@example.com)")
    tab.click("Hand over")

    expect tab.is_visible("No clients yet")
    expect becomes_true(15s, () => other_tab.is_visible("That isn't one of your clients."))
    expect bo.open_tab(address).is_visible("Route to Labourer")
  })
}

test "a client can only go to a coach who can sign in" with scenarios {
  play(() => {
    (admin, ann) = (signed_in("admin"), joined("ann"))
    _ = invited("rita", :researcher)
    admin.send(Server.people.set_disabled(invited("bo").1, true))
    admin.send(Server.people.invite("cy", "cy@example.com", :coach))
    unfit = admin.send(Server.people.list()).filter(it => it.name is "rita" | "bo" | "cy")
    id = add_amal(ann)
    for coach_id in unfit.map(person => person.id) + ["unknown"] {
      expect ann.send(Server.handover.hand_over(id, coach_id)) fails e
        and e.message == "That person can't take over a client."
    }
  })
}

test "a coach who becomes a researcher can still hand over their clients" with scenarios {
  play(() => {
    ((ann, ann_id), (_, bo_id)) = (invited("ann"), invited("bo"))
    id = add_amal(ann)
    signed_in("admin").send(Server.people.set_role(ann_id, :researcher))
    researcher = signed_in("ann")
    expect researcher.send(Server.account.me()).has_caseload
    researcher.send(Server.handover.hand_over(id, bo_id))
    expect not researcher.send(Server.account.me()).has_caseload
  })
}
