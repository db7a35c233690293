import test_tabs { BrowserTab, css }
import server/scenarios { wait }
import ../account { signed_in }
import ../caseload
import ../clients
import ../handover
import ../main { play }
import ../people { id_of, invited }
import ../support/by_call { add_amal }

with scenarios, test_tabs

fn choose_bo_for_anns_clients(tab: BrowserTab) {
  tab.click("Change ann@example.com")
  tab.click("Hand over their clients")
  tab.type("New coach", "bo (bo@example.com)")
  tab.click("Continue")
}

fn move_cells(tab: BrowserTab) -> List<Text> { tab.texts(css("#moves tbody td")) }

test "an admin confirms a move, which People then shows, with or without clients" {
  client_count = each(0, 2)
  play(() => {
    ((ann, _), (bo, _), _) = (invited("ann"), invited("bo"), invited("rita", :researcher))
    for _ in 0..client_count { _ = add_amal(ann) }
    tab = signed_in("admin").open_tab("/people")
    tab.click("Change ann@example.com")
    expect not tab.is_visible("Hand over their clients")
    tab.click("Disable")

    choose_bo_for_anns_clients(tab)
    expect tab.texts(css("dialog option")) == ["Choose someone", "bo (bo@example.com)"]
    expect tab.is_visible("Hand all of ann's clients to bo (bo@example.com)?")
    tab.press("escape")
    expect bo.send(Server.caseload.list()).is_empty() and move_cells(tab).is_empty()

    tab.click("Continue")
    tab.click("Hand them over")
    expect tab.is_visible("Any clients that ann had are now bo's.")
      and not tab.is_visible("New coach")
    expect bo.send(Server.caseload.list()).size == client_count
    expect move_cells(tab) == [
      "1 Mar 2027, 09:00",
      "ann (ann@example.com)",
      "bo (bo@example.com)",
      "Admin (admin@example.com)",
    ]
    expect not tab.received_text().contains("Amal")
  })
}

test "a move is refused if the account was enabled while the admin was deciding" {
  play(() => {
    ((ann, ann_id), _, admin) = (invited("ann"), invited("bo"), signed_in("admin"))
    _ = add_amal(ann)
    admin.send(Server.people.set_disabled(ann_id, true))
    tab = admin.open_tab("/people")
    choose_bo_for_anns_clients(tab)
    admin.send(Server.people.set_disabled(ann_id, false))
    tab.click("Hand them over")
    expect tab.is_visible("Only a disabled account's clients can be moved.")
    expect signed_in("ann").send(Server.caseload.list()).size == 1 and move_cells(tab).is_empty()
  })
}

test "every move stays on People, newest first, whatever becomes of the account" {
  play(() => {
    ((_, ann_id), (bo, bo_id), (_, cy_id), admin) =
      (invited("ann"), invited("bo"), invited("cy"), signed_in("admin"))
    admin.send(Server.people.invite("di", "di@example.com", :coach))
    di_id = id_of(admin, "di")
    for (from_id, to_id) in [(ann_id, bo_id), (ann_id, cy_id), (di_id, bo_id)] {
      admin.send(Server.people.set_disabled(from_id, true))
      admin.send(Server.handover.move_all(from_id, to_id))
      admin.send(Server.people.set_disabled(from_id, false))
      wait(1m)
    }

    admin.send(Server.people.withdraw(di_id))
    expect move_cells(admin.open_tab("/people")).chunks(4).map(row => "{row[1]} to {row[2]}") == [
      "Someone whose invitation was withdrawn to bo (bo@example.com)",
      "ann (ann@example.com) to cy (cy@example.com)",
      "ann (ann@example.com) to bo (bo@example.com)",
    ]
    expect bo.send(Server.handover.moves()) fails e and e.kind is :forbidden
  })
}
