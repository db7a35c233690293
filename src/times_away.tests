import tasks
import test_tabs { BrowserTab, css }
import server/scenarios { kill, start }
import ./account { joined }
import ./main { play }
import ./support/by_call { add_amal }
import ./support/days { date }
import ./support/on_page { add_time_away_on_page }

test "a coach adds and removes times away, which may overlap but can't end before they begin"
    with scenarios, test_tabs {
  play(() => {
    ann = joined("ann")
    tab = ann.open_tab("/clients/{add_amal(ann)}")
    add_time_away_on_page(tab, date(3, 31), date(4, 20), reason: "Surgery")
    add_time_away_on_page(tab, date(3, 6), date(3, 5))
    expect tab.is_visible("The last day can't be before the first.")
    tab.click("Cancel")

    add_time_away_on_page(tab, date(3, 6), date(3, 6))
    add_time_away_on_page(tab, date(3, 6), date(4, 1))
    expect tab.texts(css(".time-away"))
      == ["6 Mar 2027", "6 Mar – 1 Apr 2027", "31 Mar – 20 Apr 2027 Surgery"]
    tab.click("Remove the time away on 6 Mar – 1 Apr 2027")
    expect tab.texts(css(".time-away")) == ["6 Mar 2027", "31 Mar – 20 Apr 2027 Surgery"]
  })
}

test "a fifty-first time away is refused, even if it's added at the same time as the fiftieth"
    with scenarios {
  play(() => {
    ann = joined("ann")
    id = add_amal(ann)
    adding = Server.times_away.add(id, date(3, 5), date(3, 6), "")
    for _ in 0..49 { ann.send(adding) }
    replies = tasks.map_index(3, _ => ann.post_call(adding))
    expect replies.count(reply => reply.status() == 200) == 1
    expect ann.send(adding) fails e
      and e.message == "A client can have up to 50 times away. Remove one first."

    // They're all alike, and only one goes.
    ann.send(Server.times_away.remove(id, TimeAway { first: date(3, 5), last: date(3, 6) }))
    kill()
    start([])
    expect ann.send(Server.times_away.list(id)).size == 49
    expect ann.send(Server.times_away.remove(id, TimeAway {
      first: date(3, 5),
      last: date(3, 5),
    })) fails e and e.message == "That time away has already been removed."
  })
}
