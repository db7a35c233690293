import test_tabs
import server/scenarios
import ./account { joined }
import ./main { play }
import ./support/by_call { add_amal }
import ./support/on_page { pick, table_rows }
import ./support/sample { Sample }

test "a coach compares the occupations, soonest first, and chooses one" with scenarios, test_tabs {
  play(() => {
    (_, ann) = (Sample(), joined("ann"))
    id = add_amal(ann)
    tab = ann.open_tab("/clients/{id}")
    expect table_rows(tab) == [
      "Labourer | 2 | 13 Apr 2027 | £155.50 | £444.50 to spare | Choose",
      "Electrician | 4 | 10 May 2027 | £685.50 | £85.50 over | Choose",
    ]

    pick(tab, "Add something they hold", "Safety")
    tab.click("Choose Electrician")
    tab.click("Compare occupations")
    expect table_rows(tab) == [
      "Labourer | 0 | Qualified now | £0 | £600 to spare | Choose",
      "Electrician | 3 | 10 May 2027 | £650 | £50 over | Chosen",
    ]

    tab.click("Choose Labourer")
    expect tab.is_visible("Route to Labourer")
    expect ann.send(Server.plans.choose(id, "unknown")) fails e
      and e.message == "That occupation isn't in the catalogue."
  })
}
