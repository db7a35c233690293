// The result of a course whose qualification the client holds anyway. Today is day 0.
import test_tabs { css }
import server/scenarios
import ../main { play }
import ../support/office { Office }
import ../support/on_page { record_on_page, warnings }

with scenarios, test_tabs

test "a result for a prerequisite that was already held leaves a running course where it is" {
  has_passed = each(true, false)
  play(() => {
    office = Office()
    office.add_course("B1", 240, 30, [-29])
    office.add_course("Trade", 100, 90, [-10, 150], needs: ["B1"])
    office.aim_for("Fitter", ["Trade"])
    office.book("B1", -29)
    office.hold("B1")
    office.book("Trade", -10)

    tab = office.open_amal()
    record_on_page(tab, "B1", has_passed)
    expect office.route() == "Trade -10-79 | 360.00"
    expect tab.is_visible("Under way") and warnings(tab).is_empty()
    expect tab.texts(css("#about dd")) == ["£700", "£240"]
  })
}

test "so does a result for an equivalent that was already held" {
  has_passed = each(true, false)
  play(() => {
    office = Office()
    office.add_course("B1", 240, 30, [-29])
    office.add_course("B2", 320, 30, [-29])
    office.set_equivalents("B1", ["B2"])
    office.add_course("Trade", 100, 90, [-10, 150], needs: ["B1"])
    office.aim_for("Clerk", ["B2"])
    office.book("B2", -29)
    office.hold("B2")
    office.aim_for("Fitter", ["Trade"])
    office.book("Trade", -10)

    tab = office.open_amal()
    record_on_page(tab, "B2", has_passed)
    expect office.route() == "Trade -10-79 | 280.00"
    expect tab.is_visible("Under way") and warnings(tab).is_empty()
  })
}

test "a holding that's entered after the result still waits for that session's last day" {
  play(() => {
    office = Office()
    office.add_course("B1", 240, 30, [-29])
    office.add_course("Trade", 100, 90, [0, 1], needs: ["B1"])
    office.aim_for("Fitter", ["Trade"])
    office.book("B1", -29)
    record_on_page(office.open_amal(), "B1", false)
    office.hold("B1")
    expect office.route() == "Trade 1-90 | 360.00"
    expect office.book("Trade", 0) fails e
      and e.message == "That date for Trade is no longer possible."
  })
}
