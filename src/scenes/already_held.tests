// The result of a course whose qualification the client holds anyway. Today is day 0.
import test_tabs { css }
import server/scenarios
import ../bookings
import ../main { play }
import ../support/by_call { add_course, change_course }
import ../support/days { day }
import ../support/office { Office }
import ../support/on_page { record_on_page, warnings }

with scenarios, test_tabs

test "a result for a prerequisite that was already held leaves a running course where it is" {
  has_passed = each(true, false)
  play(() => {
    office = Office()
    b1 = add_course(office.rita, "B1", 240, 30, [day(-29)])
    trade = add_course(office.rita, "Trade", 100, 90, [day(-10), day(150)], needs: [b1])
    _ = office.aim_for("Fitter", [trade])
    office.book(b1, -29)
    office.hold(b1)
    office.book(trade, -10)

    tab = office.open_amal()
    record_on_page(tab, "B1", has_passed)
    expect office.route() == "Trade -10-79 | 360.00"
    expect tab.is_visible("Under way") and warnings(tab).is_empty()
    expect tab.texts(css("#about dd")) == ["£700", "£240"]
  })
}

test "so does a result for an equivalent that was already held" {
  has_passed = each(true, false)
  play(() => {
    office = Office()
    b1 = add_course(office.rita, "B1", 240, 30, [day(-29)])
    b2 = add_course(office.rita, "B2", 320, 30, [day(-29)])
    change_course(office.rita, b1, it => it.equivalents = [b2])
    trade = add_course(office.rita, "Trade", 100, 90, [day(-10), day(150)], needs: [b1])
    _ = office.aim_for("Clerk", [b2])
    office.book(b2, -29)
    office.hold(b2)
    _ = office.aim_for("Fitter", [trade])
    office.book(trade, -10)

    tab = office.open_amal()
    record_on_page(tab, "B2", has_passed)
    expect office.route() == "Trade -10-79 | 280.00"
    expect tab.is_visible("Under way") and warnings(tab).is_empty()
  })
}

test "a holding that's entered after the result still waits for that session's last day" {
  play(() => {
    office = Office()
    b1 = add_course(office.rita, "B1", 240, 30, [day(-29)])
    trade = add_course(office.rita, "Trade", 100, 90, [day(0), day(1)], needs: [b1])
    _ = office.aim_for("Fitter", [trade])
    office.book(b1, -29)
    record_on_page(office.open_amal(), "B1", false)
    office.hold(b1)
    expect office.route() == "Trade 1-90 | 360.00"
    expect office.book(trade, 0) fails e
      and e.message == "That date for Trade is no longer possible."
  })
}
