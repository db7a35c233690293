import test_tabs { BrowserTab, css, role }
import server/scenarios { becomes_true, wait }
import ./account { joined }
import ./main { play }
import ./plans { aiming_for }
import ./sample { Sample, day }
import ./scenes/helpers { figures }

fn book_on_page(tab: BrowserTab, course: Str, dates: Str) {
  tab.click("Mark {course} as booked")
  tab.click(role(:menuitem, dates))
}

test "a booked course stays on its date once it has begun" with scenarios, test_tabs {
  play(() => {
    (sample, ann) = (Sample(), joined("ann"))
    id = aiming_for(ann, sample.electrician)
    ann.send(Server.bookings.book(id, sample.english, day(3, 8)))
    wait(24h * 10)
    tab = ann.open_tab("/clients/{id}")
    expect tab.is_visible("Under way") and figures(tab).starts_with("10 May 2027")

    tab.click("Booking for English")
    tab.click("Remove the booking")
    expect tab.texts(css(".when"))[0] == "3 May – 30 May 2027"

    // A client may already be on a course when their coach hears of it.
    book_on_page(tab, "English", "8 Mar – 4 Apr 2027")
    expect tab.is_visible("Under way")
  })
}

test "only a date that works can be booked" with scenarios, test_tabs {
  play(() => {
    (sample, ann) = (Sample(), joined("ann"))
    id = aiming_for(ann, sample.labourer)
    tab = ann.open_tab("/clients/{id}")
    tab.click("Mark Safety as booked")
    expect tab.texts(role(:menuitem)) == ["12 Apr – 13 Apr 2027"]

    sample.change(sample.english, it => it.start_dates.push(day(2, 1)))  // It ended yesterday.
    for (course, start) in [
      (sample.safety, day(4, 4)),
      (sample.safety, day(4, 13)),
      (sample.english, day(2, 1)),
    ] {
      expect ann.send(Server.bookings.book(id, course, start)) fails e
        and e.message.contains("no longer possible")
    }

    expect ann.send(Server.bookings.book(id, sample.wiring, day(4, 5))) fails e
      and e.message == "That course is no longer on their route."
  })
}

test "a screen that's out of date can't move or remove a newer booking" with scenarios {
  play(() => {
    (sample, ann) = (Sample(), joined("ann"))
    id = aiming_for(ann, sample.labourer)
    ann.send(Server.bookings.book(id, sample.english, day(5, 3)))
    expect ann.send(Server.bookings.book(id, sample.english, day(3, 8))) fails e
      and e.message == "English is already booked."
    expect ann.send(Server.bookings.cancel(id, sample.english, day(3, 8))) fails e
      and e.message == "That booking has already been changed."
  })
}

test "a coach is told why the route has stopped using a booking" with scenarios, test_tabs {
  play(() => {
    (sample, ann) = (Sample(), joined("ann"))
    id = aiming_for(ann, sample.electrician)
    tab = ann.open_tab("/clients/{id}")
    book_on_page(tab, "Wiring", "5 Apr – 25 Apr 2027")
    expect tab.is_visible("Booked") and tab.count(css(".alert")) == 0

    book_on_page(tab, "English", "3 May – 30 May 2027")
    expect tab.is_visible(
      "The place on Wiring from 5 Apr 2027 would start before its prerequisites end."
    )
    expect tab.texts(css(".when"))[..2] == ["3 May – 30 May 2027", "7 Jun – 27 Jun 2027"]

    sample.change(sample.wiring, it => it.start_dates = [day(6, 7)])
    expect becomes_true(15s, () => tab.has_text(css(".alert"), "no longer listed"))
    ann.send(Server.plans.choose(id, sample.labourer))
    expect becomes_true(15s, () => tab.has_text(css(".alert"), "isn't needed for this route"))
    tab.click("Remove the booking for Wiring")
    expect tab.count(css(".alert")) == 0
  })
}
