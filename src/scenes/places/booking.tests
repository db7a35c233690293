// Booking a place, and what it keeps when the catalogue changes.
import test_tabs { css, role }
import server/scenarios { wait }
import ../../account { joined }
import ../../bookings
import ../../main { play }
import ../../support/by_call { aiming_for, first_leg }
import ../../support/days { date, day }
import ../../support/office { Office }
import ../../support/on_page {
  book_on_page, figures, record_on_page, remove_by_button, remove_from_menu, warnings,
}
import ../../support/sample { Sample }
import ../../support/set_ups { a_week_into_english }

with scenarios, test_tabs

test "a booked course stays on its date once it has begun" {
  play(() => {
    (sample, ann) = (Sample(), joined("ann"))
    id = aiming_for(ann, sample.electrician)
    ann.send(Server.bookings.book(id, sample.english, date(3, 8)))
    wait(24h * 7)
    expect first_leg(ann, id).stage is :under_way
    wait(24h * 3)
    tab = ann.open_tab("/clients/{id}")
    expect tab.is_visible("Under way") and figures(tab).starts_with("10 May 2027")

    remove_from_menu(tab, "English")
    expect tab.texts(css(".when"))[0] == "3 May – 30 May 2027"

    // A client may already be on a course when their coach hears of it.
    book_on_page(tab, "English", "8 Mar – 4 Apr 2027")
    expect tab.is_visible("Under way")
  })
}

test "only a date that works can be booked" {
  play(() => {
    (sample, ann) = (Sample(), joined("ann"))
    id = aiming_for(ann, sample.labourer)
    tab = ann.open_tab("/clients/{id}")
    tab.click("Mark Safety as booked")
    expect tab.texts(role(:menuitem)) == ["12 Apr – 13 Apr 2027"]

    sample.change(sample.english, it => it.start_dates.push(date(2, 1)))  // It ended yesterday.
    for (course, start) in [
      (sample.safety, date(4, 4)),
      (sample.safety, date(4, 13)),
      (sample.english, date(2, 1)),
    ] {
      expect ann.send(Server.bookings.book(id, course, start)) fails e
        and e.message.contains("no longer possible")
    }

    expect ann.send(Server.bookings.book(id, sample.wiring, date(4, 5))) fails e
      and e.message == "That course is no longer on their route."
  })
}

test "a screen that's out of date can't move or remove a newer booking" {
  play(() => {
    (sample, ann) = (Sample(), joined("ann"))
    id = aiming_for(ann, sample.labourer)
    ann.send(Server.bookings.book(id, sample.english, date(5, 3)))
    expect ann.send(Server.bookings.book(id, sample.english, date(3, 8))) fails e
      and e.message == "English is already booked."
    expect ann.send(Server.bookings.cancel(id, sample.english, date(3, 8))) fails e
      and e.message == "That booking has already been changed."
  })
}

// ## When the catalogue changes

test "a place keeps its fee and its days when the catalogue changes" {
  play(() => {
    office = a_week_into_english()
    office.change("English", it => {
      it.start_dates = [day(35)]
      it.fee = 350
      it.length.count = 42
    })

    tab = office.open_amal()
    expect tab.texts(css(".when")) == ["22 Feb – 21 Mar 2027", "29 Mar – 2 Apr 2027"]
    expect tab.texts(css(".courses small")) == ["28 days", "5 days · after English"]
    expect tab.texts(css(".fee")) == ["£200", "£100", "£300"]
    expect figures(tab)
      == "2 Apr 2027 | after 2 courses | £300 | £100 to spare | £400 | The fees fit"
    expect tab.is_visible("Under way") and warnings(tab).is_empty()
    expect office.list_row()
      .ends_with("English 22 Feb 2027 | Under way | 2 Apr 2027 | £100 to spare")

    newcomer = office.ann.open_tab("/clients/{aiming_for(office.ann, office.id("Labourer"))}")
    expect newcomer.texts(css(".when"))
      == ["5 Apr – 16 May 2027", "No listed start date is late enough"]
    expect newcomer.texts(css(".fee")) == ["£350", "£100", "£450"]

    // An open tab would follow changes for all of those days, which is slow to simulate.
    tab.close()
    newcomer.close()
    wait(24h * 20)
    last_day = office.open_amal()
    record_on_page(last_day, "English", true)
    expect last_day.texts(css("#about dd")) == ["£400", "£200"]
    expect last_day.texts(css(".holding small")) == ["Passed on 21 Mar 2027"]
  })
}

test "a place shows the catalogue's provider, and doesn't say that its own terms differ" {
  play(() => {
    office = Office()
    office.add_course("B1", 240, 30, [10])
    office.change("B1", it => it.provider = "Old College")
    office.aim_for("Tutor", ["B1"])
    office.book("B1", 10)
    office.change("B1", it => {
      it.provider = "New College"
      it.fee = 60
      it.length.count = 5
    })

    expect office.route() == "B1 10-39 | 460.00"
    tab = office.open_amal()
    expect tab.texts(css(".courses small")) == ["30 days · New College"]
    expect tab.texts(css(".fee")) == ["£240", "£240"]
    expect tab.is_visible("Booked") and tab.count(css(".alert")) == 0
  })
}

test "the researcher marks a course full-time, and a place keeps the mark that it was booked with" {
  play(() => {
    office = a_week_into_english()
    for id in [office.id("English"), office.id("Safety")] {
      form = office.rita.open_tab("/qualifications/{id}")
      expect form.is_visible("Part-time")
      form.click("Edit")
      form.type("Full-time or part-time", "Full-time")
      form.click("Save")
      expect form.is_visible("Full-time")
    }

    particulars: List<Text> = ["28 days", "5 days · full-time · after English"]
    expect office.open_amal().texts(css(".courses small")) == particulars
    office.book("Safety", 28)
    office.change("Safety", it => it.pace = :part_time)
    expect office.open_amal().texts(css(".courses small")) == particulars
  })
}

test "a place whose date is no longer listed is followed, with a warning" {
  play(() => {
    office = a_week_into_english()
    office.book("Safety", 28)
    office.set_starts("Safety", [70])
    tab = office.open_amal()
    expect tab.texts(css(".when"))[1] == "29 Mar – 2 Apr 2027" and tab.is_visible("Booked")
    expect warnings(tab) == [
      "The place on Safety from 29 Mar 2027 is on a date that's no longer listed. Check with the provider.",
    ]
    expect office.list_row().contains("Check with the provider")

    remove_by_button(tab, "Safety")
    expect tab.texts(css(".when"))[1] == "10 May – 14 May 2027" and warnings(tab).is_empty()
    expect office.list_row().contains("| Under way |")
  })
}

test "that warning lasts until the place's first day" {
  play(() => {
    office = a_week_into_english()
    office.book("Safety", 28)
    office.set_starts("Safety", [])
    wait(24h * 27)
    eve = office.open_amal()
    expect warnings(eve).size == 1
    eve.close()
    expect office.list_row().contains("| Result due Check with the provider |")
    wait(24h)
    expect warnings(office.open_amal()).is_empty() and not office.list_row().contains("Check")
  })
}
