// What becomes of a booked place as the catalogue and the client's plans change.
import test_tabs { BrowserTab, css }
import server/scenarios { wait }
import ../catalogue { Amount }
import ../main { play }
import ../support/by_call { aiming_for }
import ../support/days { day }
import ../support/office { Office }
import ../support/on_page { figures, record_on_page, remove_by_button, table_rows, warnings }
import ../support/set_ups { a_week_into_english }

with scenarios, test_tabs

test "a place keeps its fee and its days when the catalogue changes" {
  play(() => {
    office = a_week_into_english()
    office.change("English", it => {
      it.start_dates = [day(35)]
      it.fee = 350
      it.length.count = 42
    })

    tab = office.open_amal()
    expect tab.texts(css(".when")) == ["22 Feb – 21 Mar 2027", "29 Mar – 2 Apr 2027"]
    expect tab.texts(css(".courses small")) == ["28 days", "5 days · after English"]
    expect tab.texts(css(".fee")) == ["£200", "£100", "£300"]
    expect figures(tab)
      == "2 Apr 2027 | after 2 courses | £300 | £100 to spare | £400 | The fees fit"
    expect tab.is_visible("Under way") and warnings(tab).is_empty()
    expect office.list_row()
      .ends_with("English 22 Feb 2027 | Under way | 2 Apr 2027 | £100 to spare")

    newcomer = office.ann.open_tab("/clients/{aiming_for(office.ann, office.id("Labourer"))}")
    expect newcomer.texts(css(".when"))
      == ["5 Apr – 16 May 2027", "No listed start date is late enough"]
    expect newcomer.texts(css(".fee")) == ["£350", "£100", "£450"]

    // An open tab would follow changes for all of those days, which is slow to simulate.
    tab.close()
    newcomer.close()
    wait(24h * 20)
    last_day = office.open_amal()
    record_on_page(last_day, "English", true)
    expect last_day.texts(css("#about dd")) == ["£400", "£200"]
    expect last_day.texts(css(".holding small")) == ["Passed on 21 Mar 2027"]
  })
}

test "the researcher marks a course full-time, and a place keeps the mark that it was booked with" {
  play(() => {
    office = a_week_into_english()
    for id in [office.id("English"), office.id("Safety")] {
      form = office.rita.open_tab("/qualifications/{id}")
      expect form.is_visible("Part-time")
      form.click("Edit")
      form.type("Full-time or part-time", "Full-time")
      form.click("Save")
      expect form.is_visible("Full-time")
    }

    particulars: List<Text> = ["28 days", "5 days · full-time · after English"]
    expect office.open_amal().texts(css(".courses small")) == particulars
    office.book("Safety", 28)
    office.change("Safety", it => it.pace = :part_time)
    expect office.open_amal().texts(css(".courses small")) == particulars
  })
}

test "a place whose date is no longer listed is followed, with a warning" {
  play(() => {
    office = a_week_into_english()
    office.book("Safety", 28)
    office.set_starts("Safety", [70])
    tab = office.open_amal()
    expect tab.texts(css(".when"))[1] == "29 Mar – 2 Apr 2027" and tab.is_visible("Booked")
    expect warnings(tab) == [
      "The place on Safety from 29 Mar 2027 is on a date that's no longer listed. Check with the provider.",
    ]
    expect office.list_row().contains("Check with the provider")

    remove_by_button(tab, "Safety")
    expect tab.texts(css(".when"))[1] == "10 May – 14 May 2027" and warnings(tab).is_empty()
    expect office.list_row().contains("| Under way |")
  })
}

test "that warning lasts until the place's first day" {
  play(() => {
    office = a_week_into_english()
    office.book("Safety", 28)
    office.set_starts("Safety", [])
    wait(24h * 27)
    eve = office.open_amal()
    expect warnings(eve).size == 1
    eve.close()
    expect office.list_row().contains("| Result due Check with the provider |")
    wait(24h)
    expect warnings(office.open_amal()).is_empty() and not office.list_row().contains("Check")
  })
}

test "a place's result can be recorded once its qualification has been removed" {
  play(() => {
    office = a_week_into_english()
    office.choose("Carer")
    remove_labourer_and_its_courses(office)
    wait(24h * 20)
    tab = office.open_amal()
    record_on_page(tab, "English", true)
    expect tab.texts(css("#about dd")) == ["£400", "£200"] and tab.is_visible("Remove English")
  })
}

fn remove_labourer_and_its_courses(office: Office) {
  office.remove_job("Labourer")
  for name in ["Safety", "English"] { office.remove_course(name) }
}

// ## The budget

// How the budget stands for each occupation.
fn comparison(tab: BrowserTab) -> List<Text> {
  tab.click("Compare occupations")
  tab.texts(css("tbody strong, tbody .badge:not(.primary)"))
}

test "a place that's off the route counts against the budget until it's removed" {
  play(() => {
    office = a_week_into_english()
    tab = office.open_amal()
    expect comparison(tab) == ["Carer", "£100 over", "Labourer", "£100 to spare"]
    expect table_rows(tab)[0].contains("| £300 and £200 for other booked places |")

    tab.click("Choose Carer")
    expect tab.texts(css(".stats dt")) == ["Finishes", "Fees", "Other booked places", "Budget"]
    expect figures(tab)
      == "24 Mar 2027 | after 1 course | £300 | £100 over | £200 | £400 | The fees don't fit"
    expect warnings(tab) == [
      "The place on English from 22 Feb 2027 isn't needed for this route. Its fee of £200 still counts against the budget.",
    ]
    expect office.list_row().ends_with("£100 over")

    remove_by_button(tab, "English")
    expect figures(tab)
      == "24 Mar 2027 | after 1 course | £300 | £100 to spare | £400 | The fees fit"
    expect office.list_row().ends_with("£100 to spare")
    expect comparison(tab)[..2] == ["Carer", "£100 to spare"]
  })
}

test "a place that's off the route counts at its own fee, and only as spent once it has its result" {
  play(() => {
    office = a_week_into_english()
    office.choose("Carer")
    office.change("English", it => it.fee = 350)
    wait(24h * 20)
    tab = office.open_amal()
    expect figures(tab).ends_with("£300 | £100 over | £200 | £400 | The fees don't fit")
    record_on_page(tab, "English", false)
    expect figures(tab).ends_with("£300 | £100 over | £200 | The fees don't fit")
    expect tab.texts(css(".stats dt")) == ["Finishes", "Fees", "Left of £400"]
  })
}

test "a place counts even if the client needs no courses" {
  play(() => {
    office = a_week_into_english()
    office.hold("Safety")
    tab = office.open_amal()
    expect tab.is_visible("Qualified now. No courses are needed.")
    expect figures(tab) == "£0 | £200 to spare | £200 | £400 | The fees fit"
    expect office.list_row().ends_with("Qualified now | £200 to spare")
  })
}

test "a booked course that's planned afresh only counts once, at the route's fee" {
  (fee, sums) = each<(Amount, Str)>((100, "£300 | £100 to spare"), (150, "£350 | £50 to spare"))
  play(() => {
    office = a_week_into_english()
    office.book("Safety", 28)
    office.cancel("English", -7)
    office.change("Safety", it => it.fee = fee)
    tab = office.open_amal()
    expect tab.texts(css(".when")) == ["5 Apr – 2 May 2027", "10 May – 14 May 2027"]
    expect warnings(tab)
      == ["The place on Safety from 29 Mar 2027 would start before its prerequisites end."]
    expect figures(tab) == "14 May 2027 | after 2 courses | {sums} | £400 | The fees fit"
  })
}

// ## With no occupation

test "a client whose occupation is removed still has their place, and its result" {
  play(() => {
    office = a_week_into_english()
    remove_labourer_and_its_courses(office)
    expect office.list_row() == "A Amal | Occupation removed |  | Check a booking |  | "
    wait(24h * 20)
    tab = office.open_amal()
    expect warnings(tab) == [
      "The place on English from 22 Feb 2027 is still booked. Its fee of £200 still counts against the budget.",
    ]

    record_on_page(tab, "English", false)
    expect tab.texts(css("#about dd")) == ["£400", "£200"] and warnings(tab).is_empty()
    expect office.list_row() == "A Amal | Occupation removed |  |  |  | "
  })
}

test "a place can be removed while its client has no occupation" {
  play(() => {
    office = a_week_into_english()
    remove_labourer_and_its_courses(office)
    tab = office.open_amal()
    expect table_rows(tab)[0].contains("£100 over")
    remove_by_button(tab, "English")
    expect warnings(tab).is_empty() and table_rows(tab)[0].contains("£100 to spare")
  })
}
