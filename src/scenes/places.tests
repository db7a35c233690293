// What becomes of a booked place as the catalogue and the client's plans change.
import calls { Seen }
import test_tabs { BrowserTab, css }
import server/scenarios { TestClient, wait }
import ../account { signed_in }
import ../bookings
import ../catalogue { Amount, Count, Day, Length, Occupation, Pace, Qualification }
import ../client { Profile }
import ../clients
import ../holdings
import ../main { play }
import ../occupations
import ../people { invited, researcher }
import ../plans
import ../support/by_call { add_course, aiming_for, change_course, remove_course, remove_job }
import ../support/days { date }
import ../support/on_page {
  figures, first_row_of_list, record_on_page, remove_by_button, table_rows, warnings,
}

with scenarios, test_tabs

// Amal is Ann's client, has £400, aims for Labourer, and is a week into English. Rita is the
// researcher, and the other fields are ids.
pub data Midway {
  rita: TestClient,
  ann: TestClient,
  ann_id: Text,
  amal: Text,
  english: Text,
  safety: Text,
  care: Text,
  labourer: Text,
  carer: Text,
}

pub fn Midway.new() -> Midway {
  (rita, (ann, ann_id)) = (researcher(), invited("ann"))
  english = add_course(rita, "English", 200, 28, [date(2, 22), date(4, 5)])
  safety = add_course(rita, "Safety", 100, 5, [date(3, 29), date(5, 10)], needs: [english])
  care = add_course(rita, "Care", 300, 10, [date(3, 15)])
  labourer =
    rita.send(Server.occupations.add(Occupation { name: "Labourer", requirements: [safety] }))
  carer = rita.send(Server.occupations.add(Occupation { name: "Carer", requirements: [care] }))
  amal = ann.send(Server.clients.add(Profile { name: "Amal", budget: 400 }))
  ann.send(Server.plans.choose(amal, labourer))
  ann.send(Server.bookings.book(amal, english, date(2, 22)))
  Midway { rita, ann, ann_id, amal, english, safety, care, labourer, carer }
}

// Ann signs in afresh, since a scene may have outlasted her session.
fn Midway.open_amal(self) -> BrowserTab { signed_in("ann").open_tab("/clients/{@amal}") }

test "a place keeps its fee and its days when the catalogue changes" {
  play(() => {
    scene = Midway()
    change_course(scene.rita, scene.english, it => {
      it.start_dates = [date(4, 5)]
      it.fee = 350
      it.length.count = 42
    })

    tab = scene.open_amal()
    expect tab.texts(css(".when")) == ["22 Feb – 21 Mar 2027", "29 Mar – 2 Apr 2027"]
    expect tab.texts(css(".courses small")) == ["28 days", "5 days · after English"]
    expect tab.texts(css(".fee")) == ["£200", "£100", "£300"]
    expect figures(tab)
      == "2 Apr 2027 | after 2 courses | £300 | £100 to spare | £400 | The fees fit"
    expect tab.is_visible("Under way") and warnings(tab).is_empty()
    expect first_row_of_list()
      .ends_with("English 22 Feb 2027 | Under way | 2 Apr 2027 | £100 to spare")

    newcomer = scene.ann.open_tab("/clients/{aiming_for(scene.ann, scene.labourer)}")
    expect newcomer.texts(css(".when"))
      == ["5 Apr – 16 May 2027", "No listed start date is late enough"]
    expect newcomer.texts(css(".fee")) == ["£350", "£100", "£450"]

    // An open tab would follow changes for all of those days, which is slow to simulate.
    tab.close()
    newcomer.close()
    wait(24h * 20)
    last_day = scene.open_amal()
    record_on_page(last_day, "English", true)
    expect last_day.texts(css("#about dd")) == ["£400", "£200"]
    expect last_day.texts(css(".holding small")) == ["Passed on 21 Mar 2027"]
  })
}

test "the researcher marks a course full-time, and a place keeps the mark that it was booked with" {
  play(() => {
    scene = Midway()
    for id in [scene.english, scene.safety] {
      form = scene.rita.open_tab("/qualifications/{id}")
      expect form.is_visible("Part-time")
      form.click("Edit")
      form.type("Full-time or part-time", "Full-time")
      form.click("Save")
      expect form.is_visible("Full-time")
    }

    particulars: List<Text> = ["28 days", "5 days · full-time · after English"]
    expect scene.open_amal().texts(css(".courses small")) == particulars
    scene.ann.send(Server.bookings.book(scene.amal, scene.safety, date(3, 29)))
    change_course(scene.rita, scene.safety, it => it.pace = :part_time)
    expect scene.open_amal().texts(css(".courses small")) == particulars
  })
}

test "a place whose date is no longer listed is followed, with a warning" {
  play(() => {
    scene = Midway()
    scene.ann.send(Server.bookings.book(scene.amal, scene.safety, date(3, 29)))
    change_course(scene.rita, scene.safety, it => it.start_dates = [date(5, 10)])
    tab = scene.open_amal()
    expect tab.texts(css(".when"))[1] == "29 Mar – 2 Apr 2027" and tab.is_visible("Booked")
    expect warnings(tab) == [
      "The place on Safety from 29 Mar 2027 is on a date that's no longer listed. Check with the provider.",
    ]
    expect first_row_of_list().contains("Check with the provider")

    remove_by_button(tab, "Safety")
    expect tab.texts(css(".when"))[1] == "10 May – 14 May 2027" and warnings(tab).is_empty()
    expect first_row_of_list().contains("| Under way |")
  })
}

test "that warning lasts until the place's first day" {
  play(() => {
    scene = Midway()
    scene.ann.send(Server.bookings.book(scene.amal, scene.safety, date(3, 29)))
    change_course(scene.rita, scene.safety, it => it.start_dates = [])
    wait(24h * 27)
    eve = scene.open_amal()
    expect warnings(eve).size == 1
    eve.close()
    expect first_row_of_list().contains("| Result due Check with the provider |")
    wait(24h)
    expect warnings(scene.open_amal()).is_empty() and not first_row_of_list().contains("Check")
  })
}

test "a place's result can be recorded once its qualification has been removed" {
  play(() => {
    scene = Midway()
    scene.ann.send(Server.plans.choose(scene.amal, scene.carer))
    scene.remove_labourer_and_its_courses()
    wait(24h * 20)
    tab = scene.open_amal()
    record_on_page(tab, "English", true)
    expect tab.texts(css("#about dd")) == ["£400", "£200"] and tab.is_visible("Remove English")
  })
}

fn Midway.remove_labourer_and_its_courses(self) {
  remove_job(@rita, @labourer)
  for id in [@safety, @english] { remove_course(@rita, id) }
}

// ## The budget

// How the budget stands for each occupation.
fn comparison(tab: BrowserTab) -> List<Text> {
  tab.click("Compare occupations")
  tab.texts(css("tbody strong, tbody .badge:not(.primary)"))
}

test "a place that's off the route counts against the budget until it's removed" {
  play(() => {
    tab = Midway().open_amal()
    expect comparison(tab) == ["Carer", "£100 over", "Labourer", "£100 to spare"]
    expect table_rows(tab)[0].contains("| £300 and £200 for other booked places |")

    tab.click("Choose Carer")
    expect tab.texts(css(".stats dt")) == ["Finishes", "Fees", "Other booked places", "Budget"]
    expect figures(tab)
      == "24 Mar 2027 | after 1 course | £300 | £100 over | £200 | £400 | The fees don't fit"
    expect warnings(tab) == [
      "The place on English from 22 Feb 2027 isn't needed for this route. Its fee of £200 still counts against the budget.",
    ]
    expect first_row_of_list().ends_with("£100 over")

    remove_by_button(tab, "English")
    expect figures(tab)
      == "24 Mar 2027 | after 1 course | £300 | £100 to spare | £400 | The fees fit"
    expect first_row_of_list().ends_with("£100 to spare")
    expect comparison(tab)[..2] == ["Carer", "£100 to spare"]
  })
}

test "a place that's off the route counts at its own fee, and only as spent once it has its result" {
  play(() => {
    scene = Midway()
    scene.ann.send(Server.plans.choose(scene.amal, scene.carer))
    change_course(scene.rita, scene.english, it => it.fee = 350)
    wait(24h * 20)
    tab = scene.open_amal()
    expect figures(tab).ends_with("£300 | £100 over | £200 | £400 | The fees don't fit")
    record_on_page(tab, "English", false)
    expect figures(tab).ends_with("£300 | £100 over | £200 | The fees don't fit")
    expect tab.texts(css(".stats dt")) == ["Finishes", "Fees", "Left of £400"]
  })
}

test "a place counts even if the client needs no courses" {
  play(() => {
    scene = Midway()
    scene.ann.send(Server.holdings.add(scene.amal, scene.safety))
    tab = scene.open_amal()
    expect tab.is_visible("Qualified now. No courses are needed.")
    expect figures(tab) == "£0 | £200 to spare | £200 | £400 | The fees fit"
    expect first_row_of_list().ends_with("Qualified now | £200 to spare")
  })
}

test "a booked course that's planned afresh only counts once, at the route's fee" {
  (fee, sums) = each<(Amount, Str)>((100, "£300 | £100 to spare"), (150, "£350 | £50 to spare"))
  play(() => {
    scene = Midway()
    scene.ann.send(Server.bookings.book(scene.amal, scene.safety, date(3, 29)))
    scene.ann.send(Server.bookings.cancel(scene.amal, scene.english, date(2, 22)))
    change_course(scene.rita, scene.safety, it => it.fee = fee)
    tab = scene.open_amal()
    expect tab.texts(css(".when")) == ["5 Apr – 2 May 2027", "10 May – 14 May 2027"]
    expect warnings(tab)
      == ["The place on Safety from 29 Mar 2027 would start before its prerequisites end."]
    expect figures(tab) == "14 May 2027 | after 2 courses | {sums} | £400 | The fees fit"
  })
}

// ## With no occupation

test "a client whose occupation is removed still has their place, and its result" {
  play(() => {
    scene = Midway()
    scene.remove_labourer_and_its_courses()
    expect first_row_of_list() == "A Amal | Occupation removed |  | Check a booking |  | "
    wait(24h * 20)
    tab = scene.open_amal()
    expect warnings(tab) == [
      "The place on English from 22 Feb 2027 is still booked. Its fee of £200 still counts against the budget.",
    ]

    record_on_page(tab, "English", false)
    expect tab.texts(css("#about dd")) == ["£400", "£200"] and warnings(tab).is_empty()
    expect first_row_of_list() == "A Amal | Occupation removed |  |  |  | "
  })
}

test "a place can be removed while its client has no occupation" {
  play(() => {
    scene = Midway()
    scene.remove_labourer_and_its_courses()
    tab = scene.open_amal()
    expect table_rows(tab)[0].contains("£100 over")
    remove_by_button(tab, "English")
    expect warnings(tab).is_empty() and table_rows(tab)[0].contains("£100 to spare")
  })
}
