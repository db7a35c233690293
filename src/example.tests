import calls { Seen }
import test_tabs { css }
import server/scenarios { TestClient, wait }
import ./account { joined }
import ./credentials
import ./main { play }
import ./occupations
import ./people { researcher }
import ./qualifications
import ./support/by_call { add_amal, add_course, add_job, change_course, remove_course }
import ./support/office { Office }
import ./support/on_page { figures, pick, warnings }

test "a researcher can load the example once, and each of its routes has an end"
    with scenarios, test_tabs {
  play(() => {
    (rita, ann) = (researcher(), joined("ann"))
    expect not ann.open_tab("/occupations").is_visible("Load an example catalogue")
    expect ann.send(Server.example.load()) fails e and e.kind is :forbidden

    tab = rita.open_tab("/occupations")
    tab.click("Load an example catalogue")
    expect tab.count(css("article")) == 5
    for occupation in rita.send(Server.occupations.list()) {
      expect rita.send(Server.occupations.from_scratch(occupation.id)).end is not none
    }

    part_time = rita.send(Server.qualifications.list())
      .filter(it => rita.send(Server.qualifications.one(it.id)).details.pace is :part_time)
    expect part_time.map(it => it.name) == ["English B1", "English B2"]

    expect rita.send(Server.example.load()) fails e and e.message.contains("empty catalogue")
  })
}

test "in the example, someone who holds English B2 isn't sent on B1" with scenarios, test_tabs {
  play(() => {
    researcher().send(Server.example.load())
    ann = joined("ann")
    tab = ann.open_tab("/clients/{add_amal(ann)}")
    tab.click("Choose Site labourer")
    expect figures(tab).contains("after 2 courses | £298.50")

    pick(tab, "Add something they hold", "English B2")
    expect tab.texts(css(".courses a")) == ["Site Safety Card"]
    expect figures(tab).contains("after 1 course | £58.50")
  })
}

// The example's dates are counted from the week that it's loaded in.
test "README.md's example runs as it's shown, on any day of the week" with scenarios, test_tabs {
  days_later = each(0..7)
  play(() => {
    wait(24h * days_later)
    office = Office()
    office.rita.send(Server.example.load())
    tab = office.open_amal()
    tab.click("Choose Electrician")
    expect figures(tab).contains("after 5 courses | £2,703.50 | £2,003.50 over")

    pick(tab, "Add something they hold", "Diploma in Electrical Technology (Syria)")
    expect office.dates()
      == "English B1 7-62, Wiring Regulations 70-90, Site Safety Card 98-102, Electrician's Assessment 105-109"
    expect tab.texts(css(".fee")) == ["£240", "£395", "£58.50", "£560", "£1,253.50"]
    expect figures(tab).contains("after 4 courses | £1,253.50 | £553.50 over")

    pick(tab, "Add something they hold", "IELTS, band 6.5 or above (International)")
    expect tab.texts(css(".courses a"))
      == ["Site Safety Card", "Wiring Regulations", "Electrician's Assessment"]
    expect figures(tab).contains("after 3 courses | £1,013.50 | £313.50 over")
  })
}

// ## Loading it again

fn empty_the_catalogue(rita: TestClient) {
  for job in rita.send(Server.occupations.list()) {
    rita.send(Server.occupations.remove(job.id, Seen.of(job.details)))
  }

  courses = rita.send(Server.qualifications.list()).map(it => it.id)
  for id in courses {
    change_course(rita, id, it => {
      it.prerequisites = []
      it.equivalents = []
    })
  }

  for id in courses { remove_course(rita, id) }

  for paper in rita.send(Server.credentials.list()) {
    rita.send(Server.credentials.remove(paper.id, Seen.of(paper.details)))
  }
}

test "loading the example again gives a client nothing back" with scenarios, test_tabs {
  play(() => {
    office = Office()
    rita = office.rita
    rita.send(Server.example.load())
    office.change("First Aid at Work", it => it.name = "Forklift")
    tab = office.open_amal()
    ielts = "IELTS, band 6.5 or above (International)"
    for name in ["Forklift", ielts] { pick(tab, "Add something they hold", name) }
    tab.click("Choose Care worker")
    office.book("Safeguarding", 14)

    empty_the_catalogue(rita)
    rita.send(Server.example.load())
    tab.reload()
    expect tab.is_visible("The occupation that you chose is no longer in the catalogue.")
    expect tab.texts(css(".holding"))
      == ["Forklift", ielts].map(it => "{it} No longer in the catalogue, so it counts for nothing")

    tab.click("Choose Care worker")
    expect tab.texts(css(".courses a"))
      == ["English B1", "First Aid at Work", "Safeguarding", "Care Certificate"]
    expect tab.texts(css(".controls button[aria-label]")) == List.filled(4, "Mark as booked")
    expect figures(tab).ends_with("£420 | £235 to spare | £45 | £700 | The fees fit")
    expect warnings(tab) == [
      "The place on Safeguarding from 15 Mar 2027 isn't needed for this route. Its fee of £45 still counts against the budget.",
    ]
  })
}

// Earlier versions gave the example's entries these ids, so a client may still refer to them.
const earlier_ids = """
  ielts preliminary electrical_syria electrical_ukraine nursing_eritrea nursing_iran teaching
  accounting red_crescent english_b1 english_b2 installation wiring inspection site_safety first_aid
  safeguarding care classroom bookkeeping payroll electrician labourer carer assistant clerk
  """

fn listed_ids(rita: TestClient) -> List<Text> {
  rita.send(Server.credentials.list()).map(it => it.id)
    + rita.send(Server.qualifications.list()).map(it => it.id)
    + rita.send(Server.occupations.list()).map(it => it.id)
}

type Addition = example | credential | qualification | occupation

// A client knows an entry only by its id. Each one here has the same name as the last of its kind.
test "a new entry never has the id of one that was removed, however it's added" with scenarios {
  additions = [each(Addition.all), each(Addition.all)]
  play(() => {
    rita = researcher()
    var used = Set.of(earlier_ids.words().list().map(id => Text(id)))
    for addition in additions {
      match addition {
        :example => rita.send(Server.example.load())
        :credential =>
          _ = rita.send(Server.credentials.add(Credential { name: "Any", origin: "Any" }))
        :qualification => _ = add_course(rita, "Any", 0, 1, [])
        :occupation => _ = add_job(rita, "Any", [])
      }

      ids = listed_ids(rita)
      expect ids.size == if addition is :example { 26 } else { 1 }
      for id in ids {
        expect not used.has(id)
        _ = used.add(id)
      }

      empty_the_catalogue(rita)
    }
  })
}
