import test_tabs { css }
import server/scenarios
import ./account { joined }
import ./main { play }
import ./occupations
import ./people { researcher }
import ./plans { aiming_for }
import ./qualifications
import ./scenes/helpers { figures, pick }

test "a researcher can load the example once, and each of its routes has an end"
    with scenarios, test_tabs {
  play(() => {
    (rita, ann) = (researcher(), joined("ann"))
    expect not ann.open_tab("/occupations").is_visible("Load an example catalogue")
    expect ann.send(Server.example.load()) fails e and e.kind is :forbidden

    tab = rita.open_tab("/occupations")
    tab.click("Load an example catalogue")
    expect tab.count(css("article")) == 5
    for occupation in rita.send(Server.occupations.list()) {
      expect rita.send(Server.occupations.from_scratch(occupation.id)).end is not none
    }

    part_time = rita.send(Server.qualifications.list())
      .filter(it => rita.send(Server.qualifications.one(it.id)).details.pace is :part_time)
    expect part_time.map(it => it.name) == ["English B1", "English B2"]

    expect rita.send(Server.example.load()) fails e and e.message.contains("empty catalogue")
  })
}

test "in the example, someone who holds English B2 isn't sent on B1" with scenarios, test_tabs {
  play(() => {
    researcher().send(Server.example.load())
    ann = joined("ann")
    tab = ann.open_tab("/clients/{aiming_for(ann, "labourer")}")
    expect figures(tab).contains("after 2 courses | £298.50")

    pick(tab, "Add something they hold", "English B2")
    expect tab.texts(css(".courses a")) == ["Site Safety Card"]
    expect figures(tab).contains("after 1 course | £58.50")
  })
}
