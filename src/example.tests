import test_tabs { css }
import server/scenarios
import ./account { joined }
import ./main { play }
import ./occupations
import ./people { researcher }
import ./qualifications

test "a researcher can load the example once, and each of its routes has an end"
    with scenarios, test_tabs {
  play(() => {
    (rita, ann) = (researcher(), joined("ann"))
    expect not ann.open_tab("/occupations").is_visible("Load an example catalogue")
    expect ann.send(Server.example.load()) fails e and e.kind is :forbidden

    tab = rita.open_tab("/occupations")
    tab.click("Load an example catalogue")
    expect tab.count(css("article")) == 5
    for occupation in rita.send(Server.occupations.list()) {
      expect rita.send(Server.occupations.from_scratch(occupation.id)).end is not none
    }

    part_time = rita.send(Server.qualifications.list())
      .filter(it => rita.send(Server.qualifications.one(it.id)).details.pace is :part_time)
    expect part_time.map(it => it.name) == ["English B1", "English B2"]

    expect rita.send(Server.example.load()) fails e and e.message.contains("empty catalogue")
  })
}
