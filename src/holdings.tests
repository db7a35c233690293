import calls { Seen }
import tasks
import test_tabs { css }
import server/scenarios
import ./account { joined }
import ./catalogue { Credential }
import ./credentials
import ./main { play }
import ./support/by_call { add_amal }
import ./support/on_page { pick }
import ./support/sample { Sample }

test "a coach records what a client holds, and sees what each thing counts as"
    with scenarios, test_tabs {
  play(() => {
    (sample, ann) = (Sample(), joined("ann"))
    tab = ann.open_tab("/clients/{add_amal(ann)}")
    for name in ["Diploma (Syria)", "Exam", "Safety"] { pick(tab, "Add something they hold", name) }
    tab.click("Remove Exam")
    expect tab.texts(css(".holding small")) == ["Counts as Wiring", "Local qualification"]

    sample.change(sample.wiring, it => it.equivalents.clear())
    expect scenarios.becomes_true(15s, () => tab.is_visible("Not accepted for anything yet"))

    diploma = Credential { name: "Diploma", origin: "Syria" }
    sample.rita.send(Server.credentials.remove(sample.diploma, Seen.of(diploma)))
    expect scenarios.becomes_true(
      15s,
      () => tab.has_text(css("#holdings"), "No longer in the catalogue"),
    )
    expect tab.is_visible("Diploma (Syria)")
  })
}

test "things that are recorded at the same time are all kept, once each" with scenarios {
  play(() => {
    (sample, ann) = (Sample(), joined("ann"))
    (id, entries) = (add_amal(ann), [sample.ielts, sample.safety, sample.ielts, "unknown"])
    simulate(only: [], () => {
      replies = tasks.map_index(4, i => ann.post_call(Server.holdings.add(id, entries[i])))
      expect replies.map(reply => reply.status()) == [200, 200, 200, 400]
      names = ann.send(Server.holdings.list(id)).map(holding => holding.name)
      expect names.sorted() == ["IELTS (International)", "Safety"]
    })
  })
}
