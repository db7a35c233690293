import test_tabs { css }
import server/scenarios
import ../account { joined }
import ../main { play }
import ../sample { Sample }
import ./helpers { pick }

with scenarios, test_tabs

test "a researcher adds, edits and removes an occupation" {
  play(() => {
    tab = Sample().rita.open_tab("/occupations")
    tab.click("Add an occupation")
    tab.type("Name", "Caretaker")
    pick(tab, "Requires", "Safety")
    tab.click("Add")
    tab.click("Edit")
    pick(tab, "Requires", "English")
    tab.click("Save")
    expect tab.texts(css("#requirements li")) == ["Safety", "English"]

    tab.click("Remove")
    tab.click("Remove it")
    expect tab.texts(css("article h2")) == ["Electrician", "Labourer"]
  })
}

test "a coach searches the occupations, and isn't offered a way to change them" {
  play(() => {
    _ = Sample()
    tab = joined("ann").open_tab("/occupations")
    expect not tab.is_visible("Add an occupation")
    tab.type("Search", "build")
    expect tab.texts(css("article h2")) == ["Labourer"]
    tab.click("Labourer")
    expect not tab.is_visible("Edit") and not tab.is_visible("Remove")
    tab.click(css("#requirements a"))
    expect tab.texts(css("#occupations li")) == ["Electrician", "Labourer"]
  })
}
