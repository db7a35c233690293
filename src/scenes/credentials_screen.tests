import test_tabs { css }
import server/scenarios
import ../account { joined }
import ../main { play }
import ../people { researcher }

with scenarios, test_tabs

test "a researcher adds, edits and removes a credential, while a coach only watches" {
  play(() => {
    (tab, coach) = (researcher().open_tab("/credentials"), joined("ann").open_tab("/credentials"))
    expect tab.is_visible("No credentials are listed yet.")
    tab.click("Add a credential")
    tab.type("Title on the certificate", "Diploma")
    tab.type("Country or awarding body", "Siria")
    tab.click("Add")
    tab.click("Change Diploma")
    tab.click("Edit")
    tab.type("Country or awarding body", "Syria")
    tab.click("Save")
    expect tab.texts(css("tbody td"))[..2] == ["Diploma", "Syria"]

    expect scenarios.becomes_true(15s, () => coach.is_visible("Syria"))
    expect not coach.is_visible("Add a credential") and not coach.is_visible("Change Diploma")

    tab.click("Change Diploma")
    tab.click("Remove")
    tab.click("Remove")
    expect tab.is_visible("No credentials are listed yet.")
  })
}
