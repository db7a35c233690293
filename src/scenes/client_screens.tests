import test_tabs { css }
import server/scenarios { wait }
import ../account { joined }
import ../caseload
import ../clients
import ../main { play }
import ../people { researcher }
import ../support/by_call { add_amal }

with scenarios, test_tabs

test "a coach adds, edits and deletes a client" {
  play(() => {
    tab = joined("ann").open_tab("/")
    tab.click("Add a client")
    tab.type("Name", " ")
    tab.type("Budget for fees (GBP)", "500")
    tab.click("Add")
    expect tab.is_visible("Enter a name of up to 100 characters.")
    tab.type("Name", "Amal")
    tab.click("Add")
    expect tab.texts(css("#about dd")) == ["£500"] and not tab.title().contains("Amal")

    tab.click("Edit details")
    tab.type("Free from, if not now", "2027-04-01")
    tab.type("Phone or email", "07700 900123")
    tab.click("Save")
    expect tab.texts(css("#about dd")) == ["£500", "1 Apr 2027", "07700 900123"]

    tab.click("More")
    tab.click("Delete this client")
    tab.click("Delete")
    expect tab.is_visible("No clients yet")
  })
}

test "a client is added once, whatever the network does" {
  play(() => {
    ann = joined("ann")
    tab = ann.open_tab("/clients")
    tab.click("Add a client")
    tab.type("Name", "Amal")
    tab.type("Budget for fees (GBP)", "0")
    tab.set_network(each(:lost_request(1), :lost_reply(1), :repeat(5s)))
    tab.click("Add")
    wait(45s)
    expect ann.send(Server.caseload.list()).size == 1 and tab.texts(css("h1")) == ["Amal"]
  })
}

test "a link to a client shows another coach nothing" {
  play(() => {
    tab = joined("bo").open_tab("/clients/{add_amal(joined("ann"))}")
    expect tab.is_visible("That isn't one of your clients.")
    tab.click("Back to the start")
    expect tab.is_visible("No clients yet") and not tab.received_text().contains("Amal")
  })
}

test "a researcher starts at the occupations, and isn't offered clients" {
  play(() => {
    tab = researcher().open_tab("/")
    expect tab.address() == "/occupations" and not tab.is_visible("Clients")
    tab.visit("/clients")
    expect not tab.is_visible("Add a client")
  })
}
