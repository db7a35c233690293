import test_tabs { css }
import server/scenarios { wait }
import ../account { joined }
import ../main { play }
import ../support/on_page { pick, table_rows }
import ../support/sample { Sample }

with scenarios, test_tabs

test "a researcher lists a qualification, with a credential that's new too, and removes it" {
  play(() => {
    tab = Sample().rita.open_tab("/qualifications")
    tab.click("Add a qualification")
    tab.type("Name", "Inspection")
    tab.type("Fee (GBP)", "-5")
    tab.type("Course length", "2")
    for i, date in ["2027-12-27", "2027-06-07"] {
      tab.click("Add a date")
      tab.type("Start date {i + 1}", date)
    }

    pick(tab, "Prerequisites", "Wiring")
    pick(tab, "Accepted equivalents", "Diploma (Syria)")
    tab.click("List a new credential")
    tab.type("Title on the certificate", "Licence")
    tab.type("Country or awarding body", "Ukraine")
    tab.click("Add")
    tab.click("Save")
    expect tab.is_visible("Enter an amount from 0 to 1,000,000.")

    tab.type("Fee (GBP)", "1250.5")
    tab.click("Save")
    expect tab.texts(css(".stats dd")) == ["£1,250.50", "2 weeks", "7 Jun 2027"]
    expect tab.texts(css("#dates li")) == ["7 Jun – 20 Jun 2027", "27 Dec 2027 – 9 Jan 2028"]
    expect tab.texts(css("#equivalents li")) == ["Diploma (Syria)", "Licence (Ukraine)"]
    expect tab.texts(css("#related li")) == ["Wiring"]

    tab.click("Remove")
    tab.click("Remove it")
    expect tab.texts(css(".row-link")) == ["English", "Exam", "Safety", "Wiring"]
  })
}

test "an edit keeps the dates that have passed, and a circle is explained" {
  play(() => {
    sample = Sample()
    tab = sample.rita.open_tab("/qualifications/{sample.english}")
    expect tab.texts(css("#related li")) == ["Safety", "Wiring"]
    tab.click("Edit")
    expect tab.is_visible("Show 1 past date") and not tab.is_visible("Start date 1")
    tab.click("Remove start date 2")
    tab.click("Save")
    expect sample.qualification(sample.english).start_dates.map(it => "{it}")
      == ["2027-02-15", "2027-05-03"]

    tab.click("Edit")
    pick(tab, "Prerequisites", "Exam")
    tab.click("Save")
    expect tab.is_visible(
      "Those prerequisites go round in a circle, so nobody could ever start English."
    )
  })
}

test "the list has each course's next start, and points out those whose dates have run out" {
  play(() => {
    _ = Sample()
    wait(24h * 45)  // until 15 April
    tab = joined("ann").open_tab("/qualifications")
    expect table_rows(tab) == [
      "English | Language | 4 weeks | 3 May 2027 | 1 | £120",
      "Exam | Exam or licence | 1 day | 20 Apr 2027 | 0 | £80",
      "Safety | Safety | 2 days | None listed | 0 | £35.50",
      "Wiring City College | Training | 3 weeks | 7 Jun 2027 | 1 | £450",
    ]
    expect tab.has_text(css(".alert"), "No start dates are coming up for Safety.")

    expect not tab.is_visible("Add a qualification")
    tab.click("Wiring")
    expect not tab.is_visible("Edit") and not tab.is_visible("Remove")
  })
}
