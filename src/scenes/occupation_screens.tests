import test_tabs { BrowserTab, css }
import server/scenarios { wait }
import ../account { joined }
import ../main { play }
import ../support/on_page { pick }
import ../support/sample { Sample }

with scenarios, test_tabs

test "a researcher adds, edits and removes an occupation" {
  play(() => {
    tab = Sample().rita.open_tab("/occupations")
    tab.click("Add an occupation")
    tab.type("Name", "Caretaker")
    pick(tab, "Requires", "Safety")
    tab.click("Add")
    tab.click("Edit")
    pick(tab, "Requires", "English")
    tab.click("Save")
    expect tab.texts(css("#requirements li")) == ["Safety", "English"]

    tab.click("Remove")
    tab.click("Remove it")
    expect tab.texts(css("article h2")) == ["Electrician", "Labourer"]
  })
}

test "a coach searches the occupations, and isn't offered a way to change them" {
  play(() => {
    _ = Sample()
    tab = joined("ann").open_tab("/occupations")
    expect not tab.is_visible("Add an occupation")
    tab.type("Search", "build")
    expect tab.texts(css("article h2")) == ["Labourer"]
    tab.click("Labourer")
    expect not tab.is_visible("Edit") and not tab.is_visible("Remove")
    tab.click(css("#requirements a"))
    expect tab.texts(css("#occupations li")) == ["Electrician", "Labourer"]
  })
}

test "a route lists its courses by date, and totals their fees" {
  play(() => {
    sample = Sample()
    tab = sample.rita.open_tab("/occupations/{sample.electrician}")
    expect tab.texts(css(".courses a")) == ["English", "Wiring", "Safety", "Exam"]

    // Safety also starts on 4 April, but that's the last day of English.
    expect tab.texts(css(".when"))
      == ["8 Mar – 4 Apr 2027", "5 Apr – 25 Apr 2027", "12 Apr – 13 Apr 2027", "10 May 2027"]
    expect tab.texts(css(".courses small")) == [
      "4 weeks",
      "3 weeks · City College · after English",
      "2 days · after English",
      "1 day · after Wiring and Safety",
    ]
    expect tab.texts(css(".fee")) == ["£120", "£450", "£35.50", "£80", "£685.50"]
  })
}

fn style_in_lane(tab: BrowserTab, lane: Int, part: Str) -> Text {
  tab.attribute(css(".lane:nth-child({lane + 1}) {part}"), "style") else ""
}

// March to May is 92 days. English covers 28 of them after the first 7, and Exam 1 after 70.
test "the timeline draws each course at its dates, and joins it to its prerequisites" {
  play(() => {
    sample = Sample()
    tab = sample.rita.open_tab("/occupations/{sample.electrician}")
    expect tab.texts(css(".month")) == ["2027 Mar", "Apr", "May"]
    expect tab.attribute(css(".month:nth-child(2)"), "style") == "left: 33.7%;"
    expect style_in_lane(tab, 1, ".bar") == "left: 7.61%; width: 30.43%;"
    expect style_in_lane(tab, 4, ".bar") == "left: 76.09%; width: 1.09%;"
    expect style_in_lane(tab, 3, ".connector") == "left: 38.04%; width: 7.61%; height: 200%;"
    expect tab.count(css(".connector")) == 4
  })
}

test "once a start date has passed the route moves on, and says what then has no date" {
  play(() => {
    sample = Sample()
    wait(24h * 8)
    tab = sample.rita.open_tab("/occupations/{sample.electrician}")
    expect tab.texts(css(".when")) == [
      "3 May – 30 May 2027",
      "7 Jun – 27 Jun 2027",
      "No listed start date is late enough",
      "Waiting for a date for Safety",
    ]
    expect tab.count(css(".bar")) == 2 and tab.count(css(".undated")) == 2
    expect tab.attribute(css(".today"), "style") == "left: 6.56%;"  // 8 days of 122
  })
}
