import test_tabs { BrowserTab, css, open_tab }
import server/scenarios { anonymous }
import ./account { join_by_form, joined }
import ./evening { evening_of }
import ./main { play }

with scenarios

// Scenes start on Monday, March 1, and this night is on the Saturday.
pub fn salmas_night() -> Setup {
  Setup { party: Party { bride: "Salma" }, evening: evening_of("2027-03-06", "19:00", "21:00") }
}

fn fill_in(tab: BrowserTab, date: Str) {
  tab.click("Host a night")
  tab.type("The bride's name", "Salma")
  tab.type("Date", date)
  tab.type("From", "19:00")
  tab.type("Until", "21:00")
}

test "someone joins and sets up a night" with test_tabs {
  play(() => {
    tab = open_tab("/")
    join_by_form(tab, "hind")
    fill_in(tab, "2027-03-06")
    tab.click("Create the night")
    expect tab.is_visible("Salma's henna night") and tab.is_visible("Saturday, March 6, 2027")
  })
}

test "a date that has passed is explained, and what was typed stays" with test_tabs {
  play(() => {
    tab = joined("hind").open_tab("/")
    fill_in(tab, "2027-02-27")
    tab.click("Create the night")
    expect tab.texts(css(".field-error")) == ["That evening is already over."]
    expect tab.value("The bride's name") == "Salma"
  })
}

test "a host finds the party's time zone by its city" with test_tabs {
  play(() => {
    hind = joined("hind")
    tab = hind.open_tab("/")
    fill_in(tab, "2027-03-06")
    tab.type("Time zone of the party", "new york")
    tab.click("America/New York")
    tab.click("Create the night")
    expect hind.send(Server.nights.mine())[0].evening.zone_name == "America/New_York"
  })
}

test "people are shown their own nights, the soonest first" {
  play(() => {
    hind = joined("hind")
    later = Setup { ..salmas_night(), evening: evening_of("2027-04-03", "19:00", "21:00") }
    ids = [later, salmas_night()].map(setup => hind.send(Server.nights.create(setup)))
    expect hind.send(Server.nights.mine()).map(card => card.id) == ids.reversed()
    expect joined("amal").send(Server.nights.mine()).is_empty()
    expect anonymous().send(Server.nights.mine()) fails e and e.kind is :signed_out
  })
}
