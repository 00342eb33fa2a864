// Follows the example in README.md, step by step, in one browser.
import test_tabs { BrowserTab, css, open_tab }
import server/scenarios
import ./account { join_by_form, sign_in_by_form }
import ./main { play }
import ./scenes { rows, ticket }

with scenarios

// Returns the invitation link's path.
fn set_up_the_night(tab: BrowserTab) -> Text {
  join_by_form(tab, "Hind")
  tab.click("Host a night")
  for (label, text) in [
    ("The bride's name", "Salma"),
    ("Date", "2027-03-02"),
    ("From", "19:00"),
    ("Until", "21:00"),
    ("Minutes for the bride", "60"),
  ] {
    tab.type(label, text)
  }

  tab.click("Create the night")
  tab.click("Copy the link")
  link = tab.value("Invitation link").replace("https://page.test", "")
  tab.click("Sign out")
  link
}

test "the example gives the sizes and times that README.md says" with test_tabs {
  set_time_limit(2m)
  play(() => {
    tab = open_tab("/")
    link = set_up_the_night(tab)
    for (name, starts, design) in [
      ("Amal", "8:00 PM", "Full hand"),
      ("Badia", "8:30 PM", "Full hand"),
      ("Dounia", "8:45 PM", "Back of the hand"),
    ] {
      tab.visit(link)
      join_by_form(tab, name)
      for label in ["Accept the invitation", "Full hand", "Reserve my turn"] { tab.click(label) }
      expect ticket(tab)[0] == starts and ticket(tab)[2] == design
      tab.click("Sign out")
    }

    sign_in_by_form(tab, "Hind", "a-password")
    tab.click(css(".night-cards a"))
    expect rows(tab)
      == ["7:00 PM Salma 60", "8:00 PM Amal 30", "8:30 PM Badia 15", "8:45 PM Dounia 15"]
    expect tab.texts(css(".design bdi")) == ["Full hand", "Back of the hand", "Back of the hand"]
  })
}
