import tasks
import test_tabs { BrowserTab, css, open_tab }
import server/scenarios { TestClient, anonymous, wait }
import ../share/size_choices
import ./account { join_by_form, joined, sign_in_by_form }
import ./evening { evening_of }
import ./main { play }
import ./sample_nights { salmas_night }
import ./scenes { Hosted }

with scenarios

fn fill_in(tab: BrowserTab, date: Str) {
  tab.click("Host a night")
  tab.type("The bride's name", "Salma")
  tab.type("Date", date)
  tab.type("From", "19:00")
  tab.type("Until", "21:00")
}

test "someone joins and sets up a night" with test_tabs {
  play(() => {
    tab = open_tab("/")
    join_by_form(tab, "hind")
    fill_in(tab, "2027-03-06")
    tab.click("Create the night")
    expect tab.is_visible("Salma's henna night") and tab.is_visible("Saturday, March 6, 2027")
  })
}

test "a date that has passed is explained, and what was typed stays" with test_tabs {
  play(() => {
    tab = joined("hind").open_tab("/")
    fill_in(tab, "2027-02-27")
    tab.click("Create the night")
    expect tab.texts(css(".field-error")) == ["That evening is already over."]
    expect tab.value("The bride's name") == "Salma"
  })
}

test "a host finds the party's time zone by its city" with test_tabs {
  play(() => {
    hind = joined("hind")
    tab = hind.open_tab("/")
    fill_in(tab, "2027-03-06")
    tab.type("Time zone of the party", "new york")
    tab.click("America/New York")
    tab.click("Create the night")
    expect hind.send(Server.nights.mine())[0].evening.zone_name == "America/New_York"
  })
}

test "people are shown their own nights, the soonest first" {
  play(() => {
    hind = joined("hind")
    later = Setup { ..salmas_night(), evening: evening_of("2027-04-03", "19:00", "21:00") }
    ids = [later, salmas_night()].map(setup => hind.send(Server.nights.create(setup)))
    expect hind.send(Server.nights.mine()).map(card => card.id) == ids.reversed()
    expect joined("amal").send(Server.nights.mine()).is_empty()
    expect anonymous().send(Server.nights.mine()) fails e and e.kind is :signed_out
  })
}

test "the form says how many guests there's room for" with test_tabs {
  play(() => {
    tab = joined("hind").open_tab("/")
    fill_in(tab, "2027-03-06")
    tab.type("Until", "00:10")
    expect tab.is_visible("There's room for 22 guests with “Small motif”, or 7 with “Full hand”.")
    tab.click("Offer size 1")
    tab.type("Minutes for size 4", "20")
    expect tab.is_visible("There's room for 44 guests with “Fingertips”, or 11 with “Full hand”.")
    tab.type("Minutes for the bride", "311")
    expect tab.is_visible("The bride's sitting is longer than the artist's time.")
    tab.click("Create the night")
    expect tab.texts(css(".field-error")) == ["The artist isn't there for that long."]
  })
}

test "a larger size has to take longer" with test_tabs {
  play(() => {
    tab = joined("hind").open_tab("/")
    fill_in(tab, "2027-03-06")
    tab.type("Minutes for size 3", "10")
    tab.click("Create the night")
    expect tab.is_visible(
      "Offer at least one size, and give each more minutes than the one before."
    )
  })
}

test "a host edits her night, and then deletes it" with test_tabs {
  play(() => {
    hind = joined("hind")
    id = hind.send(Server.nights.create(salmas_night()))
    tab = hind.open_tab("/nights/{id}/setup")
    tab.type("Name of size 2", "Khmissa")
    tab.click("Offer size 4")
    tab.click("Save")
    sizes = size_choices.offered(hind.send(Server.nights.setup_of(id)).sizes)
    expect sizes.map(design => Text(design.name)) == ["Khmissa", "Back of the hand"]

    tab.visit("/nights/{id}/setup")
    tab.click("Delete the night")
    tab.click("Delete")
    expect tab.address() == "/" and hind.send(Server.nights.mine()).is_empty()
  })
}

test "a host who looks at her guests while editing the set-up keeps what she typed" with test_tabs {
  play(() => {
    hind = joined("hind")
    tab = hind.open_tab("/nights/{hind.send(Server.nights.create(salmas_night()))}/setup")
    tab.type("A note for your guests", "Ring twice, and come up to the roof.")
    tab.click("Guests")
    tab.click("Set-up")
    expect tab.value("A note for your guests") == "Ring twice, and come up to the roof."
  })
}

const draft_notice = "You typed this earlier, and it hasn't been saved."

type Detour = other_tab | other_tab_and_back | home | home_and_back | reload

// Types in each kind of field, and returns what the form should then save.
fn type_everywhere(tab: BrowserTab) -> Setup {
  for (label, text) in [
    ("The bride's name", "Salma B."),
    ("A note for your guests", "Ring twice."),
    ("Date", "2027-03-13"),
    ("From", "18:00"),
    ("Until", "22:00"),
    ("Minutes for the bride", "75"),
    ("Name of size 1", "Khmissa"),
    ("Time zone of the party", "paris"),
  ] {
    tab.type(label, text)
  }

  tab.click("Europe/Paris")
  tab.click("Offer size 1")
  var sizes = copy size_choices.suggested
  sizes[0].is_offered = true
  sizes[0].name = "Khmissa"
  Setup {
    party: Party { bride: "Salma B.", note: "Ring twice." },
    evening: evening_of("2027-03-13", "18:00", "22:00", "Europe/Paris"),
    bride_minutes: 75,
    sizes,
  }
}

// Returns the host, and her tab at the form for a new night or for one that she has saved.
fn at_setup_form(is_new: Bool) -> (TestClient, BrowserTab) {
  hind = joined("hind")
  if is_new { return (copy hind, hind.open_tab("/new")) }
  (copy hind, hind.open_tab("/nights/{hind.send(Server.nights.create(salmas_night()))}/setup"))
}

fn return_to_form(tab: BrowserTab, is_new: Bool) {
  tab.click("Henna for Every Guest")
  if not is_new { tab.click(css(".night-cards a")) }
  tab.click(if is_new { "Host a night" } else { "Set-up" })
}

test "whatever way a host leaves a set-up and returns, all that she typed is saved" with test_tabs {
  (is_new, detour) = (each(false, true), each(Detour.all))
  if is_new and detour is :other_tab | :other_tab_and_back { return }
  play(() => {
    (hind, tab) = at_setup_form(is_new)
    typed = type_everywhere(tab)
    match detour {
      :other_tab => for label in ["Sitting list", "Set-up"] { tab.click(label) }
      :other_tab_and_back => tab.click("Guests")
      :home => return_to_form(tab, is_new)
      :home_and_back => tab.click("Henna for Every Guest")
      :reload => tab.reload()
    }

    if detour is :other_tab_and_back | :home_and_back { tab.back() }
    tab.click(if is_new { "Create the night" } else { "Save" })
    saved = hind.send(Server.nights.mine()).map(card => hind.send(Server.nights.setup_of(card.id)))
    expect saved == [typed]
  })
}

test "a set-up that's canceled or saved leaves no typing behind" with test_tabs {
  play(() => {
    (is_new, is_saved) = (each(false, true), each(false, true))
    (_, tab) = at_setup_form(is_new)
    _ = type_everywhere(tab)
    tab.click(if not is_saved { "Cancel" } else if is_new { "Create the night" } else { "Save" })
    return_to_form(tab, is_new)
    expect tab.value("A note for your guests")
      == if is_saved and not is_new { "Ring twice." } else { "" }
    expect not tab.screen().contains(draft_notice)
  })
}

test "a draft that's put back says so, and doesn't outlast a sign-out" with test_tabs {
  play(() => {
    (_, tab) = at_setup_form(true)
    tab.type("Where", "The riad")
    return_to_form(tab, true)
    expect tab.screen().contains(draft_notice)
    tab.click("Sign out")
    sign_in_by_form(tab, "hind", "a-password")
    tab.click("Host a night")
    expect tab.value("Where") == ""
  })
}

test "an edit from a form that's behind doesn't undo a newer one" {
  play(() => {
    (hind, first) = (joined("hind"), salmas_night())
    id = hind.send(Server.nights.create(first))
    _ = hind.send(Server.nights.update(id, Edit.of(first, Setup { ..first, bride_minutes: 75 })))
    stale = Edit.of(first, Setup { ..first, party: Party { bride: "Salma B." } })
    expect hind.send(Server.nights.update(id, stale)) fails e and e.code == "changed_elsewhere"
  })
}

test "a saved evening that a change of clocks has made too long is explained to its host" {
  setup = Setup {
    ..salmas_night(),
    evening: evening_of("2027-10-30", "19:00", "07:00", "Europe/Paris"),
  }

  expect setup.terms() fails e and e.field == "evening.ends"
}

// ## Limits

test "an account hosts 50 nights at most, past ones included" with test_tabs {
  play(() => {
    hind = joined("hind")
    ids = List.filled_by(50, _ => hind.send(Server.nights.create(salmas_night())))
    wait(24h * 7)
    tab = hind.open_tab("/")
    fill_in(tab, "2027-04-03")
    tab.click("Create the night")
    expect tab.is_visible(
      "You can host up to 50 nights, past ones included. Delete one to make another."
    )

    next = Setup { ..salmas_night(), evening: evening_of("2027-04-03", "19:00", "21:00") }
    _ = hind.send(Server.nights.update(ids[0], Edit.of(salmas_night(), next)))
    rim = joined("rim")
    others = Hosted { host: rim, id: rim.send(Server.nights.create(next)) }
    others.admit(hind)

    hind.send(Server.nights.delete(ids[1]))
    tab.click("Create the night")
    expect hind.send(Server.nights.mine()).count(card => card.role is :host) == 50
  })
}

test "of three nights that are sent at once for the last place, one is made" {
  play(() => {
    (hind, creating) = (joined("hind"), Server.nights.create(salmas_night()))
    for _ in 0..49 { _ = hind.send(creating) }
    simulate(only: [], () => {
      replies = tasks.map_index(3, _ => hind.post_call(creating))
      expect replies.map(reply => reply.status()).sorted() == [200, 400, 400]
    })
  })
}

test "a night on 31 December 9999 is refused at its date, and one four years ahead is made"
    with test_tabs {
  play(() => {
    tab = joined("hind").open_tab("/")
    fill_in(tab, "9999-12-31")
    tab.type("Time zone of the party", "honolulu")
    tab.click("Pacific/Honolulu")
    tab.click("Create the night")
    expect tab.texts(css(".field-error")) == ["Choose a date within the next five years."]
    expect tab.attribute("Date", "aria-invalid") == "true"

    tab.type("Date", "2031-03-01")
    tab.click("Create the night")
    expect tab.is_visible("Saturday, March 1, 2031")

    tab.click("Set-up")
    tab.type("Date", "2032-03-02")
    tab.click("Save")
    expect tab.texts(css(".field-error")) == ["Choose a date within the next five years."]
  })
}
