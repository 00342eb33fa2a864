// What a guest asked for, as the host edits the sizes.
import test_tabs { BrowserTab, css }
import server/scenarios
import ./hosting
import ./main { play }
import ./night { Night }
import ./nights
import ./sample_nights { filled_night, hosted_night, salmas_night }
import ./scenes { Hosted, edit_setup, guest_asking, tab_of, ticket }
import ./sitting_list { list_asking, two_hours }
import ./turns

with scenarios

fn ticket_of(night: Hosted, name: Str) -> List<Text> { ticket(tab_of(night, name)) }

// Full hand is corrected to 25 minutes, and then dropped. Returns the host's tab, at the set-up.
fn drop_full_hand(night: Hosted) -> BrowserTab {
  tab = tab_of(night, "Hind", screen: "/setup")
  tab.type("Minutes for size 4", "25")
  for label in ["Save", "Set-up", "Offer size 4", "Save", "Set-up"] { tab.click(label) }
  tab
}

test "a guest whose size is dropped is told so, and gets it back when it's offered again"
    with test_tabs {
  play(() => {
    night = filled_night()
    tab = drop_full_hand(night)
    expect ticket_of(night, "Amal")[2..]
      == ["Back of the hand", "15 min. You asked for “Full hand”, which is no longer offered."]
    expect not tab.is_checked("Offer size 4")
    expect (tab.value("Name of size 4"), tab.value("Minutes for size 4")) == ("Full hand", "25")

    tab.click("Offer size 4")
    tab.click("Save")
    for name in ["Amal", "Badia"] {
      expect ticket_of(night, name)[2..] == ["Full hand", "25 min, with nothing trimmed."]
    }
  })
}

test "whichever sizes are dropped, each keeps its name, and each guest is told the truth"
    with test_tabs {
  set_time_limit(3m)
  play(() => {
    night = hosted_night()
    edit_setup(
      night,
      (edit setup) => for i, edit choice in setup.sizes {
        choice = SizeChoice {
          size: choice.size,
          is_offered: true,
          name: "Size {i}",
          minutes: 6 * i + 4,
        }
      },
    )

    var wanted = night.host.send(Server.nights.setup_of(night.id)).sizes
    for choice in wanted[1..] { _ = guest_asking(night, choice.size.name, choice.size) }
    kept = each(0..16)
    for i in 1..5 { wanted[i].is_offered = (kept >> (i - 1)) % 2 == 1 }
    edit_setup(night, (edit setup) => setup.sizes = wanted)
    expect night.host.send(Server.nights.setup_of(night.id)).sizes == wanted

    for asked in wanted[1..] {
      shown = ticket_of(night, asked.size.name)
      (given, reason) = (shown[2], shown[3])
      expect reason.contains("nothing trimmed") == (given == asked.name)
      expect reason.contains("You asked for “{asked.name}”") == (given != asked.name)
      expect reason.contains("no longer offered") == not asked.is_offered
    }
  })
}

test "the order says what was asked for too, and why she has less" with test_tabs {
  play(() => {
    night = filled_night()
    night.host.send(Server.hosting.set_size(night.id, 2, :small))
    tab = drop_full_hand(night)
    tab.click("Sitting list")
    expect tab.texts(css(".design small")) == [
      "Asked for “Full hand”, no longer offered",
      "Asked for “Full hand”, no longer offered, limited by the host",
    ]

    edit_setup(night, (edit setup) => setup.bride_minutes = 105)
    expect ticket_of(night, "Amal")[3]
      == "10 min. You asked for “Full hand”, which is no longer offered, and the next size was trimmed so that everyone gets a turn."
  })
}

test "a size whose name an earlier release forgot isn't given the suggested one in its place" {
  var list = list_asking([:large])
  list.set_terms(Terms { ..two_hours, designs: two_hours.designs[..2] })
  Setup { party, evening, .. } = salmas_night()
  setup = Setup.of(Night { host_id: "hind", party, evening, list, invitation_code: "code" })
  expect setup.sizes[3] == SizeChoice { ..size_choices.suggested[3], is_offered: false }

  list.set_terms(setup.terms(saved: list.terms))
  expect list.terms.allotment(list.turns[0]).dropped == terms.Dropped { name: none }
}

// ## Renaming

const full_hand_is_held = "“Full hand” can't be renamed, since a guest has asked for it."

test "a size that a guest has asked for keeps its name, but its minutes can be corrected"
    with test_tabs {
  play(() => {
    night = filled_night()
    tab = tab_of(night, "Hind", screen: "/setup")
    tab.type("Name of size 4", "Hands and feet")
    tab.click("Save")
    expect tab.is_visible(full_hand_is_held)

    tab.type("Name of size 4", "Full hand")
    tab.type("Minutes for size 4", "25")
    tab.type("Name of size 2", "Khmissa")
    tab.click("Save")
    expect ticket_of(night, "Badia")[..3]
      == ["8:25 PM", "Until 8:50 PM. You're guest 2 of 3.", "Full hand"]
    expect tab.is_visible("Khmissa, 10 min")
  })
}

test "a dropped size can't come back under another name" with test_tabs {
  play(() => {
    tab = drop_full_hand(filled_night())
    tab.click("Offer size 4")
    tab.type("Name of size 4", "Hands and feet")
    tab.click("Save")
    expect tab.is_visible(full_hand_is_held)
  })
}

test "a size's name is free once no guest's own reservation asks for it" {
  play(() => {
    night = hosted_night()
    amal = guest_asking(night, "Amal", :large)
    night.host.send(Server.hosting.add_by_name(night.id, "Zhor", :large))
    night.host.send(Server.hosting.set_size(night.id, 1, :small))
    edit_setup(night, (edit setup) => setup.sizes[3].is_offered = each(true, false))
    expect edit_setup(night, (edit setup) => setup.sizes[3].name = "Both palms") fails e
      and e.message == full_hand_is_held

    amal.send(Server.turns.ask_for(night.id, :medium))
    edit_setup(night, (edit setup) => setup.sizes[3].name = "Both palms")
    expect night.host.send(Server.nights.setup_of(night.id)).sizes[3].name == "Both palms"
  })
}
