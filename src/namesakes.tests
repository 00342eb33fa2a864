// Guests who share a name.
import test_tabs { BrowserTab, css }
import server/scenarios { wait }
import ./account { joined_as }
import ./guests
import ./hosting
import ./main { play }
import ./order
import ./sample_nights { hosted_night }
import ./scenes {
  Hosted, artist_for, count_in, finalize, guest_asking, order_of, tab_of, wait_until,
}
import ./turns

with scenarios

// Amal has turn 1. Two Fatimas have joined, and the second has turn 2.
fn night_of_two_fatimas() -> Hosted {
  night = hosted_night()
  _ = (guest_asking(night, "Amal", :large), night.admit(joined_as("Fatima", "idrissi")))
  night.admit(joined_as("fatima", "bennani")).send(Server.turns.reserve(night.id, :large))
  night
}

test "the host tells two Fatimas apart by their addresses" with test_tabs {
  play(() => {
    night = night_of_two_fatimas()
    tab = tab_of(night, "Hind", screen: "/guests")
    expect tab.texts(css(".list :is(.who, .email)"))
      == ["Amal", "Fatima", "idrissi@example.com", "fatima", "bennani@example.com"]
    tab.click("Remove Fatima (idrissi@example.com)")
    expect tab.is_visible("Remove Fatima (idrissi@example.com)?")
    tab.press("escape")

    tab.click("Sitting list")
    expect tab.texts(css(".order :is(.who, .email)"))
      == ["Salma", "Amal", "fatima", "bennani@example.com"]
    tab.click("Change fatima (bennani@example.com)'s turn")
    tab.click("Take off the list")
    expect tab.is_visible("Take fatima (bennani@example.com) off the list?")
  })
}

// ## Whoever shares a name, on every screen

type Part = only_joined | has_turn | artist | added_by_name | sat_and_removed | removed

// Gives the night someone with this name, and returns whether she's then among those who have
// joined.
fn add_person(night: Hosted, name: Str, login: Str, part: Part) -> Bool {
  Hosted { host, id } = night
  if part is :added_by_name {
    host.send(Server.hosting.add_by_name(id, name, :small))
    return false
  }

  guest = night.admit(joined_as(name, login))
  her_id = host.send(Server.guests.list(id)).guests.last()?.id else panic("she has joined")
  if part is :artist { host.send(Server.guests.name_artist(id, her_id)) }
  if part is :has_turn | :sat_and_removed { guest.send(Server.turns.reserve(id, :small)) }
  if part is :sat_and_removed {
    finalize(night)
    host.send(Server.order.set_done(id, order_of(night).sittings.size - 1, true))
  }

  if part is not :removed | :sat_and_removed { return true }
  host.send(Server.guests.remove(id, her_id))
  false
}

test "an address is shown just where someone who has joined shares her name" with test_tabs {
  set_time_limit(3m)
  play(() => {
    night = hosted_night()
    for name in ["Amal", "Salma"] { _ = guest_asking(night, name, :small) }
    _ = add_person(night, "Hind", "other-hind", :has_turn)
    _ = add_person(night, "Aïcha", "first", :has_turn)
    (name, is_same) =
      each(("Aïcha", true), (" AÏCHA\u{a0}", true), ("Ai\u{308}cha", true), ("Aïcha B.", false))
    part = each(Part.all)
    has_joined = add_person(night, name, "second", part)

    var among_guests = List<Text>(), in_order = List<Text>()
    if is_same and part is not :removed {
      among_guests = ["first@example.com"]
      in_order = ["first@example.com"]
      if has_joined { among_guests.push("second@example.com") }
      if part is :has_turn { in_order.push("second@example.com") }
    }

    tab = tab_of(night, "Hind", screen: "/guests")
    expect tab.texts(css(".email")) == among_guests
    tab.click("Sitting list")
    expect tab.texts(css(".order .email")) == in_order
  })
}

type Visit = order | reordering | taking_off | taking_back_tick | catching_up | guests | removing

// Returns the host's tab, and a selector for what she's then looking at.
fn host_visiting(visit: Visit) -> (BrowserTab, Text) {
  night = night_of_two_fatimas()
  Hosted { host, id } = night
  finalize(night)
  if visit is :taking_back_tick {
    host.send(Server.order.set_done(id, 2, true))
    host.send(Server.hosting.add_by_name(id, "Zhor", :large))
  } else {
    if visit is :catching_up { wait_until("20:10") }
    host.send(Server.order.set_done(id, 0, true))
  }

  tab = tab_of(night, "Hind", screen: if visit is :guests | :removing { "/guests" } else { "" })
  presses: List<Text> = match visit {
    :order | :guests => []
    :reordering => ["Reorder", css("dialog li:last-child button")]
    :taking_off => [css("tbody tr:last-child button[aria-haspopup]"), "Take off the list"]
    :taking_back_tick => [css("tbody tr:nth-child(3) input")]
    :catching_up => ["Catch up", "See what changes"]
    :removing => [css(".list li:last-child button:last-child")]
  }

  for target in presses { tab.click(target) }
  (tab, if presses.is_empty() { "main" } else { "dialog" })
}

test "her address is wherever the host is shown her name, and on no printout" with test_tabs {
  set_time_limit(3m)
  play(() => {
    (tab, part) = host_visiting(each(Visit.all))
    shown = tab.texts(css(part)).join(" ")
    expect shown.contains("fatima")
    expect count_in(shown, "bennani@example.com") == count_in(shown, "fatima")

    tab.set_printing(true)
    expect tab.screen().contains("fatima") and not tab.screen().contains("@example.com")
  })
}

test "nobody but the host is sent either address" with test_tabs {
  play(() => {
    night = night_of_two_fatimas()
    _ = artist_for(night)
    for login in ["Naima", "Amal", "idrissi"] {
      tab = tab_of(night, login)
      wait(5s)
      expect tab.received_text().contains("Salma")
        and not tab.received_text().contains("@example.com")
    }
  })
}

test "a long address doesn't push the host's screens off a phone" with test_tabs {
  set_time_limit(2m)
  play(() => {
    night = hosted_night()
    for login in ["idrissi", "fatimazahrabennanielidrissidecasablanca1987"] {
      night.admit(joined_as("Fatima", login)).send(Server.turns.reserve(night.id, :large))
    }

    finalize(night)
    night.host.send(Server.order.set_done(night.id, 0, true))
    tab = tab_of(night, "Hind")
    tab.resize(360, 740)
    for screen in ["Guests", "Sitting list"] {
      tab.click(screen)
      expect not tab.overflows_horizontally(css("html"))
    }
  })
}
