// A turn that's still to come, when its guest has left or been removed.
import test_tabs { css }
import server/scenarios { becomes_true }
import ./account { joined_as, signed_in }
import ./evening { evening_of }
import ./guests
import ./hosting
import ./main { play }
import ./sample_nights { amal, badia, bride, night_of_three, three_as_reserved }
import ./scenes {
  Hosted, count_in, edit_setup, finalize, guest_id, leave_as, listed, tab_of, tick, ticket,
  wait_until,
}
import ./turns

with scenarios

// Nothing is ticked off, so the night is past when she leaves.
fn night_that_amal_left() -> Hosted {
  night = night_of_three()
  wait_until("21:05")
  leave_as(night, "Amal")
  night
}

fn postpone(night: Hosted) {
  edit_setup(night, (edit setup) => setup.evening = evening_of("2027-03-13", "19:00", "21:00"))
}

test "the order says that she has left, until she comes back" with test_tabs {
  play(() => {
    (night, name) = (night_that_amal_left(), each("Hind", "Naima"))
    expect listed(night) == three_as_reserved
    expect tab_of(night, name).texts(css(".order :is(.who, .has-left)"))
      == ["Salma", "Amal", "Has left", "Badia", "Dounia"]

    night.admit(signed_in("Amal"))
    expect tab_of(night, name).count(css(".has-left")) == 0
    postpone(night)
    night.host.send(Server.hosting.reopen(night.id))
    expect listed(night) == three_as_reserved
  })
}

test "reopening takes her turn off, and its minutes go to those who are coming" with test_tabs {
  play(() => {
    night = night_that_amal_left()
    postpone(night)
    expect listed(night) == three_as_reserved
    tab = tab_of(night, "Hind")
    tab.click("Reopen the list")
    warning = tab.texts(css("dialog")).join("")
    tab.click("Reopen it")
    expect listed(night) == ["20:00 Badia 30", "20:30 Dounia 30"]
    expect warning.contains("The turns of those who have left will be taken off.")

    for _ in 0..3 {
      night.host.send(Server.hosting.add_by_name(night.id, "Aunt", :small))
    }

    signed_in("Fatima").send(Server.turns.reserve(night.id, :large))
    expect listed(night)[5] == "20:50 Fatima 10"
  })
}

test "once she has left, the mark takes the place of her address, and her namesake keeps hers"
    with test_tabs {
  set_time_limit(2m)
  play(() => {
    night = night_of_three()
    night.admit(joined_as("Amal", "bennani"))
    wait_until("21:05")
    (tab, marks) = (tab_of(night, "Hind"), css(".order :is(.who, .has-left, .email)"))
    expect tab.texts(marks) == ["Salma", "Amal", "Amal@example.com", "Badia", "Dounia"]
    leave_as(night, "Amal")
    expect becomes_true(
      5s,
      () => tab.texts(marks) == ["Salma", "Amal", "Has left", "Badia", "Dounia"],
    )
    expect tab_of(night, "Hind", screen: "/guests").texts(css(".email")) == ["bennani@example.com"]
    tab.set_printing(true)
    expect tab.screen().contains("Has left")
  })
}

test "reopening after she was removed keeps the others' order and limits" with test_tabs {
  play(() => {
    night = night_of_three()
    Hosted { host, id } = night
    host.send(Server.hosting.set_size(id, badia, :small))
    host.send(Server.hosting.add_by_name(id, "Zhor", :large))
    host.send(Server.hosting.move_turn(id, 4, badia))
    finalize(night)
    tick(night, amal)
    host.send(Server.guests.remove(id, guest_id(night, "Amal")))
    tick(night, amal, is_done: false)
    host.send(Server.hosting.reopen(id))
    expect listed(night) == ["20:00 Zhor 15", "20:15 Badia 10", "20:25 Dounia 30"]
    expect ticket(tab_of(night, "Badia"))[3]
      == "10 min. You asked for “Full hand”, and the host has set a smaller size."
  })
}

// ## On every screen

type Going = left_past_night | sat_and_left | sat_and_removed
type Visit = order | artists_order | reordering | taking_off | catching_up

// The bride is ticked off, and Amal is under way or next. Her own tick has been taken back.
fn night_without_amal(going: Going, is_under_way: Bool) -> Hosted {
  night = night_of_three()
  Hosted { host, id } = night
  if not is_under_way { host.send(Server.hosting.move_turn(id, badia, amal)) }
  wait_until("21:05")
  if going is not :left_past_night { tick(night, amal) }
  if going is :sat_and_removed {
    host.send(Server.guests.remove(id, guest_id(night, "Amal")))
  } else {
    leave_as(night, "Amal")
  }

  expect not tab_of(night, "Naima").screen().contains("Has left") or going is :left_past_night
  tick(night, amal, is_done: false)
  tick(night, bride)
  night
}

test "wherever the host or the artist is shown her name, it says that she has left" with test_tabs {
  set_time_limit(3m)
  play(() => {
    (night, visit) = (night_without_amal(each(Going.all), each(true, false)), each(Visit.all))
    tab = tab_of(night, if visit is :artists_order { "Naima" } else { "Hind" })
    presses: List<Text> = match visit {
      :order | :artists_order => []
      :reordering => ["Reorder"]
      :taking_off => ["Change Amal's turn", "Take off the list"]
      :catching_up => ["Catch up"]
    }

    for target in presses { tab.click(target) }
    if visit is :catching_up {
      tab.type("She begins at", "20:10")
      tab.click("See what changes")
    }

    shown = tab.texts(css(if presses.is_empty() { "main" } else { "dialog" })).join(" ")
    expect shown.contains("Amal")
    expect count_in(shown.lower_ascii(), "has left") == count_in(shown, "Amal")
    expect tab.count(css(".stretch[title^='Amal (has left)']")) == 1
  })
}
