import test_tabs { BrowserTab, css }
import server/scenarios { becomes_true, wait }
import ./account { signed_in }
import ./guests
import ./main { play }
import ./sample_nights { busy_night, hosted_night }
import ./scenes {
  Hosted, artist_for, final_refusal, finalize, guest_asking, guest_id, order_of, rows, tab_of,
  ticket,
}
import ./turns

with scenarios

test "the host makes the list final, and reopens it, as a guest watches" with test_tabs {
  play(() => {
    night = hosted_night()
    _ = guest_asking(night, "Amal", :medium)
    amal = tab_of(night, "Amal")
    host = tab_of(night, "Hind")
    host.click("Make the list final")
    host.click("Make it final")
    expect becomes_true(5s, () => amal.is_visible("The list is final"))
    expect ticket(amal)[2] == "Back of the hand" and not amal.is_visible("Give up my turn")

    host.click("Reopen the list")
    host.click("Reopen it")
    expect becomes_true(
      5s,
      () => amal.is_visible("The list is open") and amal.is_visible("Give up my turn"),
    )
  })
}

test "once the list is final, the server refuses each change by a guest or the artist" {
  play(() => {
    night = hosted_night()
    (amal, badia, naima) =
      (guest_asking(night, "Amal", :large), night.guest("Badia"), artist_for(night))
    seen = Seen.of(order_of(night).sittings)
    expect naima.send(Server.hosting.make_final(night.id, seen)) fails e and e.kind is :forbidden
    finalize(night)

    expect badia.send(Server.turns.reserve(night.id, :small)) fails e and e.message == final_refusal
    expect amal.send(Server.turns.ask_for(night.id, :small)) fails e and e.message == final_refusal
    expect amal.send(Server.turns.give_up(night.id)) fails e and e.message == final_refusal
    for person in [amal, naima] {
      expect person.send(Server.hosting.reopen(night.id)) fails e and e.kind is :forbidden
    }
  })
}

test "a reservation that arrives just after the list is made final is explained" with test_tabs {
  play(() => {
    night = hosted_night()
    _ = night.guest("Amal")
    tab = tab_of(night, "Amal")
    tab.click("Full hand")
    tab.set_network(:late_request(2s))
    tab.click("Reserve my turn")
    finalize(night)
    wait(10s)
    expect tab.has_text(css("body"), final_refusal)
    expect tab.is_visible("You don't have a turn. If you'd like one, ask the host to add you.")
  })
}

test "a list that changes while the host is confirming isn't made final unseen" with test_tabs {
  play(() => {
    night = hosted_night()
    tab = tab_of(night, "Hind")
    tab.click("Make the list final")
    _ = guest_asking(night, "Amal", :large)
    wait(2s)
    tab.click("Make it final")
    expect tab.has_text(css("body"), "The list has just changed.")
      and order_of(night).stage is :open
  })
}

test "the list becomes final as the evening begins, and the night is then filed as past"
    with test_tabs {
  play(() => {
    night = hosted_night()
    amal = guest_asking(night, "Amal", :large)
    wait(24h * 5 + 9h + 58m)  // until 18:58 on the Saturday
    amal.send(Server.turns.ask_for(night.id, :small))
    wait(2m)
    expect amal.send(Server.turns.give_up(night.id)) fails e and e.message == final_refusal
    expect night.host.send(Server.hosting.reopen(night.id)) fails e
      and e.message.contains("has begun")

    tab = amal.open_tab("/")
    expect tab.is_visible("Your turn: 8:00 PM, Small motif") and not tab.is_visible("Past nights")
    tab.visit("/nights/{night.id}")
    expect tab.is_visible("The evening has begun") and tab.count(css(".progress")) == 0
    tab.visit("/")
    tab.hide()
    wait(2h)
    tab.show()
    expect becomes_true(5s, () => tab.is_visible("Past nights"))
  })
}

// ## Changing the list, which she can do even once it's final

fn final_busy_night() -> (Hosted, BrowserTab) {
  night = busy_night()
  finalize(night)
  (night, tab_of(night, "Hind"))
}

test "the host adds a guest by name, and may give her any size" with test_tabs {
  play(() => {
    (_, tab) = final_busy_night()
    tab.click("Add a guest")
    tab.type("Her name", "Lalla Zhor")
    tab.click("Add her")
    expect rows(tab)[1..]
      == ["8:00 PM Amal 15", "8:15 PM Badia 10", "8:25 PM Dounia 15", "8:40 PM Lalla Zhor 10"]

    tab.click("Change Lalla Zhor's turn")
    tab.click("Full hand")
    expect rows(tab)[4] == "8:40 PM Lalla Zhor 15"
  })
}

test "the host limits a guest's size and lifts that, but can't go above what was asked"
    with test_tabs {
  play(() => {
    (night, tab) = final_busy_night()
    amal = tab_of(night, "Amal")
    tab.click("Change Amal's turn")
    tab.click("Back of the hand")
    expect rows(tab)[1..] == ["8:00 PM Amal 15", "8:15 PM Badia 10", "8:25 PM Dounia 30"]
    expect tab.texts(css(".design small")) == ["Asked for “Full hand”, limited by the host"]
    expect tab.texts(css(".stats dd")) == ["3", "1", "5", "3"]
    expect becomes_true(
      5s,
      () => ticket(amal)[3]
        == "15 min. You asked for “Full hand”, and the host has set a smaller size.",
    )

    tab.click("Change Amal's turn")
    tab.click("Full hand")
    expect rows(tab)[1] == "8:00 PM Amal 30"

    tab.click("Change Dounia's turn")
    expect tab.texts(css("[role=menuitemradio][aria-checked=true]")) == ["Full hand"]
    tab.press("escape")

    tab.click("Change Badia's turn")
    expect tab.texts(css("[role=menuitemradio]")) == ["Small motif"]
    expect night.host.send(Server.hosting.set_size(night.id, 2, :medium)) fails e
      and e.message == "That's more than she asked for."
  })
}

test "the host takes a turn off the list, and the time goes to those who were trimmed"
    with test_tabs {
  play(() => {
    (night, tab) = final_busy_night()
    tab.click("Change Badia's turn")
    tab.click("Take off the list")
    tab.click("Take her off")
    expect rows(tab)[1..] == ["8:00 PM Amal 30", "8:30 PM Dounia 30"]
    expect night.host.send(Server.hosting.remove_turn(night.id, 2)) fails e
      and e.message == "That turn is no longer on the list."
  })
}

test "moving a guest changes her time, and not who is trimmed" with test_tabs {
  play(() => {
    (night, tab) = final_busy_night()
    tab.click("Reorder")
    tab.press_in(css("dialog li:last-child button"), "space")
    for key in ["up", "up", "space"] { tab.press(key) }
    tab.click("Done")
    expect rows(tab)[1..] == ["8:00 PM Dounia 15", "8:15 PM Amal 30", "8:45 PM Badia 10"]

    night.host.send(Server.hosting.set_size(night.id, 2, :small))
    night.host.send(Server.hosting.move_turn(night.id, 3, 2))
    expect order_of(night).sittings.map(sitting => sitting.minutes) == [60, 30, 15, 10]
    night.host.send(Server.hosting.move_turn(night.id, 1, none))
    expect order_of(night).sittings.map(sitting => sitting.number) == [0, 3, 2, 1]
  })
}

test "removing someone from the night takes her turn, and a guest with a turn can't be the artist" {
  play(() => {
    night = busy_night()
    badia_id = guest_id(night, "Badia")
    expect night.host.send(Server.guests.name_artist(night.id, badia_id)) fails e
      and e.message.contains("has a turn")
    night.host.send(Server.guests.remove(night.id, badia_id))
    expect order_of(night).sittings.map(sitting => sitting.minutes) == [60, 30, 30]
  })
}

test "the artist has none of the host's buttons, and the server refuses her and the guests"
    with test_tabs {
  play(() => {
    (night, hosts_tab) = final_busy_night()
    naima = artist_for(night)
    tab = tab_of(night, "Naima")
    for label in ["Add a guest", "Reorder", "Change Amal's turn", "Reopen the list", "Set-up"] {
      expect hosts_tab.is_visible(label) and not tab.is_visible(label)
    }

    for person in [naima, signed_in("Amal")] {
      for call in [
        Server.hosting.add_by_name(night.id, "Rim", :small),
        Server.hosting.set_size(night.id, 1, :small),
        Server.hosting.remove_turn(night.id, 1),
        Server.hosting.move_turn(night.id, 1, none),
        Server.hosting.move_turn(night.id, 1, none, agreed: :resizes),
        Server.order.set_done(night.id, 1, false, agreed: :resizes),
      ] {
        expect person.send(call) fails e and e.message == "Only the host can do that."
      }
    }
  })
}

test "the host's screens fit a phone, even with a long name on a final list" with test_tabs {
  play(() => {
    (night, tab) = final_busy_night()
    night.host.send(Server.hosting.add_by_name(night.id, "Lalla Fatima-Zahra El Idrissi", :large))
    tab.resize(360, 740)
    for screen in ["Guests", "Set-up", "Sitting list"] {
      tab.click(screen)
      expect not tab.overflows_horizontally(css("html"))
    }

    menu = tab.bounding_box("Change Amal's turn")
    expect menu.x + menu.width <= 360.0
  })
}
