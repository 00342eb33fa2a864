import test_tabs { BrowserTab, css }
import server/scenarios { becomes_true, wait }
import ../share/designs { Minutes }
import ./account { signed_in }
import ./hosting
import ./main { play }
import ./nights
import ./sample_nights { amal, bride, busy_night, hosted_night }
import ./scenes { Hosted, artist_for, edit_setup, finalize, guest_asking, order_of, rows, tab_of }

with scenarios

test "the host and the artist see the whole order, and its totals" with test_tabs {
  play(() => {
    night = busy_night()
    _ = artist_for(night)
    tab = tab_of(night, each("Hind", "Naima"))
    expect rows(tab)
      == ["7:00 PM Salma 60", "8:00 PM Amal 30", "8:30 PM Badia 10", "8:40 PM Dounia 15"]
    expect tab.texts(css(".design :is(strong, bdi, small)")) == [
      "The bride's sitting",
      "Full hand",
      "Small motif",
      "Back of the hand",
      "Asked for “Full hand”",
    ]
    for i, size in ["grand", "large", "small", "medium"] {
      expect tab.attribute(css("tbody tr:nth-child({i + 1}) .hand"), "data-size") == size
    }

    expect tab.texts(css(".legend li")) == [
      "The bride",
      "Small motif, 10 min",
      "Back of the hand, 15 min",
      "Full hand, 30 min",
      "Spare",
    ]
    expect tab.texts(css(".stats :is(dt, dd)"))
      == ["Guests", "3", "Stepped down", "1", "Minutes spare", "5", "Room for more", "3"]
  })
}

test "the bar gives each sitting its share of the evening, in its size's shade" with test_tabs {
  play(() => {
    night = busy_night()
    tab = tab_of(night, "Hind")
    stretches = [
      ("bride", 60), ("size-large", 30), ("size-small", 10), ("size-medium", 15), ("spare", 5),
    ]
    expect tab.count(css(".stretch")) == stretches.size
    for i, (shade, minutes) in stretches {
      style = tab.attribute(css(".stretch.{shade}:nth-child({i + 1})"), "style") else ""
      expect style.replace(";", "") == "flex-grow: {minutes}"
    }
  })
}

test "the order starts with the bride alone, and follows the reservations" with test_tabs {
  play(() => {
    night = hosted_night()
    tab = tab_of(night, "Hind")
    expect rows(tab) == ["7:00 PM Salma 60"] and tab.is_visible("Send the invitation")
    expect tab.texts(css(".stats dd")) == ["0", "0", "60", "6"]
    _ = guest_asking(night, "Amal", :medium)
    expect becomes_true(5s, () => rows(tab) == ["7:00 PM Salma 60", "8:00 PM Amal 15"])
  })
}

test "a long list is shown whole, and not a page at a time" with test_tabs {
  play(() => {
    night = hosted_night(starts: "12:00", ends: "00:00")
    edit_setup(night, (edit setup) => setup.sizes[0].is_offered = true)
    for i in 1..=120 {
      night.host.send(Server.hosting.add_by_name(night.id, "Guest {i}", :tiny))
    }

    shown = rows(tab_of(night, "Hind"))
    expect shown.size == 121 and shown[120] == "10:55 PM Guest 120 5"
  })
}

// Whatever the list's length and the paper's size, only such a space could spill onto a blank
// sheet.
test "on paper, no screen of a night has empty space after its last part" with test_tabs {
  set_time_limit(2m)
  play(() => {
    night = busy_night()
    _ = artist_for(night)
    (name, screen, last_part) = each(
      ("Hind", "", "tbody tr:last-child"),
      ("Naima", "", "tbody tr:last-child"),
      ("Hind", "/guests", ".card:last-child"),
      ("Amal", "", ".picker"),
    )
    tab = tab_of(night, name, screen: screen)
    tab.resize(720, 300)
    tab.set_printing(true)
    (page, last) = (tab.bounding_box(css("html")), tab.bounding_box(css(last_part)))
    expect page.y + page.height - (last.y + last.height) < 1.0
  })
}

test "a guest isn't sent anyone else's name" {
  play(() => {
    night = busy_night()
    page = Server.nights.page(night.id)
    expect night.host.post_call(page).contains("Badia")
    expect not guest_asking(night, "Rim", :small).post_call(page).contains("Badia")
  })
}

// ## On the night

test "the artist ticks off the sittings, and a guest sees her turn come" with test_tabs {
  play(() => {
    night = busy_night()
    finalize(night)
    _ = artist_for(night)
    artist = tab_of(night, "Naima")
    badia = tab_of(night, "Badia")
    planned = rows(artist)

    artist.click("Salma is done")
    expect artist.texts(css(".now :is(h2, .about p)"))
      == ["Sitting now", "Amal", "Full hand, 8:00 PM to 8:30 PM", "Next is Badia, at 8:30 PM."]
    expect becomes_true(5s, () => badia.is_visible("You're next."))
    for (name, expected) in [
      ("Amal", "It's your turn. The artist is ready for you."),
      ("Badia", "Your henna is done. Let it dry!"),
    ] {
      wait(1s)
      artist.click("Finish {name}'s sitting")
      expect becomes_true(5s, () => badia.is_visible(expected))
    }

    expect artist.texts(css(".now .about p"))
      == ["Sitting now", "Back of the hand, 8:40 PM to 8:55 PM"]
    artist.click("Dounia is done")
    expect artist.is_visible("Everyone has had her turn") and rows(artist) == planned
    for name in ["Salma", "Amal", "Badia"] { artist.click("{name} is done") }
    expect becomes_true(5s, () => badia.is_visible("There are 2 sittings before yours."))
  })
}

// Touches the spot where Finish is, as a finger does, whether or not it can be pressed.
fn touch_finish(tab: BrowserTab) {
  (card, button) = (tab.bounding_box(css(".now")), tab.bounding_box(css(".now button")))
  tab.finger_down(css(".now"), button.x - card.x + 20.0, button.y - card.y + 20.0)
  tab.finger_up()
}

// The bride is done, and Amal is sitting. Returns the artist's tab too.
fn night_under_way() -> (Hosted, BrowserTab) {
  night = busy_night()
  finalize(night)
  night.host.send(Server.order.set_done(night.id, bride, true))
  _ = artist_for(night)
  tab = tab_of(night, "Naima")
  wait(2s)
  (night, tab)
}

fn ticked_off(night: Hosted) -> List<Text> {
  order_of(night).sittings.filter(sitting => sitting.is_done).map(sitting => sitting.name)
}

test "when the host and the artist both finish a sitting, the next guest isn't finished too"
    with test_tabs {
  play(() => {
    (night, tab) = night_under_way()
    night.host.send(Server.order.set_done(night.id, 1, true))
    expect becomes_true(5s, () => tab.is_visible("Finish Badia's sitting"))
    touch_finish(tab)
    wait(2s)
    expect ticked_off(night) == ["Salma", "Amal"]
  })
}

type Cause = own_press | hosts_tick | hosts_move | hosts_removal

test "Finish does nothing until there's been time to read whose sitting it is" with test_tabs {
  set_time_limit(3m)
  (cause, delay) = (each(Cause.all), each(0ms, 700ms))
  play(() => {
    (night, tab) = night_under_way()
    match cause {
      :own_press => touch_finish(tab)
      :hosts_tick => night.host.send(Server.order.set_done(night.id, 1, true))
      :hosts_move => night.host.send(Server.hosting.move_turn(night.id, 2, 1))
      :hosts_removal => night.host.send(Server.hosting.remove_turn(night.id, 1))
    }

    expect becomes_true(5s, () => tab.is_visible("Finish Badia's sitting"))
    wait(delay)
    touch_finish(tab)
    wait(1s)
    expect not ticked_off(night).has("Badia")

    touch_finish(tab)
    expect becomes_true(5s, () => ticked_off(night).has("Badia"))
  })
}

test "on a poor network a tick shows at once, and is saved though the screen is left"
    with test_tabs {
  play(() => {
    (night, is_done) = (busy_night(), each(true, false))
    finalize(night)
    night.host.send(Server.order.set_done(night.id, 1, not is_done))
    tab = tab_of(night, "Hind")
    tab.set_network(each(:late_request(5s), :lost_request(2)), only: "/_calls/order/set_done")
    tab.click("Amal is done")
    expect tab.is_checked("Amal is done") == is_done
    expect order_of(night).sittings[1].is_done != is_done
    tab.click("Guests")
    wait(30s)
    expect order_of(night).sittings[1].is_done == is_done
  })
}

test "a late guest only takes time from those who are still to sit" {
  play(() => {
    night = busy_night()
    finalize(night)
    night.host.send(Server.order.set_done(night.id, 1, true))
    night.host.send(Server.hosting.add_by_name(night.id, "Rim", :large))
    expect order_of(night).sittings.map(sitting => sitting.minutes) == [60, 30, 10, 10, 10]
    expect order_of(night).places_left == 0
    expect night.host.send(Server.hosting.add_by_name(night.id, "Zhor", :small)) fails e
      and e.message.contains("The evening is full")
  })
}

// Amal's full hand is ticked off by mistake, so only the others are trimmed to make room for Rim.
fn night_with_a_wrong_tick() -> Hosted {
  night = busy_night()
  finalize(night)
  night.host.send(Server.order.set_done(night.id, 1, true))
  night.host.send(Server.hosting.add_by_name(night.id, "Rim", :large))
  night
}

test "when the host takes back a tick, that guest shares in the trimming again" with test_tabs {
  play(() => {
    night = night_with_a_wrong_tick()
    tab = tab_of(night, "Hind")
    tab.click("Amal is done")
    tab.click("Take it back")
    expect not tab.is_checked("Amal is done")
    expect order_of(night).sittings.map(sitting => sitting.minutes) == [60, 15, 10, 15, 15]
  })
}

test "a slip of the host's finger doesn't shrink a design that has been sat" with test_tabs {
  play(() => {
    night = night_with_a_wrong_tick()
    tab = tab_of(night, "Hind")
    before = order_of(night)
    tab.click("Amal is done")
    wait(1s)
    expect order_of(night) == before

    tab.click("Keep the tick")
    expect tab.is_checked("Amal is done") and order_of(night) == before
  })
}

test "a tick that the host has agreed to take back stays until the server has it" with test_tabs {
  play(() => {
    tab = tab_of(night_with_a_wrong_tick(), "Hind")
    tab.click("Amal is done")
    tab.set_network(:late_request(5s), only: "/_calls/order/set_done")
    tab.click("Take it back")
    expect tab.is_checked("Amal is done")
    wait(30s)
    expect not tab.is_checked("Amal is done")
  })
}

test "agreeing to a warning can't tick off a sitting on an open list" {
  play(() => {
    night = busy_night()
    before = order_of(night)
    night.host.send(Server.order.set_done(night.id, amal, false, agreed: :resizes))
    expect night.host.send(Server.order.set_done(night.id, amal, true, agreed: :resizes)) fails e
      and e.message == "Sittings can be ticked off once the list is final."
    expect order_of(night) == before
  })
}

test "the artist is sent to the host if taking back a tick would change a size" with test_tabs {
  play(() => {
    night = night_with_a_wrong_tick()
    _ = artist_for(night)
    tab = tab_of(night, "Naima")
    before = order_of(night)
    tab.click("Amal is done")
    expect tab.has_text(css("body"), "would change the sizes, so only the host can do it")
    expect tab.is_checked("Amal is done") and order_of(night) == before
    expect not tab.is_visible("Take it back")

    for _ in 0..2 {
      wait(1s)
      tab.click("Dounia is done")
    }

    expect not tab.is_checked("Dounia is done") and order_of(night) == before
  })
}

test "what has been sat can't be taken back by removing, resizing or reopening" {
  play(() => {
    night = busy_night()
    (host, id) = (night.host, night.id)
    finalize(night)
    host.send(Server.order.set_done(id, 1, true))
    for call in [Server.hosting.remove_turn(id, 1), Server.hosting.set_size(id, 1, :small)] {
      expect host.send(call) fails e and e.message == "That sitting has already been done."
    }

    expect host.send(Server.hosting.reopen(id)) fails e and e.message.contains("has begun")
    expect edit_setup(night, (edit setup) => setup.sizes[3].minutes = 20) fails e
      and e.message == "The sizes can't change once a guest has sat."
  })
}

test "the bride's sitting can't be resized while it's ticked off" {
  play(() => {
    (has_guests, bride_minutes) = (each(true, false), each(59, 61))
    night = if has_guests { busy_night() } else { hosted_night() }
    finalize(night)
    night.host.send(Server.order.set_done(night.id, bride, true))
    reason = if has_guests and bride_minutes < 60 {
      "can't be shortened"
    } else {
      "take back that tick"
    }

    expect edit_setup(night, (edit setup) => setup.bride_minutes = Minutes(bride_minutes)) fails e
      and e.message.contains(reason)
  })
}

test "a guest can't tick off a sitting, and nobody can while the list is open" {
  play(() => {
    night = busy_night()
    ticking = Server.order.set_done(night.id, 1, true)
    expect night.host.send(ticking) fails e and e.message.contains("once the list is final")
    finalize(night)
    expect signed_in("Amal").send(ticking) fails e and e.kind is :forbidden
    expect night.host.send(Server.order.set_done(night.id, 4, true)) fails e
      and e.message.contains("no longer on the list")
  })
}

test "an evening that runs late goes on until the last sitting is done, or for six hours" {
  play(() => {
    night = busy_night()
    finalize(night)
    for number in 0..3 {
      night.host.send(Server.order.set_done(night.id, number, true))
    }

    wait(24h * 5 + 17h + 50m)  // until ten to three, when the artist was to leave at nine
    expect order_of(night).stage is :begun
    if each(true, false) {
      night.host.send(Server.order.set_done(night.id, 3, true))
    } else {
      wait(10m)
    }

    expect order_of(night).stage is :over
  })
}
