// The guest who is in the artist's chair.
import tasks
import test_tabs { BrowserTab, css }
import server/scenarios { wait }
import ./evening { evening_of }
import ./hosting
import ./main { play }
import ./order
import ./sample_nights { bride, filled_night }
import ./scenes { Hosted, artist_for, edit_setup, finalize, order_of, rows, tab_of }

with scenarios

// Amal is under way as Fatima and Ghita are added, if the bride is done by then.
fn night_with_latecomers(is_bride_done: Bool = true) -> Hosted {
  night = filled_night()
  finalize(night)
  night.host.send(Server.order.set_done(night.id, bride, is_bride_done))
  for name in ["Fatima", "Ghita"] {
    night.host.send(Server.hosting.add_by_name(night.id, name, :medium))
  }

  night
}

fn guests_minutes(night: Hosted) -> List<Int> {
  order_of(night).sittings[1..].map(sitting => sitting.minutes)
}

test "latecomers take no time from the guest in the chair" with test_tabs {
  play(() => {
    night = night_with_latecomers()
    tab = tab_of(night, "Hind")
    expect rows(tab)[1..] == [
      "8:00 PM Amal 30", "8:30 PM Badia 15", "8:45 PM Dounia 10", "8:55 PM Fatima 10",
      "9:05 PM Ghita 10",
    ]
    expect tab.texts(css(".stats dd")) == ["5", "4", "0", "0"]
    expect night.host.send(Server.hosting.add_by_name(night.id, "Hajar", :small)) fails e
      and e.message.contains("The evening is full")
  })
}

test "no guest is in the chair until the bride is ticked off" {
  play(() => {
    night = night_with_latecomers(is_bride_done: false)
    expect guests_minutes(night) == [15, 15, 15, 15, 15]
    night.host.send(Server.hosting.add_by_name(night.id, "Hajar", :medium))
    expect guests_minutes(night) == [15, 15, 15, 10, 10, 10]
  })
}

test "the evening can be changed round her, but the sizes on offer can't" {
  play(() => {
    night = filled_night()
    finalize(night)
    night.host.send(Server.order.set_done(night.id, bride, true))
    edit_setup(night, (edit setup) => setup.evening = evening_of("2027-03-06", "19:00", "20:50"))
    expect guests_minutes(night) == [30, 10, 10]
    expect edit_setup(
      night,
      (edit setup) => setup.evening = evening_of("2027-03-06", "19:00", "20:49"),
    ) fails e and e.message.contains("would no longer fit")
    expect edit_setup(night, (edit setup) => setup.sizes[3].minutes = 25) fails e
      and e.message == "The sizes can't change while a guest's sitting is under way."
  })
}

test "her design doesn't grow in the chair either" {
  play(() => {
    night = night_with_latecomers(is_bride_done: false)
    night.host.send(Server.order.set_done(night.id, bride, true))
    for number in [4, 5] {
      night.host.send(Server.hosting.remove_turn(night.id, number))
    }

    expect guests_minutes(night) == [15, 30, 15]
  })
}

test "choosing her size works out everyone's afresh, and choosing another's doesn't" {
  play(() => {
    night = night_with_latecomers()
    night.host.send(Server.hosting.set_size(night.id, 2, :small))
    expect guests_minutes(night) == [30, 10, 15, 10, 10]
    night.host.send(Server.hosting.set_size(night.id, 1, :medium))
    expect guests_minutes(night) == [15, 10, 15, 15, 15]
  })
}

test "when she's removed, her time goes to the rest, starting with the next in the chair" {
  play(() => {
    night = night_with_latecomers()
    night.host.send(Server.hosting.remove_turn(night.id, 1))
    expect guests_minutes(night) == [30, 15, 15, 15]
  })
}

test "a latecomer who goes straight to the chair gets what there's time for" {
  play(() => {
    night = filled_night()
    finalize(night)
    night.host.send(Server.hosting.remove_turn(night.id, 2))
    for number in [bride, 1, 3] {
      night.host.send(Server.order.set_done(night.id, number, true))
    }

    night.host.send(Server.hosting.add_by_name(night.id, "Hajar", :large))
    expect guests_minutes(night) == [30, 15, 30]
  })
}

test "a guest who was finished too soon goes back to the chair with her design" {
  play(() => {
    night = night_with_latecomers()
    artist = artist_for(night)
    for is_done in [true, false] { artist.send(Server.order.set_done(night.id, 1, is_done)) }
    expect guests_minutes(night) == [30, 15, 10, 10, 10]
  })
}

test "only the host takes back the bride's tick if that unseats a spared guest, and is warned"
    with test_tabs {
  play(() => {
    night = night_with_latecomers()
    expect artist_for(night).send(Server.order.set_done(night.id, bride, false)) fails e
      and e.message.contains("only the host can do it")
    tab = tab_of(night, "Hind")
    tab.click("Salma is done")
    expect guests_minutes(night) == [30, 15, 10, 10, 10]
    tab.click("Take it back")
    expect guests_minutes(night) == [15, 15, 15, 15, 15]
  })
}

// ## Moving her

// Takes the guest in this row of the dialog, counted from 1, up or down by some places.
fn move_by_keys(tab: BrowserTab, row: Int, key: Str, places: Int) {
  tab.press_in(css("dialog li:nth-child({row}) button"), "space")
  for _ in 0..places { tab.press(key) }
  tab.press("space")
}

test "the host is warned before a move that changes sizes, and may decline" with test_tabs {
  play(() => {
    night = night_with_latecomers()
    (before, tab) = (order_of(night), tab_of(night, "Hind"))
    tab.click("Reorder")
    move_by_keys(tab, 1, "down", 4)
    expect tab.is_visible("Change the order, and the sizes?") and order_of(night) == before
    tab.click("Keep the order")
    expect order_of(night) == before
    expect tab.texts(css("dialog li bdi")) == ["Amal", "Badia", "Dounia", "Fatima", "Ghita"]

    move_by_keys(tab, 1, "down", 4)
    tab.click("Move and resize")
    tab.click("Done")
    expect rows(tab)[1..] == [
      "8:00 PM Badia 15", "8:15 PM Dounia 15", "8:30 PM Fatima 15", "8:45 PM Ghita 15",
      "9:00 PM Amal 15",
    ]
  })
}

test "the warning comes even if the host has closed the dialog by then" with test_tabs {
  play(() => {
    night = night_with_latecomers()
    tab = tab_of(night, "Hind")
    tab.click("Reorder")
    tab.set_network(:late_request(5s), only: "/_calls/hosting/move_turn")
    move_by_keys(tab, 1, "down", 1)
    tab.click("Done")
    wait(30s)
    expect tab.is_visible("Change the order, and the sizes?")
    expect guests_minutes(night) == [30, 15, 10, 10, 10]
  })
}

test "a move that leaves the list fair needs no warning, and changes no size" with test_tabs {
  play(() => {
    night = night_with_latecomers()
    artist_for(night).send(Server.order.set_done(night.id, 1, true))
    tab = tab_of(night, "Hind")
    tab.click("Reorder")
    move_by_keys(tab, 3, "up", 1)
    tab.click("Done")
    expect rows(tab)[1..] == [
      "8:00 PM Amal 30", "8:30 PM Dounia 10", "8:40 PM Badia 15", "8:55 PM Fatima 10",
      "9:05 PM Ghita 10",
    ]
  })
}

test "a tick and a latecomer that arrive together never trim Amal once she's in the chair" {
  play(() => {
    night = filled_night()
    finalize(night)
    attempts = [
      (artist_for(night), Server.order.set_done(night.id, bride, true)),
      (copy night.host, Server.hosting.add_by_name(night.id, "Fatima", :large)),
      (copy night.host, Server.hosting.add_by_name(night.id, "Ghita", :large)),
    ]
    simulate(only: [], () => {
      seen = tasks.map_index(3, i => {
        attempts[i].0.send(attempts[i].1)
        guests_minutes(night)[0]
      })

      expect guests_minutes(night).size == 5 and guests_minutes(night)[0] == seen[0]
    })
  })
}

test "a move that's refused is explained, and the row goes back" with test_tabs {
  play(() => {
    night = night_with_latecomers()
    night.host.send(Server.order.set_done(night.id, 1, true))
    tab = tab_of(night, "Hind")
    tab.click("Reorder")
    move_by_keys(tab, 3, "up", 2)
    expect tab.has_text(css("body"), "can't go ahead of one who has sat.")
    expect tab.texts(css("dialog li bdi")) == ["Amal", "Badia", "Dounia", "Fatima", "Ghita"]
  })
}

test "a waiting guest can't be put ahead of one who has sat, whichever of them is moved" {
  play(() => {
    night = night_with_latecomers()
    artist_for(night).send(Server.order.set_done(night.id, 1, true))
    before = order_of(night)
    for (number, next) in [(3, some(1)), (1, none)] {
      for call in [
        Server.hosting.move_turn(night.id, number, next),
        Server.hosting.move_turn(night.id, number, next, agreed: :resizes),
      ] {
        expect night.host.send(call) fails e
          and e.message == "A guest who is waiting can't go ahead of one who has sat."
      }
    }

    expect order_of(night) == before
  })
}
