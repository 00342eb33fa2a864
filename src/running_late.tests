// The minute of each tick, and the times that are expected from it.
import test_tabs { css }
import time
import server/scenarios { becomes_true }
import ./account { signed_in }
import ./main { play }
import ./nights
import ./sample_nights { amal, badia, bride, dounia, late_night, night_of_four, night_of_three }
import ./scenes {
  expected_times, finish_notice, order_of, rows, tab_of, tick, tick_at, ticket, wait_until,
}

with scenarios

test "a tick keeps its minute, until it's taken back" with test_tabs {
  play(() => {
    night = late_night()
    ticked = order_of(night)
    expect ticked.sittings.map(sitting => sitting.ticked_at)
      == [time.TimeOfDay.of(20, 20, 0), none, none, none, none]
    expect tab_of(night, each("Hind", "Naima")).texts(css(".ticked")) == ["Ticked off at 8:20 PM"]

    tick_at(night, "20:25", bride)
    expect order_of(night) == ticked
    tick(night, bride, is_done: false)
    expect order_of(night).sittings[0].ticked_at is none
    tick(night, bride)
    expect order_of(night).sittings[0].ticked_at == time.TimeOfDay.of(20, 25, 0)
  })
}

const rows_as_reserved: List<Text> = [
  "7:00 PM Salma 60", "8:00 PM Amal 30", "8:30 PM Badia 30", "9:00 PM Dounia 15",
  "9:15 PM Fatima 15",
]

test "after a late tick the host and the artist see each expected time, and the finish"
    with test_tabs {
  play(() => {
    tab = tab_of(late_night(), each("Hind", "Naima"))
    expect rows(tab) == rows_as_reserved
    expect expected_times(tab) == ["", "8:20 PM", "8:50 PM", "9:20 PM", "9:35 PM"]
    expect tab.texts(css(".now .expected")) == ["Expected 8:20 PM", "Expected 8:50 PM"]
    expect finish_notice(tab)
      == "The last sitting should finish at 9:50 PM, 20 minutes past the artist's end."
  })
}

test "a guest sees her own expected time, and nobody else's name or time" with test_tabs {
  play(() => {
    night = late_night()
    tab = tab_of(night, "Badia")
    expect ticket(tab)[0].starts_with("8:30 PM") and ticket(tab)[2] == "Full hand"
    expect ticket(tab)[1] == "Listed until 9:00 PM. You're guest 2 of 4."
    expect tab.texts(css(".expected")) == ["Expected 8:50 PM"] and finish_notice(tab) == ""
    tab.visit("/")
    expect tab.texts(css(".expected")) == ["Expected 8:50 PM"]

    // A header has the time now.
    sent = signed_in("Badia").post_call(Server.nights.page(night.id)).body
    expect sent.contains("20:50")
    for hidden in ["Amal", "Dounia", "Fatima", "20:20", "21:20", "21:35", "21:50"] {
      expect not sent.contains(hidden)
    }
  })
}

test "with the tick taken back, or made early, everyone sees only her listed time" with test_tabs {
  play(() => {
    (night, is_early) = (night_of_four(), each(true, false))
    tick_at(night, if is_early { "19:50" } else { "20:20" }, bride)
    (host, guest) = (tab_of(night, "Hind"), tab_of(night, "Badia"))
    if not is_early { tick(night, bride, is_done: false) }
    expect becomes_true(5s, () => host.count(css(".expected")) + guest.count(css(".expected")) == 0)
    expect rows(host) == rows_as_reserved and ticket(guest)[0] == "8:30 PM"
    expect finish_notice(host) == "The last sitting should finish at 9:30 PM."
  })
}

test "a guest who sits out of turn delays only those whom she passed" with test_tabs {
  play(() => {
    night = night_of_four()
    tick_at(night, "20:00", bride)
    tick_at(night, "20:15", dounia)
    tab = tab_of(night, "Hind")
    expect rows(tab) == rows_as_reserved
      and expected_times(tab) == ["", "8:15 PM", "8:45 PM", "", ""]
    expect finish_notice(tab) == "The last sitting should finish at 9:30 PM."
  })
}

test "an old tick that's made again makes the expected times late, until the next tick"
    with test_tabs {
  play(() => {
    night = night_of_three(ends: "22:00")
    tick_at(night, "20:00", bride)
    tick_at(night, "20:30", amal)
    wait_until("20:45")
    for is_done in [false, true] { tick(night, bride, is_done: is_done) }
    tab = tab_of(night, "Naima")
    expect expected_times(tab) == ["", "", "8:45 PM", "9:15 PM"]
    expect finish_notice(tab) == "The last sitting should finish at 9:45 PM."

    tick_at(night, "21:00", badia)
    expect becomes_true(5s, () => tab.count(css(".expected")) == 0)
    expect finish_notice(tab) == "The last sitting should finish at 9:30 PM."
  })
}

test "expected times don't follow the clock, and go once the night is past" with test_tabs {
  play(() => {
    night = late_night()
    ticked = order_of(night)
    wait_until("03:29", date: "2027-03-07")
    expect order_of(night) == ticked

    wait_until("03:30", date: "2027-03-07")
    tab = tab_of(night, each("Hind", "Badia"))
    expect tab.is_visible("The evening is over") and tab.count(css(".expected, .finish")) == 0
    tab.visit("/")
    expect tab.is_visible("Past nights") and tab.count(css(".expected")) == 0
  })
}

test "no expected time, finish or tick's minute is printed" with test_tabs {
  set_time_limit(2m)
  play(() => {
    tab = tab_of(late_night(), each("Hind", "Badia"))
    expect tab.screen().contains("8:50")
    tab.set_printing(true)
    expect tab.screen().contains("8:30")
    for hidden in ["Expected", "8:20", "8:50", "9:50"] { expect not tab.screen().contains(hidden) }
  })
}
