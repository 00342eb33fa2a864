// The minute of each tick, and the times that are expected from it.
import test_tabs { BrowserTab, css }
import time
import server/scenarios { TestClient, wait }
import ./account { joined, signed_in }
import ./evening { evening_of }
import ./guests { artist_for }
import ./hosting { order_of }
import ./invitations { Hosted }
import ./main { play }
import ./night { wait_until }
import ./nights { salmas_night }
import ./order
import ./setup { Setup }
import ./turns { guest_asking }
import ./sitting_list

with scenarios

// The guests' numbers, on the night below.
pub const bride = sitting_list.bride_number
pub const amal = 1
pub const badia = 2
pub const dounia = 3
pub const fatima = 4

// They fill the evening, at 8:00, 8:30, 9:00 and 9:15, with nothing trimmed. Naima is the artist.
pub fn night_of_four(starts: Str = "19:00", ends: Str = "21:30") -> Hosted {
  host = joined("Hind")
  setup = Setup { ..salmas_night(), evening: evening_of("2027-03-06", starts, ends) }
  night = Hosted { host, id: host.send(Server.nights.create(setup)) }
  for name in ["Amal", "Badia"] { _ = guest_asking(night, name, :large) }
  for name in ["Dounia", "Fatima"] { _ = guest_asking(night, name, :medium) }
  _ = artist_for(night)
  night
}

pub fn tick(night: Hosted, number: Int, is_done: Bool = true) {
  signed_in("Naima").send(Server.order.set_done(night.id, number, is_done))
}

pub fn tick_at(night: Hosted, clock: Str, number: Int) {
  wait_until(clock)
  tick(night, number)
}

pub fn tab_of(night: Hosted, name: Str) -> BrowserTab {
  signed_in(name).open_tab("/nights/{night.id}")
}

test "a tick keeps its minute, until it's taken back" with test_tabs {
  play(() => {
    night = night_of_four()
    wait_until("20:20")
    wait(40s)
    tick(night, bride)
    ticked = order_of(night)
    expect ticked.sittings.map(sitting => sitting.ticked_at)
      == [time.TimeOfDay.of(20, 20, 0), none, none, none, none]
    expect tab_of(night, each("Hind", "Naima")).texts(css(".ticked")) == ["Ticked off at 8:20 PM"]

    tick_at(night, "20:25", bride)
    expect order_of(night) == ticked
    tick(night, bride, is_done: false)
    expect order_of(night).sittings[0].ticked_at is none
    tick(night, bride)
    expect order_of(night).sittings[0].ticked_at == time.TimeOfDay.of(20, 25, 0)
  })
}
