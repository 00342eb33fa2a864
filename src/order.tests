import test_tabs { BrowserTab, css }
import server/scenarios { becomes_true }
import ./guests { artist_for }
import ./invitations { Hosted, hosted_night }
import ./main { play }
import ./turns { guest_asking }
import ./nights

with scenarios

// They ask for 70 minutes, so Dounia steps down to 15, which leaves 5 of the hour spare.
pub fn busy_night() -> Hosted {
  night = hosted_night()
  _ = guest_asking(night, "Amal", :large)
  _ = guest_asking(night, "Badia", :small)
  _ = guest_asking(night, "Dounia", :large)
  night
}

// Each row of the table, as its time, name and minutes.
pub fn rows(tab: BrowserTab) -> List<Text> {
  (times, names, minutes) =
    (tab.texts(css(".time")), tab.texts(css(".who")), tab.texts(css(".minutes")))
  List.filled_by(times.size, i => "{times[i]} {names[i]} {minutes[i]}")
}

test "the host and the artist see the whole order, and its totals" with test_tabs {
  play(() => {
    night = busy_night()
    person = if each(true, false) { night.host } else { artist_for(night) }
    tab = person.open_tab("/nights/{night.id}")
    expect rows(tab)
      == ["7:00 PM Salma 60", "8:00 PM Amal 30", "8:30 PM Badia 10", "8:40 PM Dounia 15"]
    expect tab.texts(css(".design :is(strong, bdi, small)")) == [
      "The bride's sitting",
      "Full hand",
      "Small motif",
      "Back of the hand",
      "Asked for “Full hand”",
    ]
    expect tab.texts(css(".stats :is(dt, dd)"))
      == ["Guests", "3", "Stepped down", "1", "Minutes spare", "5", "Turns left", "3"]
  })
}

test "the bar gives each sitting its share of the evening, in its size's shade" with test_tabs {
  play(() => {
    night = busy_night()
    tab = night.host.open_tab("/nights/{night.id}")
    stretches = [
      ("bride", 60), ("size-large", 30), ("size-small", 10), ("size-medium", 15), ("spare", 5),
    ]
    expect tab.count(css(".stretch")) == stretches.size
    for i, (shade, minutes) in stretches {
      style = tab.attribute(css(".stretch.{shade}:nth-child({i + 1})"), "style") else ""
      expect style.replace(";", "") == "flex-grow: {minutes}"
    }
  })
}

test "the order starts with the bride alone, and follows the reservations" with test_tabs {
  play(() => {
    night = hosted_night()
    tab = night.host.open_tab("/nights/{night.id}")
    expect rows(tab) == ["7:00 PM Salma 60"] and tab.is_visible("Send the invitation")
    expect tab.texts(css(".stats dd")) == ["0", "0", "60", "6"]
    _ = guest_asking(night, "Amal", :medium)
    expect becomes_true(5s, () => rows(tab) == ["7:00 PM Salma 60", "8:00 PM Amal 15"])
  })
}

test "a guest isn't sent anyone else's name" {
  play(() => {
    night = busy_night()
    page = Server.nights.page(night.id)
    expect night.host.post_call(page).contains("Badia")
    expect not guest_asking(night, "Rim", :small).post_call(page).contains("Badia")
  })
}
