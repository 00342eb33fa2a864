// The guest who is in the artist's chair.
import test_tabs { css }
import server/scenarios
import ./account { joined }
import ./evening { evening_of }
import ./hosting { finalize, order_of }
import ./invitations { Hosted }
import ./main { play }
import ./nights { salmas_night }
import ./order { rows }
import ./setup { Setup }
import ./sitting_list { bride_number }
import ./turns { guest_asking }

with scenarios

// The guests have 75 minutes from eight, which Amal, Badia and Dounia fill with nothing trimmed.
pub fn filled_night() -> Hosted {
  host = joined("Hind")
  setup = Setup { ..salmas_night(), evening: evening_of("2027-03-06", "19:00", "21:15") }
  night = Hosted { host, id: host.send(Server.nights.create(setup)) }
  _ = guest_asking(night, "Amal", :large)
  _ = guest_asking(night, "Badia", :large)
  _ = guest_asking(night, "Dounia", :medium)
  night
}

// Amal is under way as Fatima and Ghita are added, if the bride is done by then.
fn night_with_latecomers(is_bride_done: Bool = true) -> Hosted {
  night = filled_night()
  finalize(night)
  night.host.send(Server.order.set_done(night.id, bride_number, is_bride_done))
  for name in ["Fatima", "Ghita"] {
    night.host.send(Server.hosting.add_by_name(night.id, name, :medium))
  }

  night
}

fn guests_minutes(night: Hosted) -> List<Int> {
  order_of(night).sittings[1..].map(sitting => sitting.minutes)
}

test "latecomers take no time from the guest in the chair" with test_tabs {
  play(() => {
    night = night_with_latecomers()
    tab = night.host.open_tab("/nights/{night.id}")
    expect rows(tab)[1..] == [
      "8:00 PM Amal 30", "8:30 PM Badia 15", "8:45 PM Dounia 10", "8:55 PM Fatima 10",
      "9:05 PM Ghita 10",
    ]
    expect tab.texts(css(".stats dd")) == ["5", "4", "0", "0"]
    expect night.host.send(Server.hosting.add_by_name(night.id, "Hajar", :small)) fails e
      and e.message.contains("The evening is full")
  })
}

test "no guest is in the chair until the bride is ticked off" {
  play(() => {
    night = night_with_latecomers(is_bride_done: false)
    expect guests_minutes(night) == [15, 15, 15, 15, 15]
    night.host.send(Server.hosting.add_by_name(night.id, "Hajar", :medium))
    expect guests_minutes(night) == [15, 15, 15, 10, 10, 10]
  })
}
