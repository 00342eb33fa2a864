// A turn that's still to come, when its guest has left or been removed.
import test_tabs { css }
import server/scenarios
import ./account { signed_in }
import ./catching_up { listed }
import ./evening { evening_of }
import ./invitations { Hosted }
import ./leaving { as_reserved, leave_as, night_to_leave }
import ./main { play }
import ./night { wait_until }
import ./running_late { tab_of }
import ./under_way { edit_setup }
import ./hosting
import ./turns

with scenarios

// Nothing is ticked off, so the night is past when she leaves.
fn night_that_amal_left() -> Hosted {
  night = night_to_leave()
  wait_until("21:05")
  leave_as(night, "Amal")
  night
}

fn postpone(night: Hosted) {
  edit_setup(night, (edit setup) => setup.evening = evening_of("2027-03-13", "19:00", "21:00"))
}

test "the order says that she has left, until she comes back" with test_tabs {
  play(() => {
    (night, name) = (night_that_amal_left(), each("Hind", "Naima"))
    expect listed(night) == as_reserved
    expect tab_of(night, name).texts(css(".order :is(.who, .has-left)"))
      == ["Salma", "Amal", "Has left", "Badia", "Dounia"]

    signed_in("Amal").send(Server.invitations.accept(night.id, night.code()))
    expect tab_of(night, name).count(css(".has-left")) == 0
    postpone(night)
    night.host.send(Server.hosting.reopen(night.id))
    expect listed(night) == as_reserved
  })
}

test "reopening takes her turn off, and its minutes go to those who are coming" with test_tabs {
  play(() => {
    night = night_that_amal_left()
    postpone(night)
    expect listed(night) == as_reserved
    tab = tab_of(night, "Hind")
    tab.click("Reopen the list")
    warning = tab.texts(css("dialog")).join("")
    tab.click("Reopen it")
    expect listed(night) == ["20:00 Badia 30", "20:30 Dounia 30"]
    expect warning.contains("The turns of those who have left will be taken off.")

    for _ in 0..3 {
      night.host.send(Server.hosting.add_by_name(night.id, "Aunt", :small))
    }

    signed_in("Fatima").send(Server.turns.reserve(night.id, :large))
    expect listed(night)[5] == "20:50 Fatima 10"
  })
}
