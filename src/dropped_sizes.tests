// The size that stands in for one that a guest asked for, and that's no longer offered.
import test_tabs
import server/scenarios
import ../share/designs { Minutes }
import ./catching_up { listed }
import ./evening { clock }
import ./leaving { as_reserved, night_to_leave }
import ./main { play }
import ./setup { Setup }
import ./under_way { edit_setup }
import ./nights

with scenarios

const too_long = "“Whole arm” would take the place of “Full hand”, which a guest has asked for, so it can't take longer than that size's 30 minutes."

test "a size can't be dropped for one that takes longer" with test_tabs {
  play(() => {
    night = night_to_leave()
    saved = night.host.send(Server.nights.setup_of(night.id))
    tab = night.host.open_tab("/nights/{night.id}/setup")
    tab.type("Until", "23:30")
    tab.click("Offer size 4")
    tab.type("Name of size 3", "Whole arm")
    tab.type("Minutes for size 3", "60")
    tab.click("Save")
    expect listed(night) == as_reserved
    expect night.host.send(Server.nights.setup_of(night.id)) == saved and tab.is_visible(too_long)
  })
}

fn make_whole_arm(edit setup: Setup, minutes: Minutes) {
  (setup.sizes[2].name, setup.sizes[2].minutes) = ("Whole arm", minutes)
}

test "the size that stands in for hers can come to take as long as hers, and no longer" {
  play(() => {
    night = night_to_leave()
    edit_setup(night, (edit setup) => {
      setup.evening.ends = clock("23:30")
      setup.sizes[3].is_offered = false
    })

    expect edit_setup(night, (edit setup) => make_whole_arm(edit setup, each(60, 31))) fails e
      and e.message == too_long
    edit_setup(night, (edit setup) => make_whole_arm(edit setup, 30))
    expect listed(night) == ["20:00 Amal 30", "20:30 Badia 30", "21:00 Dounia 30"]
  })
}
