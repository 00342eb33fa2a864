// The size that stands in for one that a guest asked for, and that's no longer offered.
import test_tabs
import server/scenarios
import ../share/designs { Minutes }
import ./evening { clock }
import ./hosting
import ./main { play }
import ./nights
import ./sample_nights { hosted_night, night_of_three, three_as_reserved }
import ./scenes { edit_setup, guest_asking, listed, tab_of }
import ./setup { Setup }

with scenarios

const too_long = "“Whole arm” would take the place of “Full hand”, which a guest has asked for, so it can't take longer than that size's 30 minutes."

test "a size can't be dropped for one that takes longer" with test_tabs {
  play(() => {
    night = night_of_three()
    saved = night.host.send(Server.nights.setup_of(night.id))
    tab = tab_of(night, "Hind", screen: "/setup")
    tab.type("Until", "23:30")
    tab.click("Offer size 4")
    tab.type("Name of size 3", "Whole arm")
    tab.type("Minutes for size 3", "60")
    tab.click("Save")
    expect listed(night) == three_as_reserved
    expect night.host.send(Server.nights.setup_of(night.id)) == saved and tab.is_visible(too_long)
  })
}

fn make_whole_arm(edit setup: Setup, minutes: Minutes) {
  (setup.sizes[2].name, setup.sizes[2].minutes) = ("Whole arm", minutes)
}

test "the size that stands in for hers can come to take as long as hers, and no longer" {
  play(() => {
    night = night_of_three()
    edit_setup(night, (edit setup) => {
      setup.evening.ends = clock("23:30")
      setup.sizes[3].is_offered = false
    })

    expect edit_setup(night, (edit setup) => make_whole_arm(edit setup, each(60, 31))) fails e
      and e.message == too_long
    edit_setup(night, (edit setup) => make_whole_arm(edit setup, 30))
    expect listed(night) == ["20:00 Amal 30", "20:30 Badia 30", "21:00 Dounia 30"]
  })
}

test "that holds for a guest who is limited or was added by name, and not once she has gone" {
  play(() => {
    night = hosted_night()
    if each(false, true) {
      night.host.send(Server.hosting.add_by_name(night.id, "Zhor", :large))
    } else {
      _ = guest_asking(night, "Amal", :large)
      night.host.send(Server.hosting.set_size(night.id, 1, :small))
    }

    edit_setup(night, (edit setup) => setup.sizes[3].is_offered = false)
    expect edit_setup(night, (edit setup) => make_whole_arm(edit setup, 60)) fails e
      and e.message == too_long
    night.host.send(Server.hosting.remove_turn(night.id, 1))
    edit_setup(night, (edit setup) => make_whole_arm(edit setup, 60))
  })
}

test "the minutes of the size that she asked for can be corrected, whether or not it's offered" {
  play(() => {
    night = hosted_night()
    _ = guest_asking(night, "Amal", :large)
    edit_setup(night, (edit setup) => setup.sizes[3].minutes = 50)
    expect listed(night) == ["20:00 Amal 50"]
    edit_setup(night, (edit setup) => setup.sizes[3].is_offered = false)
    edit_setup(night, (edit setup) => make_whole_arm(edit setup, 50))
    edit_setup(night, (edit setup) => setup.sizes[3].minutes = each(30, 55))
    expect listed(night) == ["20:00 Amal 50"]
  })
}

test "a night that's already saved with a longer size in place of hers can still be edited" {
  play(() => {
    // This saves what an earlier release could: 60 minutes in place of a full hand of 30.
    night = night_of_three()
    edit_setup(night, (edit setup) => setup.sizes[3].minutes = 60)
    edit_setup(night, (edit setup) => {
      setup.sizes[3].is_offered = false
      make_whole_arm(edit setup, 60)
    })

    edit_setup(night, (edit setup) => setup.sizes[3].minutes = 30)

    edit_setup(night, (edit setup) => {
      setup.party.place = "The riad"
      setup.evening.ends = clock("23:30")
      setup.sizes[1].minutes = 12
    })

    expect listed(night) == ["20:00 Amal 60", "21:00 Badia 60", "22:00 Dounia 60"]
    expect edit_setup(night, (edit setup) => make_whole_arm(edit setup, 61)) fails e
      and e.message == too_long
    edit_setup(night, (edit setup) => make_whole_arm(edit setup, 45))
    expect listed(night) == ["20:00 Amal 45", "20:45 Badia 45", "21:30 Dounia 45"]
  })
}
