// The host chooses a guest's size, in that guest's menu.
import test_tabs { BrowserTab, css }
import server/scenarios { wait }
import ../share/warnings { Warning }
import ./account { joined_as }
import ./evening { clock }
import ./hosting
import ./main { play }
import ./order
import ./sample_nights { amal, bride, dounia, hosted_night, night_of_three }
import ./scenes { Hosted, edit_setup, finalize, listed, order_of, tab_of, tick, tick_at }

with scenarios

// The bride is ticked off at eight, and then each of these is added with a small motif.
fn begin_with_latecomers(night: Hosted, names: [Text]) {
  tick_at(night, "20:00", bride)
  for name in names {
    night.host.send(Server.hosting.add_by_name(night.id, name, :small))
  }
}

fn choose(tab: BrowserTab, guest: Str, size: Str) {
  tab.click("Change {guest}'s turn")
  tab.click(size)
}

test "the marked size changes nothing, and a smaller one that she gets needs no warning"
    with test_tabs {
  play(() => {
    night = night_of_three()
    begin_with_latecomers(night, ["Zhor"])
    expect listed(night) == ["20:00 Amal 30", "20:30 Badia 10", "20:40 Dounia 10", "20:50 Zhor 10"]
    (before, tab) = (order_of(night), tab_of(night, "Hind"))
    choose(tab, "Amal", "Full hand")
    expect order_of(night) == before and tab.count(css("dialog[open]")) == 0

    choose(tab, "Amal", "Back of the hand")
    expect tab.count(css("dialog[open]")) == 0
    expect listed(night) == ["20:00 Amal 15", "20:15 Badia 15", "20:30 Dounia 15", "20:45 Zhor 10"]
  })
}

// Dounia asked for a full hand, and is under way with the back of the hand.
fn night_with_dounia_first() -> Hosted {
  night = night_of_three()
  night.host.send(Server.hosting.move_turn(night.id, dounia, amal))
  begin_with_latecomers(night, ["Zhor", "Rim"])
  night
}

const small_motif_warning = "Dounia would get only “Small motif”. Go ahead?"

test "the host is told if the guest in the chair would get less than she chose, and may decline"
    with test_tabs {
  play(() => {
    night = night_with_dounia_first()
    (before, tab) = (order_of(night), tab_of(night, "Hind"))
    expect listed(night)[0] == "20:00 Dounia 15"
    tab.click("Change Dounia's turn")
    expect tab.texts(css("[role=menuitemradio][aria-checked=true]")) == ["Full hand"]
    tab.click("Back of the hand")
    expect tab.is_visible(small_motif_warning)
    tab.click("Keep her design")
    expect order_of(night) == before

    choose(tab, "Dounia", "Back of the hand")
    tab.click("Make it smaller")
    expect listed(night)
      == ["20:00 Dounia 10", "20:10 Amal 15", "20:25 Badia 15", "20:40 Zhor 10", "20:50 Rim 10"]
  })
}

test "if she'd get less still by the time the host agrees, the host is told again" with test_tabs {
  play(() => {
    night = hosted_night()
    Hosted { host, id } = night
    edit_setup(night, (edit setup) => setup.sizes[0].is_offered = true)
    for _ in 0..5 { host.send(Server.hosting.add_by_name(id, "Aunt", :tiny)) }
    host.send(Server.hosting.add_by_name(id, "Dounia", :large))
    host.send(Server.hosting.move_turn(id, 6, 1))
    finalize(night)
    host.send(Server.order.set_done(id, bride, true))
    for aunt in 1..=5 { host.send(Server.hosting.set_size(id, aunt, :small)) }

    tab = tab_of(night, "Hind")
    choose(tab, "Dounia", "Back of the hand")
    expect tab.is_visible(small_motif_warning)
    edit_setup(night, (edit setup) => setup.evening.ends = clock("20:55"))
    tab.click("Make it smaller")
    expect tab.is_visible("Dounia would get only “Fingertips”. Go ahead?")
    expect listed(night)[0] == "20:00 Dounia 30"
    tab.click("Make it smaller")
    expect listed(night)[0] == "20:00 Dounia 5"
  })
}

test "if she's ticked off while the host is being warned, agreeing changes nothing" with test_tabs {
  play(() => {
    night = night_with_dounia_first()
    night.admit(joined_as("Dounia", "bennani"))
    tab = tab_of(night, "Hind")
    choose(tab, "Dounia (Dounia@example.com)", "Back of the hand")
    expect tab.is_visible("Dounia (Dounia@example.com) would get only “Small motif”. Go ahead?")
    tick(night, dounia)
    wait(each(0s, 5s))
    tab.click("Make it smaller")
    expect tab.has_text(css("body"), "That sitting has already been done.")
    expect listed(night)
      == ["20:00 Dounia 15", "20:15 Amal 15", "20:30 Badia 10", "20:40 Zhor 10", "20:50 Rim 10"]
  })
}

test "a request that agrees to some other size is refused like one that agrees to none" {
  play(() => {
    night = night_with_dounia_first()
    before = order_of(night)
    agreed: Warning? = each(
      none,
      some(Warning.shrinks_to(:medium)),
      some(Warning.shrinks_to(:tiny)),
      some(Warning.resizes),
    )
    expect night.host.send(
      Server.hosting.set_size(night.id, dounia, :medium, agreed: agreed)
    ) fails e and e.message == "She would get only “Small motif”."
    expect order_of(night) == before
  })
}

test "the marked size changes nothing when it stands in for one that's no longer offered" {
  play(() => {
    night = hosted_night()
    night.host.send(Server.hosting.add_by_name(night.id, "Zhor", :large))
    edit_setup(night, (edit setup) => setup.sizes[3].is_offered = false)
    night.host.send(Server.hosting.set_size(night.id, 1, :medium))
    edit_setup(night, (edit setup) => setup.sizes[3].is_offered = true)
    expect listed(night) == ["20:00 Zhor 30"]
  })
}
