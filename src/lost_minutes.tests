// How lost minutes are shown.
import test_tabs { css }
import server/scenarios { becomes_true }
import ./hosting
import ./main { play }
import ./order
import ./sample_nights { amal, badia, bride, caught_up_night, dounia, night_of_four }
import ./scenes { Hosted, catch_up, rows, tab_of, tick, tick_at, ticket, wait_until }

with scenarios

const with_twenty_lost: List<Text> = [
  "7:00 PM Salma 60",
  "8:00 PM Lost minutes 20",
  "8:20 PM Amal 30",
  "8:50 PM Badia 15",
  "9:05 PM Dounia 15",
  "9:20 PM Fatima 10",
]

test "lost minutes are in the order, the bar and the printout" with test_tabs {
  set_time_limit(2m)
  play(() => {
    tab = tab_of(caught_up_night(), each("Hind", "Naima"))
    expect rows(tab) == with_twenty_lost
    expect tab.texts(css(".stats dd")) == ["4", "2", "0", "1"]
    style = tab.attribute(css(".stretch.lost:nth-child(2)"), "style") else ""
    expect style.replace(";", "") == "flex-grow: 20"

    tab.set_printing(true)
    expect tab.is_visible("Lost minutes") and tab.is_visible("Lost, 20 min")
  })
}

test "lost minutes stay behind a guest who was quick, until the host catches up again"
    with test_tabs {
  play(() => {
    night = caught_up_night()
    tick_at(night, "20:40", amal)
    expect rows(tab_of(night, "Hind")) == with_twenty_lost
    expect ticket(tab_of(night, "Badia"))[0] == "8:50 PM"
    catch_up(night, "20:40")
    expect rows(tab_of(night, "Hind"))[1..4]
      == ["8:00 PM Amal 30", "8:30 PM Lost minutes 10", "8:40 PM Badia 15"]
  })
}

test "lost minutes stay when the bride's tick is taken back, after the usual warning"
    with test_tabs {
  play(() => {
    tab = tab_of(caught_up_night(), "Hind")
    tab.click("Salma is done")
    expect tab.is_visible("Take back the tick for Salma?") and rows(tab) == with_twenty_lost
    tab.click("Take it back")
    expect rows(tab)[1..] == [
      "8:00 PM Lost minutes 20",
      "8:20 PM Amal 15",
      "8:35 PM Badia 15",
      "8:50 PM Dounia 15",
      "9:05 PM Fatima 15",
    ]
  })
}

test "the set-up counts the lost minutes as used, until the start is moved" with test_tabs {
  play(() => {
    tab = tab_of(caught_up_night(), "Hind")
    tab.click("Set-up")
    expect tab.texts(css(".setup .alert")) == [
      "There's room for 7 guests with “Small motif”, or 2 with “Full hand”. That allows for the 20 min lost, which moving the start would clear.",
    ]
    tab.type("Until", "20:19")
    expect tab.is_visible(
      "The bride's sitting and the lost minutes are longer than the artist's time."
    )

    tab.type("Until", "21:30")
    tab.type("From", "19:20")
    expect tab.is_visible("There's room for 7 guests with “Small motif”, or 2 with “Full hand”.")
    tab.click("Save")
    expect rows(tab)[0] == "7:20 PM Salma 60" and rows(tab)[1..] == with_twenty_lost[2..]
  })
}

// It's 8:35, and the artist has stopped for tea until 8:40.
fn night_with_a_tea_break() -> Hosted {
  night = night_of_four()
  tick_at(night, "20:00", bride)
  tick_at(night, "20:30", amal)
  catch_up(night, "20:40")
  wait_until("20:35")
  night
}

test "until a break ends, the guest after it is starting then, and isn't sitting now"
    with test_tabs {
  set_time_limit(2m)
  play(() => {
    night = night_with_a_tea_break()
    (artist, guest) = (tab_of(night, "Naima"), tab_of(night, "Badia"))
    during = rows(artist)
    expect during[2..]
      == ["8:30 PM Lost minutes 10", "8:40 PM Badia 30", "9:10 PM Dounia 10", "9:20 PM Fatima 10"]
    expect artist.texts(css(".now :is(.eyebrow, h2)")) == ["Starting at 8:40 PM", "Badia"]
    expect guest.texts(css(".progress")) == ["You start at 8:40 PM."]
    expect tab_of(night, "Dounia").texts(css(".progress")) == ["You're next."]

    wait_until("20:40")
    expect becomes_true(
      5s,
      () => guest.is_visible("It's your turn. The artist is ready for you.")
        and artist.is_visible("Sitting now"),
    )
    expect rows(artist) == during
  })
}

test "choosing her size after a break works out everyone's in the time that's left" with test_tabs {
  play(() => {
    night = night_with_a_tea_break()
    night.host.send(Server.hosting.set_size(night.id, badia, :medium))
    expect rows(tab_of(night, "Hind"))[2..]
      == ["8:30 PM Lost minutes 10", "8:40 PM Badia 15", "8:55 PM Dounia 15", "9:10 PM Fatima 15"]
  })
}

test "whoever takes her place during a break starts when it ends" with test_tabs {
  play(() => {
    night = night_with_a_tea_break()
    night.host.send(
      each(
        Server.hosting.move_turn(night.id, dounia, badia, agreed: :resizes),
        Server.hosting.remove_turn(night.id, badia),
      )
    )
    expect tab_of(night, "Dounia").texts(css(".progress")) == ["You start at 8:40 PM."]
    expect tab_of(night, "Hind").texts(css(".now :is(.eyebrow, h2)"))
      == ["Starting at 8:40 PM", "Dounia"]
  })
}

test "she isn't told that she starts then if a sitting ahead of hers will make her later"
    with test_tabs {
  play(() => {
    night = night_with_a_tea_break()
    night.host.send(Server.order.set_done(night.id, amal, false, agreed: :resizes))
    tick(night, dounia)
    tab = tab_of(night, "Badia")
    expect tab.texts(css(".progress, .expected")) == ["You're next.", "Expected 9:05 PM"]
  })
}
