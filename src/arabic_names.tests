// Many names at a Moroccan party are in Arabic, which a browser draws from right to left.
import test_tabs { BrowserTab, css }
import server/scenarios
import ./account { joined_as, signed_in }
import ./hosting
import ./main { play }
import ./night { Party }
import ./nights
import ./order
import ./sample_nights { hosted_night, salmas_night }
import ./scenes { Hosted, count_in, edit_setup, finalize, tab_of, wait_until }
import ./turns

with scenarios

fn is_arabic(letter: Char) -> Bool { letter is '\u{0600}'..='\u{06ff}' }

// A number that follows Arabic is drawn to the left of it, unless something comes between that ends
// the Arabic: a Latin letter, or the mark that closes an isolate.
fn has_misplaced_number(line: Str) -> Bool {
  var follows_arabic = false
  for letter in line.chars {
    if letter.is_digit() and follows_arabic { return true }
    if is_arabic(letter) { follows_arabic = true }
    if letter is 'a'..='z' | 'A'..='Z' | '\u{2069}' { follows_arabic = false }
  }

  false
}

test "a design that's named in Arabic leaves its time and minutes in order" with test_tabs {
  play(() => {
    night = hosted_night()
    Hosted { host, id } = night
    edit_setup(night, (edit setup) => setup.sizes[3].name = "يد كاملة")
    host.send(Server.hosting.add_by_name(id, "بديعة", :large))
    finalize(night)
    host.send(Server.order.set_done(id, 0, true))

    tab = tab_of(night, "Hind")
    tab.click("Add a guest")
    lines = tab.texts(css(".now .about p, .legend li, dialog option"))
      + [tab.attribute(css(".stretch.size-large"), "title") else ""]
    expect lines.count(line => line.chars.any(is_arabic)) == 4
    expect lines.filter(has_misplaced_number) == []
  })
}

// ## On every screen

const name = "سلمى"

// A name can't disturb what's round it if it has an element of its own, or is between the marks
// that isolate it.
fn expect_names_set_apart(tab: BrowserTab) {
  shown = tab.title() + tab.texts(css("body")).join("")
  in_elements = tab.texts(css("bdi, [dir=auto]")).count(text => text == name)
  expect shown.contains(name)
  expect count_in(shown, name) == in_elements + count_in(shown, "\u{2068}{name}\u{2069}")
}

test "every name that people have typed is set apart from the words round it" with test_tabs {
  set_time_limit(5m)
  play(() => {
    wait_until("18:50")  // before any tab is open, as each would follow the days going by
    var setup = salmas_night()
    setup.party = Party { bride: name, place: name, note: name }
    for edit size in setup.sizes { size.name = name }
    (host, guest) = (joined_as(name, "hind"), joined_as(name, "amal"))
    night = Hosted { host, id: host.send(Server.nights.create(setup)) }
    for _ in 0..2 {
      host.send(Server.hosting.add_by_name(night.id, name, :large))
    }

    night.admit(guest)
    guest.send(Server.turns.reserve(night.id, :large))

    home = "/nights/{night.id}"
    for address in ["/", home, "/join/{night.id}/{night.code()}"] {
      expect_names_set_apart(guest.open_tab(address))
    }

    expect_names_set_apart(signed_in("admin").open_tab("/people"))
    finalize(night)
    wait_until("20:05")
    host.send(Server.order.set_done(night.id, 0, true))
    night.admit(joined_as(name, "rim"))
    menu = css("tbody tr:last-child button[aria-haspopup]")
    visits: List<(Text, List<Text>)> = [
      (home, ["Add a guest"]),
      (home, ["Reorder"]),
      (home, ["Catch up", "See what changes"]),
      (home, [menu, "Take off the list"]),
      ("{home}/guests", ["Remove {name} (amal@example.com)"]),
      ("{home}/setup", ["Delete the night"]),
    ]
    for (address, clicks) in visits {
      tab = host.open_tab(address)
      expect_names_set_apart(tab)
      for target in clicks {
        tab.click(target)
        expect_names_set_apart(tab)
      }
    }

    host.send(Server.order.set_done(night.id, 0, false))
    tab = host.open_tab("{home}/setup")
    tab.type("Name of size 4", "Both palms")
    tab.click("Save")
    expect tab.has_text(css("body"), "can't be renamed")
    expect_names_set_apart(tab)
  })
}
