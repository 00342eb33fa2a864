// Many names at a Moroccan party are in Arabic, which a browser draws from right to left.
import test_tabs { css }
import server/scenarios
import ./account { joined }
import ./hosting { finalize }
import ./invitations { Hosted }
import ./main { play }
import ./nights { salmas_night }
import ./order

with scenarios

fn is_arabic(letter: Char) -> Bool { letter is '\u{0600}'..='\u{06ff}' }

// A number that follows Arabic is drawn to the left of it, unless something comes between that ends
// the Arabic: a Latin letter, or the mark that closes an isolate.
fn has_misplaced_number(line: Str) -> Bool {
  var follows_arabic = false
  for letter in line.chars {
    if letter.is_digit() and follows_arabic { return true }
    if is_arabic(letter) { follows_arabic = true }
    if letter is 'a'..='z' | 'A'..='Z' | '\u{2069}' { follows_arabic = false }
  }

  false
}

test "a design that's named in Arabic leaves its time and minutes in order" with test_tabs {
  play(() => {
    var setup = salmas_night()
    setup.sizes[3].name = "يد كاملة"
    host = joined("Hind")
    id = host.send(Server.nights.create(setup))
    host.send(Server.hosting.add_by_name(id, "بديعة", :large))
    finalize(Hosted { host, id })
    host.send(Server.order.set_done(id, 0, true))

    tab = host.open_tab("/nights/{id}")
    tab.click("Add a guest")
    lines = tab.texts(css(".now .about p, .legend li, dialog option"))
      + [tab.attribute(css(".stretch.size-large"), "title") else ""]
    expect lines.count(line => line.chars.any(is_arabic)) == 4
    expect lines.filter(has_misplaced_number) == []
  })
}
