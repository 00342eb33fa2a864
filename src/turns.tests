import test_tabs { BrowserTab, css }
import server/scenarios { TestClient, becomes_true, wait }
import ./guests { artist_for }
import ./invitations { Hosted, hosted_night }
import ./main { play }

with scenarios

pub fn guest_asking(night: Hosted, name: Str, size: DesignSize) -> TestClient {
  guest = night.guest(name)
  guest.send(Server.turns.reserve(night.id, size))
  guest
}

pub fn ticket(tab: BrowserTab) -> List<Text> { tab.texts(css(".ticket dd")) }

test "a guest reserves, changes her design, and gives up her turn" with test_tabs {
  play(() => {
    night = hosted_night()
    tab = night.guest("Amal").open_tab("/nights/{night.id}")
    expect tab.texts(css(".about > *"))
      == ["Small motif", "10 min", "Back of the hand", "15 min", "Full hand", "30 min"]
    tab.click("Full hand")
    tab.click("Reserve my turn")
    expect ticket(tab) == [
      "8:00 PM",
      "Until 8:30 PM. You're guest 1 of 1.",
      "Full hand",
      "30 min, just as you asked.",
    ]

    tab.click("Small motif")
    tab.click("Change my design")
    expect ticket(tab)[1..3] == ["Until 8:10 PM. You're guest 1 of 1.", "Small motif"]

    tab.click("Give up my turn")
    tab.click("Give it up")
    expect ticket(tab).is_empty() and tab.is_visible("Reserve my turn")
  })
}

test "a guest watches her design shrink as others reserve, and grow back" with test_tabs {
  play(() => {
    night = hosted_night()
    amal = guest_asking(night, "Amal", :large)
    tab = guest_asking(night, "Badia", :large).open_tab("/nights/{night.id}")
    expect ticket(tab)[0] == "8:30 PM" and ticket(tab)[2] == "Full hand"

    _ = guest_asking(night, "Dounia", :small)
    expect becomes_true(
      5s,
      () => ticket(tab) == [
        "8:30 PM",
        "Until 8:45 PM. You're guest 2 of 3.",
        "Back of the hand",
        "15 min. You asked for “Full hand”, and it was trimmed so that everyone gets a turn.",
      ],
    )
    expect tab.is_checked("Full hand")

    amal.send(Server.turns.give_up(night.id))
    expect becomes_true(5s, () => ticket(tab)[0] == "8:00 PM" and ticket(tab)[2] == "Full hand")
  })
}

test "a guest is told what she'd get before she reserves" with test_tabs {
  play(() => {
    night = hosted_night()
    _ = (guest_asking(night, "Amal", :large), guest_asking(night, "Badia", :small))
    tab = night.guest("Dounia").open_tab("/nights/{night.id}")
    expect tab.texts(css(".offer small")) == ["For now you'd get “Back of the hand”"]
    tab.click("Full hand")
    tab.click("Reserve my turn")
    expect ticket(tab)[0] == "8:40 PM" and ticket(tab)[2] == "Back of the hand"
  })
}

test "of two guests who both see the last turn, the second is told that it has gone"
    with test_tabs {
  play(() => {
    night = hosted_night()
    for i in 0..5 { _ = guest_asking(night, "Guest{i}", :large) }
    (slow, quick) = (night.guest("Amal").open_tab("/nights/{night.id}"), night.guest("Badia"))
    slow.click("Small motif")
    slow.set_network(:late_request(2s))
    slow.click("Reserve my turn")
    quick.send(Server.turns.reserve(night.id, :large))
    wait(10s)
    expect ticket(slow).is_empty() and not slow.is_visible("Reserve my turn")
    expect slow.has_text(css(".alert"), "The evening is full")
  })
}

test "the host, the artist and a guest with no turn are each told why they're refused" {
  play(() => {
    night = hosted_night()
    reserving = Server.turns.reserve(night.id, :small)
    expect night.host.send(reserving) fails e
      and e.message.contains("add yourself to the list by name")
    expect artist_for(night).send(reserving) fails e
      and e.message == "The artist can't reserve a turn."
    amal = night.guest("Amal")
    expect amal.send(Server.turns.ask_for(night.id, :small)) fails e
      and e.message == "You no longer have a turn."
    expect amal.send(Server.turns.give_up(night.id)) fails e
      and e.message == "You no longer have a turn."
  })
}
