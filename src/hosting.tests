import test_tabs { css }
import server/scenarios { becomes_true, wait }
import ./guests { artist_for }
import ./invitations { Hosted, hosted_night }
import ./main { play }
import ./order { Order }
import ./turns { guest_asking, ticket }
import ./nights

with scenarios

pub fn order_of(night: Hosted) -> Order {
  :whole(order, _) = night.host.send(Server.nights.page(night.id)) else panic("she's the host")
  order
}

pub fn finalize(night: Hosted) {
  night.host.send(Server.hosting.make_final(night.id, Seen.of(order_of(night).sittings)))
}

const final_refusal = "The list is final, so only the host can change it. Ask her."

test "the host makes the list final, and reopens it, as a guest watches" with test_tabs {
  play(() => {
    night = hosted_night()
    amal = guest_asking(night, "Amal", :medium).open_tab("/nights/{night.id}")
    host = night.host.open_tab("/nights/{night.id}")
    host.click("Make the list final")
    host.click("Make it final")
    expect becomes_true(5s, () => amal.is_visible("The list is final"))
    expect ticket(amal)[2] == "Back of the hand" and not amal.is_visible("Give up my turn")

    host.click("Reopen the list")
    host.click("Reopen it")
    expect becomes_true(
      5s,
      () => amal.is_visible("The list is open") and amal.is_visible("Give up my turn"),
    )
  })
}

test "once the list is final, the server refuses each change by a guest or the artist" {
  play(() => {
    night = hosted_night()
    (amal, badia, naima) =
      (guest_asking(night, "Amal", :large), night.guest("Badia"), artist_for(night))
    seen = Seen.of(order_of(night).sittings)
    expect naima.send(Server.hosting.make_final(night.id, seen)) fails e and e.kind is :forbidden
    finalize(night)

    expect badia.send(Server.turns.reserve(night.id, :small)) fails e and e.message == final_refusal
    expect amal.send(Server.turns.ask_for(night.id, :small)) fails e and e.message == final_refusal
    expect amal.send(Server.turns.give_up(night.id)) fails e and e.message == final_refusal
    for person in [amal, naima] {
      expect person.send(Server.hosting.reopen(night.id)) fails e and e.kind is :forbidden
    }
  })
}

test "a reservation that arrives just after the list is made final is explained" with test_tabs {
  play(() => {
    night = hosted_night()
    tab = night.guest("Amal").open_tab("/nights/{night.id}")
    tab.click("Full hand")
    tab.set_network(:late_request(2s))
    tab.click("Reserve my turn")
    finalize(night)
    wait(10s)
    expect tab.has_text(css("body"), final_refusal)
    expect tab.is_visible("You don't have a turn. If you'd like one, ask the host to add you.")
  })
}

test "a list that changes while the host is confirming isn't made final unseen" with test_tabs {
  play(() => {
    night = hosted_night()
    tab = night.host.open_tab("/nights/{night.id}")
    tab.click("Make the list final")
    _ = guest_asking(night, "Amal", :large)
    wait(2s)
    tab.click("Make it final")
    expect tab.has_text(css("body"), "The list has just changed.")
      and order_of(night).stage is :open
  })
}

test "the list becomes final as the evening begins, and the night is then filed as past"
    with test_tabs {
  play(() => {
    night = hosted_night()
    amal = guest_asking(night, "Amal", :large)
    wait(24h * 5 + 9h + 58m)  // until 18:58 on the Saturday
    amal.send(Server.turns.ask_for(night.id, :small))
    wait(2m)
    expect amal.send(Server.turns.give_up(night.id)) fails e and e.message == final_refusal
    expect night.host.send(Server.hosting.reopen(night.id)) fails e
      and e.message.contains("has begun")

    tab = amal.open_tab("/")
    expect tab.is_visible("Your turn: 8:00 PM, Small motif") and not tab.is_visible("Past nights")
    tab.hide()
    wait(2h)
    tab.show()
    expect becomes_true(5s, () => tab.is_visible("Past nights"))
  })
}
