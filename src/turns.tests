import tasks
import test_tabs { css }
import server/scenarios { becomes_true, kill, start, wait }
import ./account { signed_in }
import ./hosting
import ./main { play }
import ./order
import ./sample_nights { busy_night, hosted_night }
import ./scenes { artist_for, finalize, guest_asking, order_of, tab_of, ticket }

with scenarios

test "a guest reserves, changes her design, and gives up her turn" with test_tabs {
  play(() => {
    night = hosted_night()
    _ = night.guest("Amal")
    tab = tab_of(night, "Amal")
    expect tab.texts(css(".about > *"))
      == ["Small motif", "10 min", "Back of the hand", "15 min", "Full hand", "30 min"]
    tab.click("Full hand")
    tab.click("Reserve my turn")
    expect ticket(tab) == [
      "8:00 PM",
      "Until 8:30 PM. You're guest 1 of 1.",
      "Full hand",
      "30 min, with nothing trimmed.",
    ]

    tab.click("Small motif")
    tab.click("Change my design")
    expect ticket(tab)[1..3] == ["Until 8:10 PM. You're guest 1 of 1.", "Small motif"]

    tab.click("Give up my turn")
    tab.click("Give it up")
    expect ticket(tab).is_empty() and tab.is_visible("Reserve my turn")
    tab.visit("/")
    expect tab.is_visible("You haven't reserved a turn yet")
  })
}

test "a guest watches her design shrink as others reserve, and grow back" with test_tabs {
  play(() => {
    night = hosted_night()
    amal = guest_asking(night, "Amal", :large)
    _ = guest_asking(night, "Badia", :large)
    tab = tab_of(night, "Badia")
    expect ticket(tab)[0] == "8:30 PM" and ticket(tab)[2] == "Full hand"

    _ = guest_asking(night, "Dounia", :small)
    expect becomes_true(
      5s,
      () => ticket(tab) == [
        "8:30 PM",
        "Until 8:45 PM. You're guest 2 of 3.",
        "Back of the hand",
        "15 min. You asked for “Full hand”, and it was trimmed so that everyone gets a turn.",
      ],
    )
    expect tab.is_checked("Full hand")
    expect tab.attribute(css(".ticket .hand"), "data-size") == "medium"

    amal.send(Server.turns.give_up(night.id))
    expect becomes_true(5s, () => ticket(tab)[0] == "8:00 PM" and ticket(tab)[2] == "Full hand")
  })
}

test "a guest is told what she'd get before she reserves" with test_tabs {
  play(() => {
    night = hosted_night()
    _ = (guest_asking(night, "Amal", :large), guest_asking(night, "Badia", :small))
    _ = night.guest("Dounia")
    tab = tab_of(night, "Dounia")
    expect tab.texts(css(".offer small")) == ["For now you'd get “Back of the hand”"]
    tab.click("Full hand")
    tab.click("Reserve my turn")
    expect ticket(tab)[0] == "8:40 PM" and ticket(tab)[2] == "Back of the hand"
    tab.visit("/")
    expect tab.is_visible("Your turn: 8:40 PM, Back of the hand")
  })
}

test "of two guests who both see the last turn, the second is told that it has gone"
    with test_tabs {
  play(() => {
    night = hosted_night()
    for i in 0..5 { _ = guest_asking(night, "Guest{i}", :large) }
    _ = night.guest("Amal")
    (slow, quick) = (tab_of(night, "Amal"), night.guest("Badia"))
    slow.click("Small motif")
    slow.set_network(:late_request(2s))
    slow.click("Reserve my turn")
    quick.send(Server.turns.reserve(night.id, :large))
    wait(10s)
    expect ticket(slow).is_empty() and not slow.is_visible("Reserve my turn")
    expect slow.has_text(css(".alert"), "The evening is full")
  })
}

test "the host, the artist and a guest with no turn are each told why they're refused" {
  play(() => {
    night = hosted_night()
    reserving = Server.turns.reserve(night.id, :small)
    expect night.host.send(reserving) fails e
      and e.message.contains("add yourself to the list by name")
    expect artist_for(night).send(reserving) fails e
      and e.message == "The artist can't reserve a turn."
    amal = night.guest("Amal")
    expect amal.send(Server.turns.ask_for(night.id, :small)) fails e
      and e.message == "You no longer have a turn."
    expect amal.send(Server.turns.give_up(night.id)) fails e
      and e.message == "You no longer have a turn."
  })
}

// ## When several act at once, or something fails

test "eight guests race for six turns, and exactly six get one" {
  play(() => {
    night = hosted_night()
    guests = List.filled_by(8, i => night.guest("Guest{i}"))
    simulate(only: [], () => {
      reserving = Server.turns.reserve(night.id, :large)
      replies = tasks.map_index(guests.size, i => guests[i].post_call(reserving))
      expect replies.count(reply => reply.status() == 200) == 6
      expect replies.count(reply => reply.contains("The evening is full")) == 2
      expect order_of(night).sittings.map(sitting => sitting.minutes)
        == [60, 10, 10, 10, 10, 10, 10]
    })
  })
}

test "when a guest reserves just as the host makes the list final, exactly one of them wins" {
  play(() => {
    night = hosted_night()
    attempts = [
      (night.guest("Amal"), Server.turns.reserve(night.id, :large)),
      (
        copy night.host,
        Server.hosting.make_final(night.id, calls.Seen.of(order_of(night).sittings)),
      ),
    ]
    simulate(only: [], () => {
      replies = tasks.map_index(2, i => attempts[i].0.post_call(attempts[i].1))
      expect replies.count(reply => reply.status() == 200) == 1
      order = order_of(night)
      expect (order.stage, order.sittings.size) is (:final, 1) | (:open, 2)
    })
  })
}

test "a turn is reserved once, whatever the network does" with test_tabs {
  play(() => {
    night = hosted_night()
    _ = night.guest("Amal")
    tab = tab_of(night, "Amal")
    tab.click("Full hand")
    tab.set_network(each(:lost_request(1), :lost_reply(1), :repeat(5s)))
    tab.click("Reserve my turn")
    wait(45s)
    expect order_of(night).sittings.size == 2 and ticket(tab)[2] == "Full hand"
    expect not tab.has_text(css("body"), "You already have a turn.")
  })
}

test "a guest is added once, even if the server crashes or its disk fails" {
  play(() => {
    night = hosted_night()
    same_call = night.host.with_header("idempotency-key", "adding-zhor")
    adding = Server.hosting.add_by_name(night.id, "Zhor", :large)
    _ = simulate(() => same_call.post_call(adding))
    same_call.send(adding)
    expect order_of(night).sittings.map(sitting => sitting.name) == ["Salma", "Zhor"]
  })
}

test "a final list, its order and its ticks are the same after a restart" {
  play(() => {
    night = busy_night()
    night.host.send(Server.hosting.move_turn(night.id, 3, 1))
    finalize(night)
    night.host.send(Server.order.set_done(night.id, 3, true))
    before = order_of(night)
    kill()
    start([])
    expect order_of(night) == before
    expect signed_in("Amal").send(Server.turns.give_up(night.id)) fails e and e.kind is :forbidden
  })
}

test "nothing that a guest or the host presses breaks her page" with test_tabs {
  set_time_limit(3m)
  play(() => {
    tab_of(busy_night(), each("Hind", "Amal")).run_random_steps(40)
  })
}
