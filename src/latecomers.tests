// The host gives a turn to a guest who has joined, once the list is final.
import tasks
import test_tabs { BrowserTab, css }
import server/scenarios { becomes_true, wait }
import ../share/refusals
import ./account { joined_as, signed_in }
import ./guests
import ./hosting
import ./leaving
import ./main { play }
import ./night { Stage }
import ./sample_nights { fatima, hosted_night, night_of_three, three_as_reserved }
import ./scenes {
  Hosted, finalize, guest_id, leave_as, listed, order_of, tab_of, ticket, wait_until,
}
import ./turns

with scenarios

const no_turn = "You don't have a turn. If you'd like one, ask the host to add you."

fn final_night_of_three() -> Hosted {
  night = night_of_three()
  finalize(night)
  night
}

fn offered(tab: BrowserTab) -> List<Text> { tab.texts(css("dialog optgroup option")) }

// The dialog has to be open.
fn add_joined(tab: BrowserTab, who: Str) {
  tab.type("Who", who)
  tab.type("The largest design she'd like", "Full hand, 30 min")
  tab.click("Add her")
}

test "a latecomer whom the host adds sees her turn, and it's her own" with test_tabs {
  play(() => {
    night = final_night_of_three()
    (host, hers) = (tab_of(night, "Hind"), tab_of(night, "Fatima"))
    expect hers.is_visible(no_turn)
    host.click("Add a guest")
    expect offered(host) == ["Fatima"]
    add_joined(host, "Fatima")
    expect listed(night)
      == ["20:00 Amal 15", "20:15 Badia 15", "20:30 Dounia 15", "20:45 Fatima 15"]
    expect becomes_true(5s, () => not hers.is_visible(no_turn))
    expect (ticket(hers)[0], ticket(hers)[2]) == ("8:45 PM", "Back of the hand")
    host.click("Add a guest")
    expect offered(host) == []

    expect leave_as(night, "Fatima") fails e and e.message == refusals.still_to_sit
    if each(false, true) {
      night.host.send(Server.hosting.remove_turn(night.id, fatima))
      return leave_as(night, "Fatima")
    }

    night.host.send(Server.hosting.reopen(night.id))
    expect becomes_true(5s, () => hers.is_visible("Change my design"))
    for label in ["Small motif", "Change my design"] { hers.click(label) }
    expect listed(night)[3] == "20:45 Fatima 10"
    for label in ["Give up my turn", "Give it up"] { hers.click(label) }
    expect listed(night).size == 3
  })
}

test "a name that's typed is tied to nobody" with test_tabs {
  play(() => {
    night = final_night_of_three()
    host = tab_of(night, "Hind")
    host.click("Add a guest")
    host.type("Her name", "Fatima")
    host.click("Add her")
    expect listed(night)[3] == "20:45 Fatima 10" and tab_of(night, "Fatima").is_visible(no_turn)
  })
}

type Part =
  | only_joined
  | gave_up
  | taken_off
  | came_back
  | was_artist
  | has_turn
  | artist
  | left
  | removed

// Rim joins, and comes to have that part.
fn night_with_rim(part: Part) -> Hosted {
  night = hosted_night()
  (Hosted { host, id }, rim) = (night, night.guest("Rim"))
  if part is :gave_up | :taken_off | :has_turn { rim.send(Server.turns.reserve(id, :small)) }
  if part is :artist | :was_artist {
    host.send(Server.guests.name_artist(id, guest_id(night, "Rim")))
  }

  if part is :left | :came_back { leave_as(night, "Rim") }
  match part {
    :gave_up => rim.send(Server.turns.give_up(id))
    :taken_off => host.send(Server.hosting.remove_turn(id, 1))
    :came_back => night.admit(rim)
    :was_artist => host.send(Server.guests.name_artist(id, none))
    :removed => host.send(Server.guests.remove(id, guest_id(night, "Rim")))
    else => {}
  }

  night
}

test "just those who are told to ask the host can be added, and they then see their turn"
    with test_tabs {
  set_time_limit(3m)
  play(() => {
    night = night_with_rim(each(Part.all))
    match each(Stage.open, :final, :begun) {
      :final => finalize(night)
      :begun => wait_until("19:00")
      else => {}
    }

    (host, hers) = (tab_of(night, "Hind"), tab_of(night, "Rim"))
    host.click("Add a guest")
    if not hers.is_visible(no_turn) {
      expect offered(host) == []
      return
    }

    expect offered(host) == ["Rim"]
    add_joined(host, "Rim")
    expect becomes_true(5s, () => ticket(hers).get(2) == "Full hand")
  })
}

test "of two who share a name, the one whose address is chosen gets the turn" with test_tabs {
  set_time_limit(2m)
  play(() => {
    night = final_night_of_three()
    night.admit(joined_as("Fatima", "bennani"))
    host = tab_of(night, "Hind")
    host.click("Add a guest")
    expect offered(host) == ["Fatima (Fatima@example.com)", "Fatima (bennani@example.com)"]
    host.set_printing(true)
    expect not host.screen().contains("@example.com")
    host.set_printing(false)

    add_joined(host, "Fatima (bennani@example.com)")
    expect ticket(tab_of(night, "bennani"))[0] == "8:45 PM"
    expect tab_of(night, "Fatima").is_visible(no_turn)
  })
}

test "if she leaves while the host has her chosen, nobody else gets the turn" with test_tabs {
  play(() => {
    night = final_night_of_three()
    _ = night.guest("Rim")
    host = tab_of(night, "Hind")
    host.click("Add a guest")
    host.type("Who", "Fatima")
    leave_as(night, "Fatima")
    wait(each(0s, 5s))
    host.click("Add her")
    expect listed(night) == three_as_reserved and host.count(css("dialog[open]")) == 1
  })
}

// ## What the server refuses

fn expect_refused(night: Hosted, sender: Str, guest_id: Str, reason: Str) {
  before = order_of(night)
  expect signed_in(sender).send(Server.hosting.add_joined(night.id, guest_id, :small)) fails e
    and e.message == reason
  expect order_of(night) == before
}

test "only the host gives a turn, on a final list with room, to a guest who has none" {
  play(() => {
    night = night_of_three()
    _ = night.guest("Rim")
    (hers, rims) = (guest_id(night, "Fatima"), guest_id(night, "Rim"))
    expect_refused(night, "Hind", hers, "The list is open, so she can reserve a turn herself.")

    finalize(night)
    leave_as(night, "Rim")
    for sender in ["Naima", "Amal", "Fatima"] {
      expect_refused(night, sender, hers, "Only the host can do that.")
    }

    expect_refused(night, "Hind", guest_id(night, "Amal"), "She already has a turn.")
    expect_refused(night, "Hind", guest_id(night, "Naima"), "The artist can't have a turn.")
    for stranger in [rims, "nobody"] {
      expect_refused(night, "Hind", stranger, "She's no longer on the guest list.")
    }

    for _ in 0..3 {
      night.host.send(Server.hosting.add_by_name(night.id, "Aunt", :small))
    }

    expect_refused(
      night,
      "Hind",
      hers,
      "The evening is full, even with everyone at the smallest design.",
    )
  })
}

test "if she's given a turn twice just as she leaves, she has one turn or has left" {
  play(() => {
    night = final_night_of_three()
    giving = Server.hosting.add_joined(night.id, guest_id(night, "Fatima"), :small)
    attempts = [
      (copy night.host, copy giving),
      (copy night.host, giving),
      (signed_in("Fatima"), Server.leaving.leave(night.id)),
    ]
    simulate(only: [], () => {
      saved = tasks.map_index(3, i => attempts[i].0.post_call(attempts[i].1).status() == 200)
      expect saved.count(it => it) == 1 and listed(night).size == if saved[2] { 3 } else { 4 }
    })
  })
}
