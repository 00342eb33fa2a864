import tasks
import server/scenarios { kill, start, wait }
import ./account { joined, signed_in }
import ./guests
import ./hosting
import ./invitations
import ./main { play }
import ./nights
import ./order
import ./sample_nights { amal, bride, night_of_three, salmas_night, three_as_reserved }
import ./scenes {
  Hosted, finalize, guest_id, leave_as, listed, order_of, tick, wait_until, who_has_joined,
}

with scenarios

// All that the host can see of it.
fn as_hosted(night: Hosted) -> (order.Order, guests.GuestList) {
  (order_of(night), night.host.send(Server.guests.list(night.id)))
}

test "a guest who has left comes back by the same link, like anyone new" {
  play(() => {
    night = night_of_three()
    code = night.code()
    leave_as(night, "Amal")
    expect listed(night) == ["20:00 Badia 30", "20:30 Dounia 30"] and night.code() == code

    returned = night.admit(signed_in("Amal"))
    expect returned.send(Server.nights.one(night.id)).own_turn is none
    returned.send(Server.turns.reserve(night.id, :large))
    expect listed(night) == ["20:00 Badia 30", "20:30 Dounia 15", "20:45 Amal 15"]
  })
}

test "a link that has been replaced doesn't let her back in" {
  play(() => {
    night = night_of_three()
    accepting = Server.invitations.accept(night.id, night.code())
    leave_as(night, "Amal")
    night.host.send(Server.guests.replace_link(night.id))
    expect signed_in("Amal").send(accepting) fails e and e.kind is :not_found
  })
}

test "an artist who leaves can be replaced, and comes back as a guest" {
  play(() => {
    night = night_of_three()
    if each(false, true) { finalize(night) }
    leave_as(night, "Naima")
    expect signed_in("Naima").send(Server.nights.page(night.id)) fails e and e.kind is :not_found
    expect listed(night) == three_as_reserved

    is_replaced = each(false, true)
    if is_replaced {
      night.host.send(Server.guests.name_artist(night.id, guest_id(night, "Fatima")))
    }

    expect night.admit(signed_in("Naima")).send(Server.nights.page(night.id)) is :own(_)
    artists = as_hosted(night).1.guests.filter(guest => guest.is_artist).map(guest => guest.name)
    expect artists.join("") == if is_replaced { "Fatima" } else { "" }
  })
}

test "the host can't leave, and a stranger is answered as if there were no such night" {
  play(() => {
    (night, rim) = (night_of_three(), joined("Rim"))
    before = as_hosted(night)
    expect leave_as(night, "Hind") fails e
      and e.message == "The host can't leave her own night. You can delete it in its set-up."

    replies = [night.id, "no-such-night"].map(id => rim.post_call(Server.leaving.leave(id)))
    expect replies.all(reply => reply.status() == 404) and replies[0].body == replies[1].body
    expect as_hosted(night) == before
  })
}

test "leaving touches none of her other nights, and outlasts a restart" {
  play(() => {
    (night, rim, dounia) = (night_of_three(), joined("Rim"), signed_in("Dounia"))
    second = Hosted { host: rim, id: rim.send(Server.nights.create(salmas_night())) }
    second.admit(signed_in("Dounia")).send(Server.turns.reserve(second.id, :medium))
    _ = dounia.send(Server.nights.create(salmas_night()))
    others = dounia.send(Server.nights.mine()).filter(card => card.id != night.id)
    expect others.size == 2

    leave_as(night, "Dounia")
    if each(false, true) {
      kill()
      start([])
    }

    expect listed(night) == ["20:00 Amal 30", "20:30 Badia 30"]
    expect dounia.send(Server.nights.mine()) == others and listed(second) == ["20:00 Dounia 15"]
  })
}

// ## Once the list is final

test "a guest who is still to sit can't leave a final list until the host takes her turn off" {
  play(() => {
    night = night_of_three()
    if each(false, true) { finalize(night) } else { wait_until("19:00") }
    if each(false, true) { tick(night, bride) }  // which puts her in the chair
    before = as_hosted(night)
    expect leave_as(night, "Amal") fails e and e.message == refusals.still_to_sit
    expect as_hosted(night) == before

    night.host.send(Server.hosting.remove_turn(night.id, amal))
    leave_as(night, "Amal")
    expect who_has_joined(night) == ["Naima", "Badia", "Dounia", "Fatima"]
  })
}

test "a guest who has sat, or whose night is past, leaves her turn in the order" {
  play(() => {
    night = night_of_three()
    wait_until("20:30")
    if each(false, true) { tick(night, amal) } else { wait_until("21:00") }
    var expected = order_of(night)
    expected.sittings[amal].has_left = not expected.sittings[amal].is_done
    leave_as(night, "Amal")
    expect order_of(night) == expected and listed(night) == three_as_reserved
    expect signed_in("Amal").send(Server.nights.mine()).is_empty()
    expect signed_in("Amal").send(Server.nights.page(night.id)) fails e and e.kind is :not_found
  })
}

test "an evening that's running past its end still holds a guest who is waiting" {
  play(() => {
    night = night_of_three()
    wait_until("21:10")
    tick(night, bride)
    expect leave_as(night, "Badia") fails e and e.message == refusals.still_to_sit
    wait(6h)
    leave_as(night, "Badia")
    expect listed(night) == three_as_reserved
  })
}

// ## When several act at once, or something fails

test "guests who leave at once, one of them twice, take only themselves out" {
  play(() => {
    night = night_of_three()
    people = ["Amal", "Amal", "Dounia", "Naima"].map(name => signed_in(name))
    simulate(only: [], () => {
      replies = tasks.map_index(4, i => people[i].post_call(Server.leaving.leave(night.id)))
      expect replies.map(reply => reply.status()).sorted() == [200, 200, 200, 404]
      expect who_has_joined(night) == ["Badia", "Fatima"] and listed(night) == ["20:00 Badia 30"]
    })
  })
}

test "when a guest leaves just as the host makes the list final, exactly one of them wins" {
  play(() => {
    night = night_of_three()
    seen = calls.Seen.of(order_of(night).sittings)
    attempts = [
      (signed_in("Amal"), Server.leaving.leave(night.id)),
      (copy night.host, Server.hosting.make_final(night.id, seen)),
    ]
    simulate(only: [], () => {
      replies = tasks.map_index(2, i => attempts[i].0.post_call(attempts[i].1))
      expect replies.count(reply => reply.status() == 200) == 1
      expect (order_of(night).stage, listed(night).size, who_has_joined(night).has("Amal")) is (
        :final,
        3,
        true,
      ) | (:open, 2, false)
    })
  })
}

test "a reservation that's sent as she leaves doesn't stay behind her" {
  play(() => {
    (night, fatima) = (night_of_three(), signed_in("Fatima"))
    attempts = [Server.turns.reserve(night.id, :large), Server.leaving.leave(night.id)]
    simulate(only: [], () => {
      _ = tasks.map_index(2, i => fatima.post_call(attempts[i]))
      expect listed(night) == three_as_reserved and not who_has_joined(night).has("Fatima")
    })
  })
}
