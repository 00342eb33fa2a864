import tasks
import server/scenarios { kill, start }
import ./account { signed_in }
import ./evening { clock, evening_of }
import ./hosting
import ./main { play }
import ./nights
import ./order
import ./sample_nights {
  amal, badia, bride, caught_up_night, dounia, fatima, four_as_reserved, four_caught_up, late_night,
  night_of_four,
}
import ./scenes {
  Hosted, catch_up, edit_setup, finalize, listed, order_of, plan_of, preview_of, tick, tick_at,
  wait_until,
}

with scenarios

fn is_anyone_late(night: Hosted) -> Bool {
  order_of(night).sittings.any(it => it.expected is not none)
}

test "only the host catches up, and she sees first what it would do" {
  play(() => {
    night = late_night()
    (before, plan) = (order_of(night), plan_of("20:20"))
    expect before.catch_up == plan
    shown = preview_of(night, plan)
    expect shown.resized.map(it => "{it.name}: {it.from.name}, {it.to.name}")
      == ["Badia: Full hand, Back of the hand", "Fatima: Back of the hand, Small motif"]
    expect (shown.begins, shown.lost_minutes, shown.finish) == (clock("20:20"), 20, clock("21:30"))

    confirming = Server.catching_up.confirm(night.id, plan, Seen.of(shown.basis))
    other = signed_in(each("Naima", "Badia"))
    expect other.send(Server.catching_up.preview(night.id, plan)) fails e and e.kind is :forbidden
    expect other.send(confirming) fails e and e.kind is :forbidden
    expect order_of(night) == before

    night.host.send(confirming)
    expect listed(night) == four_caught_up and not is_anyone_late(night)
    expect order_of(night).sittings[0].ticked_at == clock("20:20")
  })
}

test "after catching up there's room for one more, and no more than one" {
  play(() => {
    night = caught_up_night()
    expect (order_of(night).spare_minutes, order_of(night).places_left) == (0, 1)
    night.host.send(Server.hosting.add_by_name(night.id, "Zhor", :large))
    expect night.host.send(Server.hosting.add_by_name(night.id, "Rim", :small)) fails e
      and e.message.contains("The evening is full")
  })
}

test "catching up works past midnight" {
  play(() => {
    night = night_of_four(starts: "23:00", ends: "01:30")
    wait_until("00:20", date: "2027-03-07")
    tick(night, bride)
    expect order_of(night).catch_up == plan_of("00:20", ends: "01:30")
    catch_up(night, "00:20", ends: "01:30")
    expect listed(night)
      == ["00:20 Amal 30", "00:50 Badia 15", "01:05 Dounia 15", "01:20 Fatima 10"]
  })
}

test "time that's made up is given back" {
  play(() => {
    night = caught_up_night()
    tick_at(night, "20:40", amal)
    expect listed(night) == four_caught_up and not is_anyone_late(night)
    catch_up(night, "20:40")
    expect listed(night)
      == ["20:00 Amal 30", "20:40 Badia 15", "20:55 Dounia 15", "21:10 Fatima 15"]
    expect order_of(night).spare_minutes == 5
  })
}

test "if not everyone would fit, the host is told the earliest end, and may set it or a later one" {
  play(() => {
    night = night_of_four()
    tick_at(night, "20:35", bride)
    seen = Seen.of(preview_of(night, plan_of("20:00")).basis)
    for (begins, ends, reason) in [
      ("20:35", "21:30", "until 21:35"),
      ("20:35", "21:34", "until 21:35"),
      ("20:00", "21:29", "choose a later one"),
      ("20:35", "07:01", "up to 12 hours"),
      ("06:01", "21:30", "longest stay of 12 hours"),
    ] {
      plan = plan_of(begins, ends: ends)
      expect preview_of(night, plan) fails e and e.message.contains(reason)
      expect night.host.send(Server.catching_up.confirm(night.id, plan, seen)) fails e
        and e.message.contains(reason)
    }

    expect listed(night) == four_as_reserved
    ends = each("21:35", "21:50")
    catch_up(night, "20:35", ends: ends)
    expect night.host.send(Server.nights.one(night.id)).evening.ends == clock(ends)
    expect listed(night)
      == if ends == "21:35" {
        ["20:35 Amal 30", "21:05 Badia 10", "21:15 Dounia 10", "21:25 Fatima 10"]
      } else {
        ["20:35 Amal 30", "21:05 Badia 15", "21:20 Dounia 15", "21:35 Fatima 15"]
      }
  })
}

test "an end that has passed can be kept, but can't be set and isn't offered" {
  play(() => {
    night = night_of_four()
    tick_at(night, "21:40", bride)
    expect catch_up(night, "20:35") fails e and e.message.contains("until 21:41")
    expect catch_up(night, "20:35", ends: "21:35") fails e and e.message.contains("already over")
    catch_up(night, "20:20")
    expect listed(night) == four_caught_up
  })
}

test "catching up lists a guest who sat out of turn ahead of those waiting" {
  play(() => {
    night = night_of_four()
    tick_at(night, "20:00", bride)
    tick_at(night, "20:15", dounia)
    catch_up(night, "20:15")
    expect listed(night)
      == ["20:00 Dounia 15", "20:15 Amal 30", "20:45 Badia 30", "21:15 Fatima 15"]
    expect not is_anyone_late(night)
  })
}

test "catching up corrects a tick that was made late, and a new tick counts again" {
  play(() => {
    night = night_of_four()
    wait_until("20:25")
    expect order_of(night).catch_up is none
    expect catch_up(night, "20:00") fails e and e.message.contains("No guest is under way")
    tick(night, bride)
    expect order_of(night).sittings[1].expected == clock("20:25")

    catch_up(night, each("20:00", "19:45", "18:50"))
    tick(night, bride)
    expect listed(night) == four_as_reserved and not is_anyone_late(night)
    expect order_of(night).catch_up == plan_of("20:00")

    for is_done in [false, true] { tick(night, bride, is_done: is_done) }
    expect order_of(night).sittings[1].expected == clock("20:25")
  })
}

test "catching up waits for the start, and a tick from another day isn't suggested" {
  play(() => {
    night = night_of_four()
    finalize(night)
    wait_until("20:20", date: "2027-03-05")
    tick(night, bride)
    wait_until("18:59")
    expect order_of(night).catch_up is none
    expect catch_up(night, "20:20") fails e and e.message.contains("once the evening has started")
    wait_until("19:00")
    expect order_of(night).catch_up == plan_of("20:00")
  })
}

type Meanwhile = tick | untick | addition | removal | move | limit | catching_up

test "if the list changes after the host has looked, she's asked to look again" {
  play(() => {
    (night, plan) = (late_night(), plan_of("20:20"))
    Hosted { host, id } = night
    seen = Seen.of(preview_of(night, plan).basis)
    match each(Meanwhile.all) {
      :tick => tick(night, fatima)
      :untick => tick(night, bride, is_done: false)
      :addition => host.send(Server.hosting.add_by_name(id, "Zhor", :small))
      :removal => host.send(Server.hosting.remove_turn(id, fatima))
      :move => host.send(Server.hosting.move_turn(id, fatima, dounia))
      :limit => host.send(Server.hosting.set_size(id, badia, :medium))
      :catching_up => catch_up(night, "20:00")
    }

    before = order_of(night)
    expect host.send(Server.catching_up.confirm(id, plan, seen)) fails e
      and e.message.contains("Look again")
    expect order_of(night) == before
  })
}

test "a catch-up that races a tick is saved as it was shown, or not at all" {
  play(() => {
    (night, plan) = (late_night(), plan_of("20:20"))
    seen = Seen.of(preview_of(night, plan).basis)
    attempts = [
      (copy night.host, Server.catching_up.confirm(night.id, plan, seen)),
      (copy night.host, Server.catching_up.confirm(night.id, plan, seen)),
      (signed_in("Naima"), Server.order.set_done(night.id, amal, true)),
    ]
    simulate(only: [], () => {
      saved = tasks.map_index(3, i => attempts[i].0.post_call(attempts[i].1).status() == 200)
      expect saved[2] and not (saved[0] and saved[1])
      expect listed(night) == if saved[0] or saved[1] { four_caught_up } else { four_as_reserved }
    })
  })
}

test "after a restart, the ticks and the lost minutes are as they were" {
  play(() => {
    night = caught_up_night()
    if each(false, true) { tick_at(night, "20:55", amal) }
    before = order_of(night)
    kill()
    start([])
    expect order_of(night) == before
  })
}

test "moving the start clears the lost minutes, and no other change to the evening does" {
  play(() => {
    night = caught_up_night()
    (evening, expected): (Evening, List<Text>) = each(
      (evening_of("2027-03-06", "19:20", "21:30"), four_caught_up),
      (
        evening_of("2027-03-06", "19:20", "21:50"),
        ["20:20 Amal 30", "20:50 Badia 30", "21:20 Dounia 15", "21:35 Fatima 15"],
      ),
      (evening_of("2027-03-13", "19:00", "21:30"), four_as_reserved),
      (evening_of("2027-03-06", "19:00", "21:30", "Atlantic/Cape_Verde"), four_as_reserved),
      (evening_of("2027-03-06", "19:00", "21:30", "Africa/Abidjan"), four_caught_up),
      (evening_of("2027-03-06", "19:00", "21:35"), four_caught_up[..3] + ["21:20 Fatima 15"]),
    )
    edit_setup(night, (edit setup) => setup.evening = evening)
    expect listed(night) == expected and order_of(night).spare_minutes == 0
    expect not is_anyone_late(night)
  })
}
