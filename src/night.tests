// When a list is final, and what opens it again.
import calls { Edit }
import tasks
import test_tabs { BrowserTab }
import server/scenarios { TestClient, becomes_true, kill, start, wait }
import ./account { signed_in }
import ./evening { evening_of }
import ./hosting
import ./main { play }
import ./nights
import ./order
import ./sample_nights { bride, hosted_night }
import ./scenes {
  Hosted, artist_for, edit_setup, final_refusal, finalize, guest_asking, moment_of, order_of, rows,
  tab_of, ticket, wait_until,
}
import ./setup { Setup }
import ./turns

with scenarios

// Amal's and Badia's full hands fill the guests' hour. Returns Dounia too, who has no turn.
fn reserved_night() -> (Hosted, TestClient) {
  night = hosted_night()
  _ = (guest_asking(night, "Amal", :large), guest_asking(night, "Badia", :large))
  (night, night.guest("Dounia"))
}

// The host moves the evening by half an hour, on her own page, which is returned.
fn start_late(night: Hosted) -> BrowserTab {
  tab = tab_of(night, "Hind", screen: "/setup")
  tab.type("From", "19:30")
  tab.type("Until", "21:30")
  tab.click("Save")
  tab
}

fn expect_guests_refused(night: Hosted) {
  for (name, call) in [
    ("Dounia", Server.turns.reserve(night.id, :small)),
    ("Amal", Server.turns.ask_for(night.id, :small)),
    ("Badia", Server.turns.give_up(night.id)),
  ] {
    expect signed_in(name).send(call) fails e and e.message == final_refusal
  }
}

const late_order: List<Text> = ["7:30 PM Salma 60", "8:30 PM Amal 30", "9:00 PM Badia 30"]

const late_order_with_dounia: List<Text> = [
  "7:30 PM Salma 60", "8:30 PM Amal 30", "9:00 PM Badia 15", "9:15 PM Dounia 10",
]

test "a late start leaves the list final for everyone, even after a restart" with test_tabs {
  play(() => {
    (night, _) = reserved_night()
    _ = artist_for(night)
    wait_until("19:10")
    expect start_late(night).is_visible("The list is final")
    if each(false, true) {
      kill()
      start([])
    }

    wait_until("19:15")
    expect_guests_refused(night)
    for name in ["Hind", "Naima", "Amal", "Badia", "Dounia"] {
      tab = tab_of(night, name)
      expect tab.is_visible("The list is final")
      match name {
        "Hind" | "Naima" => expect rows(tab) == late_order
        "Amal" => expect ticket(tab)[0] == "8:30 PM" and ticket(tab)[2] == "Full hand"
        "Badia" => expect ticket(tab)[0] == "9:00 PM" and ticket(tab)[2] == "Full hand"
        else => expect not tab.is_visible("Reserve my turn")
      }
    }
  })
}

test "after a late start the host adds a guest by name, and the list is still final"
    with test_tabs {
  play(() => {
    (night, _) = reserved_night()
    wait_until("19:10")
    tab = start_late(night)
    night.host.send(Server.hosting.add_by_name(night.id, "Zhor", :small))
    expect becomes_true(
      5s,
      () => rows(tab)[1..] == ["8:30 PM Amal 30", "9:00 PM Badia 15", "9:15 PM Zhor 10"],
    )
    expect tab.is_visible("The list is final")
    expect_guests_refused(night)
  })
}

test "after a late start the host can reopen the list, until the new start" with test_tabs {
  play(() => {
    (night, dounia) = reserved_night()
    wait_until("19:10")
    tab = start_late(night)
    wait_until("19:15")
    tab.click("Reopen the list")
    tab.click("Reopen it")
    dounia.send(Server.turns.reserve(night.id, :small))
    expect becomes_true(5s, () => rows(tab) == late_order_with_dounia)

    wait_until("19:30")
    expect night.host.send(Server.hosting.reopen(night.id)) fails e
      and e.message.contains("has begun")
    expect_guests_refused(night)
    tab.reload()
    expect tab.is_visible("Only the host can change the list now.")
      and not tab.is_visible("Reopen the list")
  })
}

test "taking back a tick after a late start leaves the list final" {
  play(() => {
    (night, _) = reserved_night()
    naima = artist_for(night)
    wait_until("19:05")
    naima.send(Server.order.set_done(night.id, bride, true))
    wait_until("19:10")
    edit_setup(night, (edit setup) => setup.evening = evening_of("2027-03-06", "19:30", "21:30"))
    wait_until("19:15")
    naima.send(Server.order.set_done(night.id, bride, false))
    expect order_of(night).stage is :final
    expect_guests_refused(night)
  })
}

test "a list that's open when the start is moved stays open until the new start" with test_tabs {
  play(() => {
    (night, dounia) = reserved_night()
    wait_until("18:50")
    tab = start_late(night)
    expect tab.is_visible("The list is open")
    wait_until("19:10")
    dounia.send(Server.turns.reserve(night.id, :small))
    expect becomes_true(5s, () => rows(tab) == late_order_with_dounia)
    wait_until("19:30")
    expect_guests_refused(night)
  })
}

test "a postponed night takes reservations only once the host has reopened it" with test_tabs {
  play(() => {
    (night, dounia) = reserved_night()
    wait_until("10:00", date: "2027-03-07")
    tab = tab_of(night, "Hind", screen: "/setup")
    tab.type("Date", "2027-03-13")
    tab.click("Save")
    expect tab.is_visible("Saturday, March 13, 2027") and tab.is_visible("The list is final")
    expect_guests_refused(night)

    tab.click("Reopen the list")
    tab.click("Reopen it")
    dounia.send(Server.turns.reserve(night.id, :small))
    expect becomes_true(5s, () => rows(tab).last() == "8:45 PM Dounia 10")
  })
}

// ## Any order of events

type Quarters = Int where -3 <= it <= 6

table Clocks | zone_name: Str        | ahead: Duration {
  utc        | "UTC"                 | 0h
  lagos      | "Africa/Lagos"        | 1h
  cape_verde | "Atlantic/Cape_Verde" | -1h
}

// `move` sets the start this many quarters of an hour from now, by the given clocks.
type Step =
  | pass_half_an_hour
  | pass_a_day
  | move(Quarters, Clocks)
  | tick(Bool)
  | make_final
  | reopen

type Steps = List<Step> where it.size <= 16

fn evening_from(start: Moment, clocks: Clocks) -> Evening {
  (from, until) = ("{start + clocks.ahead}", "{start + clocks.ahead + 2h}")
  evening_of(from[..10], from[11..16], until[11..16], clocks.zone_name)
}

test "a list is final from when it's made so or its start comes, until it's reopened" (
  steps: Steps,
) {
  set_time_limit(2m)
  play(() => {
    night = hosted_night()
    (amal, naima) = (guest_asking(night, "Amal", :large), artist_for(night))
    var now = moment_of("18:45"), starts = moment_of("19:00"), is_final = false, is_ticked = false
    wait_until("18:45")
    for step in steps {
      match step {
        :pass_half_an_hour | :pass_a_day => {
          now += if step is :pass_a_day { 24h } else { 30m }
          wait(now - Clock.now())
        }
        :move(quarters, clocks) => {
          starts = now + 15m * quarters
          edit_setup(night, (edit setup) => setup.evening = evening_from(starts, clocks))
        }
        :tick(is_done) => {
          reply = naima.post_call(Server.order.set_done(night.id, bride, is_done))
          expect (reply.status() == 200) == is_final
          if is_final { is_ticked = is_done }
        }
        :make_final => {
          finalize(night)
          is_final = true
        }
        :reopen => {
          may_reopen = now < starts and not is_ticked
          reply = night.host.post_call(Server.hosting.reopen(night.id))
          expect (reply.status() == 200) == may_reopen
          if may_reopen { is_final = false }
        }
      }

      if now >= starts { is_final = true }
      expect (order_of(night).stage is not :open) == is_final
      reply = amal.post_call(Server.turns.ask_for(night.id, :large))
      expect reply.status() == if is_final { 403 } else { 200 }
    }
  })
}

test "guests who act just as the host moves the start are refused, whoever is first" {
  play(() => {
    (night, dounia) = reserved_night()
    badia = signed_in("Badia")
    wait_until("19:10")
    saved = night.host.send(Server.nights.setup_of(night.id))
    late = Setup { ..saved, evening: evening_of("2027-03-06", "19:30", "21:30") }
    simulate(only: [], () => {
      replies = tasks.map_index(3, i => match i {
        0 => night.host.post_call(Server.nights.update(night.id, Edit.of(saved, late)))
        1 => dounia.post_call(Server.turns.reserve(night.id, :small))
        else => badia.post_call(Server.turns.give_up(night.id))
      })

      expect replies.map(reply => reply.status()) == [200, 403, 403]
      expect order_of(night).stage is :final
    })
  })
}
