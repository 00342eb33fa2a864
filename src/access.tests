import calls { Edit, Seen }
import server/access_test { Customer }
import server/scenarios { TestClient, anonymous }
import server/two_worlds
import ../share/warnings { Warning }
import ./account { joined, joined_as, signed_in }
import ./evening { evening_of }
import ./hosting
import ./invitations
import ./main { play }
import ./nights
import ./order { Sitting }
import ./people { invited }
import ./sample_nights { hosted_night, salmas_night }
import ./scenes { Hosted, artist_for, catch_up, finalize, guest_asking, guest_id, order_of }
import ./turns

// This fails if a user can see or change what's another's, or use what's only for staff. It finds
// each export by itself, and lets off only what's listed here.
test "each route keeps users apart" with scenarios {
  set_time_limit(5m)
  access_test.run(play, set_up_users, [
    :shared("/_calls/account/join"),
    :shared("/_calls/reset/*"),
    :shared("/_calls/invitations/*"),  // A link works for whoever has it.
    :shared("/_calls/nights/zones_matching"),
  ])
}

// The test above lets a `:shared` route send anything. These two play a scene twice, changing only
// a secret, and fail if any route then sends an outsider something different.
test "only staff can tell what a member's email address is" with scenarios {
  set_time_limit(5m)
  two_worlds.run(play, worlds => {
    (admin, (bo, _)) = (signed_in("admin"), invited("bo"))
    _ = worlds.secretly_either(
      owner: admin,
      outsiders: [bo, anonymous()],
      () => admin.post_call(Server.people.invite("Ann", "ann@example.com", :member)),
      () => admin.post_call(Server.people.invite("Ann", "amy@example.com", :member)),
    )
  })
}

test "a guest, an admin or a visitor can't tell who else is on the list" with scenarios {
  set_time_limit(5m)
  two_worlds.run(play, worlds => {
    night = hosted_night()
    outsiders = [guest_asking(night, "Amal", :large), signed_in("admin")]
    _ = worlds.secretly_either(
      owner: night.host,
      outsiders: outsiders + [anonymous()],
      () => night.host.post_call(Server.hosting.add_by_name(night.id, "Zhor", :large)),
      () => night.host.post_call(Server.hosting.add_by_name(night.id, "Nour", :large)),
    )

    // Trying a guess at the order mustn't confirm it.
    guess = Sitting { ..order_of(night).sittings[2], name: "Zhor" }
    seen = Seen.of(order_of(night).sittings[..2] + [guess])
    for outsider in outsiders {
      _ = outsider.post_call(Server.hosting.make_final(night.id, seen))
      _ = outsider.post_call(
        Server.nights.update(night.id, Edit.of(salmas_night(), salmas_night()))
      )
      _ = outsider.post_call(Server.nights.create(salmas_night()))
    }
  })
}

// privacy.stet proves these of the exports that it lists, and a scene finds any new one by itself.
test "a guest who is turned away can't tell who took the last turn" with scenarios {
  set_time_limit(5m)
  two_worlds.run(play, worlds => {
    night = hosted_night()
    (amal, badia, dounia) = (night.guest("Amal"), night.guest("Badia"), night.guest("Dounia"))
    for i in 0..5 {
      night.host.send(Server.hosting.add_by_name(night.id, "Aunt {i}", :small))
    }

    reserving = Server.turns.reserve(night.id, :large)
    _ = worlds.secretly_either(
      owner: night.host,
      outsiders: [copy dounia],
      () => amal.post_call(reserving),
      () => badia.post_call(reserving),
    )

    expect dounia.post_call(reserving).contains("The evening is full")
  })
}

test "neither the artist nor a guest can tell who has joined, even under a guest's name"
    with scenarios {
  set_time_limit(5m)
  two_worlds.run(play, worlds => {
    (night, rim) = (hosted_night(), joined_as("Amal", "rim"))
    outsiders = [artist_for(night), guest_asking(night, "Amal", :large)]
    accepting = Server.invitations.accept(night.id, night.code())
    _ = worlds.secretly(owner: night.host, outsiders: outsiders, () => rim.post_call(accepting))
  })
}

// List what a lower role may use after `except`, so that a route that's added later is refused too.
const only_for_admins = """
  /_calls/people/* except /_calls/people/list /_calls/people/invite /_calls/people/withdraw
  /_calls/people/set_disabled
  """

const not_for_guests = "/_calls/catching_up/* /_calls/guests/* /_calls/hosting/* /_calls/order/* /_calls/nights/setup_of /_calls/nights/update /_calls/nights/delete"
const not_for_the_artist = "/_calls/catching_up/* /_calls/guests/* /_calls/hosting/* /_calls/turns/* /_calls/nights/setup_of /_calls/nights/update /_calls/nights/delete"

// This is called for each of two users, on one server. If the test can't make an export work, it
// prints a line to add here, and a release waits for that.
fn set_up_users(name: Str) -> Customer {
  (user, signed_out, admin) = (joined(name), joined("old-{name}"), signed_in("admin"))
  expect signed_out.post("/_calls/sign_out", "").status() == 204
  ((clerk, _), (leaver, leaver_id)) =
    (invited("clerk-{name}", :staff), invited("left-{name}", :staff))
  (guest, artist) = fill_night(user, name)
  Customer {
    people: [user, copy artist, copy guest],
    staff: [copy admin, copy clerk],  // They may see every user's data.
    staff_only: ["/_calls/people/*"],
    refused: [
      (signed_out, "/_calls/account/my_name"),
      (clerk, only_for_admins),
      (guest, not_for_guests),
      (artist, not_for_the_artist),
    ],
    leavers: [(leaver, admin.new_call(Server.people.set_disabled(leaver_id, true)))],
  }
}

// Gives a host a night that each export can work on, and returns a guest there and the artist.
fn fill_night(host: TestClient, name: Str) -> (TestClient, TestClient) {
  var setup = salmas_night()
  setup.party.bride = "{name}-bride"
  for edit size in setup.sizes { size.is_offered = true }
  night = Hosted { host, id: host.send(Server.nights.create(setup)) }
  artist = artist_for(night, "artist-{name}")
  guest = guest_asking(night, "guest-{name}", :grand)
  host.send(Server.hosting.add_by_name(night.id, "{name}-aunt", :small))
  host.send(Server.hosting.add_by_name(night.id, "guest-{name}", :small))  // to share a name
  host.send(Server.hosting.move_turn(night.id, 2, 1))
  host.send(Server.hosting.move_turn(night.id, 2, 1, agreed: :resizes))
  finalize(night)
  for is_done in [true, false] { artist.send(Server.order.set_done(night.id, 1, is_done)) }
  for warning in [Warning.resizes, :shrinks_to(:small)] {
    host.send(Server.order.set_done(night.id, 1, false, agreed: warning))
  }

  host.send(Server.hosting.reopen(night.id))

  // Catching up takes a night whose start has passed.
  setup.evening = evening_of("2027-03-01", "08:00", "20:00")
  begun = Hosted { host, id: host.send(Server.nights.create(setup)) }
  host.send(Server.hosting.add_by_name(begun.id, "{name}-aunt", :small))
  host.send(Server.order.set_done(begun.id, 0, true))
  catch_up(begun, "09:10", ends: "20:00")
  _ = begun.guest("late-{name}")
  host.send(Server.hosting.add_joined(begun.id, guest_id(begun, "late-{name}"), :small))
  (guest, artist)
}
