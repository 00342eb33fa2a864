// These tests break each rule in `State.rules` on purpose. The mutations never do, so nothing else
// would notice if a rule were weakened or removed.
import calls { CallError }
import ../share/designs { Design, Designs, Minutes }
import ./access
import ./evening { evening_of }
import ./night { Party }
import ./sitting_list { SittingList, bride_number, two_hours, unfair_list }
import ./terms { Terms }

// Returns whether the rules let `user_id` make this edit, starting from a State in which Hind hosts
// a night.
fn is_allowed(
  user_id: Str,
  role: Int = 0,
  saved: Night? = none,
  make_edit: fn(edit State) fails CallError,
) -> Bool {
  var before = State {}
  before.nights.insert("1", Private("hind", saved else sample_night()))
  var after = copy before, tx = saved_state.fake_tx(user_id, Moment.epoch(), role)
  make_edit(edit after)
  saved_state.run_rules(before, after, edit tx)
  tx.broken_rule is none  // It's an Error, whose text() is the rule's message, or else its name.
}

test "only staff can set someone else's name" {
  expect is_allowed("ann", current => current.names.put("ann", "Ann"))
  expect not is_allowed("bo", current => current.names.put("ann", "Ann"))
  expect is_allowed("bo", Role.staff.rank(), current => current.names.put("ann", "Ann"))
}

// Naima is the artist, and Amal has turn 1. Badia has joined, and has no turn.
fn sample_night() -> Night {
  var list = SittingList(two_hours)
  list.reserve(:account("amal"), :medium)
  Night {
    host_id: "hind",
    party: Party { bride: "Salma" },
    evening: evening_of("2027-03-06", "19:00", "21:00"),
    list,
    invitation_code: "code",
    guest_ids: ["amal", "badia", "naima"],
    artist_id: "naima",
  }
}

fn may_change<E>(user_id: Str, change: fn(edit Night) fails E) -> Bool {
  var changed = sample_night()
  change(edit changed)
  is_allowed(user_id, current => current.nights.put("1", Private("hind", changed)))
}

fn may_replace(user_id: Str, saved: Night, changed: Night) -> Bool {
  is_allowed(user_id, saved: saved, current => current.nights.put("1", Private("hind", changed)))
}

test "only its host adds or deletes a night" {
  user_id = each("hind", "amal")
  is_host = user_id == "hind"
  expect is_allowed(user_id, current => current.nights.remove("1")) == is_host
  expect is_allowed(user_id, current => current.nights.put("2", Private("hind", sample_night())))
    == is_host
  expect not may_change(user_id, night => night.host_id = "amal")
}

test "nobody adds a night past her limit, but an account that's over it keeps what it has" {
  count = each(49, 50, 60)
  var before = State {}
  for id in 0..count {
    before.nights.insert("{id}", Private("hind", sample_night()))
  }

  for (id, night) in [
    ("new", some(sample_night())),
    ("0", Night { ..sample_night(), is_final: true }),
    ("0", none),
  ] {
    var after = copy before, tx = saved_state.fake_tx("hind", Moment.epoch())
    if night is some(saved) {
      after.nights.put(id, Private("hind", saved))
    } else {
      after.nights.remove(id)
    }

    saved_state.run_rules(before, after, edit tx)
    expect (tx.broken_rule is none) == (id != "new" or count < 50)
  }
}

test "the artist's minutes are the length of the evening, even when the host sets them" {
  minutes = each(119, 120, 121)
  list = SittingList(Terms { ..two_hours, artist_minutes: Minutes(minutes) })
  night = Night { ..sample_night(), list }
  expect may_replace("hind", sample_night(), night) == (minutes == 120)
  expect is_allowed("hind", current => current.nights.put("2", Private("hind", night)))
    == (minutes == 120)
}

test "the evening can't be made longer or shorter without its list" {
  for (evening, is_two_hours) in [
    (evening_of("2027-03-06", "19:00", "20:59"), false),
    (evening_of("2027-03-06", "19:00", "21:01"), false),
    (evening_of("2027-03-06", "19:00:01", "21:00"), false),
    (evening_of("2027-03-06", "19:00", "21:00:59"), true),
    (evening_of("2027-03-06", "23:00", "01:00"), true),
    (evening_of("2027-03-28", "01:30", "03:30", "Europe/Paris"), false),
    (evening_of("2027-03-28", "01:30", "04:30", "Europe/Paris"), true),
  ] {
    expect may_change("hind", night => night.evening = evening) == is_two_hours
  }
}

test "a night goes on working if its country has since changed its clocks" {
  saved = Night { ..sample_night(), evening: evening_of("2027-03-06", "19:00", "22:00") }
  var changed = copy saved
  changed.list.reserve(:account("badia"), :small)
  expect may_replace("badia", saved, changed)
}

test "not even the host can save an unfair list, but one that's already saved can be used" {
  unfair = Night { ..sample_night(), list: unfair_list(), is_final: true }
  var fair = copy unfair
  fair.list.set_done(1, true)
  expect not may_replace("hind", fair, unfair)
  expect not is_allowed("hind", current => current.nights.put("2", Private("hind", unfair)))

  var changed = copy unfair
  changed.list.set_done(2, true)
  expect may_replace("naima", unfair, changed)
}

test "only its host sets up a night" {
  user_id = each("hind", "amal", "naima")
  is_host = user_id == "hind"
  expect may_change(user_id, night => night.party.place = "The riad") == is_host
  expect may_change(user_id, night => night.evening.zone_name = "Europe/Paris") == is_host
  expect may_change(user_id, night => night.is_final = true) == is_host
  expect may_change(user_id, night => night.artist_id = "badia") == is_host
  expect may_change(user_id, night => night.invitation_code = "another") == is_host
  expect may_change(user_id, night => night.guest_ids.push("rim")) == is_host
  expect may_change(user_id, night => night.guest_ids.retain(id => id != "badia")) == is_host
  expect may_change("rim", night => night.guest_ids.push("rim"))
}

test "whoever leaves takes nobody with her, and there's no artist only if that was her" {
  (user_id, saved) = (each("badia", "naima"), sample_night())
  (hers, wrong): (Text?, Text?) = if user_id == "naima" { (none, "naima") } else { ("naima", none) }
  left = Night { ..saved, guest_ids: saved.guest_ids.filter(id => id != user_id), artist_id: hers }
  expect may_replace(user_id, saved, left)
  for changed in [
    Night { ..left, guest_ids: left.guest_ids.filter(id => id != "amal") },
    Night { ..left, artist_id: wrong },
    Night { ..left, artist_id: "amal" },
    Night { ..left, invitation_code: "another" },
    Night { ..saved, artist_id: none },
  ] {
    expect not may_replace(user_id, saved, changed)
  }
}

test "the bride's sitting is never shortened, even by the host" {
  expect may_change("hind", night => night.list =
    SittingList(Terms { ..two_hours, bride_minutes: 61 }))
  expect not may_change("hind", night => night.list =
    SittingList(Terms { ..two_hours, bride_minutes: 59 }))
}

test "on an open list nobody asks in a guest's name, not even the host" {
  user_id = each("hind", "amal", "badia", "naima")
  expect may_change(user_id, night => night.list.ask_for(1, :large)) == (user_id == "amal")
  expect may_change(user_id, night => night.list.reserve(:account("badia"), :small))
    == (user_id == "badia")
  expect may_change(user_id, night => night.list.reserve(:by_name("Zhor"), :small))
    == (user_id == "hind")
}

test "on a final list the host alone may ask for a guest who has joined, if she has no turn" {
  saved = Night { ..sample_night(), is_final: true }
  (user_id, guest_id) =
    (each("hind", "amal", "badia", "naima"), each("amal", "badia", "naima", "rim"))
  var changed = copy saved
  if guest_id == "amal" { changed.list.remove(1) }
  changed.list.reserve(:account(guest_id), :large)
  expect may_replace(user_id, saved, changed) == (user_id == "hind" and guest_id == "badia")
}

test "a size that a guest asked for keeps its name, whether or not it's offered" {
  (size, is_offered) = (each(0..3), each(true, false))
  var saved = sample_night(), designs = copy two_hours.designs[..]
  saved.list.reserve(:by_name("Zhor"), :large)
  designs[size].name = "Both palms"
  not_offered: List<Design> = if is_offered { [] } else { [designs.remove(size)] }

  // The list is made afresh, since its own methods would refuse this.
  list = SittingList(Terms { ..two_hours, designs: Designs(designs), not_offered })
  expect may_replace("hind", saved, Night { ..saved, list }) == (size != 1)
}

test "no size that takes longer is put in place of the one that a guest asked for" {
  (small, medium) = (two_hours.designs[0], two_hours.designs[1])
  minutes = each(15, 16)
  designs = Designs([Design { ..small, minutes: Minutes(minutes) }])

  // The list is made afresh, since its own methods would refuse this.
  list = SittingList(Terms { ..two_hours, designs, not_offered: [medium] })
  expect may_replace("hind", sample_night(), Night { ..sample_night(), list }) == (minutes == 15)
}

test "a guest changes no reservation but her own" {
  user_id = each("hind", "amal", "badia", "naima")
  expect may_change(user_id, night => night.list.remove(1)) == (user_id is "hind" | "amal")
}

// Amal has turn 1, and Badia has turn 2, which the host has limited.
fn limited_night() -> Night {
  var night = sample_night()
  night.list.reserve(:account("badia"), :large)
  night.list.limit_to(2, :medium)
  night
}

fn may_change_list(user_id: Str, change: fn(edit SittingList) fails CallError) -> Bool {
  var changed = limited_night()
  change(edit changed.list)
  may_replace(user_id, limited_night(), changed)
}

test "only the host moves a guest, or sets or lifts a limit" {
  user_id = each("hind", "amal", "badia", "naima")
  is_host = user_id == "hind"
  expect may_change_list(user_id, list => list.move(2, 1)) == is_host
  expect may_change_list(user_id, list => list.limit_to(1, :small)) == is_host
  expect may_change_list(user_id, list => list.limit_to(2, :large)) == is_host
}

test "a guest can't slip a move or a limit in beside a change of her own" {
  saved = limited_night()
  var before = Night { ..saved, guest_ids: saved.guest_ids + ["rim"] }
  has_turn = each(false, true)
  if has_turn { before.list.reserve(:account("rim"), :small) }
  var after = copy before
  if not has_turn {
    after.list.reserve(:account("rim"), :small)
  } else if each(false, true) {
    after.list.remove(3)
  } else {
    after.list.ask_for(3, :large)
  }

  expect may_replace("rim", before, after)
  var moved = copy after, limited = copy after
  moved.list.move(1, none)
  limited.list.limit_to(1, :small)
  for changed in [moved, limited] { expect not may_replace("rim", before, changed) }
}

test "a new reservation can't jump the queue, by its place or by its number" {
  var seated_first = sample_night()
  seated_first.list.reserve(:account("badia"), :small)
  as_reserved = copy seated_first
  seated_first.list.move(2, 1)
  expect not may_replace("badia", sample_night(), seated_first)

  var given_up = copy as_reserved
  given_up.list.remove(2)
  expect not may_replace("badia", given_up, as_reserved)
}

test "neither the artist nor a stranger can take a turn" {
  user_id = each("badia", "naima", "rim")
  expect may_change(user_id, night => night.list.reserve(:account(user_id), :small))
    == (user_id == "badia")
}

test "only the host changes a final list" {
  var night = sample_night()
  if each(true, false) {
    night.is_final = true
  } else {
    night.evening = evening_of("1970-01-01", "00:00", "02:00")
  }

  var changed = copy night
  changed.list.remove(1)

  user_id = each("hind", "amal")
  is_kept =
    is_allowed(user_id, saved: night, current => current.nights.put("1", Private("hind", changed)))
  expect is_kept == (user_id == "hind")
}

test "a final list opens only when the host reopens it, and does nothing else" {
  open = sample_night()
  var made_final = copy open, begun = copy open, ticked = copy open
  made_final.is_final = true
  begun.evening = evening_of("1970-01-01", "00:00", "02:00")
  ticked.list.set_done(1, true)

  expect may_replace("hind", made_final, open)
  expect not may_replace(each("amal", "naima"), made_final, open)
  expect not may_replace("hind", made_final, Night { ..open, party: Party { bride: "Salma B." } })
  for night in [begun, ticked] {
    expect not may_replace("hind", night, open)
    expect may_replace("hind", night, made_final)
  }
}

test "reopening takes off the turn of each guest who has gone, and changes no other" {
  var saved = Night { ..limited_night(), is_final: true }
  saved.list.reserve(:by_name("Zhor"), :small)
  saved.guest_ids.retain(id => id != "amal")
  var reopened = Night { ..saved, is_final: false }
  expect not may_replace("hind", saved, reopened)
  reopened.list.remove(1)
  expect may_replace("hind", saved, reopened)

  match each(0..5) {
    0 => reopened.list.remove(3)
    1 => reopened.list.ask_for(3, :large)
    2 => reopened.list.limit_to(2, :small)
    3 => reopened.list.move(3, 2)
    else => reopened.list.set_terms(Terms { ..two_hours, bride_minutes: 61 })
  }

  expect not may_replace("hind", saved, reopened)
}

test "once the evening has begun, anyone's change may mark the list as final, but not unmark it" {
  begun = Night { ..sample_night(), evening: evening_of("1970-01-01", "00:00", "02:00") }
  marked = Night { ..begun, is_final: true }
  user_id = each("amal", "naima")
  expect may_replace(user_id, begun, marked) and not may_replace(user_id, marked, begun)
}

// An earlier release saved such a night if the start was moved later after a tick.
test "taking back the tick that alone made a list final leaves it final" {
  var night = sample_night(), db = State {}, tx = saved_state.fake_tx("naima", Moment.epoch())
  night.list.set_done(1, true)
  db.nights.insert("1", Private("hind", night))
  saved = access.change(edit db, tx, "1", :tick_off, (edit it) => it.list.set_done(1, false))
  expect saved.stage(tx.now) is :final and may_replace("naima", night, saved)
}

test "only the host and the artist tick off sittings" {
  user_id = each("hind", "amal", "naima")
  expect may_change(user_id, night => night.list.set_done(1, true)) == (user_id != "amal")

  var ticked = sample_night(), retimed = sample_night()
  ticked.list.set_done(1, true, minute: Moment.epoch())
  retimed.list.set_done(1, true, minute: Moment.epoch() + 1m)
  expect may_replace(user_id, ticked, retimed) == (user_id != "amal")
}

// Makes the change while the tick is off, since the list's own methods would refuse it.
fn behind_tick(night: Night, number: Int, change: fn(edit SittingList) fails CallError) -> Night {
  var changed = copy night
  changed.list.set_done(number, false)
  change(edit changed.list)
  changed.list.set_done(number, true)
  changed
}

test "a sitting that's ticked off keeps its design, even from the host" {
  var ticked = Night { ..limited_night(), is_final: true }
  ticked.list.set_done(1, true)
  var slower = copy two_hours.designs[..]
  slower[1].minutes = 20

  expect may_replace("hind", ticked, behind_tick(ticked, 1, list => list.limit_to(2, :small)))
  expect may_replace("hind", ticked, behind_tick(ticked, 1, list => list.move(1, none)))
  for changed in [
    behind_tick(ticked, 1, list => list.limit_to(1, :small)),
    behind_tick(ticked, 1, list => list.set_terms(Terms { ..two_hours, bride_minutes: 100 })),
    behind_tick(ticked, 1, list => list.set_terms(Terms { ..two_hours, designs: Designs(slower) })),
  ] {
    expect not may_replace("hind", ticked, changed)
    expect not may_replace("hind", Night { ..limited_night(), is_final: true }, changed)
  }

  var removed = copy ticked
  removed.list.set_done(1, false)
  removed.list.remove(1)
  expect not may_replace("hind", ticked, removed)
}

test "the bride's sitting keeps its minutes once it's ticked off" {
  var ticked = Night { ..sample_night(), is_final: true }
  ticked.list.set_done(bride_number, true)
  longer = Terms { ..two_hours, bride_minutes: 61 }
  expect not may_replace(
    "hind",
    ticked,
    behind_tick(ticked, bride_number, list => list.set_terms(longer)),
  )
}

test "a sitting that's under way keeps its design, unless all that changes is her own size" {
  var begun = Night { ..sample_night(), is_final: true }
  begun.list.ask_for(1, :large)
  begun.list.reserve(:account("badia"), :large)
  begun.list.set_done(bride_number, true)
  var renamed = copy two_hours.designs[..]
  renamed[0].name = "Khmissa"

  limited = behind_tick(begun, bride_number, list => list.limit_to(1, :medium))
  expect may_replace("hind", begun, limited)
  shorter = behind_tick(begun, bride_number, list => list.set_terms(Terms {
    ..two_hours,
    artist_minutes: 100,
  }))

  for changed in [
    behind_tick(
      begun,
      bride_number,
      list => for name in ["Zhor", "Rim"] { list.reserve(:by_name(name), :large) },
    ),
    behind_tick(limited, bride_number, list => list.limit_to(2, :small)),
    behind_tick(begun, bride_number, list => list.set_terms(Terms {
      ..two_hours,
      designs: Designs(renamed),
    })),
    Night { ..shorter, evening: evening_of("2027-03-06", "19:00", "20:40") },
  ] {
    expect not may_replace("hind", begun, changed)
  }
}

test "minutes are lost or a break set only as the host catches up, until the start moves" {
  var begun = Night {
    ..sample_night(),
    evening: evening_of("1970-01-01", "00:00", "02:00"),
    is_final: true,
  }

  no_one_under_way = copy begun
  begun.list.set_done(bride_number, true, minute: Moment.epoch())
  var late = copy begun
  late.list.catch_up(each(70, 50), 120)  // The second loses no minutes.
  user_id = each("hind", "amal", "naima")
  expect may_replace(user_id, begun, late) == (user_id == "hind")
  expect not may_replace("hind", no_one_under_way, late)

  ahead = sample_night().evening
  expect not may_replace(
    "hind",
    Night { ..begun, evening: ahead },
    Night { ..late, evening: ahead },
  )
  expect not may_replace("hind", late, Night { ..late, evening: ahead })
  expect may_replace("hind", late, Night { ..begun, evening: ahead })
  expect not may_replace("hind", late, begun)
}
