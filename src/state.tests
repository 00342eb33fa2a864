// These tests break each rule in `State.rules` on purpose. The mutations never do, so nothing else
// would notice if a rule were weakened or removed.
import ./evening { evening_of }
import ./night { Party }
import ./sitting_list { SittingList, two_hours }

// Returns whether the rules let `user_id` make this edit, starting from a State in which Hind hosts
// a night.
fn is_allowed(user_id: Str, role: Int = 0, make_edit: fn(edit State)) -> Bool {
  var before = State {}
  before.nights.insert("1", Private("hind", sample_night()))
  var after = copy before, tx = saved_state.fake_tx(user_id, Moment.epoch(), role)
  make_edit(edit after)
  saved_state.run_rules(before, after, edit tx)
  tx.broken_rule is none  // It's an Error, whose text() is the rule's message, or else its name.
}

test "only staff can set someone else's name" {
  expect is_allowed("ann", current => current.names.put("ann", "Ann"))
  expect not is_allowed("bo", current => current.names.put("ann", "Ann"))
  expect is_allowed("bo", Role.staff.rank(), current => current.names.put("ann", "Ann"))
}

fn sample_night() -> Night {
  evening = evening_of("2027-03-06", "19:00", "21:00")
  Night {
    host_id: "hind",
    party: Party { bride: "Salma" },
    evening,
    list: SittingList(two_hours),
    invitation_code: "code",
    guest_ids: ["amal", "badia", "naima"],
    artist_id: "naima",
  }
}

fn may_change(user_id: Str, change: fn(edit Night)) -> Bool {
  var changed = sample_night()
  change(edit changed)
  is_allowed(user_id, current => current.nights.put("1", Private("hind", changed)))
}

test "only its host adds or deletes a night" {
  user_id = each("hind", "amal")
  is_host = user_id == "hind"
  expect is_allowed(user_id, current => current.nights.remove("1")) == is_host
  expect is_allowed(user_id, current => current.nights.put("2", Private("hind", sample_night())))
    == is_host
  expect not may_change(user_id, night => night.host_id = "amal")
}

test "only its host sets up a night" {
  user_id = each("hind", "amal", "naima")
  is_host = user_id == "hind"
  expect may_change(user_id, night => night.party.place = "The riad") == is_host
  expect may_change(user_id, night => night.evening.zone_name = "Europe/Paris") == is_host
  expect may_change(user_id, night => night.artist_id = "badia") == is_host
  expect may_change(user_id, night => night.invitation_code = "another") == is_host
  expect may_change(user_id, night => night.guest_ids.push("rim")) == is_host
  expect may_change(user_id, night => night.guest_ids.retain(id => id != "badia")) == is_host
  expect may_change("rim", night => night.guest_ids.push("rim"))
}
