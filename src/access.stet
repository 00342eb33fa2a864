// Who may see and do what. Nights are private rows, so queries and mutations can only get one here.
import calls
import time
import server/backend { Tx, User }
import server/private_rows { Private }
import ./account
import ./night { Night }
import ./state { State, max_hosted }

pub type NightRole = host | artist | guest

// `manage` is everything that's for the host alone.
pub type Action = visit | see_order | reserve | tick_off | resize | leave | manage

// Returns why someone in this role may not do that, or none if she may.
table refusal(role: NightRole, action: Action) -> Str? {
  _       | :visit     => none
  :host   | :manage    => none
  :guest  | :see_order => "Only the host and the artist see the whole order."
  _       | :see_order => none
  :guest  | :tick_off  => "Only the host and the artist can tick off a sitting."
  _       | :tick_off  => none
  :host   | :resize    => none
  _       | :resize    => "That would change the sizes, so only the host can do it. Ask her."
  :guest  | :reserve   => none
  :host   | :reserve   => "As the host, add yourself to the list by name."
  :artist | :reserve   => "The artist can't reserve a turn."
  :host   | :leave     => "The host can't leave her own night. You can delete it in its set-up."
  _       | :leave     => none
  _       | :manage    => "Only the host can do that."
}

// A night, opened for someone who belongs there. Other files get it as `seen_by` leaves it.
pub data Seat { night_id: Text, night: Night, role: NightRole, told_left: List<Int> = [] }

// The host can work these out. The artist is told them, since she can't see who has joined.
pub fn Seat.left_turns(self) -> List<Int> {
  if @role is :host { @night.left_turns() } else { @told_left }
}

pub fn Seat.may(self, action: Action) -> Bool { refusal(@role, action) is none }

// Returns none if there's no such night, or if the user has no part in it.
pub fn seat_at(db: State, user_id: Str, night_id: Str) -> Seat? {
  claim if result is not none {
    db.night(night_id) is some(night) and (night.host_id == user_id or night.guest_ids.has(user_id))
  }

  whole_seat_at(db, user_id, night_id).map(seat => seat.seen_by(user_id))
}

fn whole_seat_at(db: State, user_id: Str, night_id: Str) -> Seat? {
  claim if result is some(seat) {
    seat.night.host_id == user_id or seat.night.guest_ids.has(user_id)
  }

  saved = try db.nights.get(night_id)
  night = try saved.read(private_rows.read_as(saved.owner))
  Seat { night_id, night, role: try role_in(night, user_id) }
}

// Only the host has the link and knows who has joined, and a guest has nobody else's name.
fn Seat.seen_by(take self, user_id: Str) -> Seat {
  if @role is :host { return self }
  told_left: List<Int> = if @may(:see_order) { @night.left_turns() } else { [] }
  Night { host_id, party, evening, list, is_final, .. } = @night
  night = Night {
    host_id,
    party,
    evening,
    list: if @may(:see_order) { list } else { list.without_others_names(user_id) },
    invitation_code: "",
    is_final,
  }

  Seat { ..self, night, told_left }
}

fn role_in(night: Night, user_id: Str) -> NightRole? {
  if night.host_id == user_id { return :host }
  if not night.guest_ids.has(user_id) { return none }
  if night.artist_id == user_id { :artist } else { :guest }
}

pub fn seats(db: State, user: User) -> List<Seat> {
  ids = db.nights.all_with_key(it => it.person, user.id).keys()
  ids.filter_map(id => seat_at(db, user.id, id))
}

pub fn seat(db: State, user: User, night_id: Str, action: Action) -> Seat {
  seat_for(db, user.id, night_id, action).seen_by(user.id)
}

// A stranger is told the same as if the night didn't exist.
fn seat_for(db: State, user_id: Str, night_id: Str, action: Action) -> Seat {
  // With these and the claims on `change`, the saved rules are proved in seconds and not minutes.
  claim if succeeds { identical(db.night(night_id), some(result.night)) }
  claim if succeeds { (result.night.host_id == user_id) == (result.role is :host) }
  claim if succeeds and action is :manage { result.night.host_id == user_id }

  found = whole_seat_at(db, user_id, night_id)
    else fail calls.not_found("That night has been deleted, or you aren't on its guest list.")
  if refusal(found.role, action) is some(reason) { fail calls.forbidden(reason) }
  found
}

// ## Changing a night

pub fn add(edit db: State, night_id: Str, take new_night: Night) {
  if db.hosted_by(new_night.host_id) >= max_hosted {
    fail calls.invalid(
      "You can host up to {max_hosted} nights, past ones included. Delete one to make another."
    )
  }

  db.nights.insert(night_id, Private(copy new_night.host_id, new_night))
}

// Returns the night as it was saved.
pub fn change<E>(
  edit db: State,
  tx: Tx,
  night_id: Str,
  action: Action,
  make_change: fn(edit Night) fails E,
) -> ignorable Night {
  claim if succeeds { db.nights.differs_only_at(old db.nights, night_id) }
  claim if succeeds { identical(db.night(night_id), some(result)) }

  var changed = seat_for(db, tx.user_id, night_id, action).night
  if changed.stage(tx.now) is not :open {
    if action is :reserve {
      fail calls.forbidden("The list is final, so only the host can change it. Ask her.")
    }

    // It stays final even if this change moves the start later, or takes back the last tick.
    changed.is_final = true
  }

  make_change(edit changed)
  db.nights.put(night_id, Private(changed.host_id, changed))
  changed
}

// For a change that turns out, partway through, to be this action too.
pub fn check_may(night: Night, user_id: Str, action: Action) {
  role = role_in(night, user_id) else panic("`change` let her in")
  if refusal(role, action) is some(reason) { fail calls.forbidden(reason) }
}

pub fn delete(edit db: State, tx: Tx, night_id: Str) {
  _ = seat_for(db, tx.user_id, night_id, :manage)
  db.nights.remove(night_id)
}

// ## By an invitation link

// This is all that the link shows, to anyone who has it.
pub data Invitation { bride: Text, host: Text, date: time.Date }

pub fn invitation(db: State, night_id: Str, code: Str) -> Invitation {
  night = invited_night(db, night_id, code)
  Invitation {
    bride: night.party.bride,
    host: account.name_of(db, night.host_id),
    date: night.evening.date,
  }
}

pub fn accept_invitation(edit db: State, tx: Tx, night_id: Str, code: Str) {
  var night = invited_night(db, night_id, code)
  if role_in(night, tx.user_id) is not none { return }
  night.guest_ids.push(tx.user_id)
  db.nights.put(night_id, Private(night.host_id, night))
}

fn invited_night(db: State, night_id: Str, code: Str) -> Night {
  claim if succeeds { result.invitation_code == code }

  if db.nights.get(night_id) is some(saved)
      and saved.read(private_rows.read_as(saved.owner)) is some(night)
      and night.invitation_code == code {
    return night
  }

  fail calls.not_found("That invitation no longer works. Ask the host for a new link.")
}
