// Who may see and do what. Nights are private rows, so queries and mutations can only get one here.
import calls
import server/backend { Tx, User }
import server/private_rows { Private }
import ./night { Night }
import ./state { State }

// A night, opened for someone who belongs there.
pub data Seat { night_id: Text, night: Night }

// Returns none if there's no such night, or if the user has no part in it.
pub fn seat_at(db: State, user_id: Str, night_id: Str) -> Seat? {
  claim if result is some(seat) { seat.night.host_id == user_id }

  saved = try db.nights.get(night_id)
  night = try saved.read(private_rows.read_as(saved.owner))
  if night.host_id == user_id { Seat { night_id, night } } else { none }
}

pub fn seats(db: State, user: User) -> List<Seat> {
  ids = db.nights.all_with_key(it => it.person, user.id).keys()
  ids.filter_map(id => seat_at(db, user.id, id))
}

pub fn night(db: State, user: User, night_id: Str) -> Night { seat(db, user.id, night_id).night }

// A stranger is told the same as if the night didn't exist.
fn seat(db: State, user_id: Str, night_id: Str) -> Seat {
  seat_at(db, user_id, night_id)
    else fail calls.not_found("That night has been deleted, or you aren't on its guest list.")
}

// ## Changing a night

pub fn add(edit db: State, night_id: Str, take new_night: Night) {
  db.nights.insert(night_id, Private(copy new_night.host_id, new_night))
}

// Returns the night as it was saved.
pub fn change<E>(
  edit db: State,
  tx: Tx,
  night_id: Str,
  make_change: fn(edit Night) fails E,
) -> ignorable Night {
  var changed = seat(db, tx.user_id, night_id).night
  make_change(edit changed)
  db.nights.put(night_id, Private(changed.host_id, changed))
  changed
}

pub fn delete(edit db: State, tx: Tx, night_id: Str) {
  _ = seat(db, tx.user_id, night_id)
  db.nights.remove(night_id)
}
