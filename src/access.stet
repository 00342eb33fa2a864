// Who may see and do what. Nights are private rows, so queries and mutations can only get one here.
import server/backend { User }
import server/private_rows { Private }
import ./night { Night }
import ./state { State }

// A night, opened for someone who belongs there.
pub data Seat { night_id: Text, night: Night }

// Returns none if there's no such night, or if the user has no part in it.
pub fn seat_at(db: State, user: User, night_id: Str) -> Seat? {
  claim if result is some(seat) { seat.night.host_id == user.id }

  saved = try db.nights.get(night_id)
  night = try saved.read(private_rows.read_as(saved.owner))
  if night.host_id == user.id { Seat { night_id, night } } else { none }
}

pub fn seats(db: State, user: User) -> List<Seat> {
  ids = db.nights.all_with_key(it => it.person, user.id).keys()
  ids.filter_map(id => seat_at(db, user, id))
}

pub fn add(edit db: State, night_id: Str, take night: Night) {
  db.nights.insert(night_id, Private(copy night.host_id, night))
}

pub fn save(edit db: State, night_id: Str, take night: Night) {
  db.nights.put(night_id, Private(copy night.host_id, night))
}
