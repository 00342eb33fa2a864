// The host's view of who has joined her night, and of the link that lets them.
import calls
import server/backend { Tx, User }
import ./access
import ./account
import ./state { State }

pub data Guest { key id: Text, name: Text, is_artist: Bool, has_turn: Bool }

pub data GuestList { invitation_code: Text, guests: List<Guest> }

export query list(user: User, db: State, id: Text) -> GuestList {
  night = access.seat(db, user, id, :manage).night
  guests = night.guest_ids.map(guest_id => Guest {
    id: guest_id,
    name: account.name_of(db, guest_id),
    is_artist: night.artist_id == guest_id,
    has_turn: night.list.turn_of(guest_id) is not none,
  })

  GuestList { invitation_code: night.invitation_code, guests }
}

// With none, the night has no artist. Whoever was the artist becomes a guest again.
export mutation name_artist(edit db: State, edit tx: Tx, id: Text, guest_id: Text?) {
  access.change(edit db, tx, id, :manage, (edit night) => {
    if guest_id is some(artist_id) {
      if not night.guest_ids.has(artist_id) {
        fail calls.invalid("She's no longer on the guest list.")
      }

      if night.list.turn_of(artist_id) is not none {
        fail calls.invalid("She has a turn as a guest. Take that off the list first.")
      }
    }

    night.artist_id = guest_id
  })
}

export mutation replace_link(edit db: State, edit tx: Tx, id: Text) {
  code = tx.new_id()
  access.change(edit db, tx, id, :manage, (edit night) => { night.invitation_code = code })
}

// The link is replaced too, or she could come straight back with it.
export mutation remove(edit db: State, edit tx: Tx, id: Text, guest_id: Text) {
  code = tx.new_id()
  access.change(edit db, tx, id, :manage, (edit night) => {
    if not night.guest_ids.has(guest_id) { return }
    if night.list.turn_of(guest_id) is some(turn) and not night.list.done.has(turn.request.number) {
      night.list.remove(turn.request.number)
    }

    if night.artist_id == guest_id { night.artist_id = none }
    night.guest_ids.retain(other => other != guest_id)
    night.invitation_code = code
  })
}
