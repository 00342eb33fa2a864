// Joining a night by its link.
import server/backend { Tx, User }
import ./access { Invitation }
import ./state { State }

pub data OpenedLink { invitation: Invitation, is_signed_in: Bool, has_joined: Bool }

export query open(user: User?, db: State, id: Text, code: Text) -> OpenedLink by anyone {
  OpenedLink {
    invitation: access.invitation(db, id, code),
    is_signed_in: user is not none,
    has_joined: user is some(reader) and access.seat_at(db, reader.id, id) is not none,
  }
}

export mutation accept(edit db: State, edit tx: Tx, id: Text, code: Text) {
  access.accept_invitation(edit db, tx, id, code)
}
