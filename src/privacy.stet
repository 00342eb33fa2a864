// Proves who can find out what. Each function here makes a call, changes something that the caller
// may not see, and makes the call again. Nothing runs them.
import calls { CallError }
import error
import server/backend { Now, User }
import server/private_rows { Private }
import ./guests { GuestList }
import ./invitations { OpenedLink }
import ./night { Night, PersonName }
import ./nights { NightCard, NightPage }
import ./setup { Setup }
import ./state { State }

// Every query about one night. Add a case for each new one. `nights.mine` has a claim of its own.
pub type Query = card | page | setup | guest_list | link(code: Text)

type Reply =
  | card(NightCard)
  | page(NightPage)
  | setup(Setup)
  | guest_list(GuestList)
  | link(OpenedLink)
  | refused(CallError)
  | failed(error.Error)

fn reply_to(query: Query, user: User, db: State, now: Now, id: Text) -> Reply {
  match query {
    :card => Reply.card(nights.one(user, db, now, id))
    :page => Reply.page(nights.page(user, db, now, id))
    :setup => Reply.setup(nights.setup_of(user, db, id))
    :guest_list => Reply.guest_list(guests.list(user, db, id))
    :link(code) => Reply.link(invitations.open(user, db, id, code))
  } catch failure {
    match failure {
      CallError(refusal) => Reply.refused(refusal)
      error.Error(cause) => Reply.failed(cause)
    }
  }
}

// ## Who may know what
// None of this asks access.stet, or a mistake there would change the claims too.

spec fn is_stranger(user_id: Str, night: Night?) -> Bool {
  night is not some(it) or (it.host_id != user_id and not it.guest_ids.has(user_id))
}

spec fn has_link(query: Query, night: Night?) -> Bool {
  query is :link(code) and night is some(it) and it.invitation_code == code
}

fn replace_night(edit db: State, id: Text, night: Night?) {
  claim identical(db.night(id), night) and identical(db.names, old db.names)

  match night {
    some(other) => db.nights.put(id, Private(other.host_id, other))
    none => db.nights.remove(id)
  }
}

// ## The proofs

// She can't even tell whether it exists.
pub fn stranger_learns_nothing(
  edit db: State,
  user: User,
  now: Now,
  query: Query,
  id: Text,
  other: Night?,
) -> ProofOnly<Bool> fails nothing {
  claim result

  spec saved = db.night(id)
  before = reply_to(query, user, db, now, id)
  replace_night(edit db, id, other)
  after = reply_to(query, user, db, now, id)
  proof_only(
    if is_stranger(user.id, saved)
        and is_stranger(user.id, other)
        and not has_link(query, saved)
        and not has_link(query, other) {
      identical(before, after)
    }
  )
}

// The host's name is on the invitation. Only she and the artist are sent anyone else's.
pub fn guest_learns_no_account_name(
  edit db: State,
  user: User,
  now: Now,
  query: Query,
  id: Text,
  person_id: Text,
  name: PersonName,
) -> ProofOnly<Bool> fails nothing {
  claim result

  spec may_know = db.night(id) is some(night)
    and (person_id == night.host_id or user.id == night.host_id or user.id == night.artist_id)
  before = reply_to(query, user, db, now, id)
  db.names.put(person_id, name)
  after = reply_to(query, user, db, now, id)
  proof_only(may_know or identical(before, after))
}
