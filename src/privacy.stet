// Proves who can find out what. Each proof makes a call, changes something that the caller may not
// see, makes the call again and compares the replies. Nothing runs this code.
import calls { CallError }
import error
import time
import server/backend { Now, User }
import server/private_rows { Private }
import ./guests { GuestList }
import ./invitations { OpenedLink }
import ./night { Night, PersonName }
import ./nights { NightCard, NightPage }
import ./setup { Setup }
import ./sitting_list { SittingList }
import ./state { State }
import ./turn { Request, Turn }

// ## Who may know what
// None of this asks access.stet, or a mistake there would change the claims too.

// Whether these differ only in what's hidden from this user. None is a night that doesn't exist.
spec fn look_alike(user_id: Str, a: Night?, b: Night?) -> Bool {
  if is_stranger(user_id, a) { return is_stranger(user_id, b) }
  (some(one), some(other)) = (a, b) else return false
  if not have_same_details(one, other) { return false }
  if is_artist(user_id, one) {
    return is_artist(user_id, other) and identical(one.list, other.list)
  }

  is_guest(user_id, one)
    and is_guest(user_id, other)
    and have_same_sittings(user_id, one.list, other.list)
}

spec fn is_stranger(user_id: Str, night: Night?) -> Bool {
  night is not some(it) or (it.host_id != user_id and not it.guest_ids.has(user_id))
}

spec fn is_artist(user_id: Str, night: Night) -> Bool {
  night.host_id != user_id and night.guest_ids.has(user_id) and night.artist_id == user_id
}

spec fn is_guest(user_id: Str, night: Night) -> Bool {
  night.host_id != user_id and night.guest_ids.has(user_id) and night.artist_id != user_id
}

// That's all but the list, the link, who has joined and who the artist is.
spec fn have_same_details(a: Night, b: Night) -> Bool {
  identical(
    (a.host_id, a.party, a.evening, a.is_final),
    (b.host_id, b.party, b.evening, b.is_final),
  )
}

// That's all but who has each of the other turns.
spec fn have_same_sittings(user_id: Str, a: SittingList, b: SittingList) -> Bool {
  identical((a.terms, a.done, a.last_number), (b.terms, b.done, b.last_number))
    and a.turns.size == b.turns.size
    and every i in 0..a.turns.size { differ_only_in_name(user_id, a.turns[i], b.turns[i]) }
}

spec fn differ_only_in_name(user_id: Str, a: Turn, b: Turn) -> Bool {
  (a.request.sitter == :account(user_id)) == (b.request.sitter == :account(user_id))
    and identical(a, Turn { ..b, request: Request { ..b.request, sitter: a.request.sitter } })
}

// What a link with this code may show, to anyone.
spec fn shown_by_link(night: Night?, code: Str) -> (Text, Text, time.Date)? {
  it = try night
  if it.invitation_code == code { (it.party.bride, it.host_id, it.evening.date) } else { none }
}

// ## Queries

// Every query about one night. Add a case for each new one. `nights.mine` has a claim of its own.
pub type Query = card | page | setup | guest_list | link(code: Text)

type Reply =
  | card(NightCard)
  | page(NightPage)
  | setup(Setup)
  | guest_list(GuestList)
  | link(OpenedLink)
  | refused(CallError)
  | failed(error.Error)

fn reply_to(query: Query, user: User, db: State, now: Now, id: Text) -> Reply {
  match query {
    :card => Reply.card(nights.one(user, db, now, id))
    :page => Reply.page(nights.page(user, db, now, id))
    :setup => Reply.setup(nights.setup_of(user, db, id))
    :guest_list => Reply.guest_list(guests.list(user, db, id))
    :link(code) => Reply.link(invitations.open(user, db, id, code))
  } catch failure {
    match failure {
      CallError(refusal) => Reply.refused(refusal)
      error.Error(cause) => Reply.failed(cause)
    }
  }
}

pub fn queries_hide_a_night(
  edit db: State,
  user: User,
  now: Now,
  query: Query,
  id: Text,
  other: Night?,
) -> ProofOnly<Bool> fails nothing {
  claim result

  spec saved = db.night(id)
  before = reply_to(query, user, db, now, id)
  replace_night(edit db, id, other)
  after = reply_to(query, user, db, now, id)

  spec link_tells =
    query is :link(code) and shown_by_link(saved, code) != shown_by_link(other, code)
  proof if saved is some(a) and other is some(b) {
    same_sittings_are_seen_alike(user.id, a.list, b.list)
  }

  proof_only(if look_alike(user.id, saved, other) and not link_tells { identical(before, after) })
}

// The host's name is on the invitation. Only she and the artist are sent anyone else's.
pub fn queries_hide_account_names(
  edit db: State,
  user: User,
  now: Now,
  query: Query,
  id: Text,
  person_id: Text,
  name: PersonName,
) -> ProofOnly<Bool> fails nothing {
  claim result

  spec may_know = db.night(id) is some(night)
    and (person_id == night.host_id or user.id == night.host_id or is_artist(user.id, night))
  before = reply_to(query, user, db, now, id)
  db.names.put(person_id, name)
  after = reply_to(query, user, db, now, id)
  proof_only(may_know or identical(before, after))
}

// ## Helpers

fn replace_night(edit db: State, id: Text, night: Night?) {
  claim identical(db.night(id), night) and identical(db.names, old db.names)

  match night {
    some(other) => db.nights.put(id, Private(other.host_id, other))
    none => db.nights.remove(id)
  }
}

proof fn same_sittings_are_seen_alike(user_id: Str, a: SittingList, b: SittingList) {
  claim if have_same_sittings(user_id, a, b) {
    identical(a.without_others_names(user_id), b.without_others_names(user_id))
  }
}
