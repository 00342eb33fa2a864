// Proves who can find out what. Each proof makes a call, changes something that the caller may not
// see, makes the call again and compares the replies. Nothing runs this code.
import calls { Edit, Seen }
import time
import server/backend { Now, Tx, User }
import server/members { Members }
import server/private_rows { Private }
import ../share/designs { DesignSize }
import ../share/warnings { Warning }
import ./access
import ./catching_up { Basis, Outlook, Plan }
import ./guests { GuestList }
import ./hosting
import ./invitations { OpenedLink }
import ./leaving
import ./namesakes { Address }
import ./night { Night, PersonName }
import ./nights { NightCard, NightPage }
import ./order { Sitting }
import ./setup { Setup }
import ./sitting_list { SittingList }
import ./state { State }
import ./trimming
import ./turn { Request, Turn }
import ./turns

// ## Who may know what
// None of this asks access.stet, or a mistake there would change the claims too.

// Whether these differ only in what's hidden from this user. None is a night that doesn't exist.
spec fn look_alike(user_id: Str, a: Night?, b: Night?) -> Bool {
  if is_stranger(user_id, a) { return is_stranger(user_id, b) }
  (some(one), some(other)) = (a, b) else return false
  if not have_same_details(one, other) { return false }
  if is_artist(user_id, one) {
    return is_artist(user_id, other)
      and identical(one.list, other.list)
      and have_same_waiting_guests(one, other)
  }

  is_guest(user_id, one)
    and is_guest(user_id, other)
    and have_same_sittings(user_id, one.list, other.list)
}

pub spec fn is_stranger(user_id: Str, night: Night?) -> Bool {
  night is not some(it) or (it.host_id != user_id and not it.guest_ids.has(user_id))
}

spec fn is_artist(user_id: Str, night: Night) -> Bool {
  night.host_id != user_id and night.guest_ids.has(user_id) and night.artist_id == user_id
}

spec fn is_guest(user_id: Str, night: Night) -> Bool {
  night.host_id != user_id and night.guest_ids.has(user_id) and night.artist_id != user_id
}

// That's all but the list, the link, who has joined and who the artist is.
spec fn have_same_details(a: Night, b: Night) -> Bool {
  identical(
    (a.host_id, a.party, a.evening, a.is_final),
    (b.host_id, b.party, b.evening, b.is_final),
  )
}

// The artist is told whether each guest who is still to sit has left.
spec fn have_same_waiting_guests(a: Night, b: Night) -> Bool {
  every turn in a.list.turns {
    if turn.request.sitter is :account(guest_id) and not a.list.done.has(turn.request.number) {
      a.guest_ids.has(guest_id) == b.guest_ids.has(guest_id)
    }
  }
}

// That's all but who has each of the other turns.
spec fn have_same_sittings(user_id: Str, a: SittingList, b: SittingList) -> Bool {
  identical(
    (a.terms, a.done, a.last_number, a.ticks, a.lost, a.caught_up_to),
    (b.terms, b.done, b.last_number, b.ticks, b.lost, b.caught_up_to),
  )
    and a.turns.size == b.turns.size
    and every i in 0..a.turns.size { differ_only_in_name(user_id, a.turns[i], b.turns[i]) }
}

spec fn differ_only_in_name(user_id: Str, a: Turn, b: Turn) -> Bool {
  (a.request.sitter == :account(user_id)) == (b.request.sitter == :account(user_id))
    and identical(a, Turn { ..b, request: Request { ..b.request, sitter: a.request.sitter } })
}

// What a link with this code may show, to anyone.
spec fn shown_by_link(night: Night?, code: Str) -> (Text, Text, time.Date)? {
  it = try night
  if it.invitation_code == code { (it.party.bride, it.host_id, it.evening.date) } else { none }
}

// ## Queries

// Every query about one night. Add a case for each new one. `nights.mine` has a claim of its own.
pub type Query =
  | card
  | page
  | setup
  | guest_list
  | link(code: Text)
  | addresses(Members)
  | preview(Plan)

type Reply =
  | card(NightCard)
  | page(NightPage)
  | setup(Setup)
  | guest_list(GuestList)
  | link(OpenedLink)
  | addresses(List<Address>)
  | preview(Outlook)
  | saved

fn reply_to(query: Query, user: User, db: State, now: Now, id: Text) -> Reply {
  match query {
    :card => :card(nights.one(user, db, now, id))
    :page => :page(nights.page(user, db, now, id))
    :setup => :setup(nights.setup_of(user, db, id))
    :guest_list => :guest_list(guests.list(user, db, id))
    :link(code) => :link(invitations.open(user, db, id, code))
    :addresses(accounts) => :addresses(namesakes.addresses_for(user, db, accounts, id))
    :preview(plan) => :preview(catching_up.preview(user, db, now, id, plan))
  }
}

pub fn queries_hide_a_night(
  edit db: State,
  user: User,
  now: Now,
  query: Query,
  id: Text,
  other: Night?,
) -> ProofOnly<Bool> fails nothing {
  claim result

  spec saved = db.night(id)
  spec seat = access.seat_at(db, user.id, id)
  before = outcome(() => reply_to(query, user, db, now, id))
  replace_night(edit db, id, other)
  after = outcome(() => reply_to(query, user, db, now, id))

  spec link_tells =
    query is :link(code) and shown_by_link(saved, code) != shown_by_link(other, code)
  proof if saved is some(a) and other is some(b) {
    same_sittings_are_seen_alike(user.id, a.list, b.list)
    same_waiting_guests_are_seen_alike(a, b)
  }

  prove if look_alike(user.id, saved, other) { identical(seat, access.seat_at(db, user.id, id)) }
  proof_only(if look_alike(user.id, saved, other) and not link_tells { identical(before, after) })
}

// The host's name is on the invitation. Only she and the artist are sent anyone else's.
pub fn queries_hide_account_names(
  edit db: State,
  user: User,
  now: Now,
  query: Query,
  id: Text,
  person_id: Text,
  name: PersonName,
) -> ProofOnly<Bool> fails nothing {
  claim result

  spec may_know = db.night(id) is some(night)
    and (person_id == night.host_id or user.id == night.host_id or is_artist(user.id, night))
  before = outcome(() => reply_to(query, user, db, now, id))
  db.names.put(person_id, name)
  after = outcome(() => reply_to(query, user, db, now, id))
  proof_only(may_know or identical(before, after))
}

// ## Mutations

// Every mutation of a night that's already there. Add a case for each new one.
pub type Mutation =
  | accept(code: Text)
  | reserve(DesignSize)
  | ask_for(DesignSize)
  | give_up
  | leave
  | set_done(number: Int, is_done: Bool, agreed: Warning?)
  | make_final(Seen<List<Sitting>>)
  | reopen
  | add_by_name(PersonName, DesignSize)
  | add_joined(guest_id: Text, size: DesignSize)
  | set_size(number: Int, size: DesignSize, agreed: Warning?)
  | remove_turn(number: Int)
  | move_turn(number: Int, before: Int?, agreed: Warning?)
  | catch_up(Plan, Seen<Basis>)
  | name_artist(guest_id: Text?)
  | replace_link
  | remove_guest(guest_id: Text)
  | update(Edit<Setup>)
  | delete

fn answer_to(mutation: Mutation, edit db: State, edit tx: Tx, id: Text) -> Reply {
  match mutation {
    :accept(code) => invitations.accept(edit db, edit tx, id, code)
    :reserve(size) => turns.reserve(edit db, edit tx, id, size)
    :ask_for(size) => turns.ask_for(edit db, edit tx, id, size)
    :give_up => turns.give_up(edit db, edit tx, id)
    :leave => leaving.leave(edit db, edit tx, id)
    :set_done(number, is_done, agreed) =>
      order.set_done(edit db, edit tx, id, number, is_done, agreed: agreed)
    :make_final(seen) => hosting.make_final(edit db, edit tx, id, seen)
    :reopen => hosting.reopen(edit db, edit tx, id)
    :add_by_name(name, size) => hosting.add_by_name(edit db, edit tx, id, name, size)
    :add_joined(guest_id, size) => hosting.add_joined(edit db, edit tx, id, guest_id, size)
    :set_size(number, size, agreed) =>
      hosting.set_size(edit db, edit tx, id, number, size, agreed: agreed)
    :remove_turn(number) => hosting.remove_turn(edit db, edit tx, id, number)
    :move_turn(number, before, agreed) =>
      hosting.move_turn(edit db, edit tx, id, number, before, agreed: agreed)
    :catch_up(plan, seen) => catching_up.confirm(edit db, edit tx, id, plan, seen)
    :name_artist(guest_id) => guests.name_artist(edit db, edit tx, id, guest_id)
    :replace_link => guests.replace_link(edit db, edit tx, id)
    :remove_guest(guest_id) => guests.remove(edit db, edit tx, id, guest_id)
    :update(change) => return :setup(nights.update(edit db, edit tx, id, change))
    :delete => nights.delete(edit db, edit tx, id)
  }

  :saved
}

// Two servers, each about to make a change to the night with this id.
pub data Worlds { id: Text, db: State, tx: Tx, other_db: State, other_tx: Tx }

// Whether she's refused in the same words, or else accepted, whatever is hidden from her.
inline fn Worlds.answer_alike(edit self, mutation: Mutation) -> ProofOnly<Bool> {
  if @tx.user_id != @other_tx.user_id or @tx.now != @other_tx.now { return proof_only(true) }
  spec (saved, other) = (@db.night(@id), @other_db.night(@id))
  spec link_tells =
    mutation is :accept(code) and shown_by_link(saved, code) != shown_by_link(other, code)
  spec are_alike = look_alike(@tx.user_id, saved, other) and not link_tells
  proof if saved is some(a) and other is some(b) {
    same_sittings_have_same_room(@tx.user_id, a.list, b.list)
  }

  first = outcome(() => answer_to(mutation, edit @db, edit @tx, @id))
  second = outcome(() => answer_to(mutation, edit @other_db, edit @other_tx, @id))
  proof_only(if are_alike { identical(first, second) })
}

// One proof of them all is too long, so each that isn't just for the host has its own.
pub fn accepting_hides_a_night(edit worlds: Worlds, code: Text) -> ProofOnly<Bool> fails nothing {
  claim result

  worlds.answer_alike(:accept(code))
}

pub fn reserving_hides_a_night(edit worlds: Worlds, size: DesignSize) -> ProofOnly<Bool>
    fails nothing {
  claim result

  worlds.answer_alike(:reserve(size))
}

pub fn asking_hides_a_night(edit worlds: Worlds, size: DesignSize) -> ProofOnly<Bool>
    fails nothing {
  claim result

  worlds.answer_alike(:ask_for(size))
}

pub fn giving_up_hides_a_night(edit worlds: Worlds) -> ProofOnly<Bool> fails nothing {
  claim result

  worlds.answer_alike(:give_up)
}

pub fn leaving_hides_a_night(edit worlds: Worlds) -> ProofOnly<Bool> fails nothing {
  claim result

  worlds.answer_alike(:leave)
}

pub fn ticking_hides_a_night(edit worlds: Worlds, number: Int, is_done: Bool) -> ProofOnly<Bool>
    fails nothing {
  claim result

  worlds.answer_alike(:set_done(number, is_done, none))
}

// The rest are the host's. Anyone else is told one of two things, whatever she sends.
pub fn the_rest_are_refused(
  edit db: State,
  edit tx: Tx,
  mutation: Mutation,
  id: Text,
) -> ProofOnly<Bool> fails nothing {
  claim result

  if mutation is :accept(_)
      | :reserve(_)
      | :ask_for(_)
      | :give_up
      | :leave
      | :set_done(_, _, none) {
    return proof_only(true)
  }

  spec is_host = db.night(id) is some(night) and night.host_id == tx.user_id
  spec refusal = if is_stranger(tx.user_id, db.night(id)) {
    calls.not_found("That night has been deleted, or you aren't on its guest list.")
  } else {
    calls.forbidden("Only the host can do that.")
  }

  answer = outcome(() => answer_to(mutation, edit db, edit tx, id))
  proof_only(is_host or (answer is :refused(calls.CallError(why)) and why == refusal))
}

// ## Helpers

type Outcome<E> = replied(Reply) | refused(E)

fn outcome<E>(call: fn() -> Reply fails E) -> Outcome<E> {
  :replied(call() catch refusal { return :refused(refusal) })
}

fn replace_night(edit db: State, id: Text, night: Night?) {
  claim identical(db.night(id), night) and identical(db.names, old db.names)

  match night {
    some(other) => db.nights.put(id, Private(other.host_id, other))
    none => db.nights.remove(id)
  }
}

proof fn same_sittings_are_seen_alike(user_id: Str, a: SittingList, b: SittingList) {
  claim if have_same_sittings(user_id, a, b) {
    identical(a.without_others_names(user_id), b.without_others_names(user_id))
  }
}

proof fn same_waiting_guests_are_seen_alike(a: Night, b: Night) {
  claim if identical(a.list, b.list) and have_same_waiting_guests(a, b) {
    identical(a.left_turns(), b.left_turns())
  }

  if identical(a.list, b.list) and have_same_waiting_guests(a, b) {
    filter_same(a.list.turns, turn => a.has_left(turn), turn => b.has_left(turn))
  }
}

proof fn same_sittings_have_same_room(user_id: Str, a: SittingList, b: SittingList) {
  claim if have_same_sittings(user_id, a, b) {
    trimming.least_minutes(a.turns, a.terms.designs, a.spared())
        == trimming.least_minutes(b.turns, b.terms.designs, b.spared())
      and a.has_turn_for(user_id) == b.has_turn_for(user_id)
  }
}
