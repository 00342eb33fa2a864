// Adding a turn, changing the size that it wants, and taking it off.
part of sitting_list

// Adds a turn at the end, with the latest number.
pub fn SittingList.reserve(edit self, sitter: Sitter, asked: DesignSize) {
  claim succeeds == (old self).has_place_for(sitter, asked)
  claim if succeeds { @adds_to(old self, sitter, asked) }
  claim if succeeds {
    @standings() == old @standings() + [Standing { number: @last_number, sitter, limit: :grand }]
  }

  claim if succeeds {
    @last_number > old @last_number and @is_freshly_trimmed(old @spared())
  }

  claim never panics except [next_number]

  @terms.check_offered(asked)
  if sitter is :account(user_id) and @turn_of(user_id) is not none {
    fail calls.invalid("You already have a turn.")
  }

  request = Request { number: next_number(@last_number), sitter, asked }
  var turns = copy @turns
  turns.push(Turn { request, design: @terms.designs[0] })
  spared = @spared()
  fitted = trimming.fit(turns, @terms.designs, spared, @room())
    else fail calls.invalid("The evening is full, even with everyone at the smallest design.")
  self = SittingList { ..self, turns: fitted, last_number: request.number }
  proof @fair_for_fewer_is_fair(spared)
}

fn next_number(last: Int) -> Int { last.checked_add(1) else panic("the numbers have run out") }

// She keeps her number, and so her place among the reservations.
pub fn SittingList.ask_for(edit self, number: Int, asked: DesignSize) {
  spec is_waiting = not (old @done).has(number)
    and any turn in old @turns { turn.request.number == number }
  claim succeeds == (is_waiting and @terms.offers(asked))
  claim if succeeds {
    @requests()
      == (old @requests()).map(it => if it.number == number { Request { ..it, asked } } else { it })
  }

  claim @standings() == old @standings()
  claim (old self).is_under_way(number) or rules.keeps_turn_under_way(old self, self)
  claim if succeeds { @is_freshly_trimmed(old @spared_in_changing(number)) }
  claim never panics

  @terms.check_offered(asked)
  var turns = copy @turns
  turns[@still_to_sit(number)].request.asked = asked
  @trim(turns, @spared_in_changing(number))
}

// Holds a guest to this size. Choosing the one that she asked for lifts the limit.
pub fn SittingList.limit_to(edit self, number: Int, size: DesignSize) {
  claim @requests() == old @requests()
  claim (old self).is_under_way(number) or rules.keeps_turn_under_way(old self, self)
  claim if succeeds { @is_freshly_trimmed(old @spared_in_changing(number)) }
  claim never panics

  @terms.check_offered(size)
  at = @still_to_sit(number)
  asked = @terms.design_for(@turns[at].request.asked).size
  if size.rank() > asked.rank() { fail calls.invalid("That's more than she asked for.") }

  var turns = copy @turns
  turns[at].limit = if size == asked { :grand } else { size }
  @trim(turns, @spared_in_changing(number))
}

pub fn SittingList.remove(edit self, number: Int) {
  claim every request in old @requests() { request.number == number or @requests().has(request) }
  claim every request in @requests() { (old @requests()).has(request) }
  claim if succeeds {
    every request in @requests() { request.number != number }
  }

  claim if succeeds {
    @standings() == (old @standings()).filter(it => it.number != number)
  }

  claim succeeds
    == (not @done.has(number) and any turn in old @turns { turn.request.number == number })
  claim if succeeds { @is_freshly_trimmed(old @spared_in_changing(number)) }
  claim never panics

  _ = @still_to_sit(number)
  spared = @spared_in_changing(number)
  @take_out((other, _) => other == number)
  @trim(@turns, spared)
}

// Takes off the turn of each guest who isn't among these, and trims just once.
pub fn SittingList.remove_gone(edit self, guest_ids: [Text]) {
  require @done.is_empty()
  claim succeeds
  claim @standings() == (old @standings()).filter(it => not it.sitter.has_gone(guest_ids))
  claim every request in @requests() { (old @requests()).has(request) }
  claim identical(self, old self)
    or (@turns.size < old @turns.size and @is_freshly_trimmed(@only_done()))

  count = @turns.size
  @take_out((_, sitter) => sitter.has_gone(guest_ids))
  if @turns.size < count { @trim(@turns, @only_done()) }
}

// Takes off each turn that `goes`, by its number or its guest, and leaves the designs as they are.
fn SittingList.take_out(edit self, goes: pure fn(Int, Sitter) -> Bool) {
  claim identical(self, SittingList { ..old self, turns: @turns, lost: @lost })
  claim @lost == Lost { minutes: old @lost.minutes, after: min(old @lost.after, @turns.size) }
  claim @turns == (old @turns).filter(turn => not goes(turn.request.number, turn.request.sitter))
  claim @standings() == (old @standings()).filter(it => not goes(it.number, it.sitter))
  claim @under_way() == old @under_way() or any turn in old @turns {
    goes(turn.request.number, turn.request.sitter) and (old @spared()).has(turn.request.number)
  }

  proof turn.standings_follow_a_removal(@turns, goes)
  @turns = @turns.filter(turn => not goes(turn.request.number, turn.request.sitter))
  @lost.after = min(@lost.after, @turns.size)
}

// How many more guests could be fitted in, if everyone who isn't spared had the smallest design.
pub fn SittingList.places_left(self) -> Int {
  claim (result > 0) == @could_fit_one_more()

  (@room() - @least_for_guests()) / @terms.designs[0].minutes
}

spec fn SittingList.could_fit_one_more(self) -> Bool {
  guests = least_minutes(@turns, @terms.designs, @spared()) + @terms.designs[0].minutes
  @terms.bride_minutes + @lost.minutes + guests <= @terms.artist_minutes
}

pub spec fn SittingList.has_turn_for(self, user_id: Str) -> Bool {
  any turn in @turns { turn.request.sitter == :account(user_id) }
}

pub spec fn SittingList.has_place_for(self, sitter: Sitter, asked: DesignSize) -> Bool {
  has_turn = sitter is :account(user_id) and @has_turn_for(user_id)
  @terms.offers(asked) and not has_turn and @could_fit_one_more()
}

// Whether this list has the requests of `earlier`, and then that one.
pub spec fn SittingList.adds_to(
  self,
  earlier: SittingList,
  sitter: Sitter,
  asked: DesignSize,
) -> Bool {
  @requests() == earlier.requests() + [Request { number: @last_number, sitter, asked }]
}
