// Who sits, in what order, and with which design. Only this module can change a list, and each
// change either leaves everyone fitted in or is refused. Who may make a change is for access.stet
// to say.
import calls
import server/store
import ../share/designs { DesignSize, Minutes }
import ./rules
import ./setup_refusals
import ./terms { Terms }
import ./trimming { Spared, least_minutes }
import ./turn { Request, Sitter, Standing, Turn, requests_of, standings_of, total_minutes }

// Turns are numbered from 1, which leaves this for the bride's sitting.
pub const bride_number = 0

// When a sitting was ticked off. It `counts` toward expected times until the host next catches up.
pub data Tick { minute: Moment, counts: Bool = true }

// Minutes in which nobody sits. They come `after` the bride and that many guests.
pub data Lost { minutes: Int = 0, after: Int = 0 }

// `turns` is in the order that they sit, and `done` has the numbers of those that have been sat.
// `ticks` goes by the same numbers, and lacks those that an earlier release ticked off.
// `caught_up_to` is the time that the host last caught up with, in minutes from the start. There's
// a break for as long as that's still to come.
pub type SittingList {
  pub readonly terms: Terms,
  pub readonly turns: List<Turn> = [],
  pub readonly done: Set<Int> = Set(),
  pub readonly last_number: Int = 0,
  pub readonly ticks: Map<Int, Tick> = Map(),
  pub readonly lost: Lost = Lost {},
  pub readonly caught_up_to: Int? = none,
}
  // The bride's whole sitting, everyone's design and the lost minutes fit in the artist's time.
  claim @terms.bride_minutes + total_minutes(@turns) + @lost.minutes <= @terms.artist_minutes
  claim @lost.minutes >= 0 and 0 <= @lost.after <= @turns.size
  // Every guest has one of the night's designs, and none has more than she asked for.
  claim every turn in @turns { @terms.designs.has(turn.design) }
  claim every turn in @turns { turn.design.size.rank() <= turn.wanted() }
  // No two turns share a number, and the next one hasn't been used.
  claim every turn in @turns { 1 <= turn.request.number <= @last_number }
  claim @last_number >= 0 and every number in @done { number <= @last_number }
  // A tick that's taken back is forgotten.
  claim every number, _ in @ticks { @done.has(number) }
  // allow(slow-guard): a list has at most one turn for each minute of the evening.
  claim every i in 0..@turns.size {
    every j in 0..i { are_distinct(@turns[i].request, @turns[j].request) }
  }
  claim every pub method except [set_terms, catch_up] { identical(@terms, old @terms) }
  claim every pub method except [set_done] { identical(@done, old @done) }
  claim every pub method except [set_done, catch_up] { identical(@ticks, old @ticks) }
  // Only catching up loses minutes. They keep their place, unless the list ends before it.
  claim every pub method except [set_terms, catch_up] {
    @lost.minutes == old @lost.minutes and @lost.after == min(old @lost.after, @turns.size)
  }
  claim every pub method except [set_terms, catch_up] { @caught_up_to == old @caught_up_to }
  claim every pub method { rules.keeps_sat_turns(old self, self) }
  // The guest under way keeps her design. `ask_for` and `limit_to` claim that for themselves, of
  // every choice but one of her own size.
  claim every pub method except [ask_for, limit_to] { rules.keeps_turn_under_way(old self, self) }
  // This can't be claimed of the type, since an earlier release could save a list that isn't fair.
  claim every pub method {
    if (old self).is_fair() { @is_fair() }
  }

pub SittingList is store.Row { caught_up_to as "break_ends" }

// Nobody with an account has two turns. Two guests who were added by name may share one.
fn are_distinct(a: Request, b: Request) -> Bool {
  a.number != b.number and (a.sitter is :by_name(_) or a.sitter != b.sitter)
}

// The minutes that the guests have to share.
pub fn SittingList.room(self) -> Int {
  claim result + @terms.bride_minutes + @lost.minutes == @terms.artist_minutes
  claim 0 <= result <= 720

  @terms.guest_minutes() - @lost.minutes
}

pub fn SittingList.is_fair(self) -> Bool { @is_fair_sparing(@spared()) }

// Whether it would be fair if just these were spared.
fn SittingList.is_fair_sparing(self, spared: Spared) -> Bool {
  trimming.is_fair(@turns, @terms.designs, spared, @room())
}

// Whether it's just as `trimming.fit` leaves it. That's fair, and also the last step was taken by
// someone who isn't spared, which the next tick may make false.
spec fn SittingList.is_freshly_trimmed(self, spared: Spared) -> Bool {
  trimming.is_trimmed_in_order(@turns, @terms.designs, spared)
    and trimming.last_step_was_needed(@turns, @terms.designs, spared, @room())
}

spec fn SittingList.could_fit_one_more(self) -> Bool {
  guests = least_minutes(@turns, @terms.designs, @spared()) + @terms.designs[0].minutes
  @terms.bride_minutes + @lost.minutes + guests <= @terms.artist_minutes
}

// Whether each waiting guest who is now ahead of one who has sat was already ahead of her.
spec fn SittingList.keeps_waiting_behind_sat(self, earlier: SittingList) -> Bool {
  every waiting: Int, sat: Int {
    if not @done.has(waiting) and @done.has(sat) and is_ahead(@turns, waiting, sat) {
      is_ahead(earlier.turns, waiting, sat)
    }
  }
}

spec fn is_ahead(turns: [Turn], first: Int, second: Int) -> Bool {
  any j in 0..turns.size {
    turns[j].request.number == second and any i in 0..j { turns[i].request.number == first }
  }
}

pub spec fn SittingList.has_turn_for(self, user_id: Str) -> Bool {
  any turn in @turns { turn.request.sitter == :account(user_id) }
}

pub spec fn SittingList.has_place_for(self, sitter: Sitter, asked: DesignSize) -> Bool {
  has_turn = sitter is :account(user_id) and @has_turn_for(user_id)
  @terms.offers(asked) and not has_turn and @could_fit_one_more()
}

// Whether this list has the requests of `earlier`, and then that one.
pub spec fn SittingList.adds_to(
  self,
  earlier: SittingList,
  sitter: Sitter,
  asked: DesignSize,
) -> Bool {
  @requests() == earlier.requests() + [Request { number: @last_number, sitter, asked }]
}

pub fn SittingList.new(take terms: Terms) -> SittingList {
  claim if succeeds { result.is_fair() }

  terms.check_bride_fits()
  SittingList { terms }
}

pub fn SittingList.requests(self) -> List<Request> { requests_of(@turns) }

pub fn SittingList.standings(self) -> List<Standing> { standings_of(@turns) }

pub fn SittingList.turn_of(self, user_id: Str) -> Turn? {
  @turns.first_where(turn => turn.request.sitter == :account(user_id))
}

// The guest who isn't ticked off, when every sitting before hers is. The clock has no say in it.
pub fn SittingList.under_way(self) -> Turn? {
  claim if result is some(turn) { @turns.has(turn) }
  claim every at in 0..@turns.size {
    (result == @turns[at])
      == (@done.has(bride_number)
        and not @done.has(@turns[at].request.number)
        and every earlier in 0..at { @done.has(@turns[earlier].request.number) })
  }

  if not @done.has(bride_number) { return none }
  @turns.first_where(turn => not @done.has(turn.request.number))
}

pub fn SittingList.is_under_way(self, number: Int) -> Bool {
  @under_way()?.request.number == number
}

// The sittings that a change to another turn leaves as they are.
pub fn SittingList.spared(self) -> Spared {
  claim every number: Int {
    result.has(number) == (@done.has(number) or @is_under_way(number))
  }

  Spared { done: @done, under_way: @under_way()?.request.number }
}

fn SittingList.only_done(self) -> Spared { Spared { done: @done } }

// A sitting that's under way isn't spared from a change to its own turn.
fn SittingList.spared_in_changing(self, number: Int) -> Spared {
  claim every other: Int {
    result.has(other) == (@done.has(other) or (@is_under_way(other) and other != number))
  }

  if @is_under_way(number) { @only_done() } else { @spared() }
}

// How many more guests could be fitted in, if everyone who isn't spared had the smallest design.
pub fn SittingList.places_left(self) -> Int {
  claim (result > 0) == @could_fit_one_more()

  (@room() - @least_for_guests()) / @terms.designs[0].minutes
}

fn SittingList.least_for_guests(self) -> Int {
  claim result == least_minutes(@turns, @terms.designs, @spared())

  (smallest, spared) = (@terms.designs[0].minutes, @spared())
  @turns.sum(turn => if spared.has(turn.request.number) { turn.design.minutes } else { smallest })
}

pub fn SittingList.turn_numbered(self, number: Int) -> Turn { @turns[@position_of(number)] }

// A copy for working out what a guest is shown.
pub fn SittingList.without_others_names(self, user_id: Str) -> SittingList {
  claim identical(result.turns, @turns.map(turn => turn.seen_by(user_id)))
  claim identical(result.terms, @terms)
    and identical(result.done, @done)
    and result.last_number == @last_number
    and identical(result.ticks, @ticks)
    and result.lost == @lost
    and result.caught_up_to == @caught_up_to

  SittingList { ..self, turns: @turns.map(turn => turn.seen_by(user_id)) }
}

// ## Reserving

// Adds a turn at the end, with the latest number.
pub fn SittingList.reserve(edit self, sitter: Sitter, asked: DesignSize) {
  claim succeeds == (old self).has_place_for(sitter, asked)
  claim if succeeds { @adds_to(old self, sitter, asked) }
  claim if succeeds {
    @standings() == old @standings() + [Standing { number: @last_number, sitter, limit: :grand }]
  }

  claim if succeeds {
    @last_number > old @last_number and @is_freshly_trimmed(old @spared())
  }

  claim never panics except [next_number]

  @terms.check_offered(asked)
  if sitter is :account(user_id) and @turn_of(user_id) is not none {
    fail calls.invalid("You already have a turn.")
  }

  request = Request { number: next_number(@last_number), sitter, asked }
  var turns = copy @turns
  turns.push(Turn { request, design: @terms.designs[0] })
  spared = @spared()
  fitted = trimming.fit(turns, @terms.designs, spared, @room())
    else fail calls.invalid("The evening is full, even with everyone at the smallest design.")
  self = SittingList { ..self, turns: fitted, last_number: request.number }
  proof @fair_for_fewer_is_fair(spared)
}

// She keeps her number, and so her place among the reservations.
pub fn SittingList.ask_for(edit self, number: Int, asked: DesignSize) {
  spec is_waiting = not (old @done).has(number)
    and any turn in old @turns { turn.request.number == number }
  claim succeeds == (is_waiting and @terms.offers(asked))
  claim if succeeds {
    @requests()
      == (old @requests()).map(it => if it.number == number { Request { ..it, asked } } else { it })
  }

  claim @standings() == old @standings()
  claim (old self).is_under_way(number) or rules.keeps_turn_under_way(old self, self)
  claim if succeeds { @is_freshly_trimmed(old @spared_in_changing(number)) }
  claim never panics

  @terms.check_offered(asked)
  var turns = copy @turns
  turns[@still_to_sit(number)].request.asked = asked
  @trim(turns, @spared_in_changing(number))
}

pub fn SittingList.remove(edit self, number: Int) {
  claim every request in old @requests() { request.number == number or @requests().has(request) }
  claim every request in @requests() { (old @requests()).has(request) }
  claim if succeeds {
    every request in @requests() { request.number != number }
  }

  claim if succeeds {
    @standings() == (old @standings()).filter(it => it.number != number)
  }

  claim succeeds
    == (not @done.has(number) and any turn in old @turns { turn.request.number == number })
  claim if succeeds { @is_freshly_trimmed(old @spared_in_changing(number)) }
  claim never panics

  _ = @still_to_sit(number)
  spared = @spared_in_changing(number)
  @take_out((other, _) => other == number)
  @trim(@turns, spared)
}

// ## The host's changes

// Takes off the turn of each guest who isn't among these, and trims just once.
pub fn SittingList.remove_gone(edit self, guest_ids: [Text]) {
  require @done.is_empty()
  claim succeeds
  claim @standings() == (old @standings()).filter(it => not it.sitter.has_gone(guest_ids))
  claim every request in @requests() { (old @requests()).has(request) }
  claim identical(self, old self)
    or (@turns.size < old @turns.size and @is_freshly_trimmed(@only_done()))

  count = @turns.size
  @take_out((_, sitter) => sitter.has_gone(guest_ids))
  if @turns.size < count { @trim(@turns, @only_done()) }
}

// Lost minutes and a break are counted from the start, so moving that clears them.
pub fn SittingList.set_terms(edit self, take terms: Terms, is_start_moved: Bool = false) {
  claim @lost.minutes == if succeeds and is_start_moved { 0 } else { old @lost.minutes }
  claim @lost.after == old @lost.after
  claim @caught_up_to == if succeeds and is_start_moved { none } else { old @caught_up_to }
  claim @terms.bride_minutes >= old @terms.bride_minutes or (old @turns).is_empty()
  claim rules.keeps_asked_names(old self, self)
  claim rules.keeps_within_asked_minutes(old self, self)
  claim @requests() == old @requests()
  claim if succeeds and (not @terms.trims_like(old @terms) or @lost != old @lost) {
    @is_freshly_trimmed(old @spared())
  }

  claim never panics

  setup_refusals.check_names(self, terms)
  lost = if is_start_moved { Lost { ..@lost, minutes: 0 } } else { @lost }
  caught_up_to = if is_start_moved { none } else { @caught_up_to }
  if terms.trims_like(@terms) and lost == @lost {
    (@terms, @caught_up_to) = (terms, caught_up_to)
    return
  }

  setup_refusals.check_minutes_and_sizes(self, terms)
  turns = trimming.fit(@turns, terms.designs, @spared(), terms.guest_minutes() - lost.minutes)
    else fail calls.invalid(
      "The guests on the list would no longer fit, even with the smallest design. Add time, or remove a turn first."
    )

  self = SittingList { ..self, terms, turns, lost, caught_up_to }
}

// Holds a guest to this size. Choosing the one that she asked for lifts the limit.
pub fn SittingList.limit_to(edit self, number: Int, size: DesignSize) {
  claim @requests() == old @requests()
  claim (old self).is_under_way(number) or rules.keeps_turn_under_way(old self, self)
  claim if succeeds { @is_freshly_trimmed(old @spared_in_changing(number)) }
  claim never panics

  @terms.check_offered(size)
  at = @still_to_sit(number)
  asked = @terms.design_for(@turns[at].request.asked).size
  if size.rank() > asked.rank() { fail calls.invalid("That's more than she asked for.") }

  var turns = copy @turns
  turns[at].limit = if size == asked { :grand } else { size }
  @trim(turns, @spared_in_changing(number))
}

// Seats a guest just ahead of the turn numbered `before`, or else last. If that takes a guest out
// of the chair, and it was only for her sake that the list was trimmed so, it's trimmed again.
pub fn SittingList.move(edit self, number: Int, before: Int?) {
  claim if @under_way() == old @under_way() or (old self).is_fair_sparing(@only_done()) {
    is_permutation(@turns, old @turns)
  } else {
    @is_freshly_trimmed(@only_done())
  }

  claim every request in @requests() { (old @requests()).has(request) }
  claim @keeps_waiting_behind_sat(old self)

  was_under_way = @under_way()
  @reorder(number, before)
  if @under_way() != was_under_way and not @is_fair_sparing(@only_done()) {
    @trim(@turns, @only_done())
  }

  proof @fair_for_fewer_is_fair(@only_done())
}

fn SittingList.reorder(edit self, number: Int, before: Int?) {
  claim is_permutation(@turns, old @turns)
  claim identical(self, SittingList { ..old self, turns: @turns })
  claim @is_fair_sparing(@only_done()) == (old self).is_fair_sparing(@only_done())
  claim if (old self).is_fair() { @is_fair_sparing(old @spared()) }
  claim @keeps_waiting_behind_sat(old self)
  claim if fails { identical(self, old self) }

  if before == number { return }
  from = @position_of(number)
  to = if before is some(next) { @position_of(next) } else { @turns.size }
  passes_sat = if @done.has(number) {
    to > from and @turns[from..to].any(turn => not @done.has(turn.request.number))
  } else {
    to < from and @turns[to..from].any(turn => @done.has(turn.request.number))
  }

  if passes_sat {
    fail calls.invalid("A guest who is waiting can't go ahead of one who has sat.")
  }

  var turns = copy @turns
  turn = turns.remove(from)
  turns.insert(if to > from { to - 1 } else { to }, turn)
  spec (designs, room) = (@terms.designs, @room())
  proof trimming.order_makes_no_difference(@turns, turns, designs, @spared(), room)
  proof trimming.order_makes_no_difference(@turns, turns, designs, @only_done(), room)
  proof trimming.order_makes_no_difference(turns, @turns, designs, @only_done(), room)
  @turns = turns
}

// ## On the night

// Taking back a tick may stop that guest being spared, or the one who was under way after her. If
// sparing them has made a difference, the list is trimmed again.
pub fn SittingList.set_done(edit self, number: Int, is_done: Bool, minute: Moment? = none) {
  spec is_taken_back = not is_done and (old @done).has(number)
  claim succeeds
    == (number == bride_number or any turn in old @turns { turn.request.number == number })
  claim if succeeds {
    every other: Int {
      @done.has(other) == if other == number { is_done } else { (old @done).has(other) }
    }
  }

  // Only a new tick gets the minute, so ticking again changes nothing.
  claim if succeeds {
    every other: Int {
      @ticks.get(other)
        == if other != number or (is_done and (old @done).has(number)) {
          (old @ticks).get(other)
        } else if is_done {
          minute.map(it => Tick { minute: it })
        } else {
          none
        }
    }
  }

  claim @requests() == old @requests() and @standings() == old @standings()
  claim if succeeds and is_taken_back { @is_fair() }
  claim identical(@turns, old @turns)
    or (is_taken_back and not trimming.is_fair(old @turns, @terms.designs, @spared(), @room()))

  if number != bride_number { _ = @position_of(number) }
  if is_done {
    spec spared = @spared()
    if not @done.has(number) and minute is some(it) { @ticks[number] = Tick { minute: it } }
    @done.add(number)
    proof @fair_for_fewer_is_fair(spared)
  } else if @done.has(number) {
    _ = (@done.swap_remove(number), @ticks.swap_remove(number))
    if not @is_fair() { @trim(@turns, @spared()) }
  }
}

// Nothing calls this. It proves that a slip of the artist's finger costs nobody anything.
pub fn taking_back_a_new_tick_changes_nothing(
  list: SittingList,
  number: Int,
  minute: Moment,
) -> ProofOnly<Bool> fails nothing {
  claim result

  if not list.is_fair() or list.done.has(number) { return proof_only(true) }
  var changed = copy list
  changed.set_done(number, true, minute: minute) catch _ { return proof_only(true) }
  changed.set_done(number, false) catch _ { return proof_only(false) }
  proof same_order_has_same_chair(list, changed)
  proof trimming.sparing_more_keeps_it_fair(
    list.turns,
    list.terms.designs,
    list.spared(),
    changed.spared(),
    list.room(),
  )
  proof_only(identical(changed.turns, list.turns))
}

pub fn SittingList.latest_tick(self) -> Moment? {
  claim every _, tick in @ticks {
    if tick.counts { result is some(latest) and tick.minute <= latest }
  }

  claim if result is some(latest) {
    any _, tick in @ticks { tick.counts and tick.minute == latest }
  }

  @ticks.values().filter(tick => tick.counts).map(tick => tick.minute).max()
}

pub fn SittingList.is_partly_done(self) -> Bool { 0 < @done.size <= @turns.size }

// In these three, `at` counts the sittings from the bride's, which is 0.
pub fn SittingList.is_ticked(self, at: Size) -> Bool {
  @done.has(if at == 0 { bride_number } else { @turns[at - 1].request.number })
}

pub spec fn SittingList.is_first_waiting(self, at: Size) -> Bool {
  at <= @turns.size and not @is_ticked(at) and every earlier in 0..at { @is_ticked(earlier) }
}

pub fn SittingList.waiting_before(self, at: Size) -> Int {
  if at == 0 { return 0 }
  guests = @turns[..at - 1].count(turn => not @done.has(turn.request.number))
  if @done.has(bride_number) { guests } else { guests + 1 }
}

// ## Catching up

// The shortest evening in which the guest under way could begin at that minute.
pub fn SittingList.minutes_to_catch_up(self, begins: Int) -> Int {
  spec sat = @turns.filter(turn => @done.has(turn.request.number))
  claim result
    == max(begins, @terms.bride_minutes + total_minutes(sat))
      - total_minutes(sat)
      + least_minutes(@turns, @terms.designs, @spared())

  @terms.bride_minutes + @lost_by(begins).minutes + @least_for_guests()
}

// Lists the guest under way `begins` minutes after the start, or as soon after as those who have
// sat allow, and shares what's left of `artist_minutes` among the others who are waiting.
pub fn SittingList.catch_up(edit self, begins: Int, artist_minutes: Minutes) {
  spec sat = (old @turns).filter(turn => (old @done).has(turn.request.number))
  spec waiting = (old @turns).filter(turn => not (old @done).has(turn.request.number))
  spec least = least_minutes(old @turns, (old @terms).designs, old @spared())
  spec lost = max(begins - (old @terms).bride_minutes - total_minutes(sat), 0)
  claim succeeds
    == ((old self).under_way() is not none
      and @terms.bride_minutes + lost + least <= artist_minutes)
  claim if fails { identical(self, old self) }
  claim if succeeds { @terms == Terms { ..old @terms, artist_minutes } }
  claim if succeeds { @lost.minutes == lost and @lost.after == sat.size }
  claim if succeeds { @caught_up_to == begins }

  // Nobody is dropped, both those who have sat and those who wait keep their order, and only the
  // designs of those behind the guest under way can change.
  claim if succeeds {
    trimming.only_designs_differ(sat + waiting, @turns, @terms.designs, old @spared())
  }

  claim every request in @requests() { (old @requests()).has(request) }
  claim every request in old @requests() { @requests().has(request) }
  claim @under_way() == old @under_way()
  claim if succeeds { @is_freshly_trimmed(old @spared()) and @is_fair() }
  claim if succeeds {
    every number: Int {
      @ticks.get(number) == (old @ticks).get(number).map(tick => Tick { ..tick, counts: false })
    }
  }

  claim if succeeds { @latest_tick() is none }

  @check_under_way()
  if @minutes_to_catch_up(begins) > artist_minutes {
    fail calls.invalid("Not everyone would fit, even with the smallest design.")
  }

  newly_lost = @lost_by(begins)
  @list_sat_first()
  @trim_within(artist_minutes, newly_lost, @turns, @spared())
  for _, edit tick in @ticks { tick.counts = false }
  @caught_up_to = begins
}

pub fn SittingList.check_under_way(self) {
  if @under_way() is none {
    fail calls.invalid("No guest is under way. Tick off the sittings that are done first.")
  }
}

fn SittingList.lost_by(self, begins: Int) -> Lost {
  sat = @turns.filter(turn => @done.has(turn.request.number))
  Lost { minutes: max(begins - @terms.bride_minutes - total_minutes(sat), 0), after: sat.size }
}

fn SittingList.list_sat_first(edit self) {
  claim @turns
    == (old @turns).filter(turn => @done.has(turn.request.number))
      + (old @turns).filter(turn => not @done.has(turn.request.number))
  claim is_permutation(@turns, old @turns)
  claim identical(self, SittingList { ..old self, turns: @turns })
  claim @under_way() == old @under_way()
  claim @least_for_guests() == old @least_for_guests()

  sat = @turns.filter(turn => @done.has(turn.request.number))
  waiting = @turns.filter(turn => not @done.has(turn.request.number))
  proof permutation_partition(
    @turns,
    turn => @done.has(turn.request.number),
    turn => not @done.has(turn.request.number),
  )
  @turns = sat + waiting
}

// ## Helpers

proof fn SittingList.fair_for_fewer_is_fair(self, fewer: Spared) {
  require every turn in @turns {
    not fewer.has(turn.request.number) or @spared().has(turn.request.number)
  }

  claim if @is_fair_sparing(fewer) { @is_fair() }

  trimming.sparing_more_keeps_it_fair(@turns, @terms.designs, fewer, @spared(), @room())
}

proof fn same_order_has_same_chair(a: SittingList, b: SittingList) {
  require a.turns.size == b.turns.size
    and every number: Int { a.done.has(number) == b.done.has(number) }
  require every at in 0..a.turns.size { a.turns[at].request.number == b.turns[at].request.number }
  claim every number: Int { a.spared().has(number) == b.spared().has(number) }
}

fn next_number(last: Int) -> Int { last.checked_add(1) else panic("the numbers have run out") }

// Takes off the turns that have these numbers or these guests, and leaves the designs as they are.
fn SittingList.take_out(edit self, goes: pure fn(Int, Sitter) -> Bool) {
  claim identical(self, SittingList { ..old self, turns: @turns, lost: @lost })
  claim @lost == Lost { minutes: old @lost.minutes, after: min(old @lost.after, @turns.size) }
  claim @turns == (old @turns).filter(turn => not goes(turn.request.number, turn.request.sitter))
  claim @standings() == (old @standings()).filter(it => not goes(it.number, it.sitter))
  claim @under_way() == old @under_way() or any turn in old @turns {
    goes(turn.request.number, turn.request.sitter) and (old @spared()).has(turn.request.number)
  }

  proof turn.standings_follow_a_removal(@turns, goes)
  @turns = @turns.filter(turn => not goes(turn.request.number, turn.request.sitter))
  @lost.after = min(@lost.after, @turns.size)
}

inline fn SittingList.trim(edit self, turns: [Turn], spared: Spared) {
  @trim_within(@terms.artist_minutes, @lost, turns, spared)
}

// Works out the sizes afresh. `turns` are the list's own, but for what a guest may now want.
fn SittingList.trim_within(
  edit self,
  artist_minutes: Minutes,
  lost: Lost,
  turns: [Turn],
  spared: Spared,
) {
  proved require spared == @spared() or spared == @only_done()
  proved require @differs_only_in_wants(turns, spared)
  proved require lost.minutes >= 0 and 0 <= lost.after <= @turns.size
  proved require (artist_minutes == @terms.artist_minutes and lost == @lost)
    or @terms.bride_minutes + lost.minutes + least_minutes(@turns, @terms.designs, spared)
      <= artist_minutes
  claim identical(self, SittingList {
    ..old self,
    terms: Terms { ..old @terms, artist_minutes },
    turns: @turns,
    lost,
  })

  claim trimming.only_designs_differ(turns, @turns, @terms.designs, spared)
  claim @requests() == requests_of(turns) and @standings() == standings_of(turns)
  claim @spared() == old @spared()
  claim @is_freshly_trimmed(spared) and @is_fair()
  claim never panics

  spec earlier = self
  prove least_minutes(@turns, @terms.designs, spared) <= total_minutes(@turns)
  terms = Terms { ..@terms, artist_minutes }
  fitted = trimming.fit(turns, terms.designs, spared, terms.guest_minutes() - lost.minutes)
    else panic("the smallest designs fit")
  self = SittingList { ..self, terms, turns: fitted, lost }
  proof same_order_has_same_chair(earlier, self)
  proof @fair_for_fewer_is_fair(spared)
}

// Whether these are its own turns, apart from the sizes that those who aren't spared ask for or
// are limited to.
spec fn SittingList.differs_only_in_wants(self, turns: [Turn], spared: Spared) -> Bool {
  turns.size == @turns.size and every at in 0..turns.size {
    (was, now) = (@turns[at], turns[at])
    now.request.number == was.request.number
      and now.request.sitter == was.request.sitter
      and @terms.designs[0].size.rank() <= now.wanted()
      and (now == was or not spared.has(was.request.number))
  }
}

fn SittingList.position_of(self, number: Int) -> Size {
  @turns.find_where(turn => turn.request.number == number)
    else fail calls.invalid("That turn is no longer on the list.")
}

fn SittingList.still_to_sit(self, number: Int) -> Size {
  if @done.has(number) { fail calls.invalid("That sitting has already been done.") }
  @position_of(number)
}
