// Who sits, in what order, and with which design. Only this module and its parts in sitting_list/
// can change a list, and each change either leaves everyone fitted in or is refused. Who may make a
// change is for access.stet to say.
import calls
import server/store
import ../share/designs { DesignSize, Minutes }
import ./rules
import ./setup_refusals
import ./terms { Terms }
import ./trimming { Spared, least_minutes }
import ./turn { Request, Sitter, Standing, Turn, requests_of, standings_of, total_minutes }

part sitting_list/reservations
part sitting_list/moves
part sitting_list/ticks
part sitting_list/lost_minutes
part sitting_list/sizes

// Turns are numbered from 1, which leaves this for the bride's sitting.
pub const bride_number = 0

// When a sitting was ticked off. It `counts` toward expected times until the host next catches up.
pub data Tick { minute: Moment, counts: Bool = true }

// Minutes in which nobody sits. They come `after` the bride and that many guests.
pub data Lost { minutes: Int = 0, after: Int = 0 }

// `turns` is in the order that they sit, and `done` has the numbers of those that have been sat.
// `ticks` goes by the same numbers, and lacks those that an earlier release ticked off.
// `caught_up_to` is the time that the host last caught up with, in minutes from the start. There's
// a break for as long as that's still to come.
pub type SittingList {
  pub readonly terms: Terms,
  pub readonly turns: List<Turn> = [],
  pub readonly done: Set<Int> = Set(),
  pub readonly last_number: Int = 0,
  pub readonly ticks: Map<Int, Tick> = Map(),
  pub readonly lost: Lost = Lost {},
  pub readonly caught_up_to: Int? = none,
}
  // The bride's whole sitting, everyone's design and the lost minutes fit in the artist's time.
  claim @terms.bride_minutes + total_minutes(@turns) + @lost.minutes <= @terms.artist_minutes
  claim @lost.minutes >= 0 and 0 <= @lost.after <= @turns.size
  // Every guest has one of the night's designs, and none has more than she asked for.
  claim every turn in @turns { @terms.designs.has(turn.design) }
  claim every turn in @turns { turn.design.size.rank() <= turn.wanted() }
  // No two turns share a number, and the next one hasn't been used.
  claim every turn in @turns { 1 <= turn.request.number <= @last_number }
  claim @last_number >= 0 and every number in @done { number <= @last_number }
  // A tick that's taken back is forgotten.
  claim every number, _ in @ticks { @done.has(number) }
  // allow(slow-guard): a list has at most one turn for each minute of the evening.
  claim every i in 0..@turns.size {
    every j in 0..i { are_distinct(@turns[i].request, @turns[j].request) }
  }
  claim every pub method except [set_terms, catch_up] { identical(@terms, old @terms) }
  claim every pub method except [set_done] { identical(@done, old @done) }
  claim every pub method except [set_done, catch_up] { identical(@ticks, old @ticks) }
  // Only catching up loses minutes. They keep their place, unless the list ends before it.
  claim every pub method except [set_terms, catch_up] {
    @lost.minutes == old @lost.minutes and @lost.after == min(old @lost.after, @turns.size)
  }
  claim every pub method except [set_terms, catch_up] { @caught_up_to == old @caught_up_to }
  claim every pub method { rules.keeps_sat_turns(old self, self) }
  // The guest under way keeps her design. `ask_for` and `limit_to` claim that for themselves, of
  // every choice but one of her own size.
  claim every pub method except [ask_for, limit_to] { rules.keeps_turn_under_way(old self, self) }
  // This can't be claimed of the type, since an earlier release could save a list that isn't fair.
  claim every pub method {
    if (old self).is_fair() { @is_fair() }
  }

pub SittingList is store.Row { caught_up_to as "break_ends" }

// Nobody with an account has two turns. Two guests who were added by name may share one.
fn are_distinct(a: Request, b: Request) -> Bool {
  a.number != b.number and (a.sitter is :by_name(_) or a.sitter != b.sitter)
}

// The minutes that the guests have to share.
pub fn SittingList.room(self) -> Int {
  claim result + @terms.bride_minutes + @lost.minutes == @terms.artist_minutes
  claim 0 <= result <= 720

  @terms.guest_minutes() - @lost.minutes
}

pub fn SittingList.new(take terms: Terms) -> SittingList {
  claim if succeeds { result.is_fair() }

  terms.check_bride_fits()
  SittingList { terms }
}

pub fn SittingList.requests(self) -> List<Request> { requests_of(@turns) }

pub fn SittingList.standings(self) -> List<Standing> { standings_of(@turns) }

pub fn SittingList.turn_of(self, user_id: Str) -> Turn? {
  @turns.first_where(turn => turn.request.sitter == :account(user_id))
}

// The guest who isn't ticked off, when every sitting before hers is. The clock has no say in it.
pub fn SittingList.under_way(self) -> Turn? {
  claim if result is some(turn) { @turns.has(turn) }
  claim every at in 0..@turns.size {
    (result == @turns[at])
      == (@done.has(bride_number)
        and not @done.has(@turns[at].request.number)
        and every earlier in 0..at { @done.has(@turns[earlier].request.number) })
  }

  if not @done.has(bride_number) { return none }
  @turns.first_where(turn => not @done.has(turn.request.number))
}

pub fn SittingList.is_under_way(self, number: Int) -> Bool {
  @under_way()?.request.number == number
}

pub fn SittingList.turn_numbered(self, number: Int) -> Turn { @turns[@position_of(number)] }

fn SittingList.position_of(self, number: Int) -> Size {
  @turns.find_where(turn => turn.request.number == number)
    else fail calls.invalid("That turn is no longer on the list.")
}

fn SittingList.still_to_sit(self, number: Int) -> Size {
  if @done.has(number) { fail calls.invalid("That sitting has already been done.") }
  @position_of(number)
}

// A copy for working out what a guest is shown.
pub fn SittingList.without_others_names(self, user_id: Str) -> SittingList {
  claim identical(result.turns, @turns.map(turn => turn.seen_by(user_id)))
  claim identical(result.terms, @terms)
    and identical(result.done, @done)
    and result.last_number == @last_number
    and identical(result.ticks, @ticks)
    and result.lost == @lost
    and result.caught_up_to == @caught_up_to

  SittingList { ..self, turns: @turns.map(turn => turn.seen_by(user_id)) }
}

// Lost minutes and a break are counted from the start, so moving that clears them.
pub fn SittingList.set_terms(edit self, take terms: Terms, is_start_moved: Bool = false) {
  claim @lost.minutes == if succeeds and is_start_moved { 0 } else { old @lost.minutes }
  claim @lost.after == old @lost.after
  claim @caught_up_to == if succeeds and is_start_moved { none } else { old @caught_up_to }
  claim @terms.bride_minutes >= old @terms.bride_minutes or (old @turns).is_empty()
  claim @terms.bride_minutes == old @terms.bride_minutes or not @done.has(bride_number)
  claim @terms.designs == old @terms.designs or (old self).under_way() is none
  claim rules.keeps_asked_names(old self, self)
  claim rules.keeps_within_asked_minutes(old self, self)
  claim @requests() == old @requests()
  claim if succeeds and (not @terms.trims_like(old @terms) or @lost != old @lost) {
    @is_freshly_trimmed(old @spared())
  }

  claim never panics

  setup_refusals.check_names(self, terms)
  lost = if is_start_moved { Lost { ..@lost, minutes: 0 } } else { @lost }
  caught_up_to = if is_start_moved { none } else { @caught_up_to }
  if terms.trims_like(@terms) and lost == @lost {
    (@terms, @caught_up_to) = (terms, caught_up_to)
    return
  }

  setup_refusals.check_minutes_and_sizes(self, terms)
  spared = @spared()
  turns = trimming.fit(@turns, terms.designs, spared, terms.guest_minutes() - lost.minutes)
    else fail calls.invalid(
      "The guests on the list would no longer fit, even with the smallest design. Add time, or remove a turn first."
    )

  spec earlier = self
  self = SittingList { ..self, terms, turns, lost, caught_up_to }
  proof same_order_has_same_chair(earlier, self)
  proof @fair_for_fewer_is_fair(spared)
}
