// Who is spared, whether the list is fair, and working out everyone's size afresh.
part of sitting_list

// The sittings that a change to another turn leaves as they are.
pub fn SittingList.spared(self) -> Spared {
  claim every number: Int {
    result.has(number) == (@done.has(number) or @is_under_way(number))
  }

  Spared { done: @done, under_way: @under_way()?.request.number }
}

fn SittingList.only_done(self) -> Spared { Spared { done: @done } }

// A sitting that's under way isn't spared from a change to its own turn.
fn SittingList.spared_in_changing(self, number: Int) -> Spared {
  claim every other: Int {
    result.has(other) == (@done.has(other) or (@is_under_way(other) and other != number))
  }

  if @is_under_way(number) { @only_done() } else { @spared() }
}

fn SittingList.least_for_guests(self) -> Int {
  claim result == least_minutes(@turns, @terms.designs, @spared())

  (smallest, spared) = (@terms.designs[0].minutes, @spared())
  @turns.sum(turn => if spared.has(turn.request.number) { turn.design.minutes } else { smallest })
}

pub fn SittingList.is_fair(self) -> Bool { @is_fair_sparing(@spared()) }

// Whether it would be fair if just these were spared.
fn SittingList.is_fair_sparing(self, spared: Spared) -> Bool {
  trimming.is_fair(@turns, @terms.designs, spared, @room())
}

// Whether it's just as `trimming.fit` leaves it. That's fair, and also the last step was taken by
// someone who isn't spared, which the next tick may make false.
spec fn SittingList.is_freshly_trimmed(self, spared: Spared) -> Bool {
  trimming.is_trimmed_in_order(@turns, @terms.designs, spared)
    and trimming.last_step_was_needed(@turns, @terms.designs, spared, @room())
}

inline fn SittingList.trim(edit self, turns: [Turn], spared: Spared) {
  @trim_within(@terms.artist_minutes, @lost, turns, spared)
}

// Works out the sizes afresh. `turns` are the list's own, but for what a guest may now want.
fn SittingList.trim_within(
  edit self,
  artist_minutes: Minutes,
  lost: Lost,
  turns: [Turn],
  spared: Spared,
) {
  proved require spared == @spared() or spared == @only_done()
  proved require @differs_only_in_wants(turns, spared)
  proved require lost.minutes >= 0 and 0 <= lost.after <= @turns.size
  proved require (artist_minutes == @terms.artist_minutes and lost == @lost)
    or @terms.bride_minutes + lost.minutes + least_minutes(@turns, @terms.designs, spared)
      <= artist_minutes
  claim identical(self, SittingList {
    ..old self,
    terms: Terms { ..old @terms, artist_minutes },
    turns: @turns,
    lost,
  })

  claim trimming.only_designs_differ(turns, @turns, @terms.designs, spared)
  claim @requests() == requests_of(turns) and @standings() == standings_of(turns)
  claim @spared() == old @spared()
  claim @is_freshly_trimmed(spared) and @is_fair()
  claim never panics

  spec earlier = self
  prove least_minutes(@turns, @terms.designs, spared) <= total_minutes(@turns)
  terms = Terms { ..@terms, artist_minutes }
  fitted = trimming.fit(turns, terms.designs, spared, terms.guest_minutes() - lost.minutes)
    else panic("the smallest designs fit")
  self = SittingList { ..self, terms, turns: fitted, lost }
  proof same_order_has_same_chair(earlier, self)
  proof @fair_for_fewer_is_fair(spared)
}

// Whether these are its own turns, apart from the sizes that those who aren't spared ask for or
// are limited to.
spec fn SittingList.differs_only_in_wants(self, turns: [Turn], spared: Spared) -> Bool {
  turns.size == @turns.size and every at in 0..turns.size {
    (was, now) = (@turns[at], turns[at])
    now.request.number == was.request.number
      and now.request.sitter == was.request.sitter
      and @terms.designs[0].size.rank() <= now.wanted()
      and (now == was or not spared.has(was.request.number))
  }
}

proof fn SittingList.fair_for_fewer_is_fair(self, fewer: Spared) {
  require every turn in @turns {
    not fewer.has(turn.request.number) or @spared().has(turn.request.number)
  }

  claim if @is_fair_sparing(fewer) { @is_fair() }

  trimming.sparing_more_keeps_it_fair(@turns, @terms.designs, fewer, @spared(), @room())
}

proof fn same_order_has_same_chair(a: SittingList, b: SittingList) {
  require a.turns.size == b.turns.size
    and every number: Int { a.done.has(number) == b.done.has(number) }
  require every at in 0..a.turns.size { a.turns[at].request.number == b.turns[at].request.number }
  claim every number: Int { a.spared().has(number) == b.spared().has(number) }
}
