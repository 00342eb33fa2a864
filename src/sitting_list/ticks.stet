// Ticking off sittings, and taking a tick back.
part of sitting_list

// Taking back a tick may stop that guest being spared, or the one who was under way after her. If
// sparing them has made a difference, the list is trimmed again.
pub fn SittingList.set_done(edit self, number: Int, is_done: Bool, minute: Moment? = none) {
  spec is_taken_back = not is_done and (old @done).has(number)
  claim succeeds
    == (number == bride_number or any turn in old @turns { turn.request.number == number })
  claim if succeeds {
    every other: Int {
      @done.has(other) == if other == number { is_done } else { (old @done).has(other) }
    }
  }

  // Only a new tick gets the minute, so ticking again changes nothing.
  claim if succeeds {
    every other: Int {
      @ticks.get(other)
        == if other != number or (is_done and (old @done).has(number)) {
          (old @ticks).get(other)
        } else if is_done {
          minute.map(it => Tick { minute: it })
        } else {
          none
        }
    }
  }

  claim @requests() == old @requests() and @standings() == old @standings()
  claim if succeeds and is_taken_back { @is_fair() }
  claim identical(@turns, old @turns)
    or (is_taken_back and not trimming.is_fair(old @turns, @terms.designs, @spared(), @room()))

  if number != bride_number { _ = @position_of(number) }
  if is_done {
    spec spared = @spared()
    if not @done.has(number) and minute is some(it) { @ticks[number] = Tick { minute: it } }
    @done.add(number)
    proof @fair_for_fewer_is_fair(spared)
  } else if @done.has(number) {
    _ = (@done.swap_remove(number), @ticks.swap_remove(number))
    if not @is_fair() { @trim(@turns, @spared()) }
  }
}

// Nothing calls this. It proves that a slip of the artist's finger costs nobody anything.
pub fn taking_back_a_new_tick_changes_nothing(
  list: SittingList,
  number: Int,
  minute: Moment,
) -> ProofOnly<Bool> fails nothing {
  claim result

  if not list.is_fair() or list.done.has(number) { return proof_only(true) }
  var changed = copy list
  changed.set_done(number, true, minute: minute) catch _ { return proof_only(true) }
  changed.set_done(number, false) catch _ { return proof_only(false) }
  proof same_order_has_same_chair(list, changed)
  proof trimming.sparing_more_keeps_it_fair(
    list.turns,
    list.terms.designs,
    list.spared(),
    changed.spared(),
    list.room(),
  )
  proof_only(identical(changed.turns, list.turns))
}

pub fn SittingList.latest_tick(self) -> Moment? {
  claim every _, tick in @ticks {
    if tick.counts { result is some(latest) and tick.minute <= latest }
  }

  claim if result is some(latest) {
    any _, tick in @ticks { tick.counts and tick.minute == latest }
  }

  @ticks.values().filter(tick => tick.counts).map(tick => tick.minute).max()
}

pub fn SittingList.is_partly_done(self) -> Bool { 0 < @done.size <= @turns.size }

// In these three, `at` counts the sittings from the bride's, which is 0.
pub fn SittingList.is_ticked(self, at: Size) -> Bool {
  @done.has(if at == 0 { bride_number } else { @turns[at - 1].request.number })
}

pub spec fn SittingList.is_first_waiting(self, at: Size) -> Bool {
  at <= @turns.size and not @is_ticked(at) and every earlier in 0..at { @is_ticked(earlier) }
}

pub fn SittingList.waiting_before(self, at: Size) -> Int {
  if at == 0 { return 0 }
  guests = @turns[..at - 1].count(turn => not @done.has(turn.request.number))
  if @done.has(bride_number) { guests } else { guests + 1 }
}
