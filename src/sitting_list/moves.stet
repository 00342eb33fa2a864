// Changing the order.
part of sitting_list

// Seats a guest just ahead of the turn numbered `before`, or else last. If that takes a guest out
// of the chair, and it was only for her sake that the list was trimmed so, it's trimmed again.
pub fn SittingList.move(edit self, number: Int, before: Int?) {
  claim if @under_way() == old @under_way() or (old self).is_fair_sparing(@only_done()) {
    is_permutation(@turns, old @turns)
  } else {
    @is_freshly_trimmed(@only_done())
  }

  claim every request in @requests() { (old @requests()).has(request) }
  claim @keeps_waiting_behind_sat(old self)

  was_under_way = @under_way()
  @reorder(number, before)
  if @under_way() != was_under_way and not @is_fair_sparing(@only_done()) {
    @trim(@turns, @only_done())
  }

  proof @fair_for_fewer_is_fair(@only_done())
}

fn SittingList.reorder(edit self, number: Int, before: Int?) {
  claim is_permutation(@turns, old @turns)
  claim identical(self, SittingList { ..old self, turns: @turns })
  claim @is_fair_sparing(@only_done()) == (old self).is_fair_sparing(@only_done())
  claim if (old self).is_fair() { @is_fair_sparing(old @spared()) }
  claim @keeps_waiting_behind_sat(old self)
  claim if fails { identical(self, old self) }

  if before == number { return }
  from = @position_of(number)
  to = if before is some(next) { @position_of(next) } else { @turns.size }
  passes_sat = if @done.has(number) {
    to > from and @turns[from..to].any(turn => not @done.has(turn.request.number))
  } else {
    to < from and @turns[to..from].any(turn => @done.has(turn.request.number))
  }

  if passes_sat {
    fail calls.invalid("A guest who is waiting can't go ahead of one who has sat.")
  }

  var turns = copy @turns
  turn = turns.remove(from)
  turns.insert(if to > from { to - 1 } else { to }, turn)
  spec (designs, room) = (@terms.designs, @room())
  proof trimming.order_makes_no_difference(@turns, turns, designs, @spared(), room)
  proof trimming.order_makes_no_difference(@turns, turns, designs, @only_done(), room)
  proof trimming.order_makes_no_difference(turns, @turns, designs, @only_done(), room)
  @turns = turns
}

// Whether each waiting guest who is now ahead of one who has sat was already ahead of her.
spec fn SittingList.keeps_waiting_behind_sat(self, earlier: SittingList) -> Bool {
  every waiting: Int, sat: Int {
    if not @done.has(waiting) and @done.has(sat) and is_ahead(@turns, waiting, sat) {
      is_ahead(earlier.turns, waiting, sat)
    }
  }
}

spec fn is_ahead(turns: [Turn], first: Int, second: Int) -> Bool {
  any j in 0..turns.size {
    turns[j].request.number == second and any i in 0..j { turns[i].request.number == first }
  }
}
