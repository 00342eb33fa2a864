// Decides which design each guest gets.
import ../share/designs { Design, Designs }
import ./turn { Turn, requests_of, standings_of, total_minutes }

// The numbers of the turns that keep their designs. The rest are said to be still to sit.
pub data Spared { done: Set<Int>, under_way: Int? = none }

pub fn Spared.has(self, number: Int) -> Bool { @done.has(number) or @under_way == number }

// Gives everyone the design that she wants, and then steps the longest down a size, latest
// reservation first, until they all fit in `room` minutes. Returns none if they never do.
pub fn fit(turns: [Turn], designs: Designs, spared: Spared, room: Int) -> List<Turn>? {
  require every turn in turns { designs[0].size.rank() <= turn.wanted() }
  claim (result is none) == (least_minutes(turns, designs, spared) > room)
  claim if result is some(fitted) { total_minutes(fitted) <= room }
  claim if result is some(fitted) { only_designs_differ(turns, fitted, designs, spared) }
  claim if result is some(fitted) { requests_of(fitted) == requests_of(turns) }
  claim if result is some(fitted) { standings_of(fitted) == standings_of(turns) }
  claim if result is some(fitted) { is_trimmed_in_order(fitted, designs, spared) }
  claim if result is some(fitted) { last_step_was_needed(fitted, designs, spared, room) }
  claim if result is some(fitted) { went_no_further(fitted, designs, spared, room) }

  var fitted = turns.map(turn => {
    if is_spared(turn, spared) {
      turn
    } else {
      Turn { ..turn, design: largest_up_to(designs, turn.wanted()) }
    }
  })

  while total_minutes(fitted) > room {
    invariant only_designs_differ(turns, fitted, designs, spared)
    invariant is_trimmed_in_order(fitted, designs, spared)
    invariant last_step_was_needed(fitted, designs, spared, room)

    at = try next_to_trim(fitted, designs, spared)
    fitted[at].design = largest_up_to(designs, fitted[at].design.size.rank() - 1)
  }

  fitted
}

fn is_spared(turn: Turn, spared: Spared) -> Bool { spared.has(turn.request.number) }

pub fn largest_up_to(designs: Designs, rank: Int) -> Design {
  require designs[0].size.rank() <= rank
  claim designs.has(result) and result.size.rank() <= rank
  claim every design in designs {
    design.size.rank() <= result.size.rank() or design.size.rank() > rank
  }

  designs.last_where(design => design.size.rank() <= rank)
    else panic("the smallest is small enough")
}

// Finds the latest reservation among the longest designs that can still step down.
fn next_to_trim(turns: [Turn], designs: Designs, spared: Spared) -> Size? {
  claim (result is none) == every turn in turns { not can_step_down(turn, designs, spared) }
  claim if result is some(at) {
    at < turns.size and can_step_down(turns[at], designs, spared) and every turn in turns {
      not can_step_down(turn, designs, spared) or priority(turn) <= priority(turns[at])
    }
  }

  var next: Size? = none
  for at, turn in turns {
    if not can_step_down(turn, designs, spared) { continue }
    if next is not some(best) or priority(turn) > priority(turns[best]) { next = at }
  }

  next
}

fn can_step_down(turn: Turn, designs: Designs, spared: Spared) -> Bool {
  not is_spared(turn, spared) and turn.design.size.rank() > designs[0].size.rank()
}

fn priority(turn: Turn) -> (Int, Int) { (turn.design.minutes, turn.request.number) }

// ## Whether a list needs trimming again

// A list is fair if it has been trimmed in order, and no further than it had to be. That's how
// `fit` leaves it, and it stays so as more guests come to be spared.
pub fn is_fair(turns: [Turn], designs: Designs, spared: Spared, room: Int) -> Bool {
  claim result
    == (is_trimmed_in_order(turns, designs, spared)
      and went_no_further(turns, designs, spared, room))

  last = last_step(turns, designs, spared) else return true
  spare = room - total_minutes(turns)
  longest = longest_to_sit(turns, spared)
  turns.any(turn => {
    design = next_size_up(turn, designs) else return false
    step: (Int, Int) = (design.minutes, turn.request.number)
    longest <= step <= last and design.minutes - turn.design.minutes > spare
  })
}

// The highest priority among those still to sit. Nobody's is as low as (0, 0).
fn longest_to_sit(turns: [Turn], spared: Spared) -> (Int, Int) {
  claim every turn in turns { is_spared(turn, spared) or priority(turn) <= result }
  claim result == (0, 0)
    or any turn in turns { not is_spared(turn, spared) and priority(turn) == result }

  var longest = (0, 0)
  for turn in turns {
    if not is_spared(turn, spared) and priority(turn) > longest { longest = priority(turn) }
  }

  longest
}

// The priority that a guest had as she took the last step, among those still to sit.
fn last_step(turns: [Turn], designs: Designs, spared: Spared) -> (Int, Int)? {
  claim every turn in turns {
    every design in designs {
      if has_lost(turn, design, spared) {
        result is some(last) and last <= (Int(design.minutes), turn.request.number)
      }
    }
  }

  claim if result is some(last) {
    any turn in turns {
      any design in designs {
        has_lost(turn, design, spared) and last == (Int(design.minutes), turn.request.number)
      }
    }
  }

  var last: (Int, Int)? = none
  for turn in turns {
    if is_spared(turn, spared) { continue }
    design = next_size_up(turn, designs) else continue
    step = (Int(design.minutes), turn.request.number)
    if last is not some(latest) or step < latest { last = step }
  }

  last
}

// Returns none if she has all that she wants.
fn next_size_up(turn: Turn, designs: Designs) -> Design? {
  claim (result is none) == every design in designs { not lacks(turn, design) }
  claim every design in designs { (result == design) == is_next_size_up(turn, design, designs) }

  designs.first_where(design => turn.design.size.rank() < design.size.rank() <= turn.wanted())
}

// ## What's claimed

pub proof fn order_makes_no_difference(
  a: [Turn],
  b: [Turn],
  designs: Designs,
  spared: Spared,
  room: Int,
) {
  require is_permutation(a, b)
  claim if is_trimmed_in_order(a, designs, spared) { is_trimmed_in_order(b, designs, spared) }
  claim if went_no_further(a, designs, spared, room) { went_no_further(b, designs, spared, room) }

  prove total_minutes(a) == total_minutes(b)
  prove every turn in a { b.has(turn) }
  prove every turn in b { a.has(turn) }
}

pub proof fn sparing_more_keeps_it_fair(
  turns: [Turn],
  designs: Designs,
  fewer: Spared,
  more: Spared,
  room: Int,
) {
  require every turn in turns {
    not fewer.has(turn.request.number) or more.has(turn.request.number)
  }

  claim if is_trimmed_in_order(turns, designs, fewer) { is_trimmed_in_order(turns, designs, more) }
  claim if went_no_further(turns, designs, fewer, room) {
    went_no_further(turns, designs, more, room)
  }
}

// The minutes that it would take if everyone who is still to sit had the smallest design.
pub spec fn least_minutes(turns: [Turn], designs: Designs, spared: Spared) -> Int {
  turns.sum(turn => if spared.has(turn.request.number) {
    turn.design.minutes
  } else {
    designs[0].minutes
  })
}

pub spec fn only_designs_differ(
  before: [Turn],
  after: [Turn],
  designs: Designs,
  spared: Spared,
) -> Bool {
  after.size == before.size and every i in 0..before.size {
    after[i].request == before[i].request
      and after[i].limit == before[i].limit
      and if spared.has(before[i].request.number) {
        after[i].design == before[i].design
      } else {
        designs.has(after[i].design) and after[i].design.size.rank() <= after[i].wanted()
      }
  }
}

// Whether she has been stepped down from this design.
spec fn lacks(turn: Turn, design: Design) -> Bool {
  turn.design.size.rank() < design.size.rank() <= turn.wanted()
}

spec fn is_next_size_up(turn: Turn, design: Design, designs: Designs) -> Bool {
  lacks(turn, design) and every other in designs {
    if lacks(turn, other) { other.minutes >= design.minutes }
  }
}

// The same as `lacks`, for a guest who is still to sit.
spec fn has_lost(turn: Turn, design: Design, spared: Spared) -> Bool {
  not spared.has(turn.request.number) and lacks(turn, design)
}

// If a guest has lost a design, then nobody has a longer one, and whoever has it didn't reserve
// later.
pub spec fn is_trimmed_in_order(turns: [Turn], designs: Designs, spared: Spared) -> Bool {
  every turn in turns {
    every design in designs {
      if has_lost(turn, design, spared) {
        every other in turns {
          spared.has(other.request.number)
            or other.design.minutes < design.minutes
            or (other.design.minutes == design.minutes
              and other.request.number <= turn.request.number)
        }
      }
    }
  }
}

// Either nobody has lost a design, or there's no room to undo the last step. That's the one that
// took the shortest design, from the earliest reservation.
pub spec fn last_step_was_needed(
  turns: [Turn],
  designs: Designs,
  spared: Spared,
  room: Int,
) -> Bool {
  (every turn in turns {
    every design in designs { not has_lost(turn, design, spared) }
  })
    or any turn in turns {
      any design in designs {
        has_lost(turn, design, spared)
          and total_minutes(turns) - turn.design.minutes + design.minutes > room
          and every other in turns {
            every lost in designs {
              if has_lost(other, lost, spared) {
                (lost.minutes, other.request.number) >= (design.minutes, turn.request.number)
              }
            }
          }
      }
    }
}

// This is `last_step_was_needed`, except that whoever took that step may have been spared since.
pub spec fn went_no_further(turns: [Turn], designs: Designs, spared: Spared, room: Int) -> Bool {
  (every turn in turns {
    every design in designs { not has_lost(turn, design, spared) }
  })
    or any turn in turns {
      any design in designs {
        is_next_size_up(turn, design, designs)
          and total_minutes(turns) - turn.design.minutes + design.minutes > room
          and is_cut_at((design.minutes, turn.request.number), turns, designs, spared)
      }
    }
}

// Whether those still to sit have taken every step that comes before this one, and none after it.
spec fn is_cut_at(step: (Int, Int), turns: [Turn], designs: Designs, spared: Spared) -> Bool {
  every turn in turns {
    (spared.has(turn.request.number) or (turn.design.minutes, turn.request.number) <= step)
      and every lost in designs {
        if has_lost(turn, lost, spared) { (lost.minutes, turn.request.number) >= step }
      }
  }
}
