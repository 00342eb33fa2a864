import ../share/designs { DesignSize }
import ./turn { Request }

pub const three_designs: Designs = [
  Design { size: :small, name: "Small motif", minutes: 10 },
  Design { size: :medium, name: "Back of the hand", minutes: 15 },
  Design { size: :large, name: "Full hand", minutes: 30 },
]

// The turns are numbered from 1, in the order that they're given.
fn turns_asking(sizes: [DesignSize], designs: Designs = three_designs) -> List<Turn> {
  List.filled_by(sizes.size, i => Turn {
    request: Request { number: i + 1, sitter: :account("{i}"), asked: sizes[i] },
    design: designs[0],
  })
}

fn minutes_given(turns: [Turn], room: Int, spared: [Int] = []) -> List<Int>? {
  fit(turns, three_designs, Spared { done: Set.of(spared) }, room)
    .map(fitted => fitted.map(turn => Int(turn.design.minutes)))
}

test "the longest designs step down first, and the latest of them first" {
  turns = turns_asking([:large, :medium, :large, :small])
  expect minutes_given(turns, 85) == [30, 15, 30, 10]
  expect minutes_given(turns, each(84, 70)) == [30, 15, 15, 10]
  expect minutes_given(turns, each(69, 55)) == [15, 15, 15, 10]
  expect minutes_given(turns, 54) == [15, 15, 10, 10]
  expect minutes_given(turns, 49) == [15, 10, 10, 10]
  expect minutes_given(turns, 40) == [10, 10, 10, 10]
  expect minutes_given(turns, 39) is none
}

test "an empty list fits in no time at all" {
  expect minutes_given([], 0) == [] and minutes_given([], -1) is none
}

test "who is trimmed goes by when she reserved, and not by when she sits" {
  expect minutes_given(turns_asking([:large, :large]).reversed(), 45) == [15, 30]
}

test "a size that isn't offered gives the next smaller one" {
  expect minutes_given(turns_asking([:grand]), 100) == [30]
}

test "a turn that has been sat keeps its design, and the others share what's left" {
  var turns = turns_asking([:large, :large])
  turns[1].design = three_designs[2]
  expect minutes_given(turns, 45, spared: [2]) == [15, 30]
  expect minutes_given(turns, 39, spared: [2]) is none
}

// ## On generated evenings

type Gap = Int where 1 <= it <= 20
type Room = Int where 0 <= it <= 400

fn ladder(gaps: [Gap; 5]) -> Designs {
  List.filled_by(5, i => Design {
    size: DesignSize.all[i],
    name: "Design",
    minutes: gaps[..i + 1].sum(gap => Int(gap)),
  })
}

fn ranks_given(asked: [DesignSize], designs: Designs, room: Int) -> List<Int>? {
  fitted = try fit(turns_asking(asked, designs), designs, Spared { done: Set() }, room)
  fitted.map(turn => turn.design.size.rank())
}

// This sweeps each size in turn, from the end of the list, where `fit` searches at every step.
fn ranks_by_sweeping(asked: [DesignSize], designs: Designs, room: Int) -> List<Int>? {
  var ranks = asked.map(size => Int(size))
  for rank in reverse 1..5 {
    for i in reverse 0..ranks.size {
      if ranks[i] == rank and ranks.sum(it => Int(designs[it].minutes)) > room { ranks[i] -= 1 }
    }
  }

  if ranks.sum(it => Int(designs[it].minutes)) <= room { ranks } else { none }
}

test "it agrees with a plain model" (asked: List<DesignSize>, gaps: [Gap; 5], room: Room) {
  expect ranks_given(asked, ladder(gaps), room) == ranks_by_sweeping(asked, ladder(gaps), room)
}

test "nobody's design shrinks because another guest gave up her turn" (
  asked: List<DesignSize>,
  leaver: u8,
  gaps: [Gap; 5],
  room: Room,
) {
  if asked.is_empty() { return }
  var before = ranks_given(asked, ladder(gaps), room) else return
  var staying = copy asked
  at = Int(leaver) % asked.size
  _ = (staying.remove(at), before.remove(at))
  after = ranks_given(staying, ladder(gaps), room) else panic("fewer guests still fit")
  expect every i in 0..after.size { after[i] >= before[i] }
}

// ## Whether a list needs trimming again

test "a sitting that was ticked off long ago is no excuse for leaving a design trimmed" {
  sizes: Designs = [three_designs[0], Design { ..three_designs[1], minutes: 25 }, three_designs[2]]
  var turns = turns_asking([:large, :large], sizes)
  turns[1].design = sizes[1]

  // The first has sat with 10 minutes, so the second's 25 can't date from the same trimming.
  expect not is_fair(turns, sizes, Spared { done: Set.of([1]) }, 45)
  expect is_fair(turns, sizes, Spared { done: Set.of([1]) }, 39)
}

data Guest { asked: DesignSize, given: DesignSize, is_done: Bool }
type Guests = List<Guest> where it.size <= 5
type Spare = Int where 0 <= it <= 20

test "a list is fair just if `fit` would have left it so, before some of its ticks" (
  guests: Guests,
  gaps: [Gap; 5],
  spare: Spare,
) {
  designs = ladder(gaps)
  var turns = turns_asking(guests.map(guest => guest.asked), designs), ticks = List<Int>()
  for i, guest in guests {
    turns[i].design = designs[min(guest.asked.rank(), guest.given.rank())]
    if guest.is_done { ticks.push(i + 1) }
  }

  room = total_minutes(turns) + spare
  could_be_left_so = any subset in 0..1 << ticks.size {
    earlier = Set.of(ticks.filter(number => (subset >> (ticks.find(number) else 0)) % 2 == 1))
    fit(turns, designs, Spared { done: earlier }, room) == turns
  }

  expect is_fair(turns, designs, Spared { done: Set.of(ticks) }, room) == could_be_left_so
}
