import ../share/designs { Design, Designs }
import ./trimming { three_designs }

// This leaves the guests an hour, for designs of 10, 15 and 30 minutes.
pub const two_hours = Terms { artist_minutes: 120, bride_minutes: 60, designs: three_designs }

pub fn list_asking(sizes: [DesignSize]) -> SittingList {
  var list = SittingList(two_hours)
  for i, size in sizes { list.reserve(:account("guest {i + 1}"), size) }
  list
}

fn minutes_of(list: SittingList) -> List<Int> { list.turns.map(turn => Int(turn.design.minutes)) }

test "guests are taken until even the smallest designs would run over" {
  var list = list_asking([:large, :large, :large, :large, :large])
  expect minutes_of(list) == [15, 15, 10, 10, 10]
  list.reserve(:by_name("Lalla Zhor"), :large)
  expect minutes_of(list) == [10, 10, 10, 10, 10, 10]
  expect list.reserve(:by_name("Rim"), :small) fails e and e.message.contains("The evening is full")
  expect list.turns.size == 6 and list.terms.bride_minutes == 60
}

test "a guest has one turn, in a size that's offered" {
  var list = list_asking([:small])
  expect list.reserve(:account("guest 1"), :large) fails e
    and e.message == "You already have a turn."
  expect list.reserve(:account("guest 2"), each(:tiny, :grand)) fails _
  expect list.ask_for(1, each(:tiny, :grand)) fails _
}

test "designs grow back when someone leaves or asks for less" {
  var list = list_asking([:large, :large, :large])
  expect minutes_of(list) == [30, 15, 15]
  list.remove(1)
  expect minutes_of(list) == [30, 30]
  expect list.remove(1) fails e and e.message == "That turn is no longer on the list."
}

test "changing her mind keeps a guest's place, but leaving and coming back doesn't" {
  var list = list_asking([:small, :large, :medium])
  expect minutes_of(list) == [10, 30, 15]
  list.ask_for(1, :large)
  expect minutes_of(list) == [30, 15, 15]
  list.remove(1)
  list.reserve(:account("guest 1"), :large)
  expect minutes_of(list) == [30, 15, 15]
    and list.turns.map(turn => turn.request.number) == [2, 3, 4]
}

test "the bride's sitting can be corrected until someone reserves, and then can only grow" {
  shorter = Terms { ..two_hours, bride_minutes: 59 }
  var empty = list_asking([]), list = list_asking([:large, :large])
  empty.set_terms(shorter)
  expect list.set_terms(shorter) fails e and e.field == "bride_minutes"
  list.set_terms(Terms { ..two_hours, bride_minutes: 61 })
  expect minutes_of(list) == [30, 15]
}

test "the bride may have the whole evening, but no more" {
  expect SittingList(Terms { ..two_hours, bride_minutes: 120 }).terms.guest_minutes() == 0
  expect SittingList(Terms { ..two_hours, bride_minutes: 121 }) fails e
    and e.field == "bride_minutes"
}

test "a shorter evening trims designs, and is refused before it would drop anyone" {
  var list = list_asking([:large, :large])
  list.set_terms(Terms { ..two_hours, artist_minutes: 80 })
  expect minutes_of(list) == [10, 10]
  expect list.set_terms(Terms { ..two_hours, artist_minutes: 79 }) fails e
    and e.message.contains("would no longer fit")
}

test "dropping a size never gives anyone a larger one" {
  var list = list_asking([:medium, :small])
  list.set_terms(Terms { ..two_hours, designs: [three_designs[0], three_designs[2]] })
  expect minutes_of(list) == [10, 10]
  expect list.set_terms(Terms { ..two_hours, designs: three_designs[1..] }) fails e
    and e.message.contains("Keep a size")
}

// ## Taking back a tick

// The first guest's full hand was spared while the others were trimmed. An earlier release left it
// so when her tick was taken back.
pub fn unfair_list() -> SittingList {
  var list = list_asking([:large, :large])
  list.set_done(1, true)
  list.reserve(:account("guest 3"), :large)
  list.reserve(:account("guest 4"), :large)
  SittingList { ..list, done: Set() }
}

test "an unfair list that's already saved is mended when its sizes are next worked out" {
  var list = unfair_list()
  expect minutes_of(list) == [30, 10, 10, 10] and not list.is_fair()
  list.move(1, none)
  list.set_done(2, false)
  expect minutes_of(list) == [10, 10, 10, 30]
  list.ask_for(2, :large)
  expect minutes_of(list) == [15, 15, 15, 15] and list.is_fair()
}

test "a guest who was ticked off with a trimmed design gets the time that has since come free" {
  var list = list_asking([:large, :large, :large])
  list.set_done(3, true)
  list.remove(1)
  expect minutes_of(list) == [30, 15]
  list.set_done(3, false)
  expect minutes_of(list) == [30, 30]
}

test "ticks that are taken back don't hand out the spare minutes" {
  sizes: Designs = [three_designs[0], Design { ..three_designs[1], minutes: 25 }, three_designs[2]]
  var list = SittingList(Terms { ..two_hours, artist_minutes: 105, designs: sizes })
  for name in ["Amal", "Badia"] { list.reserve(:account(name), :large) }

  // Ten minutes are spare, and Amal's full hand would take five of them.
  for (number, is_done) in [(2, true), (1, true), (1, false), (2, false)] {
    list.set_done(number, is_done)
    expect minutes_of(list) == [25, 10]
  }
}

// ## Moving

test "of every move among four guests, just those that put one who waits past one who sat fail" {
  (ticks, number, place) = (each(0..16), each(1..=4), each(0..4))
  var list = list_asking([:small, :small, :small, :small])
  for guest in 1..=4 { list.set_done(guest, (ticks >> (guest - 1)) % 2 == 1) }
  var wanted: List<Int> = [1, 2, 3, 4].filter(other => other != number)
  wanted.insert(place, number)

  // The numbers were in order, so a lower one that's behind has been passed.
  passes_sat = any ahead in 0..4 {
    not list.done.has(wanted[ahead])
      and wanted[ahead..].any(behind => behind < wanted[ahead] and list.done.has(behind))
  }

  list.move(number, wanted.get(place + 1)) catch _ {
    expect passes_sat
    return
  }

  expect not passes_sat and list.turns.map(turn => turn.request.number) == wanted
}

test "editing a size that isn't offered doesn't work out the sizes again" {
  var list = unfair_list()
  list.set_terms(Terms {
    ..two_hours,
    not_offered: [Design { size: :tiny, name: "Dot", minutes: 2 }],
  })

  expect minutes_of(list) == [30, 10, 10, 10] and list.terms.described(:tiny).name == "Dot"
}

test "a tick from an earlier release gets no minute by being made again" {
  var list = list_asking([:large])
  list.set_done(bride_number, true)
  list.set_done(bride_number, true, minute: Moment.epoch())
  expect list.done.has(bride_number) and list.ticks.is_empty()
}

// ## Lost minutes

// Three guests ask for 55 minutes. The first has sat, and then ten minutes are lost.
pub fn list_with_lost_minutes() -> SittingList {
  var list = list_asking([:small, :medium, :large])
  for number in [bride_number, 1] { list.set_done(number, true) }
  list.catch_up(80, 120)
  list
}

test "lost minutes count as used in trimming, room for more and a change to the evening" {
  var list = list_with_lost_minutes()
  expect list.lost == Lost { minutes: 10, after: 1 } and minutes_of(list) == [10, 15, 15]
  expect list.places_left() == 1
  list.reserve(:by_name("Zhor"), :large)
  expect minutes_of(list) == [10, 15, 15, 10]
  expect list.reserve(:by_name("Rim"), :small) fails e and e.message.contains("The evening is full")
  list.set_terms(Terms { ..two_hours, artist_minutes: 115 })
  expect list.set_terms(Terms { ..two_hours, artist_minutes: 114 }) fails e
    and e.message.contains("would no longer fit")
}

test "catching up replaces the lost minutes, and is refused if anyone would be left out" {
  var list = list_with_lost_minutes()
  expect list.minutes_to_catch_up(96) == 121 and list.minutes_to_catch_up(-30) == 95
  expect list.catch_up(96, 120) fails _
  expect list == list_with_lost_minutes()
  list.catch_up(96, 121)
  expect list.lost.minutes == 26 and minutes_of(list) == [10, 15, 10]
  list.catch_up(each(-30, 69, 70), 120)
  expect list.lost.minutes == 0 and minutes_of(list) == [10, 15, 30]
}

test "catching up lists those who have sat first, and everyone keeps her order" {
  var list = list_asking([:small, :small, :small, :small, :small])
  for number in [4, 2] { list.set_done(number, true) }
  expect list.catch_up(90, 120) fails e and e.message.contains("No guest is under way")
  list.set_done(bride_number, true)
  list.catch_up(90, 120)
  expect list.turns.map(turn => turn.request.number) == [2, 4, 1, 3, 5]
  expect list.lost == Lost { minutes: 10, after: 2 }
}

// It kept only the minutes that were lost, and not the time that the host gave.
pub fn list_caught_up_by_an_earlier_release() -> SittingList {
  SittingList { ..list_with_lost_minutes(), caught_up_to: none }
}
