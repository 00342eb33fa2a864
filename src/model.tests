// Compares the server with a plain model of NOTES.md, which shares none of its code. This covers
// what the proofs leave out: that each request reaches the list as it was sent, and that the sizes
// and times which people are shown are the list's.
import calls { Edit, Seen }
import server/scenarios { Reply, TestClient, wait }
import ../share/designs { DesignSize }
import ../share/warnings { Warning }
import ./catching_up
import ./cues { Cue }
import ./evening { evening_of }
import ./hosting
import ./invitations
import ./leaving
import ./main { play }
import ./nights
import ./order
import ./sample_nights { hosted_night }
import ./scenes { Hosted, artist_for, finalize, guest_id, order_of, wait_until, who_has_joined }
import ./setup { Setup }
import ./turns

with scenarios

type Guest = amal | badia | dounia

table Henna | size: DesignSize | minutes: Int {
  motif     | :small           | 10
  back      | :medium          | 15
  hand      | :large           | 30
}

type Place = Int where 0 <= it <= 3  // in the order, counted round again if there are fewer
type Room = Int where 2 <= it <= 11  // from eight until the end, in fives of minutes
type Fives = Int where 0 <= it <= 5

type Step =
  | reserve(Guest, Henna)
  | ask_for(Guest, Henna)
  | give_up(Guest)
  | leave(Guest)
  | come_back(Guest)
  | add_by_name(Henna)
  | add_joined(Guest, Henna)
  | set_size(Place, Henna, agreed: Henna?)
  | remove(Place)
  | move(Place, before: Place?)
  | move_and_resize(Place, before: Place?)
  | flip_tick(Place, is_by_artist: Bool)
  | flip_brides_tick(is_by_artist: Bool)
  | take_back_tick(Place?)
  | set_room(Room)
  | make_final
  | reopen
  | wait_until_eight
  | let_pass(Fives)
  | catch_up(from_ten_minutes_ago: Fives, longer_by: Fives)
  | set_start(past_seven: Fives)

type Steps = List<Step> where it.size <= 20

// `guest` is none for someone who was added by name.
data Row {
  number: Int,
  guest: Guest?,
  asked: Henna,
  limit: Henna = :hand,
  given: Henna = :motif,
  is_done: Bool = false,
}

data Plan {
  rows: List<Row> = [],
  gone: List<Guest> = [],
  last_number: Int = 0,
  room: Int = 60,
  is_final: Bool = false,
  is_bride_done: Bool = false,
  // All times are in minutes past eight, so `late_by` is also when the bride should end.
  now: Int = -(5 * 24 + 11) * 60,  // A scene starts at nine on the Monday morning.
  late_by: Int = 0,
  ticked_at: Map<Int, Int> = Map(),
  counted: Set<Int> = Set(),
  lost: Int = 0,
  lost_after: Int = 0,
  caught_up_to: Int? = none,
}

// ## The model

// Returns none if they don't fit. Those in `spared` keep what they have.
fn Plan.trimmed(take self, spared: [Int]) -> Plan? {
  for edit row in @rows {
    if not spared.has(row.number) { row.given = Henna.all[min(Int(row.asked), Int(row.limit))] }
  }

  for (from, to) in [(Henna.hand, Henna.back), (Henna.back, Henna.motif)] {
    for number in reverse 1..=@last_number {
      at = @rows.find_where(row => row.number == number and row.given == from) else continue
      if not spared.has(number) and @minutes() > @room { @rows[at].given = to }
    }
  }

  if @minutes() <= @room { self } else { none }
}

fn Plan.minutes(self) -> Int { @late_by + @lost + @rows.sum(row => row.given.minutes) }

fn Plan.ticks(self) -> List<Int> { @rows.filter(row => row.is_done).map(row => row.number) }

fn Plan.in_chair(self) -> List<Int> {
  next = @rows.first_where(row => not row.is_done) else return []
  if @is_bride_done { [next.number] } else { [] }
}

fn Plan.has_left(self, row: Row) -> Bool {
  not row.is_done and row.guest is some(guest) and @gone.has(guest)
}

fn Plan.place_of(self, guest: Guest) -> Size? { @rows.find_where(row => row.guest == guest) }

fn Plan.row_at(self, place: Place) -> Size? {
  if @rows.is_empty() { none } else { place % @rows.size }
}

// No turn has the number 99.
fn Plan.number_at(self, place: Place) -> Int { @row_at(place).map(at => @rows[at].number) else 99 }

// Whether it could have been trimmed to this, before some of these guests were spared.
fn Plan.is_fair(self, spared: [Int]) -> Bool {
  any subset in 0..1 << spared.size {
    @trimmed(spared.filter(number => (subset >> (spared.find(number) else 0)) % 2 == 1)) == self
  }
}

fn Plan.is_by_stranger(self, step: Step) -> Bool {
  match step {
    :reserve(guest, _) | :ask_for(guest, _) | :give_up(guest) | :leave(guest) => @gone.has(guest)
    else => false
  }
}

// Returns none if the step is refused.
fn Plan.after(take self, step: Step) -> Plan? {
  if @is_by_stranger(step) { return none }
  if @is_final and step is :reserve(_, _) | :ask_for(_, _) | :give_up(_) { return none }
  if step is :add_joined(guest, _) and (not @is_final or @gone.has(guest)) { return none }
  var in_chair = @in_chair()
  match step {
    :reserve(guest, asked) | :add_joined(guest, asked) => {
      if @place_of(guest) is not none { return none }
      @last_number += 1
      @rows.push(Row { number: @last_number, guest, asked })
    }
    :add_by_name(asked) => {
      @last_number += 1
      @rows.push(Row { number: @last_number, guest: none, asked })
    }
    :ask_for(guest, asked) => @rows[try @place_of(guest)].asked = asked
    :give_up(guest) => @rows.remove(try @place_of(guest))
    :leave(guest) => {
      @gone.push(guest)
      at = @place_of(guest) else return self
      if @is_final {
        return if @rows[at].is_done or @is_past() { self } else { none }
      }

      @rows.remove(at)
    }
    :come_back(guest) => return Plan { ..self, gone: @gone.filter(other => other != guest) }
    :set_size(place, henna, agreed) => return @resized(try @row_at(place), henna, agreed)
    :remove(place) => {
      if @rows.remove(try @row_at(place)).is_done { return none }
      if @lost_after > @rows.size { @lost_after -= 1 }
    }
    :set_room(fives) => {
      if @room == 5 * fives { return self }
      @room = 5 * fives
      if @room <= @now { return none }
    }
    :set_start(fives) => {
      if @late_by == 5 * fives { return self }
      (@late_by, @lost, @caught_up_to) = (5 * fives, 0, none)
      if @room <= @now { return none }
    }
    :wait_until_eight => return Plan { ..self, now: 0, is_final: true }
    :let_pass(fives) => return Plan { ..self, now: @now + 5 * fives }
    :catch_up(fives, longer_by) => {
      if @now < 0 or in_chair.is_empty() { return none }
      @room += 5 * longer_by
      if longer_by > 0 and @room <= @now { return none }
      sat = @rows.filter(row => row.is_done)
      @rows = sat + @rows.filter(row => not row.is_done)
      @lost = max(@now - 10 + 5 * fives - @late_by - sat.sum(row => row.given.minutes), 0)
      (@lost_after, @counted, @caught_up_to) = (sat.size, Set(), @now - 10 + 5 * fives)
    }
    :move(place, before) | :move_and_resize(place, before) => {
      self = try @moved(place, before)
      if @in_chair() == in_chair or @is_fair(@ticks()) { return self }
      if step is :move(_, _) { return none }
      in_chair = []
    }
    :flip_brides_tick(_) => return @with_tick_flipped(none)
    :flip_tick(place, _) => return @with_tick_flipped(place)
    :take_back_tick(place) => {
      if place is some(hers) {
        @rows[try @row_at(hers)].is_done = false
      } else {
        @is_bride_done = false
      }

      @note_tick(place, false)
      in_chair = @in_chair()
      if @is_fair(@ticks() + in_chair) { return self }
    }
    :make_final => return Plan { ..self, is_final: true }
    :reopen => {
      if @now >= 0 or not @ticks().is_empty() or @is_bride_done { return none }
      @is_final = false
      staying = @rows.filter(row => not @has_left(row))
      if staying == @rows { return self }
      @rows = staying
    }
  }

  @trimmed(@ticks() + in_chair)
}

fn Plan.resized(take self, at: Size, henna: Henna, agreed: Henna?) -> Plan? {
  was = copy @rows[at]
  if was.is_done or (was.guest is not none and Int(henna) > Int(was.asked)) { return none }
  if Int(henna) == min(Int(was.asked), Int(was.limit)) { return self }
  if was.guest is none {
    @rows[at].asked = henna
  } else {
    @rows[at].limit = if henna == was.asked { :hand } else { henna }
  }

  if not @in_chair().has(was.number) { return @trimmed(@ticks() + @in_chair()) }
  afresh = try @trimmed(@ticks())
  gets = afresh.rows[at].given
  if Int(gets) >= min(Int(was.given), Int(henna)) or gets == agreed { afresh } else { none }
}

fn Plan.moved(take self, place: Place, before: Place?) -> Plan? {
  next = before.map(it => @number_at(it))
  if next == @number_at(place) { return self }
  earlier = @out_of_turn()
  row = @rows.remove(try @row_at(place))
  @rows.insert(@rows.find_where(it => it.number == next) else @rows.size, row)
  if @out_of_turn().all(pair => earlier.has(pair)) { self } else { none }
}

// Each waiting guest, with each who is behind her and has sat.
fn Plan.out_of_turn(self) -> List<(Int, Int)> {
  var pairs = List<(Int, Int)>()
  for at, row in @rows {
    for later in @rows[at..] {
      if not row.is_done and later.is_done { pairs.push((row.number, later.number)) }
    }
  }

  pairs
}

// With no place, it's the bride's.
fn Plan.with_tick_flipped(take self, place: Place?) -> Plan? {
  if not @is_final { return none }
  if place is some(hers) {
    at = try @row_at(hers)
    @rows[at].is_done = not @rows[at].is_done
    @note_tick(place, @rows[at].is_done)
  } else {
    @is_bride_done = not @is_bride_done
    @note_tick(place, @is_bride_done)
  }

  if @is_fair(@ticks() + @in_chair()) { self } else { none }
}

fn Plan.note_tick(edit self, place: Place?, is_done: Bool) {
  number = place.map(it => @number_at(it)) else 0
  _ = (@ticked_at.swap_remove(number), @counted.swap_remove(number))
  if is_done {
    @ticked_at[number] = @now
    @counted.add(number)
  }
}

// The bride sits for an hour, from seven unless the start is moved.
fn Plan.listed_at(self, at: Size) -> Int {
  @late_by + @rows[..at].sum(row => row.given.minutes) + if at >= @lost_after { @lost } else { 0 }
}

fn Plan.start_of(self, at: Size) -> Text { clock(@listed_at(at)) }

fn Plan.expected_at(self, at: Size) -> Int {
  latest_tick = @ticked_at.filter((number, _) => @counted.has(number)).values().max() else -60
  free = match @rows[..at].find_last_where(row => not row.is_done) {
    some(before) => @expected_at(before) + @rows[before].given.minutes
    none => if @is_bride_done { latest_tick } else { max(latest_tick, @late_by - 60) + 60 }
  }

  max(free, @listed_at(at))
}

// A night is past at its end, unless some sittings are ticked off and some aren't.
fn Plan.is_past(self) -> Bool {
  @now >= @room + if 0 < @ticked_at.size <= @rows.size { 6 * 60 } else { 0 }
}

fn Plan.later_time(self, at: Size) -> Text? {
  if @is_past() or @rows[at].is_done or @expected_at(at) == @listed_at(at) { return none }
  clock(@expected_at(at))
}

fn Plan.starts_later(self, at: Size) -> Bool {
  @lost > 0
    and at == @lost_after
    and @now < @listed_at(at)
    and (@caught_up_to is not some(end) or end <= @listed_at(at))
}

// What the guest at this place is told on the night.
fn Plan.cue(self, at: Size) -> Cue {
  ahead = @rows[..at].count(row => not row.is_done) + if @is_bride_done { 0 } else { 1 }
  if @rows[at].is_done { return :done }
  if @starts_later(at) and @later_time(at) is none {
    return :starts_at(evening.clock(@start_of(at)))
  }

  if ahead > 0 { :behind(ahead) } else { @cue_with_nobody_ahead() }
}

fn Plan.cue_with_nobody_ahead(self) -> Cue {
  if @break_until() is none { :called } else { :after_break }
}

// The artist is shown the first sitting that's waiting, which may be the bride's.
fn Plan.artists_cue(self) -> Cue? {
  if not @is_bride_done { return @cue_with_nobody_ahead() }
  at = try @rows.find_where(row => not row.is_done)
  if @starts_later(at) {
    :starts_at(evening.clock(@start_of(at)))
  } else {
    @cue_with_nobody_ahead()
  }
}

fn Plan.break_until(self) -> Text? {
  if @caught_up_to is some(end) and @now < end { clock(end) } else { none }
}

fn clock(minutes_past_eight: Int) -> Text {
  minutes = (20 * 60 + minutes_past_eight).floor_mod(24 * 60)
  "{(minutes / 60).zero_pad(2)}:{(minutes % 60).zero_pad(2)}:00"
}

// ## The server

data Cast { night: Hosted, artist: TestClient, guests: List<TestClient>, guest_ids: List<Text> }

// Returns the reply's status.
fn Cast.take_step(self, step: Step, plan: Plan) -> Int {
  Hosted { host, id } = @night
  reply = match step {
    :reserve(guest, henna) => @guests[Int(guest)].post_call(Server.turns.reserve(id, henna.size))
    :ask_for(guest, henna) => @guests[Int(guest)].post_call(Server.turns.ask_for(id, henna.size))
    :give_up(guest) => @guests[Int(guest)].post_call(Server.turns.give_up(id))
    :leave(guest) => @guests[Int(guest)].post_call(Server.leaving.leave(id))
    :come_back(guest) => @guests[Int(guest)].post_call(Server.invitations.accept(id, @night.code()))
    :add_by_name(henna) => host.post_call(Server.hosting.add_by_name(id, "aunt", henna.size))
    :add_joined(guest, henna) =>
      host.post_call(Server.hosting.add_joined(id, @guest_ids[Int(guest)], henna.size))
    :set_size(place, henna, agreed) => host.post_call(
      Server.hosting.set_size(
        id,
        plan.number_at(place),
        henna.size,
        agreed: agreed.map(it => Warning.shrinks_to(it.size)),
      )
    )
    :remove(place) => host.post_call(Server.hosting.remove_turn(id, plan.number_at(place)))
    :move(place, before) => host.post_call(
      Server.hosting.move_turn(id, plan.number_at(place), before.map(it => plan.number_at(it)))
    )
    :move_and_resize(place, before) => host.post_call(
      Server.hosting.move_turn(
        id,
        plan.number_at(place),
        before.map(it => plan.number_at(it)),
        agreed: :resizes,
      )
    )
    :flip_tick(place, is_by_artist) => {
      (person, number) = (if is_by_artist { @artist } else { host }, plan.number_at(place))
      person.post_call(Server.order.set_done(id, number, not plan.ticks().has(number)))
    }
    :flip_brides_tick(is_by_artist) => {
      person = if is_by_artist { @artist } else { host }
      person.post_call(Server.order.set_done(id, 0, not plan.is_bride_done))
    }
    :take_back_tick(place) => {
      number = place.map(it => plan.number_at(it)) else 0
      host.post_call(Server.order.set_done(id, number, false, agreed: :resizes))
    }
    :set_room(fives) => @set_hours(plan.late_by - 60, 5 * fives)
    :set_start(fives) => @set_hours(5 * fives - 60, plan.room)
    :wait_until_eight => {
      wait_until("20:00")
      return 200
    }
    :let_pass(fives) => {
      wait(5m * fives)
      return 200
    }
    :catch_up(fives, longer_by) => {
      hours =
        evening_of("2027-03-06", clock(plan.now - 10 + 5 * fives), clock(plan.room + 5 * longer_by))
      asked = catching_up.Plan { begins: hours.starts, ends: hours.ends }
      outlook = host.send(Server.catching_up.preview(id, asked)) catch _ { return 400 }
      :fits(shown) = outlook else return 400
      expect_preview_to_be_true(shown, plan, plan.after(step) else return 200)
      host.post_call(Server.catching_up.confirm(id, asked, Seen.of(shown.basis)))
    }
    :make_final => {
      finalize(@night)
      return 200
    }
    :reopen => host.post_call(Server.hosting.reopen(id))
  }

  reply.status()
}

fn Cast.set_hours(self, starts: Int, ends: Int) -> Reply {
  saved = @night.host.send(Server.nights.setup_of(@night.id))
  evening = evening_of("2027-03-06", clock(starts), clock(ends))
  @night.host.post_call(Server.nights.update(@night.id, Edit.of(saved, Setup { ..saved, evening })))
}

fn expect_preview_to_be_true(shown: catching_up.Preview, before: Plan, after: Plan) {
  resized = after.rows.filter(row => not before.rows.has(row))
  expect shown.resized.map(it => (it.number, it.to.size))
    == resized.map(row => (row.number, row.given.size))
  expect (shown.lost_minutes, "{shown.finish}") == (after.lost, clock(after.minutes()))
}

fn Cast.expect_to_see(self, plan: Plan) {
  order = order_of(@night)
  expect order.sittings.size == plan.rows.size + 1 and order.sittings[0].minutes == 60
  expect order.spare_minutes == plan.room - plan.minutes()
  expect (order.places_left > 0) == (plan.after(:add_by_name(:motif)) is not none)
  for at, row in plan.rows {
    shown = order.sittings[at + 1]
    expect (shown.name, "{shown.span.starts}", shown.minutes, shown.is_done)
      == (row.guest?.name else "aunt", plan.start_of(at), row.given.minutes, row.is_done)
    expect shown.has_left == plan.has_left(row)
    expect shown.expected.map(it => "{it}") == plan.later_time(at)
    expect shown.ticked_at.map(it => "{it}") == plan.ticked_at.get(row.number).map(clock)
  }

  expect order.cue == plan.artists_cue()
  expect order.break_until.map(it => "{it}") == plan.break_until()
  expect order.lost.map(lost => (lost.after, lost.minutes))
    == if plan.lost > 0 { some((plan.lost_after, plan.lost)) } else { none }
  if plan.now >= 0
      and not plan.is_past()
      and plan.rows.find_last_where(row => not row.is_done) is some(last) {
    end = plan.expected_at(last) + plan.rows[last].given.minutes
    expect order.finish.map(it => ("{it.at}", it.minutes_over))
      == (clock(end), max(end - plan.room, 0))
  }

  here = Guest.all.filter(guest => not plan.gone.has(guest))
  expect who_has_joined(@night)[1..].sorted() == here.map(guest => Text(guest.name))
  for guest in here { @expect_guest_to_see(guest, plan) }
  for guest in plan.gone {
    expect @guests[Int(guest)].post_call(Server.nights.page(@night.id)).status() == 404
  }
}

fn Cast.expect_guest_to_see(self, guest: Guest, plan: Plan) {
  :own(page) = @guests[Int(guest)].send(Server.nights.page(@night.id)) else panic("she's a guest")
  place = plan.place_of(guest)
  expect page.turn.map(
    turn => (turn.henna.asked.size, turn.henna.design.size, "{turn.span.starts}")
  ) == place.map(at => (plan.rows[at].asked.size, plan.rows[at].given.size, plan.start_of(at)))

  expect page.turn.map(turn => turn.expected.map(it => "{it}"))
    == place.map(at => plan.later_time(at))
  expect page.turn?.cue
    == if plan.ticked_at.is_empty() { none } else { place.map(at => plan.cue(at)) }

  is_in_chair = place is some(at) and plan.in_chair().has(plan.rows[at].number)
  expect page.turn?.break_until.map(it => "{it}")
    == if is_in_chair { plan.break_until() } else { none }
  if plan.is_final { return }
  for i, henna in Henna.all {
    chosen = plan.after(if place is none { :reserve(guest, henna) } else { :ask_for(guest, henna) })
    expect page.offers[i].would_get?.size
      == chosen?.rows.first_where(row => row.guest == guest)?.given.size
  }
}

fn expect_server_to_follow(steps: [Step]) {
  play(() => {
    night = hosted_night()
    cast = Cast {
      night,
      artist: artist_for(night),
      guests: Guest.all.map(guest => night.guest(guest.name)),
      guest_ids: Guest.all.map(guest => guest_id(night, guest.name)),
    }

    var plan = Plan {}
    for step in steps {
      if step is :wait_until_eight and plan.now >= 0 { continue }
      (status, next) = (cast.take_step(step, plan), plan.after(step))
      if plan.is_by_stranger(step) {
        expect status == 404
      } else {
        expect if next is none { status is 400 | 403 } else { status == 200 }
      }

      if next is some(changed) { plan = changed }
      cast.expect_to_see(plan)
    }
  })
}

test "an open list agrees with a plain model" (steps: Steps) {
  set_time_limit(2m)
  expect_server_to_follow([Step.reserve(:amal, :hand), :add_by_name(:hand)] + steps)
}

// Few generated steps would get this far by themselves.
test "a final list with ticks agrees with a plain model" (steps: Steps) {
  set_time_limit(2m)
  opening: List<Step> = [
    :reserve(:amal, :hand), :reserve(:badia, :hand), :make_final, :flip_tick(0, true),
    :add_by_name(:hand), :flip_tick(1, true),
  ]
  expect_server_to_follow(opening + steps)
}

test "a list with a sitting under way agrees with a plain model" (steps: Steps) {
  set_time_limit(2m)
  opening: List<Step> = [
    :reserve(:amal, :hand), :reserve(:badia, :hand), :make_final, :flip_brides_tick(true),
    :add_by_name(:hand), :add_by_name(:back),
  ]
  expect_server_to_follow(opening + steps)
}

test "an evening that runs late agrees with a plain model" (steps: Steps) {
  set_time_limit(2m)
  opening: List<Step> = [
    :reserve(:amal, :back), :reserve(:badia, :hand), :reserve(:dounia, :back), :wait_until_eight,
    :let_pass(1), :flip_brides_tick(true), :catch_up(2, 0), :let_pass(4), :flip_tick(0, true),
  ]
  expect_server_to_follow(opening + steps)
}

test "an evening with a break agrees with a plain model" (steps: Steps) {
  set_time_limit(2m)
  opening: List<Step> = [
    :reserve(:amal, :back), :reserve(:badia, :back), :reserve(:dounia, :back), :wait_until_eight,
    :flip_brides_tick(true), :flip_tick(0, true), :catch_up(5, 0),
  ]
  expect_server_to_follow(opening + steps)
}

test "an evening that guests leave agrees with a plain model" (steps: Steps) {
  set_time_limit(2m)
  opening: List<Step> = [
    :reserve(:amal, :hand), :reserve(:badia, :hand), :reserve(:dounia, :hand), :leave(:amal),
    :wait_until_eight, :flip_brides_tick(true), :leave(:badia), :flip_tick(0, true), :leave(:badia),
  ]
  expect_server_to_follow(opening + steps)
}

test "a list that's reopened after a guest has left agrees with a plain model" (steps: Steps) {
  set_time_limit(2m)
  opening: List<Step> = [
    :reserve(:amal, :hand), :reserve(:badia, :hand), :reserve(:dounia, :hand), :make_final,
    :flip_tick(0, true), :leave(:amal), :take_back_tick(0),
  ]
  expect_server_to_follow(opening + steps + [Step.reopen])
}
