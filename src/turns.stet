// A guest's own turn: what she sees of the list, and how she reserves.
import calls
import time
import server/backend { Tx }
import ../share/designs { Design, DesignSize }
import ./access
import ./cues { Cue }
import ./leaving { Fate }
import ./night { Night, Stage }
import ./rules
import ./sitting_list { SittingList }
import ./state { State }
import ./terms { Allotment }
import ./timetable { Span }

// `place` counts the guests from 1. `expected` is none unless it's later than `span`. `cue` is none
// until a sitting has been ticked off, since an artist may be working from paper.
pub data OwnTurn {
  henna: Allotment,
  span: Span,
  expected: time.TimeOfDay?,
  place: Int,
  cue: Cue?,
  break_until: time.TimeOfDay?,
  if_she_leaves: Fate,
}

// `would_get` is what she'd have if she chose this design now, or none if she'd be refused.
pub data Offer { design: Design, would_get: Design? }

pub data GuestPage { stage: Stage, turn: OwnTurn?, offers: List<Offer>, turn_count: Int }

pub fn page_for(night: Night, user_id: Str, now: Moment) -> GuestPage {
  offers = night.list.terms.designs.map(design => Offer {
    design,
    would_get: outcome_of_choosing(night.list, user_id, design.size),
  })

  GuestPage {
    stage: night.stage(now),
    turn: own_turn(night, user_id, now),
    offers,
    turn_count: night.list.turns.size,
  }
}

pub fn own_turn(night: Night, user_id: Str, now: Moment) -> OwnTurn? {
  // The guest under way is told of any break, and no guest is called but her, outside of one.
  spec is_under_way = night.list.under_way()?.request.sitter == :account(user_id)
  spec break_until = cues.break_until(night.list, night.evening, now)
  claim if result is some(own) and is_under_way { own.break_until == break_until }
  claim if result is some(own) and own.cue is some(:called) { is_under_way and break_until is none }

  Night { list, evening, .. } = night
  at = try list.turns.find_where(turn => turn.request.sitter == :account(user_id))
  turn = list.turns[at]
  expected = timetable.forecast(list, evening, night.stage(now)).later[at + 1]
  OwnTurn {
    henna: list.terms.allotment(turn),
    span: timetable.spans(list, evening)[at + 1],
    expected,
    place: at + 1,
    cue: if list.done.is_empty() {
      none
    } else {
      cues.cue_for(list, evening, now, at + 1, expected)
    },
    break_until: cues.break_told_to(turn.request.number, list, evening, now),
    if_she_leaves: leaving.fate_of(turn, night, now),
  }
}

// Tries the choice on a copy of the list, so that the answer can't differ from the real one.
fn outcome_of_choosing(list: SittingList, user_id: Str, size: DesignSize) -> Design? {
  var trial = copy list
  match list.turn_of(user_id) {
    some(turn) => trial.ask_for(turn.request.number, size) catch _ { return none }
    none => trial.reserve(:account(user_id), size) catch _ { return none }
  }

  trial.turn_of(user_id)?.design
}

// This doesn't ask access.stet or `stage`, or a mistake there would change the claims too.
pub spec fn is_open_to(night: Night, user_id: Str, now: Moment) -> Bool {
  is_guest =
    night.guest_ids.has(user_id) and night.host_id != user_id and night.artist_id != user_id
  is_guest and not night.is_final and now < night.evening.start() and night.list.done.is_empty()
}

spec fn may_change_her_turn(night: Night, user_id: Str, now: Moment) -> Bool {
  is_open_to(night, user_id, now) and night.list.has_turn_for(user_id)
}

export mutation reserve(edit db: State, edit tx: Tx, id: Text, size: DesignSize) {
  claim succeeds
    == ((old db).night(id) is some(night)
      and is_open_to(night, tx.user_id, tx.now)
      and night.list.has_place_for(:account(tx.user_id), size))
  claim if succeeds {
    (old db).night(id) is some(before)
      and db.night(id) is some(after)
      and after.list.adds_to(before.list, :account(tx.user_id), size)
  }

  access.change(
    edit db,
    tx,
    id,
    :reserve,
    (edit night) => night.list.reserve(:account(tx.user_id), size),
  )
}

export mutation ask_for(edit db: State, edit tx: Tx, id: Text, size: DesignSize) {
  claim succeeds
    == ((old db).night(id) is some(night)
      and may_change_her_turn(night, tx.user_id, tx.now)
      and night.list.terms.offers(size))
  claim if succeeds {
    db.night(id) is some(night)
      and night.list.requests().all(it => it.sitter != :account(tx.user_id) or it.asked == size)
  }

  access.change(edit db, tx, id, :reserve, (edit night) => {
    change_own_size(edit night.list, tx.user_id, size)
  })
}

fn change_own_size(edit list: SittingList, user_id: Str, size: DesignSize) {
  claim if (old list).done.is_empty() {
    succeeds == ((old list).has_turn_for(user_id) and list.terms.offers(size))
  }

  spec earlier = (old list).requests()
  claim list.requests().all(it => it.sitter == :account(user_id) or earlier.has(it))
  claim earlier.all(it => it.sitter == :account(user_id) or list.requests().has(it))
  claim list.standings() == (old list).standings()
  claim rules.keeps_sat_turns(old list, list)
  claim if (old list).is_fair() { list.is_fair() }

  list.ask_for(own_number(list, user_id), size)
}

export mutation give_up(edit db: State, edit tx: Tx, id: Text) {
  claim succeeds
    == ((old db).night(id) is some(night) and may_change_her_turn(night, tx.user_id, tx.now))
  claim if succeeds {
    db.night(id) is some(night)
      and night.list.standings().all(it => it.sitter != :account(tx.user_id))
  }

  access.change(edit db, tx, id, :reserve, (edit night) => remove_own(edit night.list, tx.user_id))
}

pub fn remove_own(edit list: SittingList, user_id: Str) {
  claim if (old list).done.is_empty() { succeeds == (old list).has_turn_for(user_id) }
  claim if (old list).is_fair() { list.is_fair() }
  claim if succeeds {
    list.standings() == (old list).standings().filter(it => it.sitter != :account(user_id))
  }

  number = own_number(list, user_id)
  proof filter_same(
    list.standings(),
    it => it.number != number,
    it => it.sitter != :account(user_id),
  )
  list.remove(number)
}

fn own_number(list: SittingList, user_id: Str) -> Int {
  claim if succeeds {
    every request in list.requests() {
      request.number != result or request.sitter == :account(user_id)
    }
  }

  list.turn_of(user_id)?.request.number else fail calls.invalid("You no longer have a turn.")
}
