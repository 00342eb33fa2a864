// How a guest or the artist takes herself out of a night.
import calls
import server/backend { Tx }
import ../share/refusals
import ./access
import ./night { Night }
import ./privacy
import ./state { State }
import ./turn { Turn }
import ./turns

// What becomes of a guest's turn if she asks to leave.
pub type Fate = given_up | stays_in_order | stops_her

// Only the host can change a final list. A turn that's behind her can stay there, but one that's
// still to come would hold minutes for someone who has gone.
pub fn fate_of(turn: Turn, night: Night, now: Moment) -> Fate {
  match night.stage(now) {
    :open => :given_up
    :over => :stays_in_order
    :final | :begun => if night.list.done.has(turn.request.number) {
      :stays_in_order
    } else {
      :stops_her
    }
  }
}

// These don't ask access.stet or `fate_of`, or a mistake there would change the claims too.
spec fn may_leave(night: Night, user_id: Str, now: Moment) -> Bool {
  is_waiting = any turn in night.list.turns {
    turn.request.sitter == :account(user_id) and not night.list.done.has(turn.request.number)
  }

  night.guest_ids.has(user_id)
    and night.host_id != user_id
    and (night.artist_id == user_id or not is_waiting or night.stage(now) is :open | :over)
}

spec fn is_all_that_leaving_does(before: Night, after: Night, user_id: Str, now: Moment) -> Bool {
  is_turn_lost = turns.is_open_to(before, user_id, now) and before.list.has_turn_for(user_id)
  after.guest_ids == before.guest_ids.filter(other => other != user_id)
    and after.artist_id == (if before.artist_id == user_id { none } else { before.artist_id })
    and after.invitation_code == before.invitation_code
    and if is_turn_lost {
      after.list.standings() == before.list.standings().filter(it => it.sitter != :account(user_id))
    } else {
      identical(after.list, before.list)
    }
}

export mutation leave(edit db: State, edit tx: Tx, id: Text) {
  claim succeeds == ((old db).night(id) is some(night) and may_leave(night, tx.user_id, tx.now))
  claim if succeeds {
    (old db).night(id) is some(before)
      and db.night(id) is some(after)
      and is_all_that_leaving_does(before, after, tx.user_id, tx.now)
  }

  // She's then a stranger, from whom privacy.stet hides everything, and no other night is touched.
  claim if succeeds { privacy.is_stranger(tx.user_id, db.night(id)) }
  claim if succeeds { db.nights.differs_only_at(old db.nights, id) }

  access.change(edit db, tx, id, :leave, (edit night) => {
    if night.artist_id == tx.user_id {
      night.artist_id = none
    } else if night.list.turn_of(tx.user_id) is some(turn) {
      match fate_of(turn, night, tx.now) {
        :given_up => turns.remove_own(edit night.list, tx.user_id)
        :stays_in_order => {}
        :stops_her => fail calls.forbidden(refusals.still_to_sit)
      }
    }

    night.guest_ids.retain(other => other != tx.user_id)
  })
}
