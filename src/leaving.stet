// How a guest or the artist takes herself out of a night.
import calls
import server/backend { Tx }
import ../share/refusals
import ./access
import ./night { Night }
import ./state { State }
import ./turn { Turn }
import ./turns

// What becomes of a guest's turn if she asks to leave.
pub type Fate = given_up | stays_in_order | stops_her

// Only the host can change a final list. A turn that's behind her can stay there, but one that's
// still to come would hold minutes for someone who has gone, and nobody would know.
pub fn fate_of(turn: Turn, night: Night, now: Moment) -> Fate {
  match night.stage(now) {
    :open => :given_up
    :over => :stays_in_order
    :final | :begun => if night.list.done.has(turn.request.number) {
      :stays_in_order
    } else {
      :stops_her
    }
  }
}

export mutation leave(edit db: State, edit tx: Tx, id: Text) {
  access.change(edit db, tx, id, :leave, (edit night) => {
    if night.artist_id == tx.user_id {
      night.artist_id = none
    } else if night.list.turn_of(tx.user_id) is some(turn) {
      match fate_of(turn, night, tx.now) {
        :given_up => turns.remove_own(edit night.list, tx.user_id)
        :stays_in_order => {}
        :stops_her => fail calls.forbidden(refusals.still_to_sit)
      }
    }

    night.guest_ids.retain(other => other != tx.user_id)
  })
}
