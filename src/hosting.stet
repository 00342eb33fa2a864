// What only the host can do to the list. None of it is stopped by the list being final.
import calls { Seen }
import server/backend { Tx }
import ./access
import ./order { Sitting }
import ./state { State }

// She passes the order that she was looking at, so that it's the one that becomes final.
export mutation make_final(edit db: State, edit tx: Tx, id: Text, seen: Seen<List<Sitting>>) {
  night = access.change(edit db, tx, id, :manage, (edit night) => { night.is_final = true })
  seen.check_unchanged(
    order.of(db, night, tx.now).sittings,
    "The list has just changed. Look it over, and try again.",
  )
}

export mutation reopen(edit db: State, edit tx: Tx, id: Text) {
  access.change(edit db, tx, id, :manage, (edit night) => {
    if night.stage(tx.now) is :begun | :over {
      fail calls.invalid("The evening has begun, so the list stays final.")
    }

    night.is_final = false
  })
}
