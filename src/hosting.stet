// What only the host can do to the list. None of it is stopped by the list being final.
import calls { Seen }
import server/backend { Tx }
import ../share/designs { DesignSize }
import ../share/names { isolated }
import ../share/warnings { Warning }
import ./access
import ./night { PersonName }
import ./order { Sitting }
import ./rules
import ./sitting_list { SittingList }
import ./state { State }

// She passes the order that she was looking at, so that it's the one that becomes final.
export mutation make_final(edit db: State, edit tx: Tx, id: Text, seen: Seen<List<Sitting>>) {
  night = access.change(edit db, tx, id, :manage, (edit night) => { night.is_final = true })
  seen.check_unchanged(
    order.of(db, night, night.left_turns(), tx.now).sittings,
    "The list has just changed. Look it over, and try again.",
  )
}

export mutation reopen(edit db: State, edit tx: Tx, id: Text) {
  claim succeeds
    == ((old db).night(id) is some(night)
      and night.host_id == tx.user_id
      and tx.now < night.evening.start()
      and night.list.done.is_empty())
  claim if succeeds { db.night(id) is some(night) and night.stage(tx.now) is :open }

  access.change(edit db, tx, id, :manage, (edit night) => {
    if night.stage(tx.now) is :begun | :over {
      fail calls.invalid("The evening has begun, so the list stays final.")
    }

    night.list.remove_gone(night.guest_ids)
    night.is_final = false
  })
}

// The turn is tied to nobody, even if someone who has joined has that name.
export mutation add_by_name(
  edit db: State,
  edit tx: Tx,
  id: Text,
  name: PersonName,
  size: DesignSize,
) {
  claim succeeds
    == ((old db).night(id) is some(night)
      and night.host_id == tx.user_id
      and night.list.has_place_for(:by_name(name), size))
  claim if succeeds {
    (old db).night(id) is some(before)
      and db.night(id) is some(after)
      and after.list.adds_to(before.list, :by_name(name), size)
  }

  access.change(edit db, tx, id, :manage, (edit night) => night.list.reserve(:by_name(name), size))
}

// For someone who has joined, and asks once the list is final. The turn is then her own.
export mutation add_joined(
  edit db: State,
  edit tx: Tx,
  id: Text,
  guest_id: Text,
  size: DesignSize,
) {
  claim succeeds
    == ((old db).night(id) is some(night)
      and night.host_id == tx.user_id
      and (night.is_final or tx.now >= night.evening.start() or not night.list.done.is_empty())
      and night.guest_ids.has(guest_id)
      and night.artist_id != guest_id
      and night.list.has_place_for(:account(guest_id), size))
  claim if succeeds {
    (old db).night(id) is some(before)
      and db.night(id) is some(after)
      and after.list.adds_to(before.list, :account(guest_id), size)
  }

  access.change(edit db, tx, id, :manage, (edit night) => {
    if night.stage(tx.now) is :open {
      fail calls.invalid("The list is open, so she can reserve a turn herself.")
    }

    if not night.guest_ids.has(guest_id) {
      fail calls.invalid("She's no longer on the guest list.")
    }

    if night.artist_id == guest_id { fail calls.invalid("The artist can't have a turn.") }
    if night.list.turn_of(guest_id) is not none { fail calls.invalid("She already has a turn.") }
    night.list.reserve(:account(guest_id), size)
  })
}

// The host is asked first if the guest in the chair would be left with less than both her design
// and this size.
export mutation set_size(
  edit db: State,
  edit tx: Tx,
  id: Text,
  number: Int,
  size: DesignSize,
  agreed: Warning? = none,
) {
  claim if succeeds {
    (old db).night(id) is some(before)
      and db.night(id) is some(after)
      and (not is_marked(before.list, number, size) or identical(after.list, before.list))
      and (not shortchanges_chair(before.list, after.list, size)
        or (agreed is some(:shrinks_to(gets)) and after.list.under_way()?.design.size == gets))
  }

  access.change(edit db, tx, id, :manage, (edit night) => {
    had = night.list.under_way()?.design
    resize(edit night.list, number, size)
    (some(was), some(gets)) = (had, night.list.under_way()?.design) else return
    if gets.minutes < was.minutes and gets.size.rank() < size.rank() {
      reason = "She would get only “{isolated(gets.name)}”."
      warnings.check_agreed(:shrinks_to(gets.size), agreed, reason)
    }
  })
}

// Whether it's the size that's marked in her menu.
spec fn is_marked(list: SittingList, number: Int, size: DesignSize) -> Bool {
  any turn in list.turns {
    turn.request.number == number and list.terms.allotment(turn).allowed.size == size
  }
}

// Whether the guest in the chair is left with less than both her design and the size chosen.
spec fn shortchanges_chair(before: SittingList, after: SittingList, chosen: DesignSize) -> Bool {
  (some(was), some(now)) = (before.under_way(), after.under_way()) else return false
  now.design.minutes < was.design.minutes and now.design.size.rank() < chosen.rank()
}

// The host speaks for a guest whom she added, and can only limit one who reserved for herself.
fn resize(edit list: SittingList, number: Int, size: DesignSize) {
  claim list.requests().all(it => it.sitter is :by_name(_) or (old list).requests().has(it))
  claim rules.keeps_sat_turns(old list, list)
  claim if (old list).is_fair() { list.is_fair() }
  claim (old list).is_under_way(number) or rules.keeps_turn_under_way(old list, list)
  claim rules.only_chooses_for(number, old list, list)
  claim if succeeds and is_marked(old list, number, size) { identical(list, old list) }

  turn = list.turn_numbered(number)
  if size == list.terms.allotment(turn).allowed.size and not list.done.has(number) { return }
  match turn.request.sitter {
    :by_name(_) => list.ask_for(number, size)
    :account(_) => list.limit_to(number, size)
  }
}

// A number is never used again, so a screen that's behind can't remove the wrong guest.
export mutation remove_turn(edit db: State, edit tx: Tx, id: Text, number: Int) {
  access.change(edit db, tx, id, :manage, (edit night) => night.list.remove(number))
}

export mutation move_turn(
  edit db: State,
  edit tx: Tx,
  id: Text,
  number: Int,
  before: Int?,
  agreed: Warning? = none,
) {
  // One drag sends this, so it mustn't change anyone's size unless she has agreed to that.
  claim if succeeds and agreed is not some(:resizes) {
    (old db).night(id) is some(earlier)
      and db.night(id) is some(later)
      and later.list.turns.all(turn => earlier.list.turns.has(turn))
  }

  access.change(edit db, tx, id, :manage, (edit night) => {
    unmoved = copy night.list.turns
    night.list.move(number, before)
    if not night.list.turns.all(turn => unmoved.has(turn)) {
      warnings.check_agreed(:resizes, agreed, "That would change the sizes.")
    }
  })
}
