// Why a host's new set-up may be refused, given the list that she already has.
import calls
import ../share/designs { DesignSize }
import ../share/names { isolated }
import ./sitting_list { SittingList, bride_number }
import ./terms { Terms }
import ./turn { Request }

pub fn check_names(list: SittingList, terms: Terms) {
  claim succeeds == every turn in list.turns {
    Request { sitter, asked, .. } = turn.request
    sitter is :by_name(_) or terms.described(asked).name == list.terms.described(asked).name
  }

  for turn in list.turns {
    Request { sitter, asked, .. } = turn.request
    name = list.terms.described(asked).name
    if sitter is :account(_) and terms.described(asked).name != name {
      fail calls.invalid(
        "“{isolated(name)}” can't be renamed, since a guest has asked for it.",
        field: "sizes",
      )
    }
  }
}

pub fn check_minutes_and_sizes(list: SittingList, terms: Terms) {
  // The saved rule on stand-ins is slow to prove without this.
  claim if succeeds {
    every turn in list.turns {
      asked = turn.request.asked
      every design in terms.designs {
        design.size.rank() > asked.rank()
          or design.minutes <= terms.described(asked).minutes
          or (not list.terms.offers(asked) and list.terms.designs.any(had => {
            had.size.rank() <= asked.rank() and design.minutes <= had.minutes
          }))
      }
    }
  }

  terms.check_bride_fits()
  if terms.bride_minutes < list.terms.bride_minutes and not list.turns.is_empty() {
    fail calls.invalid(
      "The bride's sitting can't be shortened once guests have reserved.",
      field: "bride_minutes",
    )
  }

  if terms.bride_minutes != list.terms.bride_minutes and list.done.has(bride_number) {
    fail calls.invalid(
      "The bride's sitting is ticked off. To change its length, take back that tick first.",
      field: "bride_minutes",
    )
  }

  if list.turns.any(turn => turn.wanted() < terms.designs[0].size.rank()) {
    fail calls.invalid(
      "A guest's design is smaller than any of those. Keep a size that's small enough for her."
    )
  }

  if terms.designs != list.terms.designs
      and list.turns.any(turn => list.done.has(turn.request.number)) {
    fail calls.invalid("The sizes can't change once a guest has sat.")
  }

  if terms.designs != list.terms.designs and list.under_way() is not none {
    fail calls.invalid("The sizes can't change while a guest's sitting is under way.")
  }

  for turn in list.turns { check_stand_in(turn.request.asked, list.terms, terms) }
}

// What stands in for a size that isn't offered can't take longer than it. One that already did may
// stay, or be shortened.
fn check_stand_in(size: DesignSize, earlier: Terms, terms: Terms) {
  (asked, given) = (terms.described(size), terms.design_for(size))
  is_no_worse = not earlier.offers(size) and given.minutes <= earlier.design_for(size).minutes
  if given.minutes > asked.minutes and not is_no_worse {
    fail calls.invalid(
      "“{isolated(given.name)}” would take the place of “{isolated(asked.name)}”, which a guest has asked for, so it can't take longer than that size's {asked.minutes.with_noun("minute", "minutes")}.",
      field: "sizes",
    )
  }
}
