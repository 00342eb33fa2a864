// Catching up, which is the only way that minutes are lost.
part of sitting_list

// The shortest evening in which the guest under way could begin at that minute.
pub fn SittingList.minutes_to_catch_up(self, begins: Int) -> Int {
  spec sat = @turns.filter(turn => @done.has(turn.request.number))
  claim result
    == max(begins, @terms.bride_minutes + total_minutes(sat))
      - total_minutes(sat)
      + least_minutes(@turns, @terms.designs, @spared())

  @terms.bride_minutes + @lost_by(begins).minutes + @least_for_guests()
}

// Lists the guest under way `begins` minutes after the start, or as soon after as those who have
// sat allow, and shares what's left of `artist_minutes` among the others who are waiting.
pub fn SittingList.catch_up(edit self, begins: Int, artist_minutes: Minutes) {
  spec sat = (old @turns).filter(turn => (old @done).has(turn.request.number))
  spec waiting = (old @turns).filter(turn => not (old @done).has(turn.request.number))
  spec least = least_minutes(old @turns, (old @terms).designs, old @spared())
  spec lost = max(begins - (old @terms).bride_minutes - total_minutes(sat), 0)
  claim succeeds
    == ((old self).under_way() is not none
      and @terms.bride_minutes + lost + least <= artist_minutes)
  claim if fails { identical(self, old self) }
  claim if succeeds { @terms == Terms { ..old @terms, artist_minutes } }
  claim if succeeds { @lost.minutes == lost and @lost.after == sat.size }
  claim if succeeds { @caught_up_to == begins }

  // Nobody is dropped, both those who have sat and those who wait keep their order, and only the
  // designs of those behind the guest under way can change.
  claim if succeeds {
    trimming.only_designs_differ(sat + waiting, @turns, @terms.designs, old @spared())
  }

  claim every request in @requests() { (old @requests()).has(request) }
  claim every request in old @requests() { @requests().has(request) }
  claim @under_way() == old @under_way()
  claim if succeeds { @is_freshly_trimmed(old @spared()) and @is_fair() }
  claim if succeeds {
    every number: Int {
      @ticks.get(number) == (old @ticks).get(number).map(tick => Tick { ..tick, counts: false })
    }
  }

  claim if succeeds { @latest_tick() is none }

  @check_under_way()
  if @minutes_to_catch_up(begins) > artist_minutes {
    fail calls.invalid("Not everyone would fit, even with the smallest design.")
  }

  newly_lost = @lost_by(begins)
  @list_sat_first()
  @trim_within(artist_minutes, newly_lost, @turns, @spared())
  for _, edit tick in @ticks { tick.counts = false }
  @caught_up_to = begins
}

pub fn SittingList.check_under_way(self) {
  if @under_way() is none {
    fail calls.invalid("No guest is under way. Tick off the sittings that are done first.")
  }
}

fn SittingList.lost_by(self, begins: Int) -> Lost {
  sat = @turns.filter(turn => @done.has(turn.request.number))
  Lost { minutes: max(begins - @terms.bride_minutes - total_minutes(sat), 0), after: sat.size }
}

fn SittingList.list_sat_first(edit self) {
  claim @turns
    == (old @turns).filter(turn => @done.has(turn.request.number))
      + (old @turns).filter(turn => not @done.has(turn.request.number))
  claim is_permutation(@turns, old @turns)
  claim identical(self, SittingList { ..old self, turns: @turns })
  claim @under_way() == old @under_way()
  claim @least_for_guests() == old @least_for_guests()

  sat = @turns.filter(turn => @done.has(turn.request.number))
  waiting = @turns.filter(turn => not @done.has(turn.request.number))
  proof permutation_partition(
    @turns,
    turn => @done.has(turn.request.number),
    turn => not @done.has(turn.request.number),
  )
  @turns = sat + waiting
}
