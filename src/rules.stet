// How a saved night may change. `State.rules` holds every mutation to these, so none of them trusts
// the checks in access.stet.
import ./night { Night }
import ./sitting_list { SittingList, bride_number }
import ./turn { Request, Standing }

// `before` is none for a new night, and `after` for one that's deleted.
pub fn only_host_adds_or_deletes(user_id: Str, before: Night?, after: Night?) -> Bool {
  match (before, after) {
    (some(old_night), some(new_night)) => new_night.host_id == old_night.host_id
    (some(night), none) | (none, some(night)) => night.host_id == user_id
    (none, none) => true
  }
}

pub fn list_is_as_long_as_evening(night: Night) -> Bool {
  night.evening.lasts(night.list.terms.artist_minutes)
}

// One edit of a night that was there before and still is.
pub data Change { user_id: Text, now: Moment, before: Night, after: Night }

fn Change.is_by_host(self) -> Bool { @before.host_id == @user_id }

// All that anyone else can do to the guest list is add herself or leave. Her change may mark a list
// as final only if it already was.
pub fn Change.only_host_sets_up(self) -> Bool {
  @is_by_host()
    or (@after.party == @before.party
      and @after.evening == @before.evening
      and @after.list.terms == @before.list.terms
      and (@after.is_final == @before.is_final or (@after.is_final and @was_final()))
      and @after.invitation_code == @before.invitation_code
      and (@at_most_joins() or @only_leaves()))
}

fn Change.at_most_joins(self) -> Bool {
  @after.artist_id == @before.artist_id
    and (@after.guest_ids == @before.guest_ids
      or @after.guest_ids == @before.guest_ids + [@user_id])
}

// An artist who leaves stops being the artist, or she'd be that again on coming back.
fn Change.only_leaves(self) -> Bool {
  @after.guest_ids == @before.guest_ids.filter(id => id != @user_id)
    and @after.artist_id == if @before.artist_id == @user_id { none } else { @before.artist_id }
}

fn Change.was_final(self) -> Bool { is_final_at(@before, @now) }

fn is_final_at(night: Night, now: Moment) -> Bool {
  night.is_final or now >= night.evening.start() or not night.list.done.is_empty()
}

// The turns hold everyone's request, design and place in the order.
pub fn Change.only_host_changes_final_list(self) -> Bool {
  not @was_final() or @is_by_host() or @after.list.turns == @before.list.turns
}

// Reopening takes off the turns of those who have gone, and does nothing else, so a list can't open
// as a side effect of another change.
pub fn Change.only_reopening_opens_final_list(self) -> Bool {
  if not @was_final() or is_final_at(@after, @now) { return true }
  (earlier, later, requests) = (@before.list, @after.list, @before.list.requests())
  staying = earlier.standings().filter(standing => {
    standing.sitter is not :account(guest_id) or @before.guest_ids.has(guest_id)
  })

  @is_by_host()
    and @after == Night { ..@before, is_final: false, list: later }
    and later.terms == earlier.terms
    and later.standings() == staying
    and later.requests().all(request => requests.has(request))
    and (later == earlier or staying.size < earlier.turns.size)
}

pub fn Change.only_host_or_artist_ticks(self) -> Bool {
  @is_by_host()
    or @before.artist_id == @user_id
    or (@after.list.done == @before.list.done and @after.list.ticks == @before.list.ticks)
}

pub fn Change.sat_sittings_are_kept(self) -> Bool {
  has_bride_sat = @before.list.done.has(bride_number) or @after.list.done.has(bride_number)
  keeps_sat_turns(@before.list, @after.list)
    and (not has_bride_sat or @after.list.terms.bride_minutes == @before.list.terms.bride_minutes)
}

// This covers the change that makes a tick too. The one that takes it back can't remove the turn.
pub fn keeps_sat_turns(earlier: SittingList, later: SittingList) -> Bool {
  later.turns.all(turn => not later.done.has(turn.request.number) or earlier.turns.has(turn))
    and earlier.turns.all(turn => {
      not earlier.done.has(turn.request.number) or later.turns.any(it => it.request == turn.request)
    })
}

// The sizes on offer stay as they are too, or hers could change its name or its minutes.
pub fn Change.sitting_under_way_is_kept(self) -> Bool {
  (earlier, later) = (@before.list, @after.list)
  sitting = earlier.under_way() else return true
  later.terms.designs == earlier.terms.designs
    and (keeps_turn_under_way(earlier, later)
      or (@after.evening == @before.evening
        and only_chooses_for(sitting.request.number, earlier, later)))
}

// Whether a guest who is under way in both lists has the same design in both.
pub fn keeps_turn_under_way(earlier: SittingList, later: SittingList) -> Bool {
  (some(was), some(now)) = (earlier.under_way(), later.under_way()) else return true
  was.request.number != now.request.number or was.design == now.design
}

// Whether the lists differ only in their designs, and in what that one guest asks for or is
// allowed.
pub fn only_chooses_for(number: Int, earlier: SittingList, later: SittingList) -> Bool {
  later.terms == earlier.terms
    and later.done == earlier.done
    and later.turns.size == earlier.turns.size
    and every at in 0..earlier.turns.size {
      (was, now) = (earlier.turns[at], later.turns[at])
      was.request.number == number or (now.request == was.request and now.limit == was.limit)
    }
}

// A newer time zone database can change how long a saved evening lasts. That mustn't stop every
// change to its night, so this only tests one that sets the evening or the minutes.
pub fn Change.list_follows_evening(self) -> Bool {
  (@after.evening == @before.evening
      and @after.list.terms.artist_minutes == @before.list.terms.artist_minutes)
    or list_is_as_long_as_evening(@after)
}

// Lost minutes and a break change only as the host catches up, after which no earlier tick counts,
// or as she moves the start, which always clears them.
pub fn Change.only_catching_up_sets_loss_or_break(self) -> Bool {
  (earlier, later) = (@before.list, @after.list)
  if @after.evening.start() != @before.evening.start() {
    return later.lost.minutes == 0 and later.caught_up_to is none
  }

  (later.lost.minutes == earlier.lost.minutes and later.caught_up_to == earlier.caught_up_to)
    or (@is_by_host()
      and @now >= @before.evening.start()
      and earlier.under_way() is not none
      and later.latest_tick() is none)
}

// A list that an earlier release left unfair can stay so until its sizes are next worked out.
pub fn Change.list_stays_fair(self) -> Bool { @after.list.is_fair() or not @before.list.is_fair() }

// Until a guest has reserved, the host is still entering it.
pub fn Change.bride_keeps_her_time(self) -> Bool {
  @after.list.terms.bride_minutes >= @before.list.terms.bride_minutes
    or @before.list.turns.is_empty()
}

// A guest asks for herself, and the host for those whom she adds by name, and for a latecomer.
pub fn Change.nobody_asks_for_others_but_latecomers(self) -> Bool {
  earlier = @before.list.requests()
  @after.list.requests().all(request => {
    @speaks_for(request) or earlier.has(request) or @gives_latecomer_a_turn(request)
  })
}

// She can't reserve on a final list, so the host does it for her, but only if she has no turn.
fn Change.gives_latecomer_a_turn(self, request: Request) -> Bool {
  :account(guest_id) = request.sitter else return false
  @is_by_host()
    and @was_final()
    and @before.guest_ids.has(guest_id)
    and @before.artist_id != guest_id
    and @before.list.turn_of(guest_id) is none
}

pub fn Change.asked_sizes_keep_their_names(self) -> Bool {
  keeps_asked_names(@before.list, @after.list)
}

// That's whether or not they're offered. The host speaks for those whom she added by name.
pub fn keeps_asked_names(earlier: SittingList, later: SittingList) -> Bool {
  earlier.turns.all(turn => {
    Request { sitter, asked, .. } = turn.request
    sitter is :by_name(_)
      or later.terms.described(asked).name == earlier.terms.described(asked).name
  })
}

pub fn Change.nobody_can_get_longer_than_she_asked(self) -> Bool {
  keeps_within_asked_minutes(@before.list, @after.list)
}

// No design that a guest could be given takes longer than the size that she asked for. If that was
// already not offered, she may go on having as long as she could before, since its minutes may have
// been corrected, or an earlier release may have saved it so.
pub fn keeps_within_asked_minutes(earlier: SittingList, later: SittingList) -> Bool {
  later.terms.designs == earlier.terms.designs or earlier.turns.all(turn => {
    asked = turn.request.asked
    later.terms.designs.all(design => {
      design.size.rank() > asked.rank()
        or design.minutes <= later.terms.described(asked).minutes
        or (not earlier.terms.offers(asked) and earlier.terms.designs.any(had => {
          had.size.rank() <= asked.rank() and design.minutes <= had.minutes
        }))
    })
  })
}

// Other guests' designs may grow or shrink, but what they asked for stays on the list.
pub fn Change.guests_leave_others_alone(self) -> Bool {
  later = @after.list.requests()
  @is_by_host()
    or @before.list.requests().all(request => @speaks_for(request) or later.has(request))
}

// A guest can join the end of the list, as the latest reservation, or leave it. So she can't move
// or limit anyone, jump the queue, or lift her own limit.
pub fn Change.only_host_orders_and_limits(self) -> Bool {
  (earlier, later) = (@before.list.standings(), @after.list.standings())
  hers = Standing { number: @after.list.last_number, sitter: :account(@user_id), limit: :grand }
  @is_by_host()
    or later == earlier
    or later == earlier.filter(standing => standing.sitter != hers.sitter)
    or (later == earlier + [hers] and hers.number > @before.list.last_number)
}

// That leaves out the artist, and anyone who hasn't joined.
pub fn Change.only_host_or_guest_changes_turns(self) -> Bool {
  @is_by_host()
    or (@before.guest_ids.has(@user_id) and @before.artist_id != @user_id)
    or @after.list.turns == @before.list.turns
}

fn Change.speaks_for(self, request: Request) -> Bool {
  match request.sitter {
    :account(user_id) => user_id == @user_id
    :by_name(_) => @is_by_host()
  }
}
