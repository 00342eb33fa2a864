// What the server saves, and the rules that it follows. Rows are held in memory, and each change is
// synced to a log on disk before the reply is sent.
import server/members
import server/private_rows { Private }
import server/saved_state
import server/store
import ./night { Night, PersonName }
import ./roles { Role }
import ./rules

// A night's owner is its host. Only access.stet and the rules below can look inside one.
pub type SavedNight = Private<Night>

pub data NightIndexes { person: store.Index<Text>, host: store.Index<Text> }

pub NightIndexes is store.Indexes<Text, SavedNight> {
  fn add_keys(edit self, _id: Text, saved: SavedNight) {
    @host.add(saved.owner)
    @person.add(saved.owner)
    for guest_id in saved.read_for_index(@person).guest_ids { @person.add(guest_id) }
  }
}

pub type State {
  // By user id. Show these to others. Only namesakes.stet sends a host an email address.
  pub names: store.Table<Text, PersonName> = store.Table(),
  pub nights: store.Table<Text, SavedNight, store.InMemory, NightIndexes> = store.Table(),  // by id
}

pub State is store.Tables

// So that one account can't fill the server.
pub const max_hosted = 50

pub fn State.hosted_by(self, user_id: Text) -> Int { @nights.count_by(it => it.host, user_id) }

pub const database = saved_state.Database<State>.new()

// Users sign in with an email address that they've shown is theirs. Their session is in a cookie.
pub const store_options: saved_state.Options = saved_state.Options {
  members: members.Options {
    token_transport: :cookie,
    names: :confirmed_emails,
    // So that an admin who leaves can be removed by another. Any admin can then demote or disable
    // the rest.
    top_role: Role.admin.rank(),
  },
}

pub State is saved_state.Stored {
  keeps_members = true
  keeps_jobs = true
  staff_role = Role.staff.rank()  // The lowest rank for an export that takes `Staff`.

  // This runs after every change, whichever mutation, job or sign-up made it. If a rule is broken,
  // nothing is saved. `proved require` has `stet prove` show that no mutation breaks it.
  fn rules(before: State, after: State, edit tx: saved_state.Tx) {
    State { names, nights } = after

    only_own_name = names.all_changes(before.names, (member_id, _, _) => member_id == tx.user_id)
    tx.guard_rule(
      "only staff can set someone else's name",
      only_own_name or tx.role >= Role.staff.rank(),
    )

    is_by_host = nights.all_changes(before.nights, (_, old_row, new_row) => {
      rules.only_host_adds_or_deletes(tx.user_id, opened(old_row), opened(new_row))
    })

    kept_host = tx.keeps_rule("only its host adds or deletes a night", is_by_host)
    proved require kept_host

    // An account that had more before there was a limit keeps them.
    is_within_limit =
      all_added(before, after, night => after.hosted_by(night.host_id) <= max_hosted)
    kept_limit = tx.keeps_rule("nobody adds a night past her limit", is_within_limit)
    proved require kept_limit

    is_as_long = all_added(before, after, rules.list_is_as_long_as_evening)
      and all_edits(before, after, tx, change => change.list_follows_evening())
    kept_length = tx.keeps_rule("the artist's minutes are the length of the evening", is_as_long)
    proved require kept_length

    is_fair = all_added(before, after, night => night.list.is_fair())
      and all_edits(before, after, tx, change => change.list_stays_fair())
    kept_fair = tx.keeps_rule("the list is trimmed fairly", is_fair)
    proved require kept_fair

    is_set_up_by_host = all_edits(before, after, tx, change => change.only_host_sets_up())
    kept_setup = tx.keeps_rule("only its host sets up a night", is_set_up_by_host)
    proved require kept_setup

    is_final_kept = all_edits(before, after, tx, change => change.only_host_changes_final_list())
    kept_final = tx.keeps_rule("only the host changes a final list", is_final_kept)
    proved require kept_final

    stays_final = all_edits(before, after, tx, change => change.only_reopening_opens_final_list())
    kept_closed = tx.keeps_rule("a final list opens only when the host reopens it", stays_final)
    proved require kept_closed

    is_bride_kept = all_edits(before, after, tx, change => change.bride_keeps_her_time())
    kept_bride = tx.keeps_rule("the bride's sitting is never shortened", is_bride_kept)
    proved require kept_bride

    is_own_request = all_edits(before, after, tx, change => change.guests_ask_for_themselves())
    kept_requests =
      tx.keeps_rule("nobody asks in a guest's name, but for a latecomer", is_own_request)
    proved require kept_requests

    are_names_kept = all_edits(before, after, tx, change => change.asked_sizes_keep_their_names())
    kept_names = tx.keeps_rule("a size that a guest asked for keeps its name", are_names_kept)
    proved require kept_names

    is_no_longer =
      all_edits(before, after, tx, change => change.nobody_can_get_longer_than_she_asked())
    kept_minutes = tx.keeps_rule("no design takes longer than the size asked for", is_no_longer)
    proved require kept_minutes

    are_others_kept = all_edits(before, after, tx, change => change.guests_leave_others_alone())
    kept_others = tx.keeps_rule("a guest changes no reservation but her own", are_others_kept)
    proved require kept_others

    is_order_kept = all_edits(before, after, tx, change => change.only_host_orders_and_limits())
    kept_order = tx.keeps_rule("only the host moves or limits a guest", is_order_kept)
    proved require kept_order

    is_invited = all_edits(before, after, tx, change => change.only_host_or_guest_changes_turns())
    kept_turns = tx.keeps_rule("only the host and her guests change the turns", is_invited)
    proved require kept_turns

    are_ticks_theirs = all_edits(before, after, tx, change => change.only_host_or_artist_ticks())
    kept_ticks = tx.keeps_rule("only the host and the artist tick off sittings", are_ticks_theirs)
    proved require kept_ticks

    are_sat_kept = all_edits(before, after, tx, change => change.sat_sittings_are_kept())
    kept_sat = tx.keeps_rule("a sitting that's ticked off keeps its design", are_sat_kept)
    proved require kept_sat

    is_chair_kept = all_edits(before, after, tx, change => change.sitting_under_way_is_kept())
    kept_chair = tx.keeps_rule("a sitting that's under way keeps its design", is_chair_kept)
    proved require kept_chair

    is_lost_kept = all_edits(before, after, tx, change => change.only_catching_up_loses_minutes())
    kept_lost =
      tx.keeps_rule("only the host's catching up loses minutes or sets a break", is_lost_kept)
    proved require kept_lost
  }
}

fn all_added(before: State, after: State, rule: fn(Night) -> Bool) -> Bool {
  after.nights.all_changes(before.nights, (_, old_row, new_row) => {
    (none, some(night)) = (opened(old_row), opened(new_row)) else return true
    rule(night)
  })
}

// Tests each night that was edited, and not added or deleted.
fn all_edits(
  before: State,
  after: State,
  tx: saved_state.Tx,
  rule: fn(rules.Change) -> Bool,
) -> Bool {
  after.nights.all_changes(before.nights, (_, old_row, new_row) => {
    (some(old_night), some(new_night)) = (opened(old_row), opened(new_row)) else return true
    rule(rules.Change { user_id: tx.user_id, now: tx.now, before: old_night, after: new_night })
  })
}

// What's saved under that id, for a claim to read.
pub spec fn State.night(self, id: Str) -> Night? { opened(@nights.row(id)) }

fn opened(row: SavedNight?) -> Night? {
  saved = try row
  saved.read(private_rows.read_as(saved.owner))
}
