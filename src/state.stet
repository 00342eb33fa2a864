// What the server saves, and the rules that it follows. Rows are held in memory, and each change is
// synced to a log on disk before the reply is sent.
import server/members
import server/private_rows { Private }
import server/saved_state
import server/store
import ./night { Night, PersonName }
import ./roles { Role }
import ./rules

// A night's owner is its host. Only access.stet and the rules below can look inside one.
pub type SavedNight = Private<Night>

pub data NightIndexes { person: store.Index<Text>, host: store.Index<Text> }

pub NightIndexes is store.Indexes<Text, SavedNight> {
  fn add_keys(edit self, _id: Text, saved: SavedNight) {
    @host.add(saved.owner)
    @person.add(saved.owner)
    for guest_id in saved.read_for_index(@person).guest_ids { @person.add(guest_id) }
  }
}

pub type State {
  // By user id. Show these to others. Only namesakes.stet sends a host an email address.
  pub names: store.Table<Text, PersonName> = store.Table(),
  pub nights: store.Table<Text, SavedNight, store.InMemory, NightIndexes> = store.Table(),  // by id
}

pub State is store.Tables

// So that one account can't fill the server.
pub const max_hosted = 50

pub fn State.hosted_by(self, user_id: Text) -> Int { @nights.count_by(it => it.host, user_id) }

pub const database = saved_state.Database<State>.new()

// Users sign in with an email address that they've shown is theirs. Their session is in a cookie.
pub const store_options: saved_state.Options = saved_state.Options {
  members: members.Options {
    token_transport: :cookie,
    names: :confirmed_emails,
    // So that an admin who leaves can be removed by another. Any admin can then demote or disable
    // the rest.
    top_role: Role.admin.rank(),
  },
}

pub State is saved_state.Stored {
  keeps_members = true
  keeps_jobs = true
  staff_role = Role.staff.rank()  // The lowest rank for an export that takes `Staff`.

  // This runs after every change, whichever mutation, job or sign-up made it. If a rule is broken,
  // nothing is saved. `proved require` has `stet prove` show that no mutation breaks it.
  fn rules(before: State, after: State, edit tx: saved_state.Tx) {
    State { names, nights } = after

    only_own_name = names.all_changes(before.names, (member_id, _, _) => member_id == tx.user_id)
    tx.guard_rule(
      "only staff can set someone else's name",
      only_own_name or tx.role >= Role.staff.rank(),
    )

    only_host_adds_or_deletes = tx.keeps_rule(
      "only its host adds or deletes a night",
      nights.all_changes(before.nights, (_, old_row, new_row) => {
        rules.only_host_adds_or_deletes(tx.user_id, opened(old_row), opened(new_row))
      }),
    )
    proved require only_host_adds_or_deletes

    // An account that had more before there was a limit keeps them.
    nobody_adds_past_her_limit = tx.keeps_rule(
      "nobody adds a night past her limit",
      all_added(before, after, night => after.hosted_by(night.host_id) <= max_hosted),
    )
    proved require nobody_adds_past_her_limit

    list_follows_evening = tx.keeps_rule(
      "the artist's minutes are the length of the evening",
      all_added(before, after, rules.list_is_as_long_as_evening)
        and all_edits(before, after, tx, change => change.list_follows_evening()),
    )
    proved require list_follows_evening

    list_stays_fair = tx.keeps_rule(
      "the list is trimmed fairly",
      all_added(before, after, night => night.list.is_fair())
        and all_edits(before, after, tx, change => change.list_stays_fair()),
    )
    proved require list_stays_fair

    only_host_sets_up = tx.keeps_rule(
      "only its host sets up a night",
      all_edits(before, after, tx, change => change.only_host_sets_up()),
    )
    proved require only_host_sets_up

    only_host_changes_final_list = tx.keeps_rule(
      "only the host changes a final list",
      all_edits(before, after, tx, change => change.only_host_changes_final_list()),
    )
    proved require only_host_changes_final_list

    only_reopening_opens_final_list = tx.keeps_rule(
      "a final list opens only when the host reopens it",
      all_edits(before, after, tx, change => change.only_reopening_opens_final_list()),
    )
    proved require only_reopening_opens_final_list

    bride_keeps_her_time = tx.keeps_rule(
      "the bride's sitting is never shortened",
      all_edits(before, after, tx, change => change.bride_keeps_her_time()),
    )
    proved require bride_keeps_her_time

    nobody_asks_for_others_but_latecomers = tx.keeps_rule(
      "nobody asks in a guest's name, but for a latecomer",
      all_edits(before, after, tx, change => change.nobody_asks_for_others_but_latecomers()),
    )
    proved require nobody_asks_for_others_but_latecomers

    asked_sizes_keep_their_names = tx.keeps_rule(
      "a size that a guest asked for keeps its name",
      all_edits(before, after, tx, change => change.asked_sizes_keep_their_names()),
    )
    proved require asked_sizes_keep_their_names

    nobody_can_get_longer_than_she_asked = tx.keeps_rule(
      "no design takes longer than the size asked for",
      all_edits(before, after, tx, change => change.nobody_can_get_longer_than_she_asked()),
    )
    proved require nobody_can_get_longer_than_she_asked

    guests_leave_others_alone = tx.keeps_rule(
      "a guest changes no reservation but her own",
      all_edits(before, after, tx, change => change.guests_leave_others_alone()),
    )
    proved require guests_leave_others_alone

    only_host_orders_and_limits = tx.keeps_rule(
      "only the host moves or limits a guest",
      all_edits(before, after, tx, change => change.only_host_orders_and_limits()),
    )
    proved require only_host_orders_and_limits

    only_host_or_guest_changes_turns = tx.keeps_rule(
      "only the host and her guests change the turns",
      all_edits(before, after, tx, change => change.only_host_or_guest_changes_turns()),
    )
    proved require only_host_or_guest_changes_turns

    only_host_or_artist_ticks = tx.keeps_rule(
      "only the host and the artist tick off sittings",
      all_edits(before, after, tx, change => change.only_host_or_artist_ticks()),
    )
    proved require only_host_or_artist_ticks

    sat_sittings_are_kept = tx.keeps_rule(
      "a sitting that's ticked off keeps its design",
      all_edits(before, after, tx, change => change.sat_sittings_are_kept()),
    )
    proved require sat_sittings_are_kept

    sitting_under_way_is_kept = tx.keeps_rule(
      "a sitting that's under way keeps its design",
      all_edits(before, after, tx, change => change.sitting_under_way_is_kept()),
    )
    proved require sitting_under_way_is_kept

    only_catching_up_sets_loss_or_break = tx.keeps_rule(
      "only the host's catching up loses minutes or sets a break",
      all_edits(before, after, tx, change => change.only_catching_up_sets_loss_or_break()),
    )
    proved require only_catching_up_sets_loss_or_break
  }
}

fn all_added(before: State, after: State, rule: fn(Night) -> Bool) -> Bool {
  after.nights.all_changes(before.nights, (_, old_row, new_row) => {
    (none, some(night)) = (opened(old_row), opened(new_row)) else return true
    rule(night)
  })
}

// Tests each night that was edited, and not added or deleted.
fn all_edits(
  before: State,
  after: State,
  tx: saved_state.Tx,
  rule: fn(rules.Change) -> Bool,
) -> Bool {
  after.nights.all_changes(before.nights, (_, old_row, new_row) => {
    (some(old_night), some(new_night)) = (opened(old_row), opened(new_row)) else return true
    rule(rules.Change { user_id: tx.user_id, now: tx.now, before: old_night, after: new_night })
  })
}

// What's saved under that id, for a claim to read.
pub spec fn State.night(self, id: Str) -> Night? { opened(@nights.row(id)) }

fn opened(row: SavedNight?) -> Night? {
  saved = try row
  saved.read(private_rows.read_as(saved.owner))
}
