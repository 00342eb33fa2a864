// How a saved night may change. `State.rules` holds every mutation to these, so none of them trusts
// the checks in access.stet. `before` is none for a new night, and `after` for one that's deleted.
import ./night { Night }

pub fn only_host_sets_up(user_id: Str, before: Night?, after: Night?) -> Bool {
  (before is not some(old_night) or old_night.host_id == user_id)
    and (after is not some(new_night) or new_night.host_id == user_id)
}
