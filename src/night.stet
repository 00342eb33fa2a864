// A henna night, as it's saved.
import ./evening { Evening }
import ./sitting_list { SittingList }
import ./turn { Turn }

// A form shows the message that follows each `where`.
pub type PersonName = Text
  where not it.is_blank() and it.char_count() <= 100, "Enter a name of up to 100 characters."

pub type Place = Text where it.char_count() <= 200, "Keep the place to 200 characters."
pub type Note = Text where it.char_count() <= 1_000, "Keep the note to 1,000 characters."

pub data Party { bride: PersonName, place: Place = "", note: Note = "" }

// `guest_ids` has everyone who has joined by the link, in the order they came. The artist is one of
// them. A list can be final before `is_final` is set, so ask `stage`. The copy that access.stet
// gives a guest or the artist has no link, `guest_ids` or `artist_id`.
pub data Night {
  host_id: Text,
  party: Party,
  evening: Evening,
  list: SittingList,
  invitation_code: Text,
  guest_ids: List<Text> = [],
  artist_id: Text? = none,
  is_final: Bool = false,
}

// The list is final in every stage but the first, whether or not the host has said so.
pub type Stage = open | final | begun | over

// Evenings run late, so one goes on past its end while the artist is still ticking off sittings.
const max_overrun = 6h

pub fn Night.stage(self, now: Moment) -> Stage {
  if now < @evening.start() and @list.done.is_empty() {
    return if @is_final { :final } else { :open }
  }

  overrun = if @list.is_partly_done() { max_overrun } else { 0s }
  if now >= @evening.end() + overrun { :over } else { :begun }
}

// Whether this turn isn't ticked off, and its guest has left the night or been removed from it.
pub fn Night.has_left(self, turn: Turn) -> Bool {
  turn.request.sitter.has_gone(@guest_ids) and not @list.done.has(turn.request.number)
}

// The numbers of those turns.
pub fn Night.left_turns(self) -> List<Int> {
  @list.turns.filter(turn => @has_left(turn)).map(turn => turn.request.number)
}
