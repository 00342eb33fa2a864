// When the artist is there. It's saved as the clocks at the party show it, and not as moments, so
// that "from seven" still means seven if the country changes its clocks before the night.
import calls
import time
import tzdata
import zone
import ../share/designs { Minutes }

// If `ends` isn't later than `starts`, it's on the next day. `zone_name` is IANA's, such as
// Africa/Casablanca.
pub data Evening { date: time.Date, starts: time.TimeOfDay, ends: time.TimeOfDay, zone_name: Text }

pub const max_minutes = 12 * 60

pub fn Evening.start(self) -> Moment { @moment_of(@date, @starts) }

pub fn Evening.end(self) -> Moment {
  last_day = if @ends > @starts { @date } else { @date.plus_days(1) else @date }
  @moment_of(last_day, @ends)
}

// The minutes that really pass, even on a night when the clocks change.
pub fn Evening.minutes(self) -> Int {
  claim every minutes: Minutes { (result == minutes) == @lasts(minutes) }

  (@end() - @start()).ms() / 60_000
}

// Whether that many whole minutes fit between its start and its end, and no more.
pub fn Evening.lasts(self, minutes: Minutes) -> Bool {
  1m * minutes <= @end() - @start() < 1m * (Int(minutes) + 1)
}

// How many minutes after the start the clocks show that moment's minute. It's negative before then.
pub fn Evening.minutes_until(self, moment: Moment) -> Int {
  (moment.round_down(1m) - @start()).ms().ceil_div(60_000)
}

// The same, for when the clocks show that time. Of all such moments, it takes the one that's
// nearest to `near` minutes after the start.
pub fn Evening.minutes_until_nearest(self, clock: time.TimeOfDay, near: Int) -> Int {
  var moments = List<Moment>()
  for days in -1..=1 {
    date = @date.plus_days(days) else continue
    match @clocks().to_moment(zone.LocalTime { date, time: clock }) {
      :unique(moment) | :skipped(_, moment) => moments.push(moment)
      :ambiguous(first, second) => moments.extend([first, second])
    }
  }

  moments.map(moment => @minutes_until(moment)).min_by(minutes => (minutes - near).abs())
    else panic("its own date has that time")
}

// The first end that `check` would accept and that leaves that many minutes, if there is one.
pub fn Evening.earliest_end(self, minutes: Int, now: Moment) -> time.TimeOfDay? {
  first = max((@start() + 1m * minutes).round_up(1m), now.round_down(1m) + 1m)
  for later in 0..=max_minutes - (first - @start()).ms() / 60_000 {
    // If the clocks repeat an hour, an end can only be in the first of the two.
    end = first + 1m * later
    ends = @clocks().to_local(end).time
    if (Evening { ..self, ends }).end() == end { return ends }
  }

  none
}

// What the clocks show that many minutes after the start.
pub fn Evening.clock_at(self, minutes: Int) -> time.TimeOfDay { @wall_clock().at(minutes) }

// `clock_at` loads the time zone on every call, which is too slow to do for each sitting of a long
// list. This loads it once.
pub type WallClock { clocks: zone.Zone, start: Moment }

pub fn Evening.wall_clock(self) -> WallClock { WallClock { clocks: @clocks(), start: @start() } }

pub fn WallClock.at(self, minutes: Int) -> time.TimeOfDay {
  @clocks.to_local(@start + 1m * minutes).time
}

// Refuses an evening that a host can't have meant. A date that's already saved may be further
// ahead.
pub fn Evening.check(self, now: Moment, saved_date: time.Date? = none) {
  if tzdata.load(@zone_name) is none {
    fail calls.invalid("Choose a time zone from the list.", field: "evening.zone_name")
  }

  today = @clocks().to_local(now).date
  if @date != saved_date and today.plus_months(5 * 12) is some(latest) and @date > latest {
    fail calls.invalid("Choose a date within the next five years.", field: "evening.date")
  }

  @check_length()
  if @end() <= now {
    fail calls.invalid("That evening is already over.", field: "evening.date")
  }
}

pub fn Evening.check_length(self) {
  if not 1 <= @minutes() <= max_minutes {
    fail calls.invalid("The artist can stay for up to 12 hours.", field: "evening.ends")
  }
}

pub fn Evening.clocks(self) -> zone.Zone {
  tzdata.load(@zone_name) else panic("the zone was checked before it was saved")
}

fn Evening.moment_of(self, date: time.Date, clock: time.TimeOfDay) -> Moment {
  match @clocks().to_moment(zone.LocalTime { date, time: clock }) {
    :unique(moment) | :ambiguous(moment, _) | :skipped(_, moment) => moment
  }
}
