// The nights that scenes start from. Hind hosts each of them. A night that only one file needs is
// in that file, and is built on one of these.
import server/scenarios { wait }
import ../share/size_choices
import ./account { joined }
import ./evening { evening_of }
import ./night { Party }
import ./nights
import ./scenes { Hosted, artist_for, catch_up, guest_asking, tick, wait_until }
import ./setup { Setup }
import ./sitting_list { bride_number }

// The guests below reserve in this order, so these are the numbers of their turns.
pub const bride = bride_number
pub const amal = 1
pub const badia = 2
pub const dounia = 3
pub const fatima = 4

// Scenes start on Monday, March 1, and this night is on the Saturday. It leaves the guests an hour,
// from eight, for designs of 10, 15 and 30 minutes.
pub fn salmas_night() -> Setup {
  Setup {
    party: Party { bride: "Salma" },
    evening: evening_of("2027-03-06", "19:00", "21:00"),
    bride_minutes: 60,
    sizes: size_choices.suggested,
  }
}

// Salma's night, which nobody has joined yet.
pub fn hosted_night(starts: Str = "19:00", ends: Str = "21:00") -> Hosted {
  host = joined("Hind")
  setup = Setup { ..salmas_night(), evening: evening_of("2027-03-06", starts, ends) }
  Hosted { host, id: host.send(Server.nights.create(setup)) }
}

// ## With three guests

// They ask for 70 minutes, so Dounia steps down to 15, which leaves 5 of the hour spare.
pub fn busy_night() -> Hosted {
  night = hosted_night()
  _ = guest_asking(night, "Amal", :large)
  _ = guest_asking(night, "Badia", :small)
  _ = guest_asking(night, "Dounia", :large)
  night
}

// The guests have 75 minutes from eight, which they fill with nothing trimmed.
pub fn filled_night() -> Hosted {
  night = hosted_night(ends: "21:15")
  for name in ["Amal", "Badia"] { _ = guest_asking(night, name, :large) }
  _ = guest_asking(night, "Dounia", :medium)
  night
}

// They each ask for a full hand. Naima is the artist, and Fatima has joined and has no turn.
pub fn night_of_three(ends: Str = "21:00") -> Hosted {
  night = hosted_night(ends: ends)
  _ = artist_for(night)
  for name in ["Amal", "Badia", "Dounia"] { _ = guest_asking(night, name, :large) }
  _ = night.guest("Fatima")
  night
}

pub const three_as_reserved: List<Text> = ["20:00 Amal 30", "20:30 Badia 15", "20:45 Dounia 15"]

// ## With four

// They fill the evening, with nothing trimmed. Naima is the artist.
pub fn night_of_four(starts: Str = "19:00", ends: Str = "21:30") -> Hosted {
  night = hosted_night(starts: starts, ends: ends)
  for name in ["Amal", "Badia"] { _ = guest_asking(night, name, :large) }
  for name in ["Dounia", "Fatima"] { _ = guest_asking(night, name, :medium) }
  _ = artist_for(night)
  night
}

pub const four_as_reserved: List<Text> = [
  "20:00 Amal 30", "20:30 Badia 30", "21:00 Dounia 15", "21:15 Fatima 15",
]

// The bride is ticked off at 8:20 and 40 seconds.
pub fn late_night() -> Hosted {
  night = night_of_four()
  wait_until("20:20")
  wait(40s)
  tick(night, bride)
  night
}

// Twenty minutes are lost after the bride.
pub fn caught_up_night() -> Hosted {
  night = late_night()
  catch_up(night, "20:20")
  night
}

pub const four_caught_up: List<Text> = [
  "20:20 Amal 30", "20:50 Badia 15", "21:05 Dounia 15", "21:20 Fatima 10",
]
