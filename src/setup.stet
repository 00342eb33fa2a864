// What a host fills in, and how it becomes a night.
import calls
import ../share/designs { Designs, Minutes }
import ../share/size_choices { SizeChoice }
import ./evening { Evening }
import ./night { Night, Party }
import ./terms { Terms }

pub data Setup { party: Party, evening: Evening, bride_minutes: Minutes, sizes: List<SizeChoice> }

pub fn Setup.of(night: Night) -> Setup {
  Setup {
    party: night.party,
    evening: night.evening,
    bride_minutes: night.list.terms.bride_minutes,
    sizes: size_choices.from_designs(night.list.terms.designs),
  }
}

// The evening has to have passed its check, though its length may have changed with its time zone.
pub fn Setup.terms(self) -> Terms {
  claim if succeeds { @evening.lasts(result.artist_minutes) }

  @evening.check_length()
  designs = Designs.of(size_choices.offered(@sizes)) else fail calls.invalid(
    "Offer at least one size, and give each more minutes than the one before.",
    field: "sizes",
  )

  Terms { artist_minutes: Minutes(@evening.minutes()), bride_minutes: @bride_minutes, designs }
}
