// What a host fills in, and how it becomes a night.
import calls
import ../share/designs { Design, DesignSize, Designs, Minutes }
import ../share/size_choices { SizeChoice }
import ./evening { Evening }
import ./night { Night, Party }
import ./terms { Terms }

pub data Setup { party: Party, evening: Evening, bride_minutes: Minutes, sizes: List<SizeChoice> }

pub fn Setup.of(night: Night) -> Setup {
  terms = night.list.terms
  Setup {
    party: night.party,
    evening: night.evening,
    bride_minutes: terms.bride_minutes,
    sizes: DesignSize.all.map(size => {
      Design { name, minutes, .. } = terms.described(size)
      SizeChoice { size, is_offered: terms.offers(size), name, minutes }
    }),
  }
}

// The evening has to have passed its check, though its length may have changed with its time zone.
pub fn Setup.terms(self, saved: Terms? = none) -> Terms {
  claim if succeeds { @evening.lasts(result.artist_minutes) }

  @evening.check_length()
  designs = Designs.of(size_choices.offered(@sizes)) else fail calls.invalid(
    "Offer at least one size, and give each more minutes than the one before.",
    field: "sizes",
  )

  Terms {
    artist_minutes: Minutes(@evening.minutes()),
    bride_minutes: @bride_minutes,
    designs,
    not_offered: @not_offered(saved),
  }
}

// This leaves out a suggestion that the host hasn't touched, which no guest can have asked for by
// that name.
fn Setup.not_offered(self, saved: Terms?) -> List<Design> {
  size_choices.suggested.filter_map(suggestion => {
    choice = try @sizes.first_where(it => it.size == suggestion.size)
    is_hers = saved?.entered(choice.size) is not none or choice.design() != suggestion.design()
    if is_hers and not choice.is_offered { choice.design() } else { none }
  })
}
