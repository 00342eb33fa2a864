// What the host has entered: the artist's time, the bride's sitting and the sizes on offer.
import calls
import ../share/designs { Design, DesignName, DesignSize, Designs, Minutes }
import ../share/size_choices
import ./trimming
import ./turn { Turn }

// `not_offered` has the other sizes, unless she has never offered or edited them. An earlier
// release didn't keep it, so a guest may have asked for a size that's in neither list.
pub data Terms {
  artist_minutes: Minutes,
  bride_minutes: Minutes,
  designs: Designs,
  not_offered: List<Design> = [],
}

pub fn Terms.trims_like(self, other: Terms) -> Bool {
  @artist_minutes == other.artist_minutes
    and @bride_minutes == other.bride_minutes
    and @designs == other.designs
}

// The host's own name and minutes for a size, whether or not it's offered.
pub fn Terms.entered(self, size: DesignSize) -> Design? {
  if @designs.first_where(design => design.size == size) is some(design) { return design }
  @not_offered.first_where(design => design.size == size)
}

// What the set-up shows for a size.
pub fn Terms.described(self, size: DesignSize) -> Design {
  // The rule against renaming compares these, so only this would notice a mistake here.
  claim result.size == size
  claim if @offers(size) {
    @designs.has(result)
  } else if @not_offered.any(design => design.size == size) {
    @not_offered.has(result)
  }

  @entered(size) else size_choices.suggested[size.rank()].design()
}

// The bride's minutes are set aside before any guest's are counted.
pub fn Terms.guest_minutes(self) -> Int {
  claim result + @bride_minutes == @artist_minutes

  Int(@artist_minutes) - @bride_minutes
}

pub fn Terms.offers(self, size: DesignSize) -> Bool { @designs.any(design => design.size == size) }

// What asking for this size means, now that the host may have stopped offering it.
pub fn Terms.design_for(self, size: DesignSize) -> Design {
  trimming.largest_up_to(@designs, size.rank())
}

pub fn Terms.check_bride_fits(self) {
  if @guest_minutes() < 0 {
    fail calls.invalid("The artist isn't there for that long.", field: "bride_minutes")
  }
}

pub fn Terms.check_offered(self, size: DesignSize) {
  if not @offers(size) {
    fail calls.invalid("That size is no longer offered. Choose another.")
  }
}

// A size that was asked for, and is no longer offered. `name` is none if that wasn't kept.
pub data Dropped { name: DesignName? }

// `asked` is the guest's own choice, or the next smaller one if hers was `dropped`. `allowed` is
// that within the host's limit, and `design` is what there's time for.
pub data Allotment { asked: Design, allowed: Design, design: Design, dropped: Dropped? }

pub fn Terms.allotment(self, turn: Turn) -> Allotment {
  // Another size never passes for the one that she asked for.
  claim (result.dropped is none) == (result.asked.size == turn.request.asked)

  size = turn.request.asked
  Allotment {
    asked: @design_for(size),
    allowed: trimming.largest_up_to(@designs, turn.wanted()),
    design: turn.design,
    dropped: if @offers(size) { none } else { Dropped { name: @entered(size)?.name } },
  }
}
