// What the host has entered: the artist's time, the bride's sitting and the sizes on offer.
import calls
import ../share/designs { Design, DesignSize, Designs, Minutes }
import ./trimming
import ./turn { Turn }

pub data Terms { artist_minutes: Minutes, bride_minutes: Minutes, designs: Designs }

// The bride's minutes are set aside before any guest's are counted.
pub fn Terms.guest_minutes(self) -> Int {
  claim result + @bride_minutes == @artist_minutes

  Int(@artist_minutes) - @bride_minutes
}

pub fn Terms.offers(self, size: DesignSize) -> Bool { @designs.any(design => design.size == size) }

// What asking for this size means, now that the host may have stopped offering it.
pub fn Terms.design_for(self, size: DesignSize) -> Design {
  trimming.largest_up_to(@designs, size.rank())
}

pub fn Terms.check_bride_fits(self) {
  if @guest_minutes() < 0 {
    fail calls.invalid("The artist isn't there for that long.", field: "bride_minutes")
  }
}

pub fn Terms.check_offered(self, size: DesignSize) {
  if not @offers(size) {
    fail calls.invalid("That size is no longer offered. Choose another.")
  }
}

// `asked` is the guest's own choice, `allowed` is that within the host's limit, and `design` is
// what there's time for.
pub data Allotment { asked: Design, allowed: Design, design: Design }

pub fn Terms.allotment(self, turn: Turn) -> Allotment {
  Allotment {
    asked: @design_for(turn.request.asked),
    allowed: trimming.largest_up_to(@designs, turn.wanted()),
    design: turn.design,
  }
}
