// The sizes of design that a host can offer.

// Every night picks from these five, and gives them its own names and minutes. So what a guest
// asked for keeps its meaning when the host edits or drops a size.
pub type DesignSize = tiny | small | medium | large | grand

pub fn DesignSize.rank(self) -> Int { Int(self) }

// The code and its claims both compare sizes by rank, so only this would notice a mistake in it.
claim DesignSize.tiny.rank()
  < DesignSize.small.rank()
  < DesignSize.medium.rank()
  < DesignSize.large.rank()
  < DesignSize.grand.rank()

pub type DesignName = Text
  where not it.is_blank() and it.char_count() <= 40, "Enter a name of up to 40 characters."

// No sitting can be longer than the longest evening.
pub type Minutes = Int where 1 <= it <= 720, "Enter 1 to 720 minutes."

pub data Design { key size: DesignSize, name: DesignName, minutes: Minutes }

// Whether there's at least one design, and each is larger and takes longer than those before it.
pub fn is_ladder(designs: [Design]) -> Bool {
  not designs.is_empty() and every later in 0..designs.size {
    every earlier in 0..later {
      designs[earlier].size.rank() < designs[later].size.rank()
        and designs[earlier].minutes < designs[later].minutes
    }
  }
}

pub type Designs = List<Design> where is_ladder(it)
