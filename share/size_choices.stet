// The five sizes as a host's form shows them, with a tick for each that she offers.
import ./designs { Design, DesignName, DesignSize, Minutes }

pub data SizeChoice { key size: DesignSize, is_offered: Bool, name: DesignName, minutes: Minutes }

pub const suggested: List<SizeChoice> = [
  SizeChoice { size: :tiny, is_offered: false, name: "Fingertips", minutes: 5 },
  SizeChoice { size: :small, is_offered: true, name: "Small motif", minutes: 10 },
  SizeChoice { size: :medium, is_offered: true, name: "Back of the hand", minutes: 15 },
  SizeChoice { size: :large, is_offered: true, name: "Full hand", minutes: 30 },
  SizeChoice { size: :grand, is_offered: false, name: "Hand and wrist", minutes: 45 },
]

pub fn SizeChoice.design(self) -> Design { Design { size: @size, name: @name, minutes: @minutes } }

pub fn offered(choices: [SizeChoice]) -> List<Design> {
  choices.filter(choice => choice.is_offered).map(choice => choice.design())
}
