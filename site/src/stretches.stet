// The evening from top to bottom, for the order and the bar.
import fields
import ../../src/order { Order, Sitting }
import ../../src/timetable { LostTime }

pub type Part = sitting(Sitting) | lost(LostTime)

pub data Stretch { key id: Text, part: Part }

pub Stretch is fields.Fields

pub fn stretches_of(order: Order) -> List<Stretch> {
  var stretches = order.sittings.map(it => Stretch { id: "{it.number}", part: :sitting(it) })
  if order.lost is some(lost) {
    stretches.insert(lost.after + 1, Stretch { id: "lost", part: :lost(lost) })
  }

  stretches
}
