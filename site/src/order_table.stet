// Each sitting, in order.
import locale
import extra/data_table { Query }
import ../../src/order { Order, Sitting }
import ./hand { Hand }

// One page is enough for the longest list that an evening can hold, and so a printout has it all.
const everything = Query { page_size: 1_000 }

pub view OrderTable(order: Order) {
  live columns = [
    data_table.column("time", "Time", cell_class: "card-top", has_data: false),
    data_table.column("name", "Who", sortable: false, cell_class: "card-top"),
    data_table.column("design", "Design", cell_class: "wrap", has_data: false),
    data_table.column("minutes", "Minutes", sortable: false),
  ]
  live table = data_table.table(order.sittings, sitting => "{sitting.number}", @columns, everything)

  <data_table.Table table={@table} label="The order" class="order">
    view cell(sitting, field) {
      match field {
        "time" => <span class="time">{locale.time(sitting.span.starts)}</span>
        "name" => <bdi class="who">{sitting.name}</bdi>
        "design" => <DesignCell sitting={sitting}/>
        else => <span class="minutes">"{sitting.minutes}"</span>
      }
    }
  </data_table.Table>
}

view DesignCell(sitting: Sitting) {
  <div class="design">
    if sitting.guest is some(guest) {
      <Hand size={guest.design.size}/>
      <div>
        <bdi>{guest.design.name}</bdi>
        if guest.design != guest.asked { <small>"Asked for “{guest.asked.name}”"</small> }
      </div>
    } else {
      <Hand size={:grand} class="bridal"/>
      <div><strong>"The bride's sitting"</strong></div>
    }
  </div>
}
