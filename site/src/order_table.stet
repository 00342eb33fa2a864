// Each sitting, in order.
import locale
import extra/data_table { Query }
import ../../src/order { Order, Sitting }
import ./hand { Hand }
import ./host_tools { TurnMenu }

// One page is enough for the longest list that an evening can hold, and so a printout has it all.
const everything = Query { page_size: 1_000 }

pub view OrderTable(id: Text, order: Order, is_host: Bool) {
  live columns = [
    data_table.column("time", "Time", cell_class: "card-top", has_data: false),
    data_table.column("name", "Who", sortable: false, cell_class: "card-top"),
    data_table.column("design", "Design", cell_class: "wrap", has_data: false),
    data_table.column("minutes", "Minutes", sortable: false),
    data_table.actions_column("Changes"),
  ].filter(column => is_host or not column.is_actions)
  live table = data_table.table(order.sittings, sitting => "{sitting.number}", @columns, everything)

  <data_table.Table table={@table} label="The order" class="order">
    view cell(sitting, field) {
      match field {
        "time" => <span class="time">{locale.time(sitting.span.starts)}</span>
        "name" => <bdi class="who">{sitting.name}</bdi>
        "design" => <DesignCell sitting={sitting}/>
        "actions" => if sitting.henna is some(henna) {
          <TurnMenu id={id} sitting={sitting} henna={henna} designs={order.designs}/>
        }
        else => <span class="minutes">"{sitting.minutes}"</span>
      }
    }
  </data_table.Table>
}

view DesignCell(sitting: Sitting) {
  <div class="design">
    if sitting.henna is some(henna) {
      <Hand size={henna.design.size}/>
      <div>
        <bdi>{henna.design.name}</bdi>
        if henna.design != henna.asked {
          <small>
            "Asked for “{henna.asked.name}”"
            if henna.design == henna.allowed { ", limited by the host" }
          </small>
        }
      </div>
    } else {
      <Hand size={:grand} class="bridal"/>
      <div><strong>"The bride's sitting"</strong></div>
    }
  </div>
}
