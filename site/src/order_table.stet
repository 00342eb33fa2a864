// Each sitting, in order.
import locale
import extra/data_table { Query }
import ../../src/order { Order, Sitting }
import ./hand { Hand }
import ./host_tools { TurnMenu }

// One page is enough for the longest list that an evening can hold, and so a printout has it all.
const everything = Query { page_size: 1_000 }

pub view OrderTable(id: Text, order: Order, is_host: Bool) {
  live columns = [
    data_table.column("is_done", "Done", sortable: false, width: 72, cell_class: "card-top"),
    data_table.column("time", "Time", cell_class: "card-top", has_data: false),
    data_table.column("name", "Who", sortable: false, cell_class: "card-top"),
    data_table.column("design", "Design", cell_class: "wrap", has_data: false),
    data_table.column("minutes", "Minutes", sortable: false),
    data_table.actions_column("Changes"),
  ].filter(column => match column.field {
    "is_done" => order.stage is not :open
    "actions" => is_host
    else => true
  })

  live table = data_table.table(order.sittings, sitting => "{sitting.number}", @columns, everything)

  <data_table.Table table={@table} label="The order" class="order">
    view cell(sitting, field) {
      match field {
        "is_done" => <DoneBox id={id} sitting={sitting}/>
        "time" => <span class="time">{locale.time(sitting.span.starts)}</span>
        "name" => <bdi class="who" class.done={sitting.is_done}>{sitting.name}</bdi>
        "design" => <DesignCell sitting={sitting}/>
        "actions" => if sitting.henna is some(henna) and not sitting.is_done {
          <TurnMenu id={id} sitting={sitting} henna={henna} designs={order.designs}/>
        }
        else => <span class="minutes">"{sitting.minutes}"</span>
      }
    }
  </data_table.Table>
}

view DoneBox(id: Text, sitting: Sitting) {
  // The tick shows at once, and goes back if it isn't saved.
  live saving = Server.order.set_done.pending.last_where(call => call.args.number == sitting.number)

  <input
    type="checkbox"
    aria-label="{sitting.name} is done"
    checked={@saving?.args.is_done else sitting.is_done}
    on.change={Server.order.set_done(id, sitting.number, checked)}
  />
}

view DesignCell(sitting: Sitting) {
  <div class="design">
    if sitting.henna is some(henna) {
      <Hand size={henna.design.size}/>
      <div>
        <bdi>{henna.design.name}</bdi>
        if henna.design != henna.asked {
          <small>
            "Asked for “{henna.asked.name}”"
            if henna.design == henna.allowed { ", limited by the host" }
          </small>
        }
      </div>
    } else {
      <Hand size={:grand} class="bridal"/>
      <div><strong>"The bride's sitting"</strong></div>
    }
  </div>
}
