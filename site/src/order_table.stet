// Each sitting, in order.
import locale
import time
import extra/data_table { Query }
import ../../share/names { isolated }
import ../../src/namesakes { Address }
import ../../src/order { Order, Sitting }
import ../../src/terms { Dropped }
import ../../src/timetable { LostTime }
import ./asking_first { Question }
import ./expected { Expected }
import ./hand { Hand }
import ./host_tools { TurnMenu }
import ./stretches { stretches_of }
import ./who { Name, Who }

// One page is enough for the longest list that an evening can hold, and so a printout has it all.
const everything = Query { page_size: 1_000 }

pub view OrderTable(id: Text, order: Order, is_host: Bool, addresses: List<Address>) {
  live columns = columns_for(order.stage is not :open, is_host)
  live table = data_table.table(stretches_of(order), stretch => stretch.id, @columns, everything)

  // The rows are narrow enough for a phone, where cards would show only a few at a time.
  <data_table.Table table={@table} label="The order" cards={false} class="order">
    view cell(stretch, field) {
      match stretch.part {
        :lost(lost) => <LostCell lost={lost} field={field}/>
        :sitting(sitting) => {
          who = Who.of_sitting(sitting, addresses)
          match field {
            "is_done" => <DoneBox id={id} sitting={sitting} who={who}/>
            "time" => <TimeCell
              starts={sitting.span.starts}
              expected={sitting.expected}
              minutes={sitting.minutes}
            />
            "name" => <SitterCell sitting={sitting} who={who}/>
            else => if sitting.henna is some(henna) and not sitting.is_done {
              <TurnMenu id={id} sitting={sitting} who={who} henna={henna} designs={order.designs}/>
            }
          }
        }
      }
    }
  </data_table.Table>
}

fn columns_for(can_tick: Bool, is_host: Bool) -> List<data_table.Column> {
  var columns: List<data_table.Column> = [
    data_table.column("time", "Time", width: 104, has_data: false),
    data_table.column("name", "Sitting", cell_class: "wrap", has_data: false),
  ]
  if can_tick {
    columns.insert(0, data_table.column("is_done", "Done", width: 56, has_data: false))
  }

  if is_host {
    columns.push(data_table.actions_column("Changes", width: 48))
  }

  columns
}

view DoneBox(id: Text, sitting: Sitting, who: Who) {
  // The tick shows at once, and goes back if it isn't saved. One that resizes waits for the server.
  live saving = Server.order.set_done.pending.last_where(call => {
    call.args.number == sitting.number and call.args.agreed is none
  })

  action save(is_done: Bool) {
    overlap if running

    await asking_first.send(
      agreed => await Server.order.set_done(id, sitting.number, is_done, agreed: agreed),
      _ => Question {
        title: "Take back the tick for {who.in_sentence()}?",
        detail: "The sizes will be worked out again, and a sitting that has begun may change too. Ticking her off again won't bring them back, so keep the tick if she has sat.",
        accept: "Take it back",
        decline: "Keep the tick",
      },
    )
  }

  <input
    type="checkbox"
    aria-label="{sitting.name} is done"
    checked={@saving?.args.is_done else sitting.is_done}
    on.change={save(checked)}
  />
}

view TimeCell(starts: time.TimeOfDay, expected: time.TimeOfDay?, minutes: Int) {
  <span class="time">{locale.time(starts)}</span>
  <Expected at={expected}/>
  <small><span class="minutes">"{minutes}"</span>" min"</small>
}

view LostCell(lost: LostTime, field: Str) {
  match field {
    "time" => <TimeCell starts={lost.span.starts} expected={none} minutes={lost.minutes}/>
    "name" => <span class="who lost">"Lost minutes"</span>
    else => {}
  }
}

view SitterCell(sitting: Sitting, who: Who) {
  <div class="sitter" class.bridal={sitting.henna is none}>
    <Hand size={sitting.henna?.design.size else :grand}/>
    <div class="words">
      <span>
        <Name who={who} class="who" class.done={sitting.is_done}/>
        if sitting.ticked_at is some(minute) {
          <small class="ticked screen-only">"Ticked off at {locale.time(minute)}"</small>
        }
      </span>
      <div class="design">
        if sitting.henna is some(henna) {
          <bdi>{henna.design.name}</bdi>
          if henna.design != henna.asked or henna.dropped is not none {
            <small>
              match henna.dropped {
                none => "Asked for “{isolated(henna.asked.name)}”"
                some(Dropped {
                  name: some(name),
                }) => "Asked for “{isolated(name)}”, no longer offered"
                some(_) => "Asked for a size that's no longer offered"
              }
              if henna.design == henna.allowed and henna.design != henna.asked {
                ", limited by the host"
              }
            </small>
          }
        } else {
          <strong>"The bride's sitting"</strong>
        }
      </div>
    </div>
  </div>
}
