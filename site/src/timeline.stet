// The artist's time as a bar, with a stretch for each sitting.
import locale
import ../../share/names { isolated }
import ../../src/order { Order, Sitting }
import ./stretches { stretches_of }
import ./who { Who }

pub view Timeline(order: Order) {
  <div
    class="timeline"
    role="img"
    aria-label="How the artist's time is shared. The table below has each sitting."
  >
    for stretch in stretches_of(order) {
      match stretch.part {
        :sitting(sitting) => <div
          class="stretch {shade(sitting)}"
          style.flex-grow="{sitting.minutes}"
          title="{Who.of_sitting(sitting, []).in_sentence()}, {locale.time(sitting.span.starts)}"
        >
          if sitting.henna is none { <bdi>{sitting.name}</bdi> }
        </div>
        :lost(lost) => <div
          class="stretch lost"
          style.flex-grow="{lost.minutes}"
          title="Lost minutes, {locale.time(lost.span.starts)}"
        ></div>
      }
    }
    if order.spare_minutes > 0 {
      <div class="stretch spare" style.flex-grow="{order.spare_minutes}"></div>
    }
  </div>
  <ul class="legend">
    <li><span class="bride"></span>"The bride"</li>
    for design in order.designs {
      <li>
        <span class="size-{design.size.name}"></span>"{isolated(design.name)}, {design.minutes} min"
      </li>
    }
    if order.lost is some(lost) {
      <li><span class="lost"></span>"Lost, {lost.minutes} min"</li>
    }
    <li><span class="spare"></span>"Spare"</li>
  </ul>
}

fn shade(sitting: Sitting) -> HtmlName {
  if sitting.henna is some(henna) { "size-{henna.design.size.name}" } else { "bride" }
}
