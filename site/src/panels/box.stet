// The lost property box: what's in it, who would rush after each thing, and buttons to toss it.
import icons { Icon }
import ../game
import ../report { Report }
import ../rules/deck { Side }
import ../rules/longings { Longing }
import ../rules/lost_property { capacity }
import ./words

pub view LostPropertyBox(report: Report) {
  <section class="panel box">
    <h2>"Lost property, {report.contents.sum()} of {capacity}"</h2>
    <ul>
      for longing in Longing.all { <Compartment report={report} longing={longing}/> }
    </ul>
    <small class="hint">
      if report.room > 0 {
        "Pick an item, and press a sight to plan it. Each + is what the next wave would add."
      } else {
        "Under way, click the river to toss what you've picked. Press the crowd for a closer look."
      }
    </small>
  </section>
}

view Compartment(report: Report, longing: Longing) {
  held = report.in_box(longing)
  can_toss = held > 0 and report.phase == :sailing

  <li class="misses-{longing.name}" class.gone={held == 0}>
    <TossButton longing={longing} side={:left} can_toss={can_toss}/>
    <button
      class="plain item"
      aria-pressed={game.in_hand == longing}
      on.click={game.take_in_hand(longing)}
    >
      <Icon name={words.item_icon(longing)}/>
      <span>
        <b>"{words.item_name(longing)} ×{held}"</b>
        <small>"{report.crowd(longing).with_noun("misses", "miss")} {longing.name}"</small>
      </span>
      if report.room > 0 {
        <span class="next-wave">"+{report.in_next_wave(longing).with_commas()}"</span>
      }
    </button>
    <TossButton longing={longing} side={:right} can_toss={can_toss}/>
  </li>
}

view TossButton(longing: Longing, side: Side, can_toss: Bool) {
  <button
    class="plain toss"
    aria-label="Toss the {words.item_name(longing)} {side.name}"
    disabled={not can_toss}
    on.click={game.order(:toss_off(longing, side))}
  >
    <Icon name={if side == :left { icons.chevron_left } else { icons.chevron_right }}/>
  </button>
}
