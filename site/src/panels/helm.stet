// Says what's going on and what to do about it, and has the buttons for loading and casting off.
import ../game
import ../report { Report }
import ../rules/ferry { wave }
import ../rules/habit { Habit }
import ../rules/phase { Phase }
import ./words

pub view Helm(report: Report) {
  <section class="panel helm">
    <p role="status">{advice(report)}</p>
    if report.spilled > 0 {
      <small>"{report.spilled.with_commas()} overboard on this crossing"</small>
    }
    if game.at_oar is some(at_oar) { <small>{describe_habit(at_oar, report.phase)}</small> }
    if report.phase.is_at_jetty() {
      <div class="orders">
        <button disabled={report.room == 0} on.click={game.order(:wave_aboard)}>
          if report.room == 0 {
            "That's the lot"
          } else {
            "Wave {min(report.room, wave).with_commas()} more aboard"
          }
        </button>
        <button
          class="primary"
          disabled={report.phase == :last_call}
          on.click={game.order(:cast_off)}
        >
          "Cast off"
        </button>
      </div>
    }
    if report.phase == :dawn {
      <button class="primary" on.click={game.order(:new_night)}>"Begin another night"</button>
    }
  </section>
}

fn advice(report: Report) -> Text {
  match report.phase {
    :boarding => "The booked load is coming aboard. Mind the gap."
    :ready => advice_on_loading(report)
    :last_call => countdown(report.invited - report.aboard)
    :sailing => advice_under_way(report)
    :landing => "The far bank. Everybody off, and take your regrets with you."
    :swamped => "Swamped! Everyone is walking home."
    :returning => "Back for the next lot."
    :dawn => verdict(report.crossing, report.soakings)
  }
}

fn advice_on_loading(report: Report) -> Text {
  if report.extras > 0 {
    worst = report.worst_verdict() else panic("every sight has a verdict at the jetty")
    "{report.extras.with_noun("extra", "extras")}. The plan looks {worst.name}."
  } else if report.room > 0 {
    "The box holds enough for the booked load. There's room for {report.room.with_commas()} more, if you like a gamble."
  } else {
    "That's the last of the queue, and the box holds enough for them."
  }
}

fn countdown(missing: Int) -> Text {
  "Casting off once {missing.with_noun("more is", "more are")} aboard."
}

expect countdown(26_000) == "Casting off once 26,000 more are aboard."
expect countdown(1) == "Casting off once 1 more is aboard."

fn advice_under_way(report: Report) -> Text {
  sighting = report.current() else return "Nothing ahead now but the far bank."
  sight = sighting.sight
  warning = "{words.sight_name(sight.longing)} on the {sight.side.name}"
  if sighting.is_answered { return "{warning}. Keep an eye on the rail." }
  item = sighting.planned else return "{warning}, and nothing is planned for it!"
  "{warning}! Toss the {words.item_name(item)} off the {sight.side.opposite().name}."
}

fn describe_habit(at_oar: Habit, phase: Phase) -> Text {
  match phase {
    :ready => "Casting off by habit in {at_oar.seconds_left(phase)} s"
    :dawn => "Another night falls in {at_oar.seconds_left(phase)} s"
    else => "Habit has the oar. Toss something, or switch it off, to take over."
  }
}

fn verdict(crossings: Int, soakings: Int) -> Text {
  "Everyone is across, in {crossings.with_noun("crossing", "crossings")} and with {soakings.with_noun("soaking", "soakings")}. {remark(crossings)}"
}

table remark(crossings: Int) -> Str {
  0..=3 => "Hades very nearly smiles."
  4     => "Home in time to walk Cerberus."
  5     => "One better than the timetable."
  6     => "Just as the timetable says. Extras would be quicker."
  else  => "There will be letters."
}

expect verdict(4, 1200)
  == "Everyone is across, in 4 crossings and with 1,200 soakings. Home in time to walk Cerberus."
