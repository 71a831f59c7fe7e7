// What's drifting ahead, on which side, how many will rush to see it, and what's planned for it.
import icons { Icon }
import ../game
import ../report { Report, Sighting }
import ../rules/forecast { Forecast }
import ../rules/longings { Longing }
import ./words

pub view Lookout(report: Report) {
  <section class="panel lookout">
    <h2>"Drifting ahead on crossing {report.crossing}"</h2>
    if report.sights.is_empty() { <p class="muted">"The mist is lifting…"</p> }
    <ol>
      for turn, sighting in report.sights key turn {
        longing = sighting.sight.longing
        <li class="misses-{longing.name} is-{sighting.progress.name}">
          <button class="plain" disabled={sighting.forecast is none} on.click={game.plan(turn)}>
            <kbd>"{turn + 1}"</kbd>
            <Icon name={words.sight_icon(longing)}/>
            <b>{words.sight_name(longing)}</b>
            <Rush sighting={sighting} crowd={report.crowd(longing)}/>
            if sighting.forecast is some(forecast) {
              <Plan item={sighting.planned} forecast={forecast}/>
            }
          </button>
        </li>
      }
    </ol>
  </section>
}

view Rush(sighting: Sighting, crowd: Size) {
  if sighting.progress == :passed {
    <small>"Gone"</small>
  } else if sighting.progress == :unreached {
    <small>"Not reached"</small>
  } else {
    <small>
      "{crowd.with_commas()} "
      <span>"will rush to the "</span>
      {sighting.sight.side.name}
    </small>
  }
}

view Plan(item: Longing?, forecast: Forecast) {
  <span class="plan">
    if item is some(longing) {
      <span class="planned misses-{longing.name}">{words.item_name(longing)}</span>
    } else {
      <span class="planned nothing">"Nothing planned"</span>
    }
    match forecast {
      :no_telling => <span class="forecast">"No telling"</span>
      :rail(centimetres, verdict) => <span class="forecast looks-{verdict.name}">
        "{describe(centimetres)}, {verdict.name}"
      </span>
    }
  </span>
}

fn describe(centimetres: Int) -> Text {
  if centimetres < 0 { "{-centimetres} cm under" } else { "{centimetres} cm" }
}

expect describe(0) == "0 cm" and describe(-1) == "1 cm under"
