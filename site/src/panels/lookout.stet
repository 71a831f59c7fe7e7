// What's drifting ahead, on which side, and how many will rush to see it.
import icons { Icon }
import ../report { Report }
import ./words

pub view Lookout(report: Report) {
  <section class="panel lookout">
    <h2>"Drifting ahead on crossing {report.crossing}"</h2>
    if report.sights.is_empty() { <p class="muted">"The mist is lifting…"</p> }
    <ol>
      for turn, sighting in report.sights key turn {
        longing = sighting.sight.longing
        <li class="misses-{longing.name} is-{sighting.progress.name}">
          <Icon name={words.sight_icon(longing)}/>
          <div>
            <b>{words.sight_name(longing)}</b>
            if sighting.progress == :passed {
              <small>"Gone"</small>
            } else if sighting.progress == :unreached {
              <small>"Not reached"</small>
            } else {
              <small>
                "{report.crowd(longing).with_commas()} "
                <span>"will rush to the "</span>
                {sighting.sight.side.name}
              </small>
            }
          </div>
        </li>
      }
    </ol>
  </section>
}
