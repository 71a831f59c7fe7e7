// The title, and how many shades are in each of the four places.
import ../report { Report }

pub view Ledger(report: Report) {
  <header class="panel ledger">
    <h1>"Room for Thirty Thousand More"</h1>
    <dl>
      <Entry place="Queuing" count={report.queuing}/>
      <Entry place="Aboard" count={report.aboard}/>
      <Entry place="Wading" count={report.wading}/>
      <Entry place="Delivered" count={report.delivered}/>
    </dl>
  </header>
}

view Entry(place: Str, count: Int) {
  <div><dt>{place}</dt><dd>{count.with_commas()}</dd></div>
}
