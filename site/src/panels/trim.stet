// The ferry from astern, which shows how near the low rail is to the water.
import ../report { Report }
import ../rules/deck { Side }

const half_beam = 52.0
const millimetres_per_unit = 48.0

pub view Trim(report: Report) {
  height = F64(report.freeboard) / millimetres_per_unit
  degrees =
    (F64(report.lean) / millimetres_per_unit / half_beam).clamp(-0.6, 0.6).asin().to_degrees()

  <section class="panel trim" class.slopping={report.clearance() < 0}>
    <svg viewBox="-80 -34 160 56" aria-hidden="true">
      <g transform="translate(0 {-height}) rotate({degrees})">
        <path class="hull" d="M-52 0H52Q46 26 0 28Q-46 26 -52 0ZM0 28V-9"/>
        <circle class="lantern" cy="-10" r="2.5"/>
      </g>
      <rect class="water" x="-80" width="160" height="22" rx="2"/>
    </svg>
    <p>{describe_rail(report)}</p>
    <small>"Bilge {report.percent_flooded}% full"</small>
  </section>
}

fn describe_rail(report: Report) -> Text {
  if report.freeboard <= 0 { return "Awash from end to end" }
  centimetres = report.clearance().abs().ceil_div(10)
  if report.clearance() >= 0 { return "{centimetres} cm to spare" }
  "{centimetres} cm under on the {Side.of(report.lean).name}!"
}
