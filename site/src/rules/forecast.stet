// How much rail each open sight should leave, if its planned item goes off the far side.
import ./ferry { Ferry }
import ./hull
import ./longings { Longing }

// A crowd at the rail stands about 25 metres from the keel.
const shades_per_millimetre = 4

const least_safe_centimetres = 25

// These run from the worst to the best. Only `safe` is a promise.
pub type Verdict = wet | close | safe

// There's no telling once something has gone off the sight's own side.
pub type Forecast = no_telling | rail(centimetres: Int, verdict: Verdict)

// There's an entry for each sight, which is none unless it's open.
pub fn forecasts(ferry: Ferry) -> List<Forecast?> {
  (crowds, plan) = (ferry.crowds(), ferry.plan())
  List.filled_by(ferry.sights.size, turn => {
    sight = ferry.sights[turn]
    if not ferry.is_open(sight) { return none }
    if ferry.has_slipped(sight) { return Forecast.no_telling }
    rail_left(hull.freeboard(crowds.sum(), ferry.bilge), crowds, sight.longing, plan[turn])
  })
}

fn rail_left(freeboard: Int, crowds: [Size], sight: Longing, item: Longing?) -> Forecast {
  counterweight = if item is some(longing) { crowds[Int(longing)] } else { 0 }
  difference = (crowds[Int(sight)] - counterweight).abs()
  centimetres = (freeboard - difference / shades_per_millimetre).floor_div(10)
  if centimetres < 0 { return :rail(centimetres, :wet) }
  :rail(centimetres, if centimetres >= least_safe_centimetres { :safe } else { :close })
}

// It's none if no sight has a verdict.
pub fn worst(of: [Forecast?]) -> Verdict? {
  Verdict.all.first_where(
    verdict => of.any(forecast => forecast is some(:rail(_, given)) and given == verdict)
  )
}
