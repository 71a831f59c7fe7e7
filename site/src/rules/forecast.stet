// How much rail each open sight should leave, if its planned item goes off the far side.
import ./ferry { Ferry }
import ./hull
import ./longings { Longing }

// A crowd at the rail stands about 25 metres from the keel.
const shades_per_millimetre = 4

const least_safe_centimetres = 25

// On their way to the rails, crowds lurch however well they match. The worst that a search found
// was a millimetre for every 49 in the larger one. The booked load has the freeboard for any lurch.
const shades_per_millimetre_of_lurch = 45

// These run from the worst to the best. Only `safe` is a promise.
pub type Verdict = wet | close | safe

// There's no telling once something has gone off the sight's own side.
pub type Forecast = no_telling | rail(centimetres: Int, verdict: Verdict)

// There's an entry for each sight, which is none unless it's open.
pub fn forecasts(ferry: Ferry) -> List<Forecast?> {
  (crowds, plan) = (ferry.crowds(), ferry.plan())
  List.filled_by(ferry.sights.size, turn => {
    sight = ferry.sights[turn]
    if not ferry.is_open(sight) { return none }
    if ferry.has_slipped(sight) { return Forecast.no_telling }
    rail_left(crowds, ferry.bilge, sight.longing, plan[turn])
  })
}

fn rail_left(crowds: [Size], bilge: Size, sight: Longing, item: Longing?) -> Forecast {
  (load, crowd) = (crowds.sum(), crowds[Int(sight)])
  counterweight = if item is some(longing) { crowds[Int(longing)] } else { 0 }
  millimetres = hull.freeboard(load, bilge) - (crowd - counterweight).abs() / shades_per_millimetre
  centimetres = millimetres.floor_div(10)
  if centimetres < 0 { return :rail(centimetres, :wet) }
  may_lurch = load > hull.booked_load
    and max(crowd, counterweight) > millimetres * shades_per_millimetre_of_lurch
  :rail(
    centimetres,
    if centimetres >= least_safe_centimetres and not may_lurch { :safe } else { :close },
  )
}

// It's none if no sight has a verdict.
pub fn worst(of: [Forecast?]) -> Verdict? {
  Verdict.all.first_where(
    verdict => of.any(forecast => forecast is some(:rail(_, given)) and given == verdict)
  )
}
