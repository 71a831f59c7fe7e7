// How much rail each open sight should leave, if its planned item goes off the far side.
import ./ferry { Ferry, is_tossed_for }
import ./hull
import ./longings { Longing }

// A crowd at the rail stands about 25 metres from the keel.
const shades_per_millimetre = 4

const least_safe_centimetres = 25

// On their way to the rails, crowds lurch however well they match. The worst that a search found
// was a millimetre for every 49 in the larger one. The booked load has the freeboard for any lurch.
const shades_per_millimetre_of_lurch = 45

// These run from the worst to the best. Only `safe` is a promise.
pub type Verdict = wet | close | safe

// There's no telling once something has gone off the sight's own side.
pub type Forecast = no_telling | rail(centimetres: Int, verdict: Verdict)

// There's an entry for each sight, which is none unless it's open.
pub fn forecasts(ferry: Ferry) -> List<Forecast?> {
  claim result.size == ferry.sights.size
  claim every turn, sight in ferry.sights {
    match result[turn] {
      none => not ferry.is_open(sight)
      some(:no_telling) => ferry.is_open(sight) and is_tossed_for(ferry.tossed, sight, sight.side)
      some(:rail(centimetres, verdict)) => ferry.is_open(sight)
        and not is_tossed_for(ferry.tossed, sight, sight.side)
        and is_fair(ferry, sight.longing, ferry.plan()[turn], centimetres, verdict)
    }
  }

  // While the booked load is all aboard and dry, a sight that has its packed item reads safe.
  claim if ferry.invited == ferry.booked and ferry.spilled == 0 and ferry.bilge == 0 {
    every turn, sight in ferry.sights {
      if ferry.plan()[turn] == sight.packed and not is_tossed_for(ferry.tossed, sight, sight.side) {
        result[turn] is some(:rail(_, :safe))
      }
    }
  }

  (crowds, plan) = (ferry.crowds(), ferry.plan())
  List.filled_by(ferry.sights.size, turn => {
    sight = ferry.sights[turn]
    if not ferry.is_open(sight) { return none }
    if ferry.has_slipped(sight) { return Forecast.no_telling }
    rail_left(crowds, ferry.bilge, sight.longing, plan[turn])
  })
}

pub fn rail_left(crowds: [Size], bilge: Size, sight: Longing, item: Longing?) -> Forecast {
  (load, crowd) = (crowds.sum(), crowds[Int(sight)])
  counterweight = if item is some(longing) { crowds[Int(longing)] } else { 0 }
  millimetres = hull.freeboard(load, bilge) - (crowd - counterweight).abs() / shades_per_millimetre
  centimetres = millimetres.floor_div(10)
  if centimetres < 0 { return :rail(centimetres, :wet) }
  may_lurch = load > hull.booked_load
    and max(crowd, counterweight) > millimetres * shades_per_millimetre_of_lurch
  :rail(
    centimetres,
    if centimetres >= least_safe_centimetres and not may_lurch { :safe } else { :close },
  )
}

// It's none if no sight has a verdict.
pub fn worst(of: [Forecast?]) -> Verdict? {
  claim every forecast in of {
    if forecast is some(:rail(_, verdict)) { result is some(least) and Int(least) <= Int(verdict) }
  }

  claim if result is some(least) {
    of.any(forecast => forecast is some(:rail(_, verdict)) and verdict == least)
  }

  Verdict.all.first_where(
    verdict => of.any(forecast => forecast is some(:rail(_, given)) and given == verdict)
  )
}

// The forecast in README.md's words, and with its figures.
spec fn is_fair(
  ferry: Ferry,
  sight: Longing,
  item: Longing?,
  centimetres: Int,
  verdict: Verdict,
) -> Bool {
  load = if ferry.phase == :sailing { ferry.census.aboard.size } else { ferry.invited }
  (crowd, other) =
    (ferry.crowd(sight), if item is some(longing) { ferry.crowd(longing) } else { 0 })
  millimetres = hull.freeboard(load, ferry.bilge) - (crowd - other).abs() / 4
  is_steady = load <= 30_000 or (crowd <= 45 * millimetres and other <= 45 * millimetres)
  10 * centimetres <= millimetres < 10 * centimetres + 10
    and (verdict == :wet) == (centimetres < 0)
    and (verdict == :safe) == (centimetres >= 25 and is_steady)
}
