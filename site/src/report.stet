// The few figures that the panels show, copied out of the ferry after each tick.
import ./rules/course { Sight, is_in_range, notice_range }
import ./rules/ferry { Ferry }
import ./rules/forecast { Forecast, Verdict, forecasts, worst }
import ./rules/longings { Longing }
import ./rules/phase { Phase }

// `crowds`, `next_wave` and the box's `contents` have an entry for each longing.
pub data Report {
  phase: Phase,
  crossing: Int,
  queuing: Int,
  aboard: Int,
  wading: Int,
  delivered: Int,
  extras: Int,
  invited: Int,
  room: Int,
  spilled: Int,
  soakings: Int,
  lean: Int,
  freeboard: Int,
  percent_flooded: Int,
  crowds: List<Size>,
  next_wave: List<Size>,
  contents: List<Size>,
  sights: List<Sighting>,
}

pub type Progress = ahead | coming | alongside | passed | unreached

// It's answered once anything has been tossed for it off the far side. Only an open sight has an
// item planned, or a forecast.
pub data Sighting {
  sight: Sight,
  progress: Progress,
  is_answered: Bool,
  planned: Longing?,
  forecast: Forecast?,
}

pub fn Report.of(ferry: Ferry) -> Report {
  outlook = forecasts(ferry)
  Report {
    phase: ferry.phase,
    crossing: ferry.crossing,
    queuing: ferry.census.queuing.size,
    aboard: ferry.census.aboard.size,
    wading: ferry.census.wading.size,
    delivered: ferry.census.delivered.size,
    extras: ferry.invited - ferry.booked,
    invited: ferry.invited,
    room: ferry.room(),
    spilled: ferry.spilled,
    soakings: ferry.soakings,
    lean: ferry.lean(),
    freeboard: ferry.freeboard(),
    percent_flooded: ferry.percent_flooded(),
    crowds: ferry.crowds(),
    next_wave: ferry.next_wave(),
    contents: ferry.box.contents(),
    sights: List.filled_by(
      outlook.size,
      turn => sighting_of(ferry, ferry.sights[turn], outlook[turn]),
    ),
  }
}

fn sighting_of(ferry: Ferry, sight: Sight, forecast: Forecast?) -> Sighting {
  Sighting {
    sight,
    progress: progress_of(ferry, sight),
    is_answered: ferry.has_answered(sight),
    planned: ferry.planned_for(sight),
    forecast,
  }
}

fn progress_of(ferry: Ferry, sight: Sight) -> Progress {
  if ferry.phase.is_at_jetty() { return :ahead }
  if ferry.phase != :sailing {
    return if sight.distance - ferry.farthest > notice_range { :unreached } else { :passed }
  }

  next = ferry.next_sight() else return :passed
  if sight.distance < next.distance { return :passed }
  if sight != next { return :ahead }
  if is_in_range(sight.distance, ferry.distance) { :alongside } else { :coming }
}

pub fn Report.crowd(self, longing: Longing) -> Size { @crowds[Int(longing)] }

pub fn Report.in_next_wave(self, longing: Longing) -> Size { @next_wave[Int(longing)] }

pub fn Report.in_box(self, longing: Longing) -> Size { @contents[Int(longing)] }

// How many millimetres the low rail is above the river. It's negative when the rail is under.
pub fn Report.clearance(self) -> Int { @freeboard - @lean.abs() }

pub fn Report.current(self) -> Sighting? {
  @sights.first_where(sighting => sighting.progress is :coming | :alongside)
}

pub fn Report.worst_verdict(self) -> Verdict? { worst(@sights.map(sighting => sighting.forecast)) }
