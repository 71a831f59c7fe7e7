// Picks a shade now and then, and has it say something that suits its plight.
import random { Rng }
import shading { Vec2, vec2 }
import ./complaints { Mood }
import ./rules/census { Passenger, Wader }
import ./rules/crowd { ticks_per_second }
import ./rules/deck { metre }
import ./rules/ferry { Ferry }
import ./rules/longings { Longing, Shade, longing_of }
import ./scene/shades
import ./scene/stage { Stage }

const ticks_between = 2 * ticks_per_second
const ticks_shown = 4 * ticks_per_second

data Speaker { shade: Shade, at: Vec2, mood: Mood }

// `at` is a place in the scene, and `spot` is where that is in the window.
pub data Remark { key said_at: Int, text: Text, longing: Longing, at: Vec2, spot: Vec2 }

// `said` counts the remarks made in each mood, so that its lines take turns.
pub type Chatter { pub readonly remarks: List<Remark> = [], said: Map<Mood, Int> = Map(), rng: Rng }

pub fn Chatter.new(seed: u32) -> Chatter { Chatter { rng: random.new(seed) } }

pub fn Chatter.step(edit self, ferry: Ferry, stage: Stage) {
  @remarks.retain(remark => ferry.ticks < remark.said_at + ticks_shown)
  for edit remark in @remarks { remark.spot = stage.to_window(remark.at) }
  if @remarks.any(remark => ferry.ticks < remark.said_at + ticks_between) { return }

  speaker = pick_speaker(ferry, stage, edit @rng) else return
  spot = stage.to_window(speaker.at)
  is_clear = @remarks.all(remark => (remark.spot.y - spot.y).abs() > 0.1)
  if is_clear and (spot - 0.5).max_abs_component() < 0.42 { @say(speaker, spot, ferry.ticks) }
}

fn Chatter.say(edit self, speaker: Speaker, spot: Vec2, said_at: Int) {
  lines = complaints.lines_for(speaker.mood)
  edit turn = @said.get_or_insert(speaker.mood, 0)
  text = lines[turn % lines.size]
  turn += 1
  @remarks.push(Remark { said_at, text, longing: longing_of(speaker.shade), at: speaker.at, spot })
}

// Someone who has just fallen in always gets the first word.
fn pick_speaker(ferry: Ferry, stage: Stage, edit rng: Rng) -> Speaker? {
  if ferry.census.wading.last() is some(wader) and wader.ticks_wet < ticks_per_second {
    surfaced = shades.wader(stage, Wader { ..wader, ticks_wet: ticks_per_second })
    Speaker { shade: wader.shade, at: surfaced.at + vec2(0, 14), mood: :soaked }
  } else if ferry.phase.is_at_jetty() and rng.chance(0.4) {
    index = rng.below(2500)
    shade = try ferry.census.queuing.get(index)
    Speaker { shade, at: shades.queuer(stage, shade, F32(index)).at, mood: :queuing }
  } else {
    passenger = try pick_passenger(ferry, edit rng)
    mood = try mood_aboard(ferry, passenger)
    stance = passenger.stance
    place = if mood is :thrilled(_) { stance.goal() } else { stance.place() }
    Speaker { shade: passenger.shade, at: stage.from_deck(place), mood }
  }
}

// At the jetty, a bubble from anywhere but the stern could cover one of the sights.
fn pick_passenger(ferry: Ferry, edit rng: Rng) -> Passenger? {
  if not ferry.phase.is_at_jetty() { return rng.choice(ferry.census.aboard) }
  rng.choice(ferry.census.aboard.filter(passenger => passenger.stance.y > 20 * metre))
}

// During a rush, the bystanders can't get a word in.
fn mood_aboard(ferry: Ferry, passenger: Passenger) -> Mood? {
  (longing, lures) = (longing_of(passenger.shade), ferry.lures())
  if ferry.phase == :landing { return :arriving }
  if passenger.stance.thrill > 0.5 and lures.any(lure => lure.longing == longing) {
    return :thrilled(longing)
  }

  if not lures.is_empty() { return none }
  if ferry.percent_flooded() > 10 { return :damp }
  if ferry.phase != :boarding and ferry.census.aboard.size > ferry.booked {
    :squashed
  } else {
    :idle
  }
}
