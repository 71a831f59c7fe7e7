// How the passengers move. Each one heads for the thing it misses if that's in view, and otherwise
// strolls round the deck with a huddle of its own kind.
import math { tau }
import shading { Vec2, direction, fract, mix, sqrt, vec2 }
import ./census { Census }
import ./crush { Crush }
import ./deck { Stance }
import ./longings { Longing, Shade, longing_of, population, quirk }

pub const ticks_per_second = 20
const tick: F32 = 1.0 / ticks_per_second

const huddle_size = 420
const huddles_per_longing = 2 * (population / Longing.all.size / (2 * huddle_size) + 1)

// Speeds are in metres a second. The dead are light on their feet.
const stroll: F32 = 11
const rush: F32 = 21

// Something in the river that's in view. `place` is in metres from the middle of the deck.
pub data Lure { longing: Longing, place: Vec2 }

pub data Surroundings { ticks: Int = 0, lures: List<Lure> = [], is_landing: Bool = false }

// Moves every passenger on by one tick.
pub fn step(edit census: Census, around: Surroundings) {
  crush = Crush.of(census.aboard)
  time = F32(around.ticks) * tick
  huddles = Longing.all.map(
    longing => List.filled_by(huddles_per_longing, huddle => huddle_place(longing, huddle, time))
  )
  views =
    Longing.all.map(longing => around.lures.filter(lure => lure.longing == longing).map(best_view))
  (is_landing, moment) = (around.is_landing, u32.wrap(around.ticks))

  census.walk((shade, rank, edit stance) => {
    longing = longing_of(shade)
    fidget = vec2(quirk(shade, 2 *% moment), quirk(shade, 2 *% moment +% 1)) - 0.5
    shove = crush.shove(longing, stance.place() + fidget) + fidget * 3
    choices = views[Int(longing)]
    if is_landing {
      hurry_to(edit stance, vec2(0, -52), shove, quirk(shade, 0))
    } else if choices.is_empty() {
      stroll_to(edit stance, huddles[Int(longing)][huddle_of(rank)], shove)
    } else {
      hurry_to(edit stance, choices[Int(rank) % choices.size], shove, quirk(shade, 0))
    }
  })
}

// The spot on the rail that's nearest to a lure, kept clear of the narrow ends of the deck.
fn best_view(lure: Lure) -> Vec2 { vec2(shading.sign(lure.place.x) * 33, lure.place.y * 0.5) }

fn hurry_to(edit stance: Stance, goal: Vec2, shove: Vec2, keenness: F32) {
  stance.thrill = min(stance.thrill + (0.7 + keenness * 2) * tick, 1)
  toward = (goal - stance.place()).normalize_or_zero()
  steer(edit stance, toward * (rush * stance.thrill * (0.7 + keenness * 0.6)) + shove * 1.1)
}

fn stroll_to(edit stance: Stance, goal: Vec2, shove: Vec2) {
  stance.thrill = max(stance.thrill - 0.6 * tick, 0)
  toward = goal - stance.place()
  steer(
    edit stance,
    toward * (mix(stroll, rush * 1.4, stance.thrill) / (toward.length() + 7)) + shove * 0.9,
  )
}

fn steer(edit stance: Stance, wanted: Vec2) {
  velocity = stance.velocity().mix(wanted, 0.25)
  stance.move_to(stance.place() + velocity * tick)
  (stance.speed_x, stance.speed_y) = (velocity.x, velocity.y)
}

// Huddles come in pairs that fill up together, and the two of a pair stay on opposite sides of the
// deck. So a crowd with nothing to look at keeps the ferry level, whoever is in it.
fn huddle_of(rank: u32) -> Size { rank / (2 * huddle_size) * 2 + rank % 2 }

fn huddle_place(longing: Longing, huddle: Size, time: F32) -> Vec2 {
  pair = F32(huddle / 2 * Longing.all.size + Int(longing))
  radius = sqrt(fract(pair * 0.7549 + 0.3))
  turns = pair * 0.2849 + F32(huddle % 2) * 0.5 + time * 0.03 * (0.72 - radius)
  direction(fract(turns) * tau) * vec2(28, 41) * radius
}

// A passenger who has already found its huddle.
pub fn settled(shade: Shade, rank: u32) -> Stance {
  var stance = Stance { x: 0, y: 0 }
  elbow_room = direction(quirk(shade, 1) * tau) * sqrt(quirk(shade, 2)) * 4.6
  stance.move_to(huddle_place(longing_of(shade), huddle_of(rank), 0) + elbow_room)
  stance
}

// A passenger who has just run up the gangway at the stern.
pub fn embarking(shade: Shade, _rank: u32) -> Stance {
  across = quirk(shade, 1) * 2 - 1
  var stance = Stance { x: 0, y: 0, speed_x: across * 10, speed_y: -rush, thrill: 1 }
  stance.move_to(vec2(across * 5, 39.5 + quirk(shade, 2) * 2))
  stance
}
