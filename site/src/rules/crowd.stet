// How the passengers move. Each one rushes to the rail if the thing it misses is in view, and
// otherwise drifts about the deck with its own kind.
import shading { Vec2, abs, saturate, sin, vec2 }
import ./census { Census, Passenger }
import ./crush { Crush }
import ./deck { Side, Stance }
import ./longings { Longing, Shade, longing_of, quirk }
import ./spots { Crowd }

pub const ticks_per_second = 20
const tick: F32 = 1.0 / ticks_per_second

// Choosing a spot is slow, so the passengers take turns at it.
const ticks_per_thought = 8

// In metres a second. The dead are light on their feet.
const rush: F32 = 15

// Something in the river that's in view. It's `abreast` metres astern of the middle of the deck.
pub data Lure { longing: Longing, side: Side, abreast: F32 }

pub data Surroundings { ticks: Int = 0, lures: List<Lure> = [], is_landing: Bool = false }

// Moves every passenger on by one tick.
pub fn step(edit census: Census, around: Surroundings) {
  (crush, crowds) = (Crush.of(census.aboard), crowds_of(census.aboard))
  lures = Longing.all.map(longing => around.lures.filter(lure => lure.longing == longing))
  (time, turn) = (F32(around.ticks) * tick, u32.wrap(around.ticks) % ticks_per_thought)

  census.walk((shade, rank, edit stance) => {
    longing = Int(longing_of(shade))
    if shade % ticks_per_thought == turn {
      stance.aim_for(
        if around.is_landing {
          gangway_at_bow(shade)
        } else {
          chosen_spot(shade, rank, crowds[longing], lures[longing], time)
        }
      )
    }

    if around.is_landing or not lures[longing].is_empty() {
      hurry(edit stance, shade, time)
    } else {
      stroll(edit stance, shade, crush)
    }
  })
}

// Puts everyone straight on the spot that they would have strolled to, standing still.
pub fn settle(edit census: Census) {
  crowds = crowds_of(census.aboard)
  census.walk((shade, rank, edit stance) => {
    spot = spots.at_ease(shade, rank, crowds[Int(longing_of(shade))], 0)
    stance = Stance { x: 0, y: 0 }
    stance.aim_for(spot)
    stance.move_to(spot)
  })
}

// A passenger who has just run up the gangway at the stern.
pub fn embarking(shade: Shade) -> Stance {
  var stance = Stance { x: 0, y: 0, speed_y: -rush, thrill: 0.6 }
  stance.move_to(vec2(quirk(shade, :lane) * 8 - 4, 41 + quirk(shade, :dawdling) * 1.5))
  stance
}

fn gangway_at_bow(shade: Shade) -> Vec2 { vec2(quirk(shade, :lane) * 8 - 4, -60) }

fn crowds_of(aboard: [Passenger]) -> List<Crowd> {
  (sizes, total) = (census.headcounts(aboard), F32(max(aboard.size, 1)))
  List.filled_by(sizes.size, i => Crowd {
    size: F32(sizes[i]),
    share: F32(sizes[i]) / total,
    after: F32(sizes[..i].sum()) / total,
  })
}

// A crowd that has several things to look at is dealt out evenly among them.
fn chosen_spot(shade: Shade, rank: u32, crowd: Crowd, lures: [Lure], time: F32) -> Vec2 {
  if lures.is_empty() { return spots.at_ease(shade, rank, crowd, time) }
  lure = lures[Int(rank) % lures.size]
  spots.at_rail(shade, crowd, lure.side, lure.abreast, time)
}

fn hurry(edit stance: Stance, shade: Shade, time: F32) {
  keenness = quirk(shade, :keenness)
  stance.thrill = min(stance.thrill + (0.2 + keenness * 0.55) * tick, 1)
  toward = stance.goal() - stance.place()
  wanted = toward * (rush * stance.thrill * (0.9 + keenness * 0.5) / (toward.length() + 2.5))
  weaving =
    pull_of_lane(stance.place(), keenness, time) * wanted.x * saturate(abs(toward.x) / 6 - 0.6)
  steer(edit stance, wanted + vec2(0, weaving))
}

// Winding lanes run across the deck. The pull is reversed for those who are going the other way,
// so two crowds take alternate lanes, and thread through each other.
fn pull_of_lane(place: Vec2, keenness: F32, time: F32) -> F32 {
  sin(place.y * 0.8 + sin(place.x * 0.17 + place.y * 0.09 + time * 0.5) * 1.5 + keenness * 1.3)
    * 1.1
}

fn stroll(edit stance: Stance, shade: Shade, crush: Crush) {
  keenness = quirk(shade, :keenness)
  stance.thrill = max(stance.thrill - 0.4 * tick, 0)
  toward = stance.goal() - stance.place()
  shove = crush.shove(stance.place() + (keenness - 0.5))
  steer(edit stance, toward * (rush * (1.2 + keenness) / (toward.length() + 12)) + shove * 7)
}

fn steer(edit stance: Stance, wanted: Vec2) {
  velocity = stance.velocity().mix(wanted, 0.3)
  stance.move_to(stance.place() + velocity * tick)
  (stance.speed_x, stance.speed_y) = (velocity.x, velocity.y)
}
