import random
import ./deck { Side }
import ./ferry { Ferry }

// On this night the box has two bones, three loaves, an umbrella, a letter and a fiddle.
const packed: List<Longing?> = [:bread, :dogs, :gossip, :bread, :music]

test "the plan begins with what was packed, and takes the spares before it swaps" {
  var ferry = Ferry(265)
  expect ferry.plan() == packed
  expect ferry.change_plan(1, :bread)
  expect ferry.plan() == [:bread, :bread, :gossip, :bread, :music]
  expect ferry.change_plan(2, :bread)
  expect ferry.plan() == [:bread, :bread, :bread, :gossip, :music]

  // The gossips' bone was freed, so there are two to be had.
  expect ferry.change_plan(0, :dogs) and ferry.change_plan(4, :dogs)
  expect ferry.plan() == [:dogs, :bread, :bread, :gossip, :dogs]
}

test "nothing comes of an item that the box lacks or the sight has, or of a sight that isn't there" {
  var ferry = Ferry(265), last = Ferry(265, already_across: 179_400)
  expect not ferry.change_plan(0, :gardens) and not ferry.change_plan(0, :bread)
  expect ferry.plan() == packed
  expect Longing.all.all(longing => not last.change_plan(2, longing))
}

test "a sight that loses its item has nothing until it's changed, even once there's a spare" {
  var ferry = Ferry(265)
  ferry.cast_off()
  expect ferry.toss_off(:bread, :left) and ferry.plan() == packed
  expect ferry.toss_off(:bread, :left) and ferry.plan() == [:bread, :dogs, :gossip, none, :music]

  // Having nothing can be swapped too.
  expect ferry.change_plan(3, :music) and ferry.plan() == [:bread, :dogs, :gossip, :music, none]
  expect ferry.toss_off(:rain, :right) and ferry.plan() == [none, :dogs, :gossip, :music, none]
  expect not ferry.change_plan(0, :bread)
  expect ferry.change_plan(4, :bread) and ferry.plan() == [none, :dogs, :gossip, :music, :bread]
}

test "a sight that goes by unanswered frees its item, and a swamping ends the plan" {
  set_time_limit(2m)
  var ferry = Ferry(265)
  expect ferry.change_plan(0, :rain)
  ferry.cast_off()
  while ferry.distance <= 124_000 {
    expect ferry.plan()[0] == :rain
    ferry.step()
  }

  expect not ferry.change_plan(0, :dogs) and ferry.change_plan(4, :rain)
  expect ferry.plan() == [none, :dogs, :gossip, :bread, :rain]

  var full = Ferry(265)
  full.wave_aboard(30_000)
  full.cast_off()
  while full.phase != :swamped { full.step() }
  expect full.plan().all(item => item is none) and not full.change_plan(4, :dogs)
}

// The plan as README.md words it. It keeps its own count of the box, and of the open sights.
data Model { box: List<Longing>, open: List<Int>, items: List<Longing?> }

fn Model.having(self, longing: Longing) -> List<Int> {
  @open.filter(turn => @items[turn] == longing)
}

fn Model.close(edit self, turn: Int) {
  @open.retain(other => other != turn)
  @items[turn] = none
}

fn Model.change(edit self, turn: Int, longing: Longing) -> Bool {
  if not @box.has(longing) or not @open.has(turn) or @items[turn] == longing { return false }
  having = @having(longing)
  if @box.count(item => item == longing) > having.size {
    @items[turn] = longing
  } else {
    @items.swap(turn, having[having.size - 1])
  }

  true
}

fn Model.toss(edit self, longing: Longing, answered: Int?) {
  _ = @box.remove(@box.find(longing) else return)
  if answered is some(turn) { @close(turn) }
  having = @having(longing)
  if having.size > @box.count(item => item == longing) { @items[having[having.size - 1]] = none }
}

test "through any mix of changes, tosses and passing sights, the plan matches a plain model" {
  set_time_limit(5m)
  seed = each(0..40)
  var rng = random.new(seed), ferry = Ferry(u32(seed), already_across: 179_000 - seed % 4 * 10_000)
  var model = Model {
    box: Longing.all.flat_map(longing => List.filled(ferry.box.count(longing), longing)),
    open: List.filled_by(ferry.sights.size, turn => turn),
    items: ferry.sights.map(sight => some(sight.packed)),
  }

  while ferry.next_sight() is not none and ferry.phase != :swamped {
    (longing, turn) = (Longing.all[rng.below(6)], rng.below(6))
    expect ferry.change_plan(turn, longing) == model.change(turn, longing)
    if rng.chance(0.2) { ferry.cast_off() }
    if ferry.phase == :sailing and rng.chance(0.1) {
      (item, side) = (Longing.all[rng.below(6)], Side.all[rng.below(2)])
      next = ferry.sights.count(sight => sight.distance + 44_000 < ferry.distance)
      model.toss(item, if side != ferry.sights[next].side { next } else { none })
      _ = ferry.toss_off(item, side)
    }

    expect ferry.plan() == model.items
    for _ in 0..20 { ferry.step() }
    for gone, sight in ferry.sights {
      if sight.distance + 44_000 < ferry.distance { model.close(gone) }
    }
  }
}
