// The state of the page. One task owns the ferry, steps it twenty times a second, and draws it on
// every frame.
import browser
import gpu
import shading { Vec2, vec2 }
import ./chatter { Remark }
import ./night { Night }
import ./report { Report }
import ./rules/course { Sight }
import ./rules/crowd { ticks_per_second }
import ./rules/deck { Side }
import ./rules/ferry { Ferry, asks_nothing_new, wave }
import ./rules/habit { Habit }
import ./rules/longings { Longing }
import ./world { World }

// This seed opens with a dog on the left, and a loaf in the box.
const first_night = 265

// A touch runs from (0, 0) to (1, 1) across the window.
pub type Order =
  | wave_aboard
  | cast_off
  | pick(Longing)
  | plan(turn: Size, item: Longing)
  | toss_off(Longing, Side)
  | touch(Vec2)
  | new_night

pub var has_gpu: Bool? = none
pub var report: Report? = none
pub var remarks: List<Remark> = []
pub var is_paused = false
pub var in_hand = Longing.bread

// The ferry runs itself until an order is carried out.
pub var at_oar: Habit? = Habit()
var held: Vec2? = none
var covered = Vec2.zero()
var orders: List<Order> = []

// It's carried out at the next tick. Without a GPU there are no ticks, and orders are dropped, or
// else every click at the frozen river would be carried out at once when it thawed.
pub fn order(take given: Order) {
  if @has_gpu == true { @orders.push(given) }
}

// Plans what's in hand for a sight, counting from 0.
pub fn plan(turn: Size) { order(:plan(turn, @in_hand)) }

pub fn press(spot: Vec2) {
  @held = spot
  order(:touch(spot))
}

pub fn drag(spot: Vec2) {
  if @held is not none { @held = spot }
}

pub fn let_go() { @held = none }

// A pick shows at once. It also takes its turn among the orders, or else one that was given just
// before it would move the hand afterwards.
pub fn take_in_hand(longing: Longing) {
  @in_hand = longing
  order(:pick(longing))
}

pub fn set_paused(is_on: Bool) { @is_paused = is_on }

pub fn set_habit(is_on: Bool) {
  @at_oar = if is_on { some(Habit()) } else { none }
}

// Keeps track of how much of the window the panels take, from the gap that they leave.
pub fn watch_gap(gap: HTMLElement) {
  ResizeObserver(_ => {
    box = gap.get_bounding_client_rect()
    @covered =
      vec2(F32(box.left / F64(window.inner_width)), F32(box.top / F64(window.inner_height)))
  }).observe(gap)
}

// A browser may take its GPU away, as after a long sleep, and then have none for a while.
task find_gpu {
  loop {
    @has_gpu = await gpu.start()
    if @has_gpu == true {
      await gpu.lost()
      @has_gpu = none
    }

    await sleep(2s)
  }
}

// The GPU only ever has a copy of the shades, so without one the night just waits where it is.
pub fn play(canvas: HTMLCanvasElement) {
  var world = World(first_night, already_across: Night.already_across())
  var last_frame = await Window.next_frame(), ticks_due = 1.0
  loop {
    now = await Window.next_frame()
    seconds = (now - replace(edit last_frame, now)) / 1000.0
    if @has_gpu != true or @is_paused { world.drop_gpu_copy() }
    if @has_gpu != true { continue }

    // A hidden tab gets no frames, so the gap is limited.
    if not @is_paused { ticks_due += min(seconds, 0.25) * ticks_per_second }
    while ticks_due >= 1 {
      tick(edit world)
      ticks_due -= 1
    }

    world.draw(canvas, F32(ticks_due), @covered)
  }
}

fn tick(edit world: World) {
  for given in replace(edit @orders, []) { carry_out(edit world, given) }
  move_on(edit world)
  @report = Report.of(world.ferry)
  @remarks = world.chatter.remarks
}

fn carry_out(edit world: World, given: Order) {
  // Only a pick can put the hand at odds with the helm.
  claim if (old world.ferry).agrees_with(old @in_hand) and given is not :pick(_) {
    world.ferry.agrees_with(@in_hand)
  }

  before = coming_up(world.ferry)
  if not obey(edit world, given) { return }
  @at_oar = none

  // A press that tosses doesn't drag the spyglass over the river, where it would take the next.
  if given is :touch(_) { let_go() }
  if given is :plan(_, _) | :new_night or coming_up(world.ferry) != before {
    reach_for_next(world.ferry)
  }
}

fn move_on(edit world: World) {
  claim if (old world.ferry).agrees_with(old @in_hand) { world.ferry.agrees_with(@in_hand) }

  before = coming_up(world.ferry)
  follow_habit(edit world)
  world.step(@held)
  if coming_up(world.ferry) != before { reach_for_next(world.ferry) }
}

// The first sight comes into view as the booking closes, and comes up again as the ferry leaves.
fn coming_up(ferry: Ferry) -> (Sight?, Bool) { (ferry.next_sight(), ferry.phase == :sailing) }

// Charon's hand goes to the next open sight's item, if it has one.
fn reach_for_next(ferry: Ferry) {
  claim ferry.agrees_with(@in_hand)

  sight = ferry.sights.first_where(sight => ferry.is_open(sight)) else return
  @in_hand = ferry.planned_for(sight) else return
}

// Returns false if nothing came of the order.
fn obey(edit world: World, given: Order) -> Bool {
  claim result == (given is :new_night or not identical(world.ferry, old world.ferry))
  claim if given is not :plan(_, _) | :new_night { asks_nothing_new(old world.ferry, world.ferry) }
  claim if given is not :pick(_) { @in_hand == old @in_hand }

  match given {
    :wave_aboard if world.ferry.room() > 0 => world.ferry.wave_aboard(wave)
    :cast_off if world.ferry.phase == :ready => world.ferry.cast_off()
    :wave_aboard | :cast_off => return false
    :pick(longing) => {
      @in_hand = longing
      return false
    }
    :plan(turn, item) => return world.ferry.change_plan(turn, item)
    :new_night => world = another_night()
    :toss_off(longing, side) => return world.ferry.toss_off(longing, side)
    :touch(spot) => return world.touch(@in_hand, spot)
  }

  true
}

fn follow_habit(edit world: World) {
  claim asks_nothing_new(old world.ferry, world.ferry)
  claim if old world.ferry.phase == :sailing {
    coming_up(world.ferry) == coming_up(old world.ferry)
  }

  var acting = @at_oar else return
  if acting.act(edit world.ferry) { world = another_night() }
  @at_oar = acting
}

fn another_night() -> World { World(u32(Random.below(1_000_000))) }
