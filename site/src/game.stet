// The state of the page. One task owns the ferry, steps it twenty times a second, and draws it on
// every frame.
import browser
import gpu
import shading { Vec2, vec2 }
import ./chatter { Remark }
import ./night { Night }
import ./report { Report }
import ./rules/crowd { ticks_per_second }
import ./rules/deck { Side }
import ./rules/ferry { wave }
import ./rules/habit { Habit }
import ./rules/hand { Cue, Hand, lets_hand_stay }
import ./rules/longings { Longing }
import ./world { World }

// This seed opens with a dog on the left, and a loaf in the box.
const first_night = 265

// A touch runs from (0, 0) to (1, 1) across the window.
pub type Order =
  | wave_aboard
  | cast_off
  | plan(turn: Size, item: Longing)
  | toss_off(Longing, Side)
  | touch(Vec2)
  | raise_spyglass
  | new_night

// A pick takes its turn among the orders, or else one that was given just before it would move the
// hand afterwards. Nothing gets a turn while the GPU is away.
type Input = order(Order) | pick(item: Longing, has_turn: Bool)

pub var has_gpu: Bool? = none
pub var report: Report? = none
pub var remarks: List<Remark> = []
pub var is_paused = false

// The ferry runs itself until an order is carried out.
pub var at_oar: Habit? = Habit()
var held: Vec2? = none
var covered = Vec2.zero()

// What the last tick left in hand, and what the player has done since.
var last_in_hand = Longing.bread
var inputs: List<Input> = []

// A pick shows at once, without waiting for its tick.
pub live in_hand = match @inputs.last_where(input => input is :pick(_, _)) {
  some(:pick(item, _)) => item
  else => @last_in_hand
}

// It's carried out at the next tick. Without a GPU there are no ticks, and orders are dropped, or
// else every click at the frozen river would be carried out at once when it thawed.
pub fn order(take given: Order) {
  if @has_gpu == true { @inputs.push(:order(given)) }
}

pub fn take_in_hand(item: Longing) { @inputs.push(:pick(item, @has_gpu == true)) }

// Plans what's in hand for a sight, counting from 0.
pub fn plan(turn: Size) { order(:plan(turn, @in_hand)) }

pub fn press(spot: Vec2) {
  @held = spot
  order(:touch(spot))
}

pub fn drag(spot: Vec2) {
  if @held is not none { @held = spot }
}

pub fn let_go() { @held = none }

pub fn set_paused(is_on: Bool) { @is_paused = is_on }

pub fn set_habit(is_on: Bool) {
  @at_oar = if is_on { some(Habit()) } else { none }
}

// Keeps track of how much of the window the panels take, from the gap that they leave.
pub fn watch_gap(gap: HTMLElement) {
  ResizeObserver(_ => {
    box = gap.get_bounding_client_rect()
    @covered =
      vec2(F32(box.left / F64(window.inner_width)), F32(box.top / F64(window.inner_height)))
  }).observe(gap)
}

// A browser may take its GPU away, as after a long sleep, and then have none for a while.
task find_gpu {
  loop {
    @has_gpu = await gpu.start()
    if @has_gpu == true {
      await gpu.lost()
      @has_gpu = none
    }

    await sleep(2s)
  }
}

// The GPU only ever has a copy of the shades, so without one the night just waits where it is.
pub fn play(canvas: HTMLCanvasElement) {
  var world = World(first_night, already_across: Night.already_across())
  var last_frame = await Window.next_frame(), ticks_due = 1.0
  loop {
    now = await Window.next_frame()
    seconds = (now - replace(edit last_frame, now)) / 1000.0
    if @has_gpu != true or @is_paused { world.drop_gpu_copy() }
    if @has_gpu != true { continue }

    // A hidden tab gets no frames, so the gap is limited.
    if not @is_paused { ticks_due += min(seconds, 0.25) * ticks_per_second }
    while ticks_due >= 1 {
      tick(edit world)
      ticks_due -= 1
    }

    world.draw(canvas, F32(ticks_due), @covered)
  }
}

fn tick(edit world: World) {
  var hand = Hand { item: @in_hand }
  for input in replace(edit @inputs, []) {
    match input {
      :order(given) => carry_out(edit world, edit hand, given)
      :pick(item, has_turn) => if has_turn { hand.item = item }
    }
  }

  move_on(edit world, edit hand)
  @last_in_hand = hand.item
  @report = Report.of(world.ferry)
  @remarks = world.chatter.remarks
}

fn carry_out(edit world: World, edit hand: Hand, given: Order) {
  claim if (old hand).agrees_with_helm(old world.ferry) { hand.agrees_with_helm(world.ferry) }

  cue = Cue.of(world.ferry)
  if not obey(edit world, hand, given) { return }
  @at_oar = none

  // A press that tosses doesn't drag the spyglass over the river, where it would take the next.
  if given is :touch(_) { let_go() }
  if given is :plan(_, _) | :new_night {
    hand.reach_for_next(world.ferry)
  } else {
    hand.follow(world.ferry, cue)
  }
}

fn move_on(edit world: World, edit hand: Hand) {
  claim if (old hand).agrees_with_helm(old world.ferry) { hand.agrees_with_helm(world.ferry) }

  cue = Cue.of(world.ferry)
  follow_habit(edit world)
  world.step(@held)
  hand.follow(world.ferry, cue)
}

// Returns false if the order left the ferry as it was.
fn obey(edit world: World, hand: Hand, given: Order) -> Bool {
  claim result == (given is :new_night or not identical(world.ferry, old world.ferry))
  claim if given is not :plan(_, _) | :new_night { lets_hand_stay(old world.ferry, world.ferry) }

  match given {
    :wave_aboard if world.ferry.room() > 0 => world.ferry.wave_aboard(wave)
    :cast_off if world.ferry.phase == :ready => world.ferry.cast_off()
    :wave_aboard | :cast_off => return false
    :plan(turn, item) => return world.ferry.change_plan(turn, item)
    :new_night => world = another_night()
    :toss_off(longing, side) => return world.ferry.toss_off(longing, side)
    :touch(spot) => return world.touch(hand.item, spot)
    :raise_spyglass => {
      world.raise_spyglass()
      return false
    }
  }

  true
}

fn follow_habit(edit world: World) {
  claim lets_hand_stay(old world.ferry, world.ferry)
  claim if old world.ferry.phase == :sailing { Cue.of(world.ferry) == Cue.of(old world.ferry) }

  var acting = @at_oar else return
  if acting.act(edit world.ferry) { world = another_night() }
  @at_oar = acting
}

fn another_night() -> World { World(u32(Random.below(1_000_000))) }
