// A night's work: the ferry boards, crosses, lands and comes back, until the queue is gone.
import random { Rng }
import ./census { Census, Wader, headcount, headcounts, splits_evenly, tally }
import ./course { Sight, balances, is_in_range, river_width }
import ./crowd { Lure, Surroundings }
import ./deck { Side, in_metres, metre }
import ./hull { booked_load, full_load }
import ./longings { Longing, population }
import ./lost_property { LostProperty, is_packed_fairly }
import ./phase { Phase, leads_to }
import ./plan { counts_on, is_covered, is_last_with }

// These are all for one tick.
pub const sailing_speed = 2 * metre / 5
const returning_speed = 5 * metre
const gangway_flow = 200

// How many extras come aboard for each wave of Charon's hand.
pub const wave = 5000

// A toss always clears the rail, and never goes out of sight.
const nearest_throw = 38 * metre
const farthest_throw = 52 * metre

// A piece of lost property that has been tossed in the river. Wherever it splashes, the current
// brings it level with the next sight, so that the two drift out of view together.
pub data Toss { longing: Longing, x: Int, splash: Int, distance: Int, tossed_at: Int }

// `invited` counts the booked load and the extras, whether or not they've come aboard yet.
// `farthest` and `spilled` are for this crossing, and `soakings` for the whole night. `planned` has
// an item for each sight, which only counts while that sight is open.
pub type Ferry {
  pub readonly census: Census,
  pub readonly phase: Phase = :boarding,
  pub readonly crossing: Int = 1,
  pub readonly booked: Size = 0,
  pub readonly invited: Size = booked_load,
  pub readonly sights: List<Sight> = [],
  pub readonly box: LostProperty = LostProperty.empty(),
  pub readonly tossed: List<Toss> = [],
  pub readonly distance: Int = 0,
  pub readonly farthest: Int = 0,
  pub readonly bilge: Size = 0,
  pub readonly spilled: Size = 0,
  pub readonly soakings: Size = 0,
  pub readonly ticks: Int = 0,
  planned: List<Longing?> = [],
  rng: Rng,
}
  claim @census.aboard.size <= @invited <= full_load
  claim @sights.size <= 5
  claim 0 <= @distance <= river_width(@sights)
  claim if @phase is :returning | :dawn { @farthest >= @distance } else { @farthest == @distance }
  claim every method {
    @phase == :boarding or @farthest == max(old @farthest, @distance)
  }
  claim if @phase == :boarding { @invited == booked_load }
  claim if @phase == :landing { @distance >= river_width(@sights) }
  claim if @phase == :returning { @census.aboard.is_empty() }
  claim if @phase == :dawn { @census.delivered.size == population }
  // The ferry never carries on with a full bilge.
  claim if @phase is :sailing | :landing { @freeboard() > 0 }
  claim if @phase == :swamped { @bilge == hull.brimful }
  // No order and no tick skips a phase, so the ferry only ever sails once it has been `ready`.
  claim every method { @phase == old @phase or leads_to(old @phase, @phase) }
  // Whatever Charon does, shades are only delivered by a ferry that has reached the far bank.
  claim every method {
    old @phase == :landing or @census.delivered == old @census.delivered
  }
  // Several claims below lapse once someone spills, so that count can't be allowed to run ahead.
  claim every method {
    @spilled - old @spilled == @soakings - old @soakings or @phase == :boarding
  }
  // Each crossing starts from the near bank, with a dry bilge and nothing tossed.
  claim if @phase is :boarding | :ready | :last_call {
    @distance == 0 and @bilge == 0 and @spilled == 0 and @tossed.is_empty()
  }
  // The booked load is thirty thousand, or else everyone who has yet to cross, and the ferry never
  // sails without them.
  claim if @phase.has_plan() {
    @booked == min(booked_load, population - @census.delivered.size)
      and @booked <= @census.aboard.size + @spilled
  }
  // Every extra who has been waved on is either aboard or in the queue.
  claim if @phase.is_at_jetty() { @invited <= @census.aboard.size + @census.queuing.size }
  // The ferry sails with all of them and nobody else, and only waits while one is missing.
  claim if @phase == :sailing { @census.aboard.size + @spilled == @invited }
  claim if @phase == :last_call { @census.aboard.size < @invited }
  // Whenever the ferry could cast off, the box has an item for each sight that balances it for the
  // booked load.
  claim if @phase.is_at_jetty() {
    @booked <= @census.aboard.size and @box.answers(@sights) and every sight in @sights {
      balances(@census.aboard[..@booked], sight.longing, sight.packed)
    }
  }
  // They go on balancing under way, for as long as nobody has spilled.
  claim if @phase == :sailing and @spilled == 0 {
    every sight in @sights {
      balances(@census.aboard[..@booked], sight.longing, sight.packed)
    }
  }
  // So do the two halves of a crowd that's split by an item of its own kind.
  claim if @phase is :boarding | :ready | :last_call | :sailing and @spilled == 0 {
    splits_evenly(@census.aboard)
  }
  // No two of the ferry's sights are ever in range together.
  claim course.is_well_spaced(@sights)
  claim if @phase.has_plan() { @sights.size >= 2 }
  // Whoever tosses only what was packed still has an item for each sight that has had none.
  claim if @phase == :sailing and is_as_packed(@tossed, @sights) {
    @box.answers(untried(@sights, @tossed))
  }
  // The box is packed on top of what was kept, as the booking closes. Until the next packing, only
  // a toss takes anything out of it, and nothing is added.
  claim every method {
    if old @phase == :boarding and @phase == :ready {
      is_packed_fairly(old @box, @box, @sights)
    } else {
      identical(@box, old @box) or is_one_toss(old self, self)
    }
  }
  // The plan never counts on more of an item than the box holds.
  claim @planned.size == @sights.size
  claim if @phase.has_plan() {
    is_covered(still_open(@planned, @sights, @tossed, @distance), @box)
  }

// How many shades begin the night on the far bank. Only tests ask for any.
pub type HeadStart = Int where 0 <= it < population

// The night begins with the first booked load already aboard.
pub fn Ferry.new(seed: u32, already_across: HeadStart = 0) -> Ferry {
  claim result.phase == :ready and result.census.delivered.size == already_across
  claim result.is_planned_as_packed()
  claim is_packed_fairly(LostProperty.empty(), result.box, result.sights)

  var census = Census(seed)
  census.board(already_across, crowd.embarking)
  for index in reverse 0..already_across { census.deliver(index) }
  census.board(min(booked_load, census.queuing.size), crowd.embarking)
  crowd.settle(edit census)
  var ferry = Ferry { census, rng: random.new(seed) }
  ferry.close_booking()
  ferry
}

// ## How it sits in the water

pub fn Ferry.lean(self) -> Int {
  claim result == @census.aboard.sum(passenger => Int(passenger.stance.x)) / hull.stiffness

  hull.lean(@census.aboard)
}

pub fn Ferry.freeboard(self) -> Int { hull.freeboard(@census.aboard.size, @bilge) }

// How far the low rail is under water.
fn Ferry.dip(self) -> Size { max(@lean().abs() - @freeboard(), 0) }

// At 100, the bilge water has used up all of the freeboard.
pub fn Ferry.percent_flooded(self) -> Int {
  claim 0 <= result <= 100
  claim (result == 100) == (@freeboard() <= 0)
  claim if @bilge == 0 { result == 0 }

  when_dry = hull.freeboard(@census.aboard.size, 0)
  min(100 * (when_dry - @freeboard()) / when_dry, 100)
}

// The sight that's alongside, or else the next one to come.
pub fn Ferry.next_sight(self) -> Sight? {
  claim if result is some(next) {
    @sights.has(next) and next.distance >= @distance - course.notice_range
  }

  claim every sight in @sights {
    if sight.distance >= @distance { result is some(next) and next.distance <= sight.distance }
  }

  claim every sight in @sights {
    if is_near(sight.distance, @distance) { result == sight }
  }

  @sights.first_where(sight => sight.distance + course.notice_range >= @distance)
}

// Any item off the far side answers a sight, whether or not it was packed for it.
pub fn Ferry.has_answered(self, sight: Sight) -> Bool {
  claim result == is_tossed_for(@tossed, sight, sight.side.opposite())

  @tossed.any(toss => toss.distance == sight.distance and Side.of(toss.x) != sight.side)
}

// Whether anything has gone off the sight's own side.
pub fn Ferry.has_slipped(self, sight: Sight) -> Bool {
  claim result == is_tossed_for(@tossed, sight, sight.side)

  @tossed.any(toss => toss.distance == sight.distance and Side.of(toss.x) == sight.side)
}

// ## The crowds

// How many of those at the head of the queue have been waved on.
fn Ferry.yet_to_board(self) -> Size {
  if @phase.is_at_jetty() { @invited - @census.aboard.size } else { 0 }
}

// The size of each longing's crowd. At the jetty, that includes the extras who have yet to board.
pub fn Ferry.crowds(self) -> List<Size> {
  claim result.size == Longing.all.size
  claim every longing: Longing { result[Int(longing)] == @crowd(longing) }
  claim result.sum() == (if @phase.is_at_jetty() { @invited } else { @census.aboard.size })

  (aboard, coming) = (headcounts(@census.aboard), @census.queuing[..@yet_to_board()])
  proof census.all_are_counted(@census.aboard, coming)
  Longing.all.map(longing => aboard[Int(longing)] + tally(coming, longing))
}

// How many another wave would add to each of them.
pub fn Ferry.next_wave(self) -> List<Size> {
  claim result.size == Longing.all.size

  next = @census.queuing[@yet_to_board()..][..min(wave, @room())]
  Longing.all.map(longing => tally(next, longing))
}

// ## The plan

// A sight is open until it's answered or gone, or the crossing ends.
pub fn Ferry.is_open(self, sight: Sight) -> Bool {
  claim if @phase.is_at_jetty() and @sights.has(sight) { result }
  claim if not @phase.has_plan() { not result }
  claim if @phase == :sailing { result != is_closed(sight, @tossed, @distance) }

  @phase.has_plan()
    and sight.distance + course.notice_range >= @distance
    and not @has_answered(sight)
}

// The item that's planned for each sight. One that isn't open has none.
pub fn Ferry.plan(self) -> List<Longing?> {
  claim result.size == @sights.size
  claim every turn, sight in @sights {
    result[turn] == if @is_open(sight) { @planned[turn] } else { none }
  }

  claim if @phase.has_plan() { result == still_open(@planned, @sights, @tossed, @distance) }

  claim is_covered(result, @box)

  List.filled_by(@sights.size, turn => if @is_open(@sights[turn]) { @planned[turn] } else { none })
}

pub fn Ferry.planned_for(self, sight: Sight) -> Longing? {
  claim every turn, listed in @sights {
    if listed == sight { result == @plan()[turn] }
  }

  @plan()[try @sights.find(sight)]
}

// Plans an item for a sight, counting from 0. Returns false if that changes nothing.
pub fn Ferry.change_plan(edit self, turn: Size, longing: Longing) -> Bool {
  spec was = old @plan()
  claim result
    == (turn < @sights.size
      and (old self).is_open(@sights[turn])
      and @box.count(longing) > 0
      and was[turn] != longing)
  claim identical(self, if result { Ferry { ..old self, planned: @planned } } else { old self })
  claim result == (@plan() != was)

  // The sight gets the item. Without a spare, the last sight that had one gets the old item.
  spec has_spare = counts_on(was, longing) < (old @box).count(longing)
  claim if result {
    every other, item in @plan() {
      item
        == if other == turn {
          some(longing)
        } else if not has_spare and is_last_with(was, other, longing) {
          was[turn]
        } else {
          was[other]
        }
    }
  }

  sight = @sights.get(turn) else return false
  held = @box.count(longing)
  if not @is_open(sight) or held == 0 or @planned[turn] == longing { return false }
  @planned = plan.with_item(@plan(), turn, longing, held)
  proof plan.asks_no_more(@planned, still_open(@planned, @sights, @tossed, @distance))
  true
}

// ## What Charon can do

// How many more could be waved aboard.
pub fn Ferry.room(self) -> Size {
  // The offer is never for more than are waiting or more than would fit, and stops at no less.
  spec uninvited = @census.queuing.size - (@invited - @census.aboard.size)
  claim result == (if @phase == :ready { min(uninvited, full_load - @invited) } else { 0 })

  if @phase != :ready { return 0 }
  max(min(full_load, @census.aboard.size + @census.queuing.size) - @invited, 0)
}

pub fn Ferry.wave_aboard(edit self, count: Size) {
  claim @invited == old @invited + min(count, old @room())
  claim identical(self, Ferry { ..old self, invited: @invited })

  // A wave adds to each crowd just what was shown for it.
  claim every longing: Longing {
    if count == wave {
      @crowd(longing) == (old self).crowd(longing) + (old @next_wave())[Int(longing)]
    }
  }

  @invited += min(count, @room())
}

// If anyone who was waved on has yet to board, the ferry leaves once they have.
pub fn Ferry.cast_off(edit self) {
  claim if old @phase == :ready { @phase is :last_call | :sailing } else { @phase == old @phase }
  claim identical(self, Ferry { ..old self, phase: @phase })
  claim every longing: Longing { @crowd(longing) == (old self).crowd(longing) }

  if @phase != :ready { return }
  @phase = if @census.aboard.size < @invited { :last_call } else { :sailing }
}

// Throws an item as near to a place in the river as Charon can. Returns false if he has none of
// that kind, or isn't under way.
pub fn Ferry.toss(edit self, longing: Longing, x: Int, ahead: Int) -> Bool {
  claim result == (old @phase == :sailing and old @box.count(longing) > 0)
  claim @box.count(longing) == old @box.count(longing) - (if result { 1 } else { 0 })
  claim identical(self, Ferry { ..old self, box: @box, tossed: @tossed, planned: @planned })
  claim every other: Longing {
    other == longing or @box.count(other) == (old @box).count(other)
  }

  // What leaves the box lands on the side that it was thrown to, level with the next sight.
  claim @tossed.size == old @tossed.size + (if result { 1 } else { 0 })
  claim (old @tossed).is_prefix_of(@tossed)
  claim if result and @tossed.last() is some(toss) {
    toss.longing == longing
      and Side.of(toss.x) == Side.of(x)
      and toss.x.abs() > deck.half_beam
      and if @next_sight() is some(sight) { toss.distance == sight.distance }
  }

  claim if result { is_cut_back_fairly(old self, self, longing) } else { identical(self, old self) }
  claim asks_nothing_new(old self, self)

  // Answering a sight with its planned item never costs another sight its own.
  claim every turn, sight in @sights {
    if (old @plan())[turn] == longing and not @is_open(sight) { keeps_plan(old self, self) }
  }

  if @phase != :sailing or @box.count(longing) == 0 { return false }
  splash = @distance + ahead.clamp(-farthest_throw, farthest_throw)
  thrown = Toss {
    longing,
    x: Side.of(x).sign * x.abs().clamp(nearest_throw, farthest_throw),
    splash,
    distance: @next_sight()?.distance else splash,
    tossed_at: @ticks,
  }

  proof answers_one_sight(@sights, @tossed, thrown)
  spec was = @plan()
  @tossed.push(thrown)
  proof plan.asks_no_more(was, still_open(@planned, @sights, @tossed, @distance))
  @planned = plan.cut_back(@plan(), longing, @box.count(longing) - 1)
  proof plan.asks_no_more(@planned, still_open(@planned, @sights, @tossed, @distance))
  @box.take_out(longing)
}

pub fn Ferry.toss_off(edit self, longing: Longing, side: Side) -> Bool {
  claim result == (old @phase == :sailing and old @box.count(longing) > 0)
  claim if result {
    @tossed.last() is some(toss) and toss.longing == longing and Side.of(toss.x) == side
  }

  claim if old @next_sight() is some(next)
      and (old self).planned_for(next) == longing
      and side != next.side {
    keeps_plan(old self, self)
  }

  @toss(longing, side.sign * 41 * metre, (@next_sight()?.distance else @distance) - @distance)
}

// ## One tick

pub fn Ferry.step(edit self) {
  // Nobody is ever taken back from the far bank.
  claim @census.delivered[..old @census.delivered.size] == old @census.delivered

  // Nobody gets there without crossing the whole river.
  claim if @census.delivered.size > old @census.delivered.size { @distance >= river_width(@sights) }

  // The ferry waits for Charon to cast off, and once under way it makes headway on every tick.
  claim if old @phase == :ready { @phase == :ready }
  claim if old @phase == :sailing { old @distance <= @distance <= old @distance + sailing_speed }
  claim if old @phase == :sailing and @phase == :sailing { @distance > old @distance }

  // Only Charon invites extras. They come aboard until the last is on, and nobody does under way.
  claim if @phase == :ready {
    @invited == (if old @phase == :ready { old @invited } else { @booked })
  }

  claim if old @phase is :last_call | :sailing { @invited == old @invited }
  claim if old @phase.is_at_jetty() {
    @census.aboard.size == min(old @census.aboard.size + gangway_flow, @invited)
  }

  claim if @census.aboard.size > old @census.aboard.size {
    old @phase is :boarding | :ready | :last_call
  }

  // Under way, what the river does follows from where everyone stands once they've moved.
  claim if old @phase == :sailing {
    is_shipping_fair(old self, self) and is_spilling_fair(old self, self)
  }

  // A moored ferry ships no water, however it leans.
  claim if old @phase is :boarding | :ready | :last_call | :landing { @bilge == old @bilge }

  // Nobody goes in at any other time, unless the ferry is swamped, and each soaking is counted.
  spec may_spill = old @phase is :sailing | :swamped
  claim if old @phase == :boarding { @census.aboard.size >= old @census.aboard.size }
  claim if old @phase == :landing {
    @census.aboard.size + @census.delivered.size
      == old (@census.aboard.size + @census.delivered.size)
  }

  claim @soakings - old @soakings
    == (if may_spill { old @census.aboard.size - @census.aboard.size } else { 0 })

  // No tick changes the box, except the one that packs it.
  claim if old @phase != :boarding or @phase == :boarding { identical(@box, old @box) }

  // From when the box is packed until the ferry turns back, no tick changes what's afloat.
  claim if old @phase is not :boarding | :returning {
    @sights == old @sights and @tossed == old @tossed
  }

  // The plan begins as packed, and no tick changes it for a sight that's still open.
  claim if old @phase == :boarding and @phase == :ready { @is_planned_as_packed() }
  claim if old @phase is not :boarding | :returning { @planned == old @planned }

  // Those who board are those who were counted.
  claim if old @phase.is_at_jetty() {
    every longing: Longing { @crowd(longing) == (old self).crowd(longing) }
  }

  // Each wader who hasn't just fallen in is at least ten centimetres nearer to the queue.
  claim every index, wader in @census.wading {
    index >= @census.wading.size - (@soakings - old @soakings) or any was in old @census.wading {
      was.shade == wader.shade and -deck.mooring < wader.distance <= was.distance - metre / 10
    }
  }

  // And they wade the whole way: whoever was more than two metres out is still in the river.
  claim every was in old @census.wading {
    was.distance <= 2 * metre - deck.mooring
      or @census.wading.any(
        wader => wader.shade == was.shade and wader.distance >= was.distance - 2 * metre
      )
  }

  @ticks += 1
  crowd.step(edit @census, Surroundings {
    ticks: @ticks,
    lures: @lures(),
    is_landing: @phase == :landing,
  })

  // The waders put on a spurt when there's a ferry to catch.
  haste = if @phase is :returning | :boarding | :ready | :last_call { 6 } else { 1 }
  @census.wade(wader => u16((100 + Int(wader.shade % 97) * 2) * haste))

  prove if @phase.is_at_jetty() {
    every longing: Longing { @crowd(longing) == (old self).crowd(longing) }
  }

  match @phase {
    :boarding => @board_the_booked()
    :ready | :last_call => @admit()
    :sailing => @sail()
    :landing => @land()
    :swamped => @abandon_ship()
    :returning => @row_back()
    :dawn => {}
  }
}

// What the passengers can see from the deck.
pub fn Ferry.lures(self) -> List<Lure> {
  // Each sight and item that's in range draws its own crowd to its own side, and nothing else does.
  claim if @phase != :sailing { result.is_empty() }
  claim every longing: Longing {
    every side: Side {
      if @phase == :sailing {
        result.any(lure => lure.longing == longing and lure.side == side)
          == @is_in_view(longing, side)
      }
    }
  }

  // A crowd is dealt out evenly among its lures, so one that was listed twice would tip the ferry.
  claim if @phase == :sailing {
    result.size
      == @sights.count(sight => is_near(sight.distance, @distance))
        + @tossed.count(toss => is_near(toss.distance, @distance))
  }

  if @phase != :sailing { return [] }
  afloat = @sights.map(sight => (sight.longing, sight.x(), sight.distance))
    + @tossed.map(toss => (toss.longing, toss.x, toss.distance))
  afloat
    .filter(((_, _, distance)) => is_in_range(distance, @distance))
    .map(((longing, x, distance)) => Lure {
      longing,
      side: Side.of(x),
      abreast: in_metres(@distance - distance),
    })
}

fn Ferry.admit(edit self) {
  proved require @phase is :boarding | :ready | :last_call
  claim if old @phase != :boarding {
    @census.aboard.size == min(old @census.aboard.size + gangway_flow, @invited)
      and every longing: Longing { @crowd(longing) == (old self).crowd(longing) }
  }

  waiting = min(@invited - @census.aboard.size, @census.queuing.size)
  if waiting > 0 { @census.board(min(waiting, gangway_flow), crowd.embarking) }
  if @phase == :last_call and @census.aboard.size == @invited { @phase = :sailing }
}

// If the queue runs out, the ferry waits for those who are still wading.
fn Ferry.board_the_booked(edit self) {
  proved require @phase == :boarding

  @admit()
  is_everyone = @census.queuing.is_empty() and @census.wading.is_empty()
  if @census.aboard.size == booked_load or is_everyone { @close_booking() }
}

fn Ferry.close_booking(edit self) {
  proved require @phase == :boarding
  proved require @census.aboard.size == min(booked_load, population - @census.delivered.size)

  @booked = @census.aboard.size
  @invited = @booked
  @sights = course.chart(@census.aboard, edit @rng)
  @box.pack_for(@sights, edit @rng)
  @planned = @sights.map(sight => some(sight.packed))
  @phase = :ready
}

fn Ferry.sail(edit self) {
  proved require @phase == :sailing
  claim is_shipping_fair(old self, self) and is_spilling_fair(old self, self)
  claim old @distance <= @distance <= old @distance + sailing_speed
  claim if @phase == :sailing { @distance > old @distance }
  claim @soakings + @census.aboard.size == old (@soakings + @census.aboard.size)

  spec was = @plan()
  @distance += eased(sailing_speed, @distance, river_width(@sights) - @distance)
  proof plan.asks_no_more(was, still_open(@planned, @sights, @tossed, @distance))
  @farthest = @distance
  @ship_water()
  if @phase == :sailing and @distance >= river_width(@sights) { @phase = :landing }
}

// The ferry gathers way as it leaves one bank, and loses it as it nears the other.
fn eased(speed: Int, behind: Int, ahead: Int) -> Int {
  min(min(speed, speed / 10 + min(behind, ahead) / 16), ahead)
}

fn Ferry.ship_water(edit self) {
  proved require @phase == :sailing

  // While both rails are clear, no water comes in and nobody falls out.
  claim if old @dip() == 0 { identical(@census, old @census) and @bilge <= old @bilge }
  claim if old @dip() > 0 { @bilge > old @bilge }
  claim is_shipping_fair(old self, self) and is_spilling_fair(old self, self)
  claim @soakings + @census.aboard.size == old (@soakings + @census.aboard.size)

  dip = @dip()
  if dip > 0 { @wash_off(dip / 16, Side.of(@lean())) }
  bilge = hull.next_bilge(@bilge, dip)
  if hull.freeboard(@census.aboard.size, bilge) > 0 {
    @bilge = bilge
  } else {
    (@phase, @bilge) = (:swamped, hull.brimful)
  }
}

// Spills those who stand at one rail, up to a limit.
fn Ferry.wash_off(edit self, limit: Size, side: Side) {
  proved require @phase == :sailing

  claim identical(self, Ferry {
    ..old self,
    census: @census,
    spilled: @spilled,
    soakings: @soakings,
  })

  claim @census.queuing == old @census.queuing and @census.delivered == old @census.delivered
  claim 0 <= old @census.aboard.size - @census.aboard.size <= limit
  claim @soakings + @census.aboard.size == old (@soakings + @census.aboard.size)
  claim lean_before_spills(old self, self) == old @lean()
  claim every wader in fallen(old self, self) {
    fell_from(wader, side, @distance) and (old @census).is_aboard(wader.shade)
  }

  var washed_off = 0
  for index in reverse 0..@census.aboard.size {
    invariant 0 <= washed_off <= limit
      and @census.wading.size == old @census.wading.size + washed_off
    invariant every i in 0..index { @census.aboard[i].shade == (old @census.aboard)[i].shade }
    invariant every wader in @census.wading[old @census.wading.size..] {
      (old @census).is_aboard(wader.shade)
    }

    invariant @census.aboard.sum(passenger => Int(passenger.stance.x))
        + @census.wading[old @census.wading.size..].sum(wader => Int(wader.x))
      == (old @census.aboard).sum(passenger => Int(passenger.stance.x))

    if washed_off == limit { return }
    if @census.aboard[index].stance.is_at_rail(side) {
      @spill(index)
      washed_off += 1
    }
  }
}

fn Ferry.spill(edit self, index: Size) {
  proved require @phase is :sailing | :swamped

  @census.spill(index, @distance)
  @spilled += 1
  @soakings += 1
}

fn Ferry.land(edit self) {
  proved require @phase == :landing

  for index in reverse 0..@census.aboard.size {
    if @census.aboard[index].stance.is_at_bow() { @census.deliver(index) }
  }

  if @census.aboard.is_empty() { @phase = :returning }
}

fn Ferry.abandon_ship(edit self) {
  proved require @phase == :swamped
  claim @soakings + @census.aboard.size == old (@soakings + @census.aboard.size)

  for _ in 0..min(600, @census.aboard.size) { @spill(@census.aboard.size - 1) }
  if @census.aboard.is_empty() { @phase = :returning }
}

fn Ferry.row_back(edit self) {
  proved require @phase == :returning

  @bilge = @bilge * 9 / 10
  if @census.delivered.size == population {
    @phase = :dawn
  } else if @distance > 0 {
    @distance -= eased(returning_speed, river_width(@sights) - @distance, @distance)
  } else {
    @open_booking()
  }
}

fn Ferry.open_booking(edit self) {
  proved require @phase == :returning and @distance == 0

  @crossing += 1
  (@phase, @invited, @booked) = (:boarding, booked_load, 0)
  (@sights, @planned, @tossed) = ([], [], [])
  (@farthest, @bilge, @spilled) = (0, 0, 0)
}

// ## What the claims say of the crowds and the plan

pub spec fn Ferry.crowd(self, longing: Longing) -> Int {
  headcount(@census.aboard, longing) + tally(@census.queuing[..@yet_to_board()], longing)
}

// What's planned for the sights that are neither gone nor answered.
spec fn still_open(
  planned: [Longing?],
  sights: [Sight],
  tossed: [Toss],
  distance: Int,
) -> [Longing?] {
  require planned.size == sights.size
  claim result.size == sights.size
  claim every turn, sight in sights {
    result[turn] == if is_closed(sight, tossed, distance) { none } else { planned[turn] }
  }

  range_list(0, sights.size)
    .map(turn => if is_closed(sights[turn], tossed, distance) { none } else { planned[turn] })
}

spec fn is_closed(sight: Sight, tossed: [Toss], distance: Int) -> Bool {
  is_tossed_for(tossed, sight, sight.side.opposite())
    or sight.distance < distance - course.notice_range
}

pub spec fn Ferry.is_planned_as_packed(self) -> Bool {
  every turn, sight in @sights { @plan()[turn] == sight.packed }
}

// Whether each sight that's still open has the item that it had.
pub spec fn keeps_plan(before: Ferry, after: Ferry) -> Bool {
  after.sights == before.sights and every turn, sight in after.sights {
    if after.is_open(sight) { after.planned[turn] == before.planned[turn] }
  }
}

// Whether an item is the one that's planned for the next sight, if the ferry is under way and that
// has one. That's when the helm says to toss it.
pub spec fn Ferry.agrees_with(self, item: Longing) -> Bool {
  if @phase == :sailing and @next_sight() is some(next) { (@planned_for(next) else item) == item }
}

// Whether no other item has come to be planned for the next sight, while it has stayed the next.
pub spec fn asks_nothing_new(before: Ferry, after: Ferry) -> Bool {
  if before.phase == :sailing and after.next_sight() == before.next_sight() {
    every item: Longing {
      if before.agrees_with(item) { after.agrees_with(item) }
    }
  }
}

// After a toss, a sight that's still open loses its item just if the box is short of that kind, and
// it's the last to count on one.
spec fn is_cut_back_fairly(before: Ferry, after: Ferry, longing: Longing) -> Bool {
  kept = still_open(before.planned, after.sights, after.tossed, after.distance)
  is_short = counts_on(kept, longing) > after.box.count(longing)
  every turn, item in after.plan() {
    item == if is_short and is_last_with(kept, turn, longing) { none } else { kept[turn] }
  }
}

// ## What the claims say of the box and the sights

// Whether one more item is in the river, and the box has lost just that.
spec fn is_one_toss(before: Ferry, after: Ferry) -> Bool {
  before.phase == :sailing
    and after.tossed.size == before.tossed.size + 1
    and after.tossed.last() is some(toss)
    and every longing: Longing {
      after.box.count(longing)
        == before.box.count(longing) - (if longing == toss.longing { 1 } else { 0 })
    }
}

// Whether each item was tossed for the sight that it was packed for, and no sight got two.
pub spec fn is_as_packed(tossed: [Toss], sights: [Sight]) -> Bool {
  every turn, toss in tossed {
    sights.any(sight => sight.distance == toss.distance and sight.packed == toss.longing)
      and every earlier in 0..turn { tossed[earlier].distance != toss.distance }
  }
}

// Whether anything has gone off one side for a sight.
pub spec fn is_tossed_for(tossed: [Toss], sight: Sight, side: Side) -> Bool {
  tossed.any(toss => toss.distance == sight.distance and Side.of(toss.x) == side)
}

spec fn untried(sights: [Sight], tossed: [Toss]) -> [Sight] {
  sights.filter(sight => not tossed.any(toss => toss.distance == sight.distance))
}

// An item that's tossed as it was packed leaves one sight fewer that needs its kind.
proof fn answers_one_sight(sights: [Sight], tossed: [Toss], toss: Toss) {
  spec was = untried(sights, tossed)
  spec now = untried(sights, tossed + [toss])
  claim if is_as_packed(tossed + [toss], sights) {
    is_as_packed(tossed, sights) and every longing: Longing {
      now.count(sight => sight.packed == longing) + (if longing == toss.longing { 1 } else { 0 })
        <= was.count(sight => sight.packed == longing)
    }
  }
}

spec fn Ferry.is_in_view(self, longing: Longing, side: Side) -> Bool {
  @sights.any(
    sight => sight.longing == longing and sight.side == side and is_near(sight.distance, @distance)
  )
    or @tossed.any(
      toss => toss.longing == longing
        and Side.of(toss.x) == side
        and is_near(toss.distance, @distance)
    )
}

spec fn is_near(thing: Int, ferry: Int) -> Bool {
  ferry - course.notice_range <= thing <= ferry + course.notice_range
}

// ## What the claims say of a tick under way

// Those who have left the deck are the newest waders.
spec fn fallen(before: Ferry, after: Ferry) -> [Wader] {
  (wading, count) = (after.census.wading, before.census.aboard.size - after.census.aboard.size)
  if 0 <= count <= wading.size { wading[wading.size - count..] } else { [] }
}

// The lean once everyone had moved, with the fallen put back where they stood.
spec fn lean_before_spills(before: Ferry, after: Ferry) -> Int {
  staying = after.census.aboard.sum(passenger => Int(passenger.stance.x))
  (staying + fallen(before, after).sum(wader => Int(wader.x))) / hull.stiffness
}

// Whether a wader is at a rail of a ferry that has come this far.
spec fn fell_from(wader: Wader, side: Side, distance: Int) -> Bool {
  y = distance - wader.distance
  -deck.half_beam <= wader.x <= deck.half_beam
    and -deck.half_length <= y <= deck.half_length
    and deck.Stance { x: wader.x, y: i32(y) }.is_at_rail(side)
}

// Whoever falls stood at a rail that was under water.
spec fn is_spilling_fair(before: Ferry, after: Ferry) -> Bool {
  lean = lean_before_spills(before, after)
  fallen(before, after).size == before.census.aboard.size - after.census.aboard.size
    and every wader in fallen(before, after) {
      before.census.is_aboard(wader.shade)
        and lean.abs() > before.freeboard()
        and fell_from(wader, if lean > 0 { :right } else { :left }, after.distance)
    }
}

// Water comes in just when a rail is under, and the ferry is swamped just when that water has used
// up the last of its freeboard. Swamping fills the bilge, so `after.bilge` would be no evidence.
spec fn is_shipping_fair(before: Ferry, after: Ferry) -> Bool {
  dip = lean_before_spills(before, after).abs() - before.freeboard()
  if dip <= 0 {
    return after.bilge <= before.bilge and after.phase != :swamped
  }

  bilge = before.bilge + dip.ceil_div(4)
  if bilge >= hull.bilge_capacity(after.census.aboard.size) {
    after.phase == :swamped
  } else {
    after.phase != :swamped and after.bilge == bilge
  }
}
