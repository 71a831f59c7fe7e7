import test_tabs { BoundingBox, BrowserTab, css, wait }
import ../complaints { Mood }
import ../helpers/opening { open_river }
import ../helpers/pixels { Framing, jetty_view, look }
import ../helpers/pressing { press_keys }
import ../rules/deck { Side }
import ./boat
import ./viewpoint { Viewpoint }

test "the dog and the loaf are drawn level with each other, on opposite sides" {
  var ferry = Ferry(265)
  ferry.cast_off()
  while ferry.distance < 40_000 { ferry.step() }
  expect ferry.toss_off(:bread, :right)
  for _ in 0..100 { ferry.step() }

  things = around(ferry, Viewpoint.of(ferry).stage(vec2(800, 500), 1))
  (sight, toss) = (things[0], things[5])
  expect sight.longing == :dogs and (sight.at - vec2(-43, 0)).length() < 1
  expect toss.longing == :bread and (toss.at - vec2(41, 0)).length() < 1
}

// The corners of a drawing reach a little beyond its radius.
const overhang: F32 = 1.15

fn Flotsam.outline(self) -> List<Vec2> {
  List.filled_by(90, step => @at + turned(vec2(@radius * overhang, 0), F32(step) * 0.07))
}

test "however a sight bobs, nothing but its ripples is drawn outside its outline" {
  set_time_limit(5m)
  longing = Longing.all[each(0..Longing.all.size)]
  sight = Flotsam { longing, is_sight: true, at: Vec2.zero(), radius: 1, afloat: 99 }
  moored = Viewpoint.of(Ferry(265)).stage(vec2(800, 500), 1)
  for tick in 0..400 {
    stage = Stage { ..moored, pixel: 0.01, time: F32(tick) / ticks_per_second }
    expect sight.outline().all(at => sight.color_at(stage, at).a == 0)
    expect sight.outline().any(at => sight.color_at(stage, at * 0.4).a > 0.9)
  }
}

// Where the five sights are drawn at the jetty, if they're all on one side.
fn all_on(side: Side, ferry: Ferry, stage: Stage) -> List<Flotsam> {
  List.filled_by(5, turn => drifting(stage, Sight { ..ferry.sights[turn], side }, turn))
}

test "at the jetty, the sights are on their own side and in order, clear of the ferry and each other" {
  (ferry, side) = (Ferry(265), each(Side.left, Side.right))
  stage = Viewpoint.of(ferry).stage(vec2(800, 500), 1)
  things = all_on(side, ferry, stage)
  for turn, thing in things {
    expect thing.outline().all(at => at.x * F32(side.sign) > 0 and not boat.covers(stage, at))
    for earlier in things[..turn] {
      expect thing.at.y < earlier.at.y
      expect (thing.at - earlier.at).length() > (thing.radius + earlier.radius) * overhang
    }
  }
}

// Resizes the window, and returns the stage that the page should then be drawing.
fn stage_in(tab: BrowserTab, ferry: Ferry, width: Int, height: Int) -> Stage {
  tab.resize(width, height)
  wait(200ms)
  (pixels, gap) = (vec2(F32(width), F32(height)), tab.bounding_box(css(".gap")))
  Viewpoint.of(ferry).stage(pixels, 1, covered: vec2(F32(gap.x), F32(gap.y)) / pixels)
}

// The pixel at which a place is drawn.
fn pixel_at(stage: Stage, at: Vec2) -> BoundingBox {
  pixel = (at - stage.camera().top_left) / stage.pixel
  BoundingBox { x: F64(pixel.x), y: F64(pixel.y), width: 1, height: 1 }
}

fn expect_whole_sights(tab: BrowserTab, ferry: Ferry, width: Int, height: Int) {
  stage = stage_in(tab, ferry, width, height)
  panels = tab.bounding_boxes(css(".panel"))
  for thing in Side.all.flat_map(side => all_on(side, ferry, stage)) {
    expect thing.radius / stage.pixel > 5
    for at in thing.outline() {
      expect (stage.to_window(at) - 0.5).max_abs_component() < 0.5
      expect not panels.any(panel => panel.overlaps(pixel_at(stage, at)))
    }
  }
}

test "at the jetty, in a window of any shape, each sight is whole and clear of the panels"
    with test_tabs {
  set_time_limit(80m)
  (tab, ferry) = (open_river(), Ferry(265))
  tab.click("Force of habit")
  var shapes: List<(Int, Int)> = [(1024, 768), (1280, 1024), (320, 568), (667, 375), (800, 390)]
  shapes.extend([(568, 320), (667, 331), (683, 330), (844, 340), (568, 455), (568, 531)])
  for width in [390, 600, 760, 1000, 1280, 1920] {
    for height in [600, 800, 1000, 1400] { shapes.push((width, height)) }
  }

  for (width, height) in shapes { expect_whole_sights(tab, ferry, width, height) }
}

test "on a phone, the sights stay whole while the forecasts and the advice change" with test_tabs {
  set_time_limit(80m)
  (tab, ferry) = (open_river(), Ferry(265))
  for keys in ["w w w", "down down 2", "w w w c"] {
    press_keys(tab, keys)
    for (width, height) in [(320, 568), (390, 800), (568, 320)] {
      expect_whole_sights(tab, ferry, width, height)
    }
  }
}

test "the page draws the sights at the jetty where these tests take them to be" with test_tabs {
  set_time_limit(80m)
  (tab, ferry) = (open_river(), Ferry(265))
  for (width, height) in [(1280, 1000), (1024, 768), (1280, 800), (390, 800), (700, 700)] {
    stage = stage_in(tab, ferry, width, height)
    seen = look(tab, Framing {
      astern: F64(stage.astern),
      span: F64(stage.span),
      width: F64(width),
      height: F64(height),
    })

    for thing in around(ferry, stage) {
      expect seen.main_glow(F64(thing.at.x), F64(thing.at.y), F64(thing.radius) * 0.4)
        == thing.longing
    }
  }
}

test "at the jetty, nobody's remark covers a sight, whichever side it's on" with test_tabs {
  set_time_limit(80m)
  (tab, ferry) = (open_river(), Ferry(265))
  tab.click("Force of habit")
  (width, height) = each((390, 800), (1024, 768), (568, 320))
  stage = stage_in(tab, ferry, width, height)
  outlines =
    Side.all.flat_map(side => all_on(side, ferry, stage)).flat_map(thing => thing.outline())

  var heard = Set<Text>()
  for _ in 0..20 {
    wait(2s)
    for text in tab.texts(css(".bubble")) { heard.add(text) }
    for bubble in tab.bounding_boxes(css(".bubble")) {
      expect not outlines.any(at => bubble.overlaps(pixel_at(stage, at)))
    }
  }

  // Both the deck and the queue still have their say.
  for mood in [Mood.idle, Mood.queuing] {
    expect complaints.lines_for(mood).count(line => heard.has(line)) >= 3
  }
}

test "in a nearly square window, no part of the dog is drawn under the left panels" with test_tabs {
  set_time_limit(80m)
  tab = open_river()
  tab.resize(1280, 1000)
  _ = look(tab, jetty_view)

  // Its outline is far brighter than its ripples.
  lookout = tab.bounding_box(css(".lookout"))
  for y in 0..600 by 2 {
    expect tab.color_at(css("canvas"), lookout.x + lookout.width, F64(y)).g < 170
  }
}
