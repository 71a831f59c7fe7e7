// Helpers for tests that open the page and look in its picture.
import test_tabs { BoundingBox, BrowserTab, TestColor, becomes_true, css, open_blank_tab, wait }
import ./rules/longings { Longing }

// The picture is centred `astern` metres behind the middle of the ferry, and is `span` metres high.
// `width` and `height` are the window's.
pub data Framing { astern: F64, span: F64, width: F64 = 800, height: F64 = 500 }

pub const moored = Framing { astern: 10, span: 162 }
pub const under_way = Framing { astern: -3, span: 118 }
pub const landing = Framing { astern: -36, span: 170 }
pub const at_dawn = Framing { astern: -72, span: 250 }

// Drawing is slow in a test, so it's off except while the test looks.
pub fn open_river(by_touch: Bool = false) -> BrowserTab {
  tab = open_blank_tab()
  if by_touch { tab.add_touch_screen() }
  tab.add_gpu()
  tab.resize(800, 500)
  tab.visit("/")
  tab.set_gpu_drawing(false)
  wait(100ms)
  tab.set_frame_rate(5)
  tab
}

pub fn open_wide() -> BrowserTab {
  tab = open_river()
  tab.resize(1280, 800)
  tab
}

pub fn ledger(tab: BrowserTab) -> List<Text> { tab.texts(css(".ledger dd")) }

pub fn count(tab: BrowserTab, place: Size) -> Int {
  ledger(tab)[place].replace(",", "").to_int() else panic("the ledger has only numbers")
}

pub fn advice(tab: BrowserTab) -> Text { tab.texts(css(".helm p")).join("") }

pub fn wait_for(tab: BrowserTab, advised: Str) {
  expect becomes_true(2m, () => advice(tab).starts_with(advised))
}

pub fn heading(tab: BrowserTab) -> Text { tab.texts(css(".box h2")).join("") }

// How many bones, loaves, umbrellas, letters, daisies and fiddles the box shows.
pub fn contents(tab: BrowserTab) -> List<Int> {
  tab.texts(css(".box b")).map(label => label.cut_text(" ×").1?.to_int() else panic("no count"))
}

// How many items the box shows, of all kinds together.
pub fn stock(tab: BrowserTab) -> Int { contents(tab).sum() }

// Presses these keys, and waits for the next frame.
pub fn press_keys(tab: BrowserTab, keys: Str) {
  for key in keys.split(' ') { tab.press(key) }
  wait(200ms)
}

// Works a control as someone with no mouse would.
pub fn tab_to_and_press(tab: BrowserTab, control: Str) {
  for _ in 0..30 {
    if tab.is_focused(control) { break }
    tab.press("tab")
  }

  expect tab.is_focused(control)
  tab.press("space")
  wait(400ms)
}

// Places in the picture are given in metres from the middle of the ferry.
pub type Picture { tab: BrowserTab, framing: Framing }

pub fn look(tab: BrowserTab, framing: Framing) -> Picture {
  tab.set_gpu_drawing(true)
  wait(400ms)
  tab.set_gpu_drawing(false)
  Picture { tab, framing }
}

fn Framing.on_screen(self, x: F64, y: F64) -> (F64, F64) {
  (@width / 2 + x * @height / @span, @height / 2 + (y - @astern) * @height / @span)
}

pub fn press(tab: BrowserTab, framing: Framing, x: F64, y: F64) {
  (across, down) = framing.on_screen(x, y)
  tab.point_at(css("canvas"), across, down)
  tab.pointer_down()
}

// These two press a pixel of the window, whatever is there.
pub fn click_at(tab: BrowserTab, across: F64, down: F64) {
  tab.point_at(css("html"), across, down)
  tab.pointer_down()
  tab.pointer_up()
}

pub fn tap_at(tab: BrowserTab, across: F64, down: F64) {
  tab.finger_down(css("html"), across, down)
  tab.finger_up()
}

pub fn Picture.color(self, x: F64, y: F64) -> TestColor {
  (across, down) = @framing.on_screen(x, y)
  @tab.color_at(css("canvas"), across, down)
}

pub fn Picture.brightness(self, x: F64, y: F64) -> Int {
  color = @color(x, y)
  (color.r + color.g + color.b) / 3
}

pub fn Picture.is_timber(self, x: F64, y: F64) -> Bool {
  color = @color(x, y)
  color.r > color.g >= color.b and color.r > 25
}

// Whether the top of the spyglass's brass rim is drawn where it would be for this pixel.
pub fn Picture.has_spyglass_at(self, across: F64, down: F64) -> Bool {
  metres = @framing.span / @framing.height
  x = (across - @framing.width / 2) * metres
  y = (down - @framing.height / 2) * metres + @framing.astern
  radius = @framing.span * 0.19
  [-0.6, -0.4, -0.2, 0, 0.2, 0.4, 0.6].all(
    angle => @is_timber(x + angle.sin() * radius, y - angle.cos() * radius)
  )
}

pub fn Picture.has_spyglass_in_middle(self) -> Bool {
  @has_spyglass_at(@framing.width / 2, @framing.height / 2)
}

// The longings that glow at 25 points in a square.
pub fn Picture.glows_around(self, x: F64, y: F64, reach: F64) -> List<Longing> {
  var found = List<Longing>()
  for point in 0..25 {
    color = @color(x + F64(point % 5 - 2) * reach / 2, y + F64(point / 5 - 2) * reach / 2)
    if glow_in(color) is some(longing) { found.push(longing) }
  }

  found
}

// The longing that most of the glow in a square belongs to, if there's much glow there at all.
pub fn Picture.main_glow(self, x: F64, y: F64, reach: F64) -> Longing? {
  found = @glows_around(x, y, reach)
  Longing.all.first_where(longing => found.count(glow => glow == longing) > max(found.size / 2, 2))
}

table hue_of(longing: Longing) -> F64 {
  :dogs    => 174
  :bread   => 40
  :rain    => 220
  :gossip  => 290
  :gardens => 88
  :music   => 356
}

fn glow_in(color: TestColor) -> Longing? {
  (r, g, b) = (F64(color.r), F64(color.g), F64(color.b))
  if max(r, max(g, b)) - min(r, min(g, b)) < 55 { return none }
  hue = ((g - b) * 1.732).atan2(2 * r - g - b).to_degrees()
  Longing.all.first_where(longing => (hue - hue_of(longing)).to_radians().cos() > 0.96)
}

// What the next wave would add, for dogs, bread, rain, gossip, gardens and music.
pub fn next_wave(tab: BrowserTab) -> List<Text> { tab.texts(css(".next-wave")) }

// The item and the forecast of each open sight.
pub fn planned(tab: BrowserTab) -> List<Text> { tab.texts(css(".planned")) }

pub fn forecasts(tab: BrowserTab) -> List<Text> { tab.texts(css(".forecast")) }

pub fn in_hand(tab: BrowserTab) -> Text {
  tab.texts(css("[aria-pressed=true] b")).join("").cut_text(" ×").0
}

// An item in the box, and a sight in the lookout, as targets for a click.
pub fn item(longing: Longing) -> Text { css(".misses-{longing.name} .item") }

pub fn sight(number: Int) -> Text { css(".lookout li:nth-child({number}) button") }

pub fn plan(tab: BrowserTab, longing: Longing, number: Int) {
  tab.click(item(longing))
  tab.click(sight(number))
  wait(200ms)
}

pub fn is_within(inner: BoundingBox, outer: BoundingBox) -> Bool {
  outer.x <= inner.x
    and inner.x + inner.width <= outer.x + outer.width
    and outer.y <= inner.y
    and inner.y + inner.height <= outer.y + outer.height
}

// Each of these has to be whole in its own button, in the same order.
pub fn expect_legible(tab: BrowserTab, words: Str, buttons: Str) {
  (texts, frames) = (tab.bounding_boxes(css(words)), tab.bounding_boxes(css(buttons)))
  expect texts.size == frames.size >= 5
  for i, text in texts { expect is_within(text, frames[i]) and text.height >= 11 }
  expect frames.all(frame => frame.width >= 44 and frame.height >= 24)
}
