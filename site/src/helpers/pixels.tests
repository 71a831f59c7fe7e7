// Looks in the picture that the GPU draws.
import test_tabs { BrowserTab, TestColor, css, wait }
import ../rules/longings { Longing }

// The picture is centred `astern` metres behind the middle of the ferry, and is `span` metres high.
// `width` and `height` are the window's.
pub data Framing { astern: F64, span: F64, width: F64 = 800, height: F64 = 500 }

pub const jetty_view = Framing { astern: 10, span: 162 }
pub const river_view = Framing { astern: -3, span: 118 }
pub const landing_view = Framing { astern: -36, span: 170 }
pub const dawn_view = Framing { astern: -72, span: 250 }

// The pixel at which a place is drawn.
pub fn Framing.on_screen(self, x: F64, y: F64) -> (F64, F64) {
  (@width / 2 + x * @height / @span, @height / 2 + (y - @astern) * @height / @span)
}

// Places in the picture are given in metres from the middle of the ferry.
pub type Picture { tab: BrowserTab, framing: Framing }

pub fn look(tab: BrowserTab, framing: Framing) -> Picture {
  tab.set_gpu_drawing(true)
  wait(400ms)
  tab.set_gpu_drawing(false)
  Picture { tab, framing }
}

pub fn Picture.color(self, x: F64, y: F64) -> TestColor {
  (across, down) = @framing.on_screen(x, y)
  @tab.color_at(css("canvas"), across, down)
}

pub fn Picture.brightness(self, x: F64, y: F64) -> Int {
  color = @color(x, y)
  (color.r + color.g + color.b) / 3
}

pub fn Picture.is_timber(self, x: F64, y: F64) -> Bool {
  color = @color(x, y)
  color.r > color.g >= color.b and color.r > 25
}

// Whether the top of the spyglass's brass rim is drawn where it would be for this pixel.
pub fn Picture.has_spyglass_at(self, across: F64, down: F64) -> Bool {
  metres = @framing.span / @framing.height
  x = (across - @framing.width / 2) * metres
  y = (down - @framing.height / 2) * metres + @framing.astern
  radius = @framing.span * 0.19
  [-0.6, -0.4, -0.2, 0, 0.2, 0.4, 0.6].all(
    angle => @is_timber(x + angle.sin() * radius, y - angle.cos() * radius)
  )
}

pub fn Picture.has_spyglass_in_middle(self) -> Bool {
  @has_spyglass_at(@framing.width / 2, @framing.height / 2)
}

// The longings that glow at 25 points in a square.
pub fn Picture.glows_around(self, x: F64, y: F64, reach: F64) -> List<Longing> {
  var found = List<Longing>()
  for point in 0..25 {
    color = @color(x + F64(point % 5 - 2) * reach / 2, y + F64(point / 5 - 2) * reach / 2)
    if glow_in(color) is some(longing) { found.push(longing) }
  }

  found
}

// The longing that most of the glow in a square belongs to, if there's much glow there at all.
pub fn Picture.main_glow(self, x: F64, y: F64, reach: F64) -> Longing? {
  found = @glows_around(x, y, reach)
  Longing.all.first_where(longing => found.count(glow => glow == longing) > max(found.size / 2, 2))
}

table hue_of(longing: Longing) -> F64 {
  :dogs    => 174
  :bread   => 40
  :rain    => 220
  :gossip  => 290
  :gardens => 88
  :music   => 356
}

fn glow_in(color: TestColor) -> Longing? {
  (r, g, b) = (F64(color.r), F64(color.g), F64(color.b))
  if max(r, max(g, b)) - min(r, min(g, b)) < 55 { return none }
  hue = ((g - b) * 1.732).atan2(2 * r - g - b).to_degrees()
  Longing.all.first_where(longing => (hue - hue_of(longing)).to_radians().cos() > 0.96)
}
