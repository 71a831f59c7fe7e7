// The colour that each longing glows with. style.css has the same six for the panels.
import shading { Rgb, rgb }
import ../rules/longings { Longing }

pub table glow_of(longing: Longing) -> Rgb {
  :dogs    => rgb(0.03, 0.85, 0.68)
  :bread   => rgb(1, 0.48, 0.05)
  :rain    => rgb(0.09, 0.24, 1.15)
  :gossip  => rgb(0.75, 0.14, 1)
  :gardens => rgb(0.33, 0.8, 0.05)
  :music   => rgb(1.1, 0.08, 0.11)
}

pub const foam = rgb(0.42, 0.62, 0.66)
pub const lamplight = rgb(1, 0.66, 0.3)
pub const ash = rgb(0.13, 0.06, 0.022)
pub const bone = rgb(0.62, 0.52, 0.36)
