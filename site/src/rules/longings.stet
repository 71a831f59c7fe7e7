// The shades, and the one thing that each of them misses most.

pub const population = 180_000

// The dead arrive in parties, whose members all miss the same thing.
pub const party_size = 500

pub type Longing = dogs | bread | rain | gossip | gardens | music

// A shade is known by the number on its ticket.
pub type Shade = u32

pub fn longing_of(shade: Shade) -> Longing {
  match shade / party_size % 6 {
    0 => :dogs
    1 => :bread
    2 => :rain
    3 => :gossip
    4 => :gardens
    else => :music
  }
}

// The ways in which one shade differs from the next.
pub type Quirk =
  | keenness
  | slice
  | ring
  | sparkle
  | straying
  | boldness
  | shyness
  | elbows
  | lane
  | dawdling

// A number from 0 to 1 that looks random, and is always the same for one shade and one topic.
pub fn quirk(shade: Shade, topic: Quirk) -> F32 {
  F32(scramble(shade +% u32(Int(topic)) *% 0x9e3779b9) >> 8) / 0x100_0000
}

// How far from the middle of a crowd a shade likes to be, from -1 to 1. Most are near 0.
pub fn offset_in_crowd(shade: Shade) -> F32 { quirk(shade, :boldness) - quirk(shade, :shyness) }

pub fn scramble(number: u32) -> u32 {
  once = (number ^ (number >> 16)) *% 0x7feb352d
  twice = (once ^ (once >> 15)) *% 0x846ca68b
  twice ^ (twice >> 16)
}
