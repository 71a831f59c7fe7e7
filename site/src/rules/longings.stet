// The shades, and the one thing that each of them misses most.

pub const population = 180_000

// The dead arrive in parties, whose members all miss the same thing.
pub const party_size = 500

pub type Longing = dogs | bread | rain | gossip | gardens | music

// A shade is known by the number on its ticket.
pub type Shade = u32

pub fn longing_of(shade: Shade) -> Longing {
  match shade / party_size % 6 {
    0 => :dogs
    1 => :bread
    2 => :rain
    3 => :gossip
    4 => :gardens
    else => :music
  }
}
