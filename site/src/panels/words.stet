// What things are called, and the icons that stand for them.
import icons { Drawing }
import ../rules/longings { Longing }

pub table sight_name(longing: Longing) -> Str {
  :dogs    => "A paddling dog"
  :bread   => "A baker's basket"
  :rain    => "A small shower"
  :gossip  => "A pair of gossips"
  :gardens => "A flower bed"
  :music   => "A grand piano"
}

pub table item_name(longing: Longing) -> Str {
  :dogs    => "chewed bone"
  :bread   => "warm loaf"
  :rain    => "wet umbrella"
  :gossip  => "private letter"
  :gardens => "potted daisy"
  :music   => "old fiddle"
}

pub table sight_icon(longing: Longing) -> Drawing {
  :dogs    => icons.dog
  :bread   => icons.shopping_basket
  :rain    => icons.cloud_rain
  :gossip  => icons.message_circle_more
  :gardens => icons.flower
  :music   => icons.piano
}

pub table item_icon(longing: Longing) -> Drawing {
  :dogs    => icons.bone
  :bread   => icons.croissant
  :rain    => icons.umbrella
  :gossip  => icons.mail
  :gardens => icons.flower_2
  :music   => icons.guitar
}
