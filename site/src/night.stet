// How much of the first night has gone by when the page opens. For a player it's none, but a whole
// night would take a page test ten minutes, so a test may join it late.
import ./rules/ferry { HeadStart }

pub port Night {
  already_across() -> HeadStart
}

pub data FromDusk {}

pub FromDusk is Night {
  fn already_across(self) -> HeadStart { 0 }
}
