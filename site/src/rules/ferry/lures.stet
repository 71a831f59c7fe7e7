// Which sights and tossed items are in range, and so draw a crowd.
part of ferry

// No two of the ferry's sights are ever in range together.
spec fn Ferry.has_sights_apart(self) -> Bool {
  @sights.size <= 5
    and course.is_well_spaced(@sights)
    and if @phase.has_plan() { @sights.size >= 2 }
}

spec fn is_near(thing: Int, ferry: Int) -> Bool {
  ferry - course.notice_range <= thing <= ferry + course.notice_range
}

// The sight that's alongside, or else the next one to come.
pub fn Ferry.next_sight(self) -> Sight? {
  claim if result is some(next) {
    @sights.has(next) and next.distance >= @distance - course.notice_range
  }

  claim every sight in @sights {
    if sight.distance >= @distance { result is some(next) and next.distance <= sight.distance }
  }

  claim every sight in @sights {
    if is_near(sight.distance, @distance) { result == sight }
  }

  @sights.first_where(sight => sight.distance + course.notice_range >= @distance)
}

// What the passengers can see from the deck.
pub fn Ferry.lures(self) -> List<Lure> {
  // Each sight and item that's in range draws its own crowd to its own side, and nothing else does.
  claim if @phase != :sailing { result.is_empty() }
  claim every longing: Longing {
    every side: Side {
      if @phase == :sailing {
        result.any(lure => lure.longing == longing and lure.side == side)
          == @is_in_view(longing, side)
      }
    }
  }

  // A crowd is dealt out evenly among its lures, so one that was listed twice would tip the ferry.
  claim if @phase == :sailing {
    result.size
      == @sights.count(sight => is_near(sight.distance, @distance))
        + @tossed.count(toss => is_near(toss.distance, @distance))
  }

  if @phase != :sailing { return [] }
  afloat = @sights.map(sight => (sight.longing, sight.x(), sight.distance))
    + @tossed.map(toss => (toss.longing, toss.x, toss.distance))
  afloat
    .filter(((_, _, distance)) => is_in_range(distance, @distance))
    .map(((longing, x, distance)) => Lure {
      longing,
      side: Side.of(x),
      abreast: in_metres(@distance - distance),
    })
}

spec fn Ferry.is_in_view(self, longing: Longing, side: Side) -> Bool {
  @sights.any(
    sight => sight.longing == longing and sight.side == side and is_near(sight.distance, @distance)
  )
    or @tossed.any(
      toss => toss.longing == longing
        and Side.of(toss.x) == side
        and is_near(toss.distance, @distance)
    )
}
