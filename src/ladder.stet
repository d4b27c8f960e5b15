// How rounds grow as a shift nears.

pub type RoundSize = Int where it >= 1

// While more than `until` is left before the shift, a round asks this many people, and gives them
// `open_for` to answer.
pub data Stage { until: Duration, ask: RoundSize, open_for: Duration } where open_for > 0s

// The stages in the order that they happen. After the last of them, everyone is asked at once.
pub data Ladder { stages: List<Stage> } where is_widening(stages)

pub fn is_widening(stages: [Stage]) -> Bool {
  every later in 0..stages.size {
    every earlier in 0..later {
      stages[earlier].until > stages[later].until and stages[earlier].ask <= stages[later].ask
    }
  }
}

pub fn Ladder.usual() -> Ladder {
  Ladder {
    stages: [
      Stage { until: 48h, ask: 2, open_for: 2h },
      Stage { until: 12h, ask: 3, open_for: 1h },
      Stage { until: 4h, ask: 5, open_for: 30m },
      Stage { until: 1h, ask: 10, open_for: 15m },
    ],
  }
}

// Returns none once it's time to ask everyone.
pub fn Ladder.stage(self, time_left: Duration) -> Stage? {
  claim (result is none) == every stage in @stages { time_left <= stage.until }
  claim if result is some(found) {
    @stages.has(found)
      and time_left > found.until
      and every stage in @stages { time_left <= stage.until or stage.until <= found.until }
  }

  copy @stages.first_where(stage => time_left > stage.until)
}

// Returns how many more a round may ask once it has asked `taken`. Some of those may have left the
// staff since, so they count against the stage's limit and not against `staff_count`.
pub fn Ladder.room(self, time_left: Duration, taken: Size, staff_count: Size) -> Size {
  claim if taken == 0 and staff_count > 0 { result > 0 }

  stage = @stage(time_left) else return staff_count
  min(max(stage.ask - taken, 0), staff_count)
}

// Returns when an offer that's made now expires, for a shift that begins at `start`.
pub fn Ladder.expiry(self, now: Moment, start: Moment) -> Moment {
  claim if now < start { now < result <= start }

  stage = @stage(start - now) else return start
  min(now + stage.open_for, start)
}
