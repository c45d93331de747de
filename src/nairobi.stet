// The shop's day, which runs from one midnight in Nairobi to the next.
import server/backend { Now }

// Kenya keeps the same time all year.
const offset = 3h

pub fn midnight_before(now: Now) -> Moment {
  claim result <= now < result + 24h
  claim result.micros().floor_mod(24 * 3600 * 1_000_000) == 21 * 3600 * 1_000_000  // 21:00 UTC

  (now + offset).round_down(24h) - offset
}
