// The selection gate, which decides whether a cow may join the line for the robots.
import ./cow { Cow }
import ./units { Time, hour, liter }

// The two ranges of hours only touch, so the longest wait is never below the shortest.
pub type ShortestWait = Int where 4 <= it <= 10
pub type LongestWait = Int where 10 <= it <= 16
pub type LeastYield = Int where 4 <= it <= 16

pub data Gate {
  shortest_wait_hours: ShortestWait = 6,
  least_liters: LeastYield = 9,
  // After this long, a cow is admitted however little she's expected to give.
  longest_wait_hours: LongestWait = 11,
}

pub table Decision | admits: Bool | label: Str {
  unfinished       | true         | "her last milking failed partway"
  ready            | true         | "she has waited long enough and has enough milk"
  long_wait        | true         | "she has little milk, but has waited the longest wait"
  too_soon         | false        | "it's too soon after her last milking"
  too_little       | false        | "she doesn't have enough milk yet"
}

pub fn Gate.decide(self, cow: Cow, now: Time) -> Decision {
  spec elapsed = now - cow.last_milked
  spec has_enough = cow.expected_yield(now) >= @least_liters * liter

  // A cow whose milking failed partway doesn't wait, whatever the settings are.
  claim if cow.left_behind is not none { result.admits }
  claim if cow.left_behind is none {
    result.admits
      == (elapsed >= @shortest_wait_hours * hour
        and (has_enough or elapsed >= @longest_wait_hours * hour))
  }

  // No settings can shut a cow out for over 16 hours, or have her milked out twice within 4.
  claim if elapsed >= 16 * hour { result.admits }
  claim if elapsed < 4 * hour and cow.left_behind is none { not result.admits }

  waited = cow.time_since_milking(now)
  if cow.is_unfinished() { return :unfinished }
  if waited < @shortest_wait_hours * hour { return :too_soon }
  if cow.expected_yield(now) >= @least_liters * liter { return :ready }
  if waited >= @longest_wait_hours * hour { :long_wait } else { :too_little }
}

pub fn Gate.admits(self, cow: Cow, now: Time) -> Bool { @decide(cow, now).admits }
