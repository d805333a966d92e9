// What the dairy's records say about one cow.
import ./units { Deciliters, Seconds, Time, hour }

pub const herd_size = 120

// After this long without a full milking, a cow is overdue. A full udder makes milk half as fast.
pub const overdue_after = 12 * hour

pub type CowId = Int where 0 <= it < herd_size
pub type DailyYield = Deciliters where it > 0

pub table Temper | label: Str {
  timid          | "Timid"
  calm           | "Calm"
  bold           | "Bold"
}

// A reason to discard a cow's milk.
pub table Flag | label: Str {
  antibiotics  | "Antibiotics"
  colostrum    | "Colostrum"
  mastitis     | "Mastitis"
}

// The milk that a failed milking left in a cow, and when she was last milked out.
pub data Leftover { amount: Deciliters, last_emptied: Time }

pub data Cow {
  name: Text,
  temper: Temper = :calm,
  daily_yield: DailyYield,
  last_milked: Time,
  flag: Flag? = none,
  left_behind: Leftover? = none,
}

pub fn Cow.is_unfinished(self) -> Bool { @left_behind is not none }

pub fn Cow.time_since_milking(self, now: Time) -> Seconds { now - @last_milked }

pub fn Cow.last_emptied(self) -> Time { @left_behind?.last_emptied else @last_milked }

pub fn Cow.time_since_emptied(self, now: Time) -> Seconds { now - @last_emptied() }

pub fn Cow.is_overdue(self, now: Time) -> Bool { @time_since_emptied(now) >= overdue_after }

// Milk that a failed milking left behind takes up room, so she's full that much sooner.
pub fn Cow.expected_yield(self, now: Time) -> Deciliters {
  leftover = @left_behind?.amount else 0
  time_to_fill = max(0, overdue_after - leftover * 24 * hour / @daily_yield)
  elapsed = @time_since_milking(now)
  productive = elapsed - max(0, elapsed - time_to_fill) / 2
  leftover + @daily_yield * productive / (24 * hour)
}
