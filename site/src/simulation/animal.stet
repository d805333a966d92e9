// The side of a cow that isn't in the records: where she is, and what she feels like doing.
import random { Rng }
import ../rules/cow { CowId }
import ../rules/job { Session, attach_time }
import ../rules/units { Deciliters, Seconds, Time, hour, minute }
import ./news { Setback }
import ./route { Route }

const kick_chance = 0.04
const soon = 3 * hour

pub type Animal {
  pub rng: Rng,
  pub route: Route,
  // How long she likes to leave it between milkings.
  pub usual_gap: Seconds,
  pub flow_a_minute: Deciliters,
  pub last_visit: Visit,
  // When she'll really set off, which the farmer can't know.
  pub next_visit: Time,
  // When she'll have had enough of eating, or of lying down.
  pub restless_at: Time,
  pub pushes_since_milking: Int = 0,
}

// What came of a visit to the gate.
pub type Outcome = milked | setback(Setback)

pub data Visit { outcome: Outcome, ended: Time }

// How long she stays away after a visit, as percentages of her usual gap. The farmer expects her
// back after that gap divided by `due_divisor`.
data Absence { least: Int, most: Int, due_divisor: Int }

table absence_after(outcome: Outcome) -> Absence {
  :milked                  => Absence { least: 80, most: 120, due_divisor: 1 }
  :setback(:failed)        => Absence { least: 15, most: 60, due_divisor: 3 }
  :setback(:refused(_))    => Absence { least: 8, most: 25, due_divisor: 10 }
  :setback(:crowded_out)   => Absence { least: 4, most: 12, due_divisor: 10 }
  :setback(:pushed_out(_)) => Absence { least: 20, most: 45, due_divisor: 3 }
}

// When the farmer can expect her at the gate by herself.
pub fn Animal.due_at(self) -> Time {
  claim result - @last_visit.ended == match @last_visit.outcome {
    :milked => @usual_gap
    :setback(:failed | :pushed_out(_)) => @usual_gap / 3
    :setback(:refused(_) | :crowded_out) => @usual_gap / 10
  }

  @last_visit.ended + @usual_gap / absence_after(@last_visit.outcome).due_divisor
}

pub fn Animal.wont_come_soon(self, now: Time) -> Bool { @due_at() - now >= soon }

pub fn Animal.plan_visit(edit self, outcome: Outcome, now: Time) {
  @last_visit = Visit { outcome, ended: now }
  absence = absence_after(outcome)
  @next_visit = now + @usual_gap * @rng.between(absence.least, absence.most) / 100
  match outcome {
    :milked | :setback(:failed) => @pushes_since_milking = 0
    :setback(:pushed_out(_)) => @pushes_since_milking += 1
    :setback(:refused(_) | :crowded_out) => {}
  }
}

// She gives about what's expected of her, and now and then she kicks the cups off.
pub fn Animal.next_session(edit self, cow: CowId, expected: Deciliters) -> Session {
  full_amount = expected * @rng.between(92, 108) / 100
  flow_time = max(minute, full_amount * minute / @flow_a_minute)
  kick = attach_time + flow_time * @rng.between(10, 60) / 100
  kicks_after = if @rng.chance(kick_chance) { some(kick) } else { none }
  Session { cow, full_amount, flow_time, kicks_after }
}

// She's neither on her way to the gate, nor past it.
pub fn Animal.is_roaming(self) -> Bool { @route.to is :cubicle(_) | :feed(_) }
