// Judges the farmer's trips, by comparing each with a morning in which that cow was left alone.
import ../rules/tank { Milking }
import ../rules/units { Seconds, hour }
import ./barn { foresight }
import ./round { Trip }

pub const worthwhile_gain = 2 * hour

pub type Lesson =
  | not_milked_yet
  | refused
  | came_herself
  | milking_failed
  | sooner_by(Seconds)
  | sooner_by_over(Seconds)

pub fn lesson_of(trip: Trip, log: [Milking]) -> Lesson {
  // A walk gains time only if she was milked out after it, and the gain is counted from then.
  claim if result is :sooner_by(gain) | :sooner_by_over(gain) {
    any milking in log {
      milking.cow == trip.cow
        and milking.is_complete
        and milking.ended > trip.asked_at
        and milking.ended + gain == (trip.milked_if_left else trip.asked_at + 10 * hour)
    }
  }

  // If she set off by herself or was refused, it counts against you, whatever the log holds.
  claim if trip.stage is :came_herself | :refused {
    result.was_wasted() and not result.was_worth_it()
  }

  // Any other walk counts neither way until she has been milked out.
  spec is_milked_out = any milking in log {
    milking.cow == trip.cow and milking.is_complete and milking.ended > trip.asked_at
  }

  claim if trip.stage is not :came_herself | :refused and not is_milked_out {
    not result.was_wasted() and not result.was_worth_it()
  }

  match trip.stage {
    :finding | :driving => return :not_milked_yet
    :refused => return :refused
    :came_herself => return :came_herself
    :delivered => {}
  }

  milking = log.first_where(it => it.cow == trip.cow and it.ended > trip.asked_at)
    else return :not_milked_yet
  if not milking.is_complete { return :milking_failed }
  if_left =
    trip.milked_if_left else return :sooner_by_over(trip.asked_at + foresight - milking.ended)
  :sooner_by(if_left - milking.ended)
}

pub fn Lesson.was_worth_it(self) -> Bool {
  self is :sooner_by(gain) | :sooner_by_over(gain) and gain >= worthwhile_gain
}

// A failed milking says nothing about the farmer's choice, so that walk counts neither way.
pub fn Lesson.was_wasted(self) -> Bool {
  self is not :not_milked_yet | :milking_failed and not @was_worth_it()
}
