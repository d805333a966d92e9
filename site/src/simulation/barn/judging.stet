// Judges the farmer's walks, by comparing each with a morning in which that cow was left alone.
part of barn

// How far ahead the simulation looks, to see when a fetched cow would have come by herself.
const foresight = 10 * hour

const worthwhile_gain = 2 * hour

pub type Verdict =
  | not_milked_yet
  | refused
  | set_off_by_herself
  | milking_failed
  | sooner_by(Seconds)
  | sooner_by_over(Seconds)

// The copy of the morning is played as the farmer asks, so nothing that's done later changes it.
fn Barn.new_walk(self, cow: CowId) -> Walk {
  broken = @broken_robots()
  milked_if_left = @milked_if_left(cow, broken)
  Walk { cow, asked_at: @now, milked_if_left, supposed_repairs: broken }
}

// A robot whose repair has begun isn't one of them.
fn Barn.broken_robots(self) -> List<RobotId> {
  claim every id: RobotId { result.has(id) == (@dairy.robots[id].job is :broken) }

  var broken = List<RobotId>()
  for id in 0..robot_count {
    if @dairy.robots[id].job is :broken { broken.push(id) }
  }

  broken
}

// Plays a copy of the morning on, in which these robots are repaired and nothing else is changed.
fn Barn.milked_if_left(self, cow: CowId, repaired: [RobotId]) -> Time? {
  var other = copy self
  for robot in repaired { other.repair_robot(robot) }
  while other.now < @now + foresight {
    other.tick()
    if other.dairy.cows[cow].last_emptied() > @now { return other.now }
  }

  none
}

pub fn verdict_of(walk: Walk, log: [Milking]) -> Verdict {
  // A walk gains time only if she was milked out after it, and the gain is counted from then.
  claim if result is :sooner_by(gain) | :sooner_by_over(gain) {
    any milking in log {
      milking.cow == walk.cow
        and milking.is_complete
        and milking.ended > walk.asked_at
        and milking.ended + gain == (walk.milked_if_left else walk.asked_at + 10 * hour)
    }
  }

  // If she set off by herself or was refused, it counts against you, whatever the log holds.
  claim if walk.stage is :set_off_by_herself | :refused {
    result.was_wasted() and not result.was_worth_it()
  }

  // Any other walk counts neither way until she has been milked out.
  spec is_milked_out = any milking in log {
    milking.cow == walk.cow and milking.is_complete and milking.ended > walk.asked_at
  }

  claim if walk.stage is not :set_off_by_herself | :refused and not is_milked_out {
    not result.was_wasted() and not result.was_worth_it()
  }

  match walk.stage {
    :finding | :bringing => return :not_milked_yet
    :refused => return :refused
    :set_off_by_herself => return :set_off_by_herself
    :delivered => {}
  }

  milking = log.first_where(it => it.cow == walk.cow and it.ended > walk.asked_at)
    else return :not_milked_yet
  if not milking.is_complete { return :milking_failed }
  if_left =
    walk.milked_if_left else return :sooner_by_over(walk.asked_at + foresight - milking.ended)
  :sooner_by(if_left - milking.ended)
}

pub fn Verdict.was_worth_it(self) -> Bool {
  self is :sooner_by(gain) | :sooner_by_over(gain) and gain >= worthwhile_gain
}

// A failed milking says nothing about the farmer's choice, so that walk counts neither way.
pub fn Verdict.was_wasted(self) -> Bool {
  self is not :not_milked_yet | :milking_failed and not @was_worth_it()
}
