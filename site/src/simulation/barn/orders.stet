// The orders that the farmer gives.
part of barn

pub fn Barn.can_fetch(self, cow: CowId) -> Bool {
  @is_available(cow) and @dairy.gate.admits(@dairy.cows[cow], @now) and not @is_over()
}

pub fn Barn.fetch(edit self, cow: CowId) {
  if @can_fetch(cow) { @farmer.add_walk(@new_walk(cow)) }
}

pub fn Barn.fetch_round(edit self) {
  marked = @marked_cows()
  count = min(marked.size, @farmer.room_in_round())
  for cow in marked[..count] { @fetch(cow) }
}

pub fn Barn.call_off(edit self, cow: CowId) { @farmer.call_off(cow) }

pub fn Barn.break_robot(edit self, robot: RobotId) {
  session = @dairy.robots[robot].job.session()
  @dairy.break_robot(robot, @now)
  if session is some(cut_short) { @let_out(cut_short.cow) }
}

pub fn Barn.repair_robot(edit self, robot: RobotId) { @dairy.repair_robot(robot, @now) }

pub fn Barn.toggle_cleaning(edit self, robot: RobotId, time: Time) {
  // It plans or cancels that one cleaning, and no other.
  claim every id in 0..robot_count {
    every planned: Time {
      was_planned = (old @dairy).robots[id].planned_cleanings.has(planned)
      is_planned = @dairy.robots[id].planned_cleanings.has(planned)
      (is_planned != was_planned) == (id == robot and planned == time)
    }
  }

  @dairy.toggle_cleaning(robot, time)
}

pub fn Barn.stop_cleaning(edit self, robot: RobotId) {
  spec before = old @dairy.robots[robot]
  spec is_under_way = before.job == :washing(:cleaning) and old @now - before.since < 25 * minute
  spec is_rinsed = not before.needs_rinse or old @now - before.since >= 5 * minute

  // It ends the cleaning at once, and frees the robot unless a flagged cow's rinse is still owed.
  claim if is_under_way {
    @dairy.robots[robot].job == (if is_rinsed { :idle } else { :washing(:rinse) })
      and @dairy.robots[robot].since == @now
  } else {
    @dairy.robots[robot] == before
  }

  // It starts a rinse just when the farmer was warned that it would.
  claim before.would_rinse_if_stopped(old @now)
    == (before.job != :washing(:rinse) and @dairy.robots[robot].job == :washing(:rinse))

  // It cancels the cleanings that are due by now, and no later one.
  claim every planned: Time {
    @dairy.robots[robot].planned_cleanings.has(planned)
      == (before.planned_cleanings.has(planned) and not (is_under_way and planned <= @now))
  }

  // A stopped cleaning doesn't count, an earlier full one still does, and the other robot goes on.
  claim @dairy.robots[robot].has_been_cleaned() == before.has_been_cleaned()
  claim every id in 0..robot_count { id == robot or @dairy.robots[id] == (old @dairy).robots[id] }

  @dairy.stop_cleaning(robot, @now)
}

pub fn Barn.set_flag(edit self, cow: CowId, flag: Flag?) {
  claim @dairy.cows[cow].flag == flag
  claim every id in 0..herd_size { id == cow or @dairy.cows[id] == (old @dairy).cows[id] }

  @dairy.set_flag(cow, flag)
}

pub fn Barn.set_gate(edit self, gate: Gate) { @dairy.set_gate(gate) }
