// The cows' records, the gate, the robots and the tank, as one value that keeps the dairy's rules.
// The simulation and the page can change it only through the methods here.
import ./cow { Cow, CowId, Flag, Leftover, herd_size }
import ./gate { Gate }
import ./job { Session, Spell }
import ./robot { Robot }
import ./tank { Milking, Tank }
import ./units { Time }

pub const robot_count = 2

pub type RobotId = Int where 0 <= it < robot_count

pub type Dairy {
  pub readonly gate: Gate = Gate {},
  pub readonly cows: List<Cow>,
  pub readonly robots: List<Robot>,
  pub readonly tank: Tank = Tank(),
}
  claim @cows.size == herd_size and @robots.size == robot_count
  // If the cow in a robot is flagged, so is her milking.
  claim every robot in @robots {
    if robot.job is :milking(session) and @cows[session.cow].flag is not none {
      session.flag is not none
    }
  }
  // A cow whose milking failed is marked as unfinished until a later one succeeds.
  claim every failed in 0..@tank.log.size {
    if not @tank.log[failed].is_complete and not @cows[@tank.log[failed].cow].is_unfinished() {
      any later in failed + 1..@tank.log.size {
        @tank.log[later].cow == @tank.log[failed].cow and @tank.log[later].is_complete
      }
    }
  }
  // Once a cow has been milked, she's unfinished only if her latest milking failed, and her wait
  // runs from its end.
  claim every at in 0..@tank.log.size {
    if is_her_latest(@tank.log, at) { agrees_with(@cows[@tank.log[at].cow], @tank.log[at]) }
  }
  // The log has each milking that a robot has ended just once, in order, and nothing else.
  claim every milking in @tank.log { 0 <= milking.robot < robot_count }
  claim every id in 0..robot_count {
    turns_logged(@tank.log, id) == turns_ended(@robots[id].history)
  }
  // Flagging, repairing and the like leave the tank and its log alone.
  claim every method except [run_robot, break_robot] { identical(@tank, old @tank) }
  // They leave all that the gate goes by alone too, so only a milking changes a cow's wait.
  claim every method except [run_robot, break_robot] {
    every id in 0..herd_size { @cows[id] == Cow { ..(old @cows)[id], flag: @cows[id].flag } }
  }
  // Nor can they end a milking, or turn flagged milk back toward the tank.
  claim every method except [run_robot, break_robot] {
    every id in 0..robot_count { goes_on_milking((old @robots)[id], @robots[id]) }
  }
  // Only the farmer changes a flag or the gate's settings.
  claim every method except [set_flag] {
    every id in 0..herd_size { @cows[id].flag == (old @cows)[id].flag }
  }
  claim every method except [set_gate] { @gate == old @gate }
  // Nothing changes a cow's temper, or what she gives in a day.
  claim every method {
    every id, cow in old @cows {
      @cows[id].temper == cow.temper and @cows[id].daily_yield == cow.daily_yield
    }
  }

pub fn Dairy.new(take cows: List<Cow>, now: Time) -> Dairy {
  require cows.size == herd_size
  claim result.cows == cows and result.tank.log.is_empty()

  Dairy { cows, robots: [Robot(now), Robot(now)] }
}

pub fn Dairy.is_in_robot(self, cow: CowId) -> Bool {
  @robots.any(robot => robot.job is :milking(session) and session.cow == cow)
}

// The session's flag comes from the cow's record, whatever the caller put there.
pub fn Dairy.start_milking(edit self, robot: RobotId, session: Session, now: Time) {
  require @robots[robot].job is :idle and not @is_in_robot(session.cow)
  claim @robots[robot].job == :milking(Session { ..session, flag: @cows[session.cow].flag })

  @robots[robot].start_milking(Session { ..session, flag: @cows[session.cow].flag }, now)
}

// Clearing a flag doesn't rescue a milking that's under way.
pub fn Dairy.set_flag(edit self, cow: CowId, flag: Flag?) {
  claim @cows[cow].flag == flag
  claim every other in 0..herd_size { other == cow or @cows[other] == (old @cows)[other] }
  claim every robot in 0..robot_count {
    if (old @robots)[robot].job.session()?.flag is not none {
      @robots[robot].job.session()?.flag is not none
    }
  }

  // No other cow's milk is wasted.
  claim every robot in 0..robot_count {
    if flag is none or (old @robots)[robot].job.session()?.cow != cow {
      @robots[robot] == (old @robots)[robot]
    }
  }

  if flag is some(reason) {
    for edit robot in @robots { robot.flag_milking(cow, reason) }
  }

  @cows[cow].flag = flag
}

pub fn Dairy.set_gate(edit self, gate: Gate) { @gate = gate }

// Ends the robot's job if its time is up, and starts any cleaning that's due.
pub fn Dairy.run_robot(edit self, robot: RobotId, now: Time) {
  spec is_done = old @robots[robot].is_done(now)
  claim if is_done { @has_settled(old self, robot, now) } else { identical(@tank, old @tank) }
  claim if not is_done {
    @cows == old @cows and goes_on_milking((old @robots)[robot], @robots[robot])
  }

  claim @robots[robot].job.session()
    == if is_done { none } else { old @robots[robot].job.session() }
  claim every id in 0..robot_count { id == robot or @robots[id] == (old @robots)[id] }

  if @robots[robot].is_done(now) {
    settle_milking(edit @tank, edit @cows, robot, @robots[robot].current_spell(now))
    @robots[robot].finish_job(now)
  }

  @robots[robot].follow_schedule(now)
}

pub fn Dairy.break_robot(edit self, robot: RobotId, now: Time) {
  claim @has_settled(old self, robot, now) and @robots[robot].job is :broken
  claim every id in 0..robot_count { id == robot or @robots[id] == (old @robots)[id] }

  settle_milking(edit @tank, edit @cows, robot, @robots[robot].current_spell(now))
  @robots[robot].break_down(now)
}

pub fn Dairy.repair_robot(edit self, robot: RobotId, now: Time) { @robots[robot].start_repair(now) }

pub fn Dairy.toggle_cleaning(edit self, robot: RobotId, time: Time) {
  @robots[robot].toggle_cleaning(time)
}

pub fn Dairy.stop_cleaning(edit self, robot: RobotId, now: Time) {
  @robots[robot].stop_cleaning(now)
}

spec fn is_her_latest(log: [Milking], at: Int) -> Bool {
  0 <= at < log.size and every later in at + 1..log.size { log[later].cow != log[at].cow }
}

spec fn agrees_with(cow: Cow, milking: Milking) -> Bool {
  (cow.left_behind is none) == milking.is_complete and cow.last_milked == milking.ended
}

// What the log and a robot's history both say about a milking.
spec data Turn { cow: CowId, flag: Flag?, ended: Time }

spec fn turns_logged(log: [Milking], robot: Int) -> [Turn] {
  log
    .filter(it => it.robot == robot)
    .map(it => Turn { cow: it.cow, flag: it.flag, ended: it.ended })
}

spec fn turns_ended(history: [Spell]) -> [Turn] { history.flat_map(spell => turns_in(spell)) }

spec fn turns_in(spell: Spell) -> [Turn] {
  :milking(session) = spell.job else return []
  [Turn { cow: session.cow, flag: session.flag, ended: spell.to }]
}

// The same cow is still being milked, and if her milk was bound for the drain, it still is.
spec fn goes_on_milking(before: Robot, after: Robot) -> Bool {
  :milking(was) = before.job else return true
  :milking(session) = after.job else return false

  session == Session { ..was, flag: session.flag }
    and after.since == before.since
    and (was.flag is none or session.flag is not none)
}

// What has to follow when a robot's job ends, whether it ran its course or was cut short.
spec fn Dairy.has_settled(self, before: Dairy, robot: RobotId, now: Time) -> Bool {
  :milking(session) =
    before.robots[robot].job else return identical(@tank, before.tank) and @cows == before.cows
  (cow, flag, elapsed) = (session.cow, session.flag, now - before.robots[robot].since)
  (drawn, is_complete) = (session.amount_after(elapsed), session.is_complete_after(elapsed))
  is_flagged = before.cows[cow].flag is not none or flag is not none
  entry = Milking { cow, robot, ended: now, amount: drawn, flag, is_complete }

  @tank.log == before.tank.log + [entry]
    and @tank.total == before.tank.total + (if is_flagged { 0 } else { drawn })
    and @tank.discarded == before.tank.discarded + (if is_flagged { drawn } else { 0 })
    and (not is_flagged or @robots[robot].needs_rinse)
    and @robots[robot].job is not :milking(_)
    and @cows[cow].is_unfinished() != is_complete
    and @cows[cow].last_milked == now
    and @cows[cow].last_emptied()
      == (if is_complete { now } else { before.cows[cow].last_emptied() })
    and drawn + (@cows[cow].left_behind?.amount else 0) == session.full_amount
    and every other in 0..herd_size { other == cow or @cows[other] == before.cows[other] }
}

// This is the only place where milk leaves a robot. It can't take the whole Dairy, whose log is
// ahead of the robot's history until the caller has ended the job.
fn settle_milking(edit tank: Tank, edit cows: [Cow], robot: RobotId, spell: Spell) {
  session = spell.job.session() else return
  elapsed = spell.to - spell.from
  amount = session.amount_after(elapsed)
  is_complete = session.is_complete_after(elapsed)
  tank.receive(Milking {
    cow: session.cow,
    robot,
    ended: spell.to,
    amount,
    flag: session.flag,
    is_complete,
  })

  edit cow = cows[session.cow]
  leftover = Leftover { amount: session.full_amount - amount, last_emptied: cow.last_emptied() }
  cow.last_milked = spell.to
  cow.left_behind = if is_complete { none } else { leftover }
}
