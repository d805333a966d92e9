// The jobs that a robot can be doing, and how long each of them takes.
import ./cow { CowId, Flag }
import ./units { Deciliters, Seconds, Time, minute }

// The cow steps in, and the robot brushes her teats and attaches its cups, before any milk flows.
pub const attach_time = 150
pub const repair_time = 20 * minute

pub table Wash | seconds: Seconds {
  rinse        | 5 * minute
  cleaning     | 25 * minute
}

pub type FlowTime = Seconds where it > 0

// One cow's turn in a robot.
pub data Session {
  cow: CowId,
  // What she gives if she's milked out.
  full_amount: Deciliters,
  flow_time: FlowTime,
  // If she's going to kick the cups off, this is how long after stepping in.
  kicks_after: Seconds? = none,
  flag: Flag? = none,
}

pub fn Session.full_time(self) -> Seconds { attach_time + @flow_time }

// A robot is only looked at now and then, and the time since a kick mustn't count as milking.
fn Session.time_milked(self, elapsed: Seconds) -> Seconds {
  min(elapsed, @kicks_after else elapsed)
}

pub fn Session.is_complete_after(self, elapsed: Seconds) -> Bool {
  spec needed = attach_time + @flow_time
  claim result == (elapsed >= needed and not (@kicks_after is some(kick) and kick < needed))

  @time_milked(elapsed) - attach_time >= @flow_time
}

pub fn Session.amount_after(self, elapsed: Seconds) -> Deciliters {
  // She gives nothing before the cups are on, all of her milk if she's milked out, and never more.
  claim if elapsed <= attach_time { result == 0 }
  claim if @is_complete_after(elapsed) { result == @full_amount }
  claim if @full_amount >= 0 { 0 <= result <= @full_amount }

  @full_amount * (@time_milked(elapsed) - attach_time).clamp(0, @flow_time) / @flow_time
}

pub type Job = idle | milking(Session) | washing(Wash) | broken | repairing

pub fn Job.session(self) -> Session? {
  if self is :milking(session) { session } else { none }
}

// Returns none for a job that goes on until something interrupts it.
pub fn Job.length(self) -> Seconds? {
  match self {
    :milking(session) => session.kicks_after else session.full_time()
    :washing(wash) => wash.seconds
    :repairing => repair_time
    :idle | :broken => none
  }
}

// A stretch of time that a robot spent on one job.
pub data Spell { job: Job, from: Time, to: Time }
