// One milking robot: what it's doing, what it has done, and which washes it still has to do.
import ./cow { CowId, Flag }
import ./job { Job, Session, Spell, Wash, attach_time }
import ./units { Time, minute }

spec fn is_flagged_milking(spell: Spell) -> Bool {
  spell.job is :milking(session) and session.flag is not none
}

spec fn is_full_wash(spell: Spell) -> Bool {
  spell.job is :washing(_) and spell.to - spell.from >= 5 * minute
}

// A planned cleaning has gone only if a full one has just ended, at or after its time.
pub spec fn plans_are_kept(before: Robot, after: Robot, now: Time) -> Bool {
  ended_cleaning =
    before.job == :washing(:cleaning) and now - before.since >= 25 * minute and after.since == now
  every planned in before.planned_cleanings {
    after.planned_cleanings.has(planned) or (ended_cleaning and planned <= now)
  }
}

// No cleaning has been added to the plan, and one has begun only if it was planned and due.
pub spec fn cleans_only_as_planned(before: Robot, after: Robot, now: Time) -> Bool {
  was_due = any planned in before.planned_cleanings { planned <= now }
  goes_on = before.job == after.job and before.since == after.since
  (after.job != :washing(:cleaning) or goes_on or was_due)
    and every planned in after.planned_cleanings { before.planned_cleanings.has(planned) }
}

pub type Robot {
  pub readonly job: Job = :idle,
  pub readonly since: Time,
  pub readonly history: List<Spell> = [],
  // A wash stays in these two until it has run for long enough, so a breakdown makes it start over.
  pub readonly needs_rinse: Bool = false,
  pub readonly planned_cleanings: List<Time> = [],
}
  // Between a flagged cow and any later cow, the robot has washed for five unbroken minutes.
  claim every later in 0..@history.size {
    every flagged in 0..later {
      if is_flagged_milking(@history[flagged]) and @history[later].job is :milking(_) {
        any wash in flagged + 1..later { is_full_wash(@history[wash]) }
      }
    }
  }
  // The same goes for the cow that's in it now, or is about to step in.
  claim if @job is :idle | :milking(_) { not @needs_rinse }
  claim every flagged in 0..@history.size {
    if is_flagged_milking(@history[flagged]) and not @needs_rinse {
      any wash in flagged + 1..@history.size { is_full_wash(@history[wash]) }
    }
  }
  // Only the farmer or a full cleaning takes a cleaning off the plan.
  claim every method except [toggle_cleaning, stop_cleaning] {
    plans_are_kept(old self, self, @since)
  }
  // It comes to count as cleaned just when it ends a cleaning of 25 unbroken minutes.
  claim every method {
    ended_cleaning = old @job == :washing(:cleaning) and @since - old @since >= 25 * minute
    @has_been_cleaned() == (old @has_been_cleaned() or ended_cleaning)
  }
  // The history is true: each change of job adds the one that ended, and nothing is backdated.
  claim every method {
    if @history == old @history {
      @since == old @since
        and (@job == old @job or (@job is :milking(_) and old @job is :milking(_)))
    } else {
      @history == old @history + [Spell { job: old @job, from: old @since, to: @since }]
    }
  }

pub fn Robot.new(now: Time) -> Robot { Robot { since: now } }

pub fn Robot.ends_at(self) -> Time? { @since + (try @job.length()) }

pub fn Robot.is_done(self, now: Time) -> Bool {
  // A robot lets a cow go just when she's milked out or has kicked, and a rinse takes five minutes.
  claim if @job is :milking(session) {
    result == (now - @since >= (session.kicks_after else (attach_time + session.flow_time)))
  }

  claim if @job == :washing(:rinse) { result == (now - @since >= 5 * minute) }

  @ends_at() is some(end) and now >= end
}

pub fn Robot.current_spell(self, now: Time) -> Spell { Spell { job: @job, from: @since, to: now } }

// The history, and then the job that's under way.
pub fn Robot.spells(self, now: Time) -> List<Spell> { @history + [@current_spell(now)] }

pub fn Robot.start_milking(edit self, session: Session, now: Time) {
  require @job is :idle

  @switch_to(:milking(session), now)
}

// The robot holds a cow's milk until she's done, so a late flag still covers all of it.
pub fn Robot.flag_milking(edit self, cow: CowId, flag: Flag) {
  if @job is :milking(session) and session.cow == cow {
    @job = :milking(Session { ..session, flag })
  }
}

pub fn Robot.finish_job(edit self, now: Time) {
  // A job is followed by a cleaning just when the farmer was told that one is next.
  claim if old @is_done(now) { (@job == :washing(:cleaning)) == old @is_cleaning_next(now) }

  // A full cleaning leaves none due, and the robot free for the next cow.
  claim if old @job == :washing(:cleaning) and now - old @since >= 25 * minute {
    @job == :idle and every planned in @planned_cleanings { planned > now }
  }

  @switch_to(@wash_or_idle(now), now)
}

pub fn Robot.break_down(edit self, now: Time) {
  if @job is not :broken { @switch_to(:broken, now) }
}

pub fn Robot.start_repair(edit self, now: Time) {
  if @job is :broken { @switch_to(:repairing, now) }
}

pub fn Robot.toggle_cleaning(edit self, time: Time) {
  if @planned_cleanings.has(time) {
    @planned_cleanings.retain(planned => planned != time)
  } else {
    @planned_cleanings.push(time)
  }
}

// A cleaning that has had its 25 minutes is done, so there's nothing left of it to stop.
pub fn Robot.can_stop_cleaning(self, now: Time) -> Bool {
  @job == :washing(:cleaning) and not is_full_cleaning(@current_spell(now))
}

// If the cleaning was too short to stand in for a flagged cow's rinse, that rinse comes next.
pub fn Robot.stop_cleaning(edit self, now: Time) {
  if not @can_stop_cleaning(now) { return }
  drop_due(edit @planned_cleanings, now)
  @switch_to(@wash_or_idle(now), now)
}

// This tries the stop on a copy, so the warning can't disagree with what a stop does.
pub fn Robot.would_rinse_if_stopped(self, now: Time) -> Bool {
  if not @can_stop_cleaning(now) { return false }
  var stopped = copy self
  stopped.stop_cleaning(now)
  stopped.job == :washing(:rinse)
}

pub fn Robot.is_cleaning_due(self, now: Time) -> Bool {
  claim result == any planned in @planned_cleanings { planned <= now }

  @planned_cleanings.any(planned => is_due(planned, now))
}

// A cleaning covers all those that are due by its end, so no other follows it.
pub fn Robot.is_cleaning_next(self, now: Time) -> Bool {
  @job != :washing(:cleaning) and @is_cleaning_due(now)
}

pub fn Robot.has_been_cleaned(self) -> Bool { @history.any(spell => is_full_cleaning(spell)) }

// A cleaning that falls due waits for the robot's current job, so it never cuts a milking short.
pub fn Robot.follow_schedule(edit self, now: Time) {
  claim @job.session() == old @job.session()

  if @job is :idle and @is_cleaning_due(now) { @switch_to(:washing(:cleaning), now) }
}

// What follows if the current job ends now. A robot that owes a wash does that before it goes idle.
fn Robot.wash_or_idle(self, now: Time) -> Job {
  if @is_cleaning_next(now) { return :washing(:cleaning) }
  if @would_owe_rinse(now) { :washing(:rinse) } else { :idle }
}

// Whether it will need a rinse if the current job ends now. Any wash that's long enough is one.
fn Robot.would_owe_rinse(self, now: Time) -> Bool {
  match @job {
    :milking(session) if session.flag is not none => true
    :washing(_) if now - @since >= Wash.rinse.seconds => false
    else => @needs_rinse
  }
}

// Every change of job comes through here.
fn Robot.switch_to(edit self, next: Job, now: Time) {
  proved require if next is :milking(_) { @job is :idle }
  proved require if next is :idle {
    spell = Spell { job: @job, from: @since, to: now }
    not is_flagged_milking(spell) and (not @needs_rinse or is_full_wash(spell))
  }

  claim @history == old @history + [Spell { job: old @job, from: old @since, to: now }]
  claim @since == now and @job == next

  ended = @current_spell(now)
  @needs_rinse = @would_owe_rinse(now)
  if is_full_cleaning(ended) { drop_due(edit @planned_cleanings, now) }
  @history.push(ended)
  @since = now
  @job = next
}

fn is_due(planned: Time, now: Time) -> Bool { planned <= now }

fn drop_due(edit cleanings: List<Time>, now: Time) {
  cleanings.retain(planned => not is_due(planned, now))
}

fn is_full_cleaning(spell: Spell) -> Bool {
  spell.job == :washing(:cleaning) and spell.to - spell.from >= Wash.cleaning.seconds
}
