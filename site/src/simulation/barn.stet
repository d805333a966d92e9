// The simulation. It moves the cows about and brings them to the dairy, whose rules decide the
// rest.
import ../rules/cow { CowId, Flag, herd_size }
import ../rules/dairy { Dairy, RobotId, robot_count }
import ../rules/fetch_list { Entry, Sighting }
import ../rules/gate { Gate }
import ../rules/robot { Robot, cleans_only_as_planned, plans_are_kept }
import ../rules/units { Time, hour, minute }
import ./animal { Animal, Outcome }
import ./farmer { Farmer }
import ./floor { Spot, feed_places }
import ./herd
import ./line { Line, Waiter }
import ./news { Happening, News }
import ./round { Trip }
import ./waits { Wait, longest_first }
import ./times { end_time, start_time, tanker_time, tick_length }

// How far ahead the simulation looks, to see when a fetched cow would have come by herself.
pub const foresight = 10 * hour

pub type Barn {
  pub readonly dairy: Dairy,
  pub readonly now: Time,
  pub readonly animals: List<Animal>,
  pub readonly line: Line = Line(),
  pub readonly farmer: Farmer = Farmer(tanker_time),
  pub readonly news: List<News> = [],
}
  // These hold for each tick and each thing that the farmer does. run_until only repeats tick.
  claim every method except [run_until] { only_admitted_get_in(old self, self) }
  claim every method except [run_until] { places_are_kept(old self, self) }
  claim every method except [run_until] { brought_cows_get_in(old self, self) }
  claim every method except [run_until] {
    every id in 0..robot_count {
      goes_by_clock((old @dairy).robots[id], @dairy.robots[id], @now)
    }
  }
  claim every method except [run_until, toggle_cleaning, stop_cleaning] {
    every id in 0..robot_count {
      plans_are_kept((old @dairy).robots[id], @dairy.robots[id], @now)
    }
  }
  // Only the farmer plans a cleaning, so one that was stopped never starts again by itself.
  claim every method except [run_until, toggle_cleaning] {
    every id in 0..robot_count {
      cleans_only_as_planned((old @dairy).robots[id], @dairy.robots[id], @now)
    }
  }
  // Only a tick moves the clock, so no command cuts a wait or a rinse short.
  claim every method except [run_until, tick] { @now == old @now }
  // The simulation never sets or clears a flag, and only time or a breakdown moves any milk.
  claim every pub method except [set_flag] {
    every cow in 0..herd_size { @dairy.cows[cow].flag == (old @dairy).cows[cow].flag }
  }
  claim every pub method except [run_until, break_robot] { identical(@dairy.tank, old @dairy.tank) }
  // However long it runs, it never loses or rewrites a milking, or changes the farmer's settings.
  claim every method { @dairy.tank.log.starts_with((old @dairy).tank.log) }
  claim every method except [set_gate] { @dairy.gate == (old @dairy).gate }
  // A due time goes by her habit, which never changes, and by what has really happened to her.
  claim @animals.size == herd_size
  claim every method {
    every cow in 0..herd_size { @animals[cow].usual_gap == (old @animals)[cow].usual_gap }
  }
  claim every pub method except [run_until, break_robot] { identical(@animals, old @animals) }
  claim every method except [run_until] { visits_are_true(old self, self) }
  claim every method { @news.starts_with(old @news) }

spec fn Barn.is_past_gate(self, cow: CowId) -> Bool {
  @line.waiters.any(waiter => waiter.cow == cow) or @dairy.is_in_robot(cow)
}

// No cow gets into the line or a robot unless the gate admits her.
spec fn only_admitted_get_in(before: Barn, after: Barn) -> Bool {
  every cow in 0..herd_size {
    if after.is_past_gate(cow) and not before.is_past_gate(cow) {
      before.dairy.gate.admits(before.dairy.cows[cow], after.now)
    }
  }
}

spec fn can_be_pushed(waiter: Waiter) -> Bool { waiter.temper == :timid and not waiter.is_fetched }

// Unless she's timid and came by herself, a cow leaves the line only for a robot.
spec fn places_are_kept(before: Barn, after: Barn) -> Bool {
  every waiter in before.line.waiters {
    can_be_pushed(waiter) or after.line.waiters.has(waiter) or after.dairy.is_in_robot(waiter.cow)
  }
}

spec fn Barn.owes_place(self, cow: CowId, now: Time) -> Bool {
  @farmer.is_bringing(cow) and @dairy.gate.admits(@dairy.cows[cow], now)
}

spec fn Barn.holds_place(self, cow: CowId) -> Bool {
  @farmer.is_bringing(cow) or @line.waiters.any(waiter => waiter.cow == cow and waiter.is_fetched)
}

// A cow who has been got up, and whom the gate would admit, is brought until she has a place from
// which she can't be pushed.
spec fn brought_cows_get_in(before: Barn, after: Barn) -> Bool {
  every cow in 0..herd_size {
    if before.owes_place(cow, after.now) { after.holds_place(cow) or after.dairy.is_in_robot(cow) }
  }
}

spec fn tells_of(happening: Happening, outcome: Outcome) -> Bool {
  match happening {
    :admitted => false
    :refused(_) => outcome is :refused
    :crowded_out => outcome is :crowded_out
    :pushed_out(_) => outcome is :pushed_out
    :failed => outcome is :failed
  }
}

// Her last visit gives way only to one that ends now, and any setback in it is in the news.
spec fn visits_are_true(before: Barn, after: Barn) -> Bool {
  every cow in 0..herd_size {
    visit = after.animals[cow].last_visit
    is_told = any news in after.news {
      news.cow == cow and news.time == after.now and tells_of(news.happening, visit.outcome)
    }

    visit == before.animals[cow].last_visit
      or (visit.ended == after.now and (visit.outcome is :milked or is_told))
  }
}

// A job that has just ended or begun did so at this very time.
spec fn goes_by_clock(before: Robot, after: Robot, now: Time) -> Bool {
  (after.since == before.since or after.since == now)
    and every at in before.history.size..after.history.size { after.history[at].to == now }
}

pub fn Barn.new(seed: Int) -> Barn {
  cows = List.filled_by(herd_size, id => herd.make_cow(seed, id, tanker_time))
  var barn = Barn {
    dairy: Dairy(cows.map(cow => cow.0), tanker_time),
    now: tanker_time,
    animals: cows.map(cow => cow.1),
  }

  barn.run_until(start_time)
  barn
}

pub fn Barn.is_over(self) -> Bool { @now >= end_time }

pub fn Barn.overdue_count(self) -> Int { @dairy.cows.count(cow => cow.is_overdue(@now)) }

pub fn Barn.run_until(edit self, time: Time) {
  while @now + tick_length <= time and not @is_over() { @tick() }
}

pub fn Barn.break_robot(edit self, robot: RobotId) {
  session = @dairy.robots[robot].job.session()
  @dairy.break_robot(robot, @now)
  if session is some(cut_short) { @let_out(cut_short.cow) }
}

pub fn Barn.repair_robot(edit self, robot: RobotId) { @dairy.repair_robot(robot, @now) }

pub fn Barn.toggle_cleaning(edit self, robot: RobotId, time: Time) {
  // It plans or cancels that one cleaning, and no other.
  claim every id in 0..robot_count {
    every planned: Time {
      was_planned = (old @dairy).robots[id].planned_cleanings.has(planned)
      is_planned = @dairy.robots[id].planned_cleanings.has(planned)
      (is_planned != was_planned) == (id == robot and planned == time)
    }
  }

  @dairy.toggle_cleaning(robot, time)
}

pub fn Barn.stop_cleaning(edit self, robot: RobotId) {
  spec before = old @dairy.robots[robot]
  spec is_under_way = before.job == :washing(:cleaning) and old @now - before.since < 25 * minute
  spec is_rinsed = not before.needs_rinse or old @now - before.since >= 5 * minute

  // It ends the cleaning at once, and frees the robot unless a flagged cow's rinse is still owed.
  claim if is_under_way {
    @dairy.robots[robot].job == (if is_rinsed { :idle } else { :washing(:rinse) })
      and @dairy.robots[robot].since == @now
  } else {
    @dairy.robots[robot] == before
  }

  // It starts a rinse just when the farmer was warned that it would.
  claim before.would_rinse_if_stopped(old @now)
    == (before.job != :washing(:rinse) and @dairy.robots[robot].job == :washing(:rinse))

  // It cancels the cleanings that are due by now, and no later one.
  claim every planned: Time {
    @dairy.robots[robot].planned_cleanings.has(planned)
      == (before.planned_cleanings.has(planned) and not (is_under_way and planned <= @now))
  }

  // A stopped cleaning doesn't count, an earlier full one still does, and the other robot goes on.
  claim @dairy.robots[robot].has_been_cleaned() == before.has_been_cleaned()
  claim every id in 0..robot_count { id == robot or @dairy.robots[id] == (old @dairy).robots[id] }

  @dairy.stop_cleaning(robot, @now)
}

pub fn Barn.set_flag(edit self, cow: CowId, flag: Flag?) {
  claim @dairy.cows[cow].flag == flag
  claim every id in 0..herd_size { id == cow or @dairy.cows[id] == (old @dairy).cows[id] }

  @dairy.set_flag(cow, flag)
}

pub fn Barn.set_gate(edit self, gate: Gate) { @dairy.set_gate(gate) }

pub fn Barn.cows_to_fetch(self) -> List<Entry> {
  sightings = List.filled_by(herd_size, cow => Sighting {
    is_available: @is_available(cow),
    pushes: @animals[cow].pushes_since_milking,
  })

  fetch_list.rank(@dairy, sightings, @now)
}

// The overdue cows that the gate's settings keep from being milked.
pub fn Barn.cows_shut_out(self) -> List<Wait> {
  var shut_out = List<Wait>()
  for id, cow in @dairy.cows {
    if @animals[id].walk.to is :line(_) | :robot(_) { continue }
    if cow.is_overdue(@now) and not @dairy.gate.admits(cow, @now) {
      shut_out.push(Wait { cow: id, span: cow.time_since_emptied(@now) })
    }
  }

  longest_first(shut_out)
}

fn Barn.is_available(self, cow: CowId) -> Bool {
  @animals[cow].is_roaming() and not @farmer.is_fetching(cow)
}

pub fn Barn.can_fetch(self, cow: CowId) -> Bool {
  @is_available(cow) and @dairy.gate.admits(@dairy.cows[cow], @now) and not @is_over()
}

pub fn Barn.fetch(edit self, cow: CowId) {
  if not @can_fetch(cow) { return }
  broken = @broken_robots()
  milked_if_left = @milked_if_left(cow, broken)
  @farmer.add_trip(Trip { cow, asked_at: @now, milked_if_left, supposed_repairs: broken })
}

// A robot whose repair has begun isn't one of them.
fn Barn.broken_robots(self) -> List<RobotId> {
  claim every id: RobotId { result.has(id) == (@dairy.robots[id].job is :broken) }

  var broken = List<RobotId>()
  for id in 0..robot_count {
    if @dairy.robots[id].job is :broken { broken.push(id) }
  }

  broken
}

// The cows on the fetch list who won't come soon, in its order.
pub fn Barn.marked_cows(self) -> List<CowId> {
  @cows_to_fetch().map(entry => entry.cow).filter(cow => @animals[cow].wont_come_soon(@now))
}

pub fn Barn.fetch_round(edit self) {
  marked = @marked_cows()
  count = min(marked.size, @farmer.room_in_round())
  for cow in marked[..count] { @fetch(cow) }
}

// Plays a copy of the morning on, in which these robots are repaired and nothing else is changed.
fn Barn.milked_if_left(self, cow: CowId, repaired: [RobotId]) -> Time? {
  var other = copy self
  for robot in repaired { other.repair_robot(robot) }
  while other.now < @now + foresight {
    other.tick()
    if other.dairy.cows[cow].last_emptied() > @now { return other.now }
  }

  none
}

pub fn Barn.call_off(edit self, cow: CowId) { @farmer.call_off(cow) }

fn Barn.tick(edit self) {
  claim @now == old @now + tick_length

  @now += tick_length
  for cow in 0..herd_size {
    invariant identical(@dairy, old @dairy) and @now == old @now + tick_length
    invariant only_admitted_get_in(old self, self) and visits_are_true(old self, self)
    invariant every waiter in old @line.waiters {
      can_be_pushed(waiter) or @line.waiters.has(waiter)
    }

    invariant every id in 0..herd_size {
      if (old self).owes_place(id, @now) { @holds_place(id) }
    }

    @move_cow(cow)
  }

  @farmer.work(edit @animals, @now, tick_length)
  @run_robots()
}

fn Barn.run_robots(edit self) {
  for robot in 0..robot_count {
    // Each robot has one turn in a tick, and is left alone during the other's.
    invariant every id in robot..robot_count { @dairy.robots[id] == (old @dairy).robots[id] }
    invariant every id in 0..robot {
      goes_by_clock((old @dairy).robots[id], @dairy.robots[id], @now)
    }

    // A cow who has left the line is in a robot that has had its turn, so she stays there.
    invariant every waiter in old @line.waiters {
      can_be_pushed(waiter)
        or @line.waiters.has(waiter)
        or any earlier in 0..robot { @dairy.robots[earlier].job.session()?.cow == waiter.cow }
    }

    @run_robot(robot)
  }
}

fn Barn.move_cow(edit self, cow: CowId) {
  claim every id in 0..herd_size {
    if (old self).owes_place(id, @now) { @holds_place(id) }
  }

  if not @animals[cow].walk.has_arrived(@now) { return }
  if @animals[cow].walk.to is :gate { return @try_gate(cow) }
  if not @animals[cow].is_roaming() { return }
  if @now >= @animals[cow].next_visit {
    @animals[cow].walk.go_to(:gate, @now)
    @farmer.skip(cow)
  } else if @now >= @animals[cow].restless_at and not @farmer.is_fetching(cow) {
    @wander(cow)
  }
}

// She goes to eat, unless she has just eaten or the place that she fancies is taken.
fn Barn.wander(edit self, cow: CowId) {
  place = Spot.feed(@animals[cow].rng.below(feed_places))
  will_eat = @animals[cow].walk.to is not :feed(_) and @animals.all(other => other.walk.to != place)
  edit animal = @animals[cow]
  animal.walk.go_to(if will_eat { place } else { :cubicle(cow) }, @now)
  minutes = if will_eat { animal.rng.between(20, 45) } else { animal.rng.between(30, 100) }
  animal.restless_at = @now + minutes * minute
}

// The gate judges a fetched cow like any other, but she waits there if the line is full.
fn Barn.try_gate(edit self, cow: CowId) {
  // She waits from now, with her own temper, and as a fetched cow if the farmer brought her.
  spec arrival = Waiter {
    cow,
    temper: old @dairy.cows[cow].temper,
    joined: old @now,
    is_fetched: old @farmer.is_fetching(cow),
  }

  claim every waiter in @line.waiters { waiter == arrival or (old @line.waiters).has(waiter) }

  // If the gate admits her, only a full line keeps her out.
  claim if @dairy.gate.admits(@dairy.cows[cow], @now) {
    @line.waiters.has(arrival) or @line.waiters.size >= (if arrival.is_fetched { 12 } else { 8 })
  }

  // Nothing happens to a cow who's brought to a full line, so she stays at the gate.
  claim if old @farmer.is_bringing(cow) and old @line.waiters.size == 12 {
    identical(self, old self)
  }

  claim every id in 0..herd_size {
    if (old self).owes_place(id, @now) { @holds_place(id) }
  }

  // A half-milked cow is never sent away while there's a place for her to stand.
  claim if @dairy.cows[cow].left_behind is not none {
    @line.waiters.has(arrival) or @line.waiters.size == 12
  }

  is_fetched = @farmer.is_fetching(cow)
  if is_fetched and @line.is_full() { return }
  verdict = @dairy.gate.judge(@dairy.cows[cow], @now)
  @farmer.hand_over(cow, verdict.admits)
  if not verdict.admits { return @turn_away(cow, :refused(verdict), :refused) }
  newcomer = Waiter { cow, temper: @dairy.cows[cow].temper, joined: @now, is_fetched }
  match @line.join(newcomer, is_unfinished: verdict == :unfinished) {
    :no_room => return @turn_away(cow, :crowded_out, :crowded_out)
    :pushed_out(victim) => @turn_away(victim, :pushed_out(cow), :pushed_out)
    :joined => {}
  }

  @news.push(News { time: @now, cow, happening: :admitted })
  @close_up_line()
}

fn Barn.turn_away(edit self, cow: CowId, happening: Happening, outcome: Outcome) {
  proved require tells_of(happening, outcome)

  @news.push(News { time: @now, cow, happening })
  @animals[cow].plan_visit(outcome, @now)
  @wander(cow)
}

fn Barn.close_up_line(edit self) {
  for place, waiter in @line.waiters { @animals[waiter.cow].walk.go_to(:line(place), @now) }
}

fn Barn.run_robot(edit self, robot: RobotId) {
  // A robot takes its cows only from the line.
  claim every cow in 0..herd_size {
    if @is_past_gate(cow) { (old self).is_past_gate(cow) }
  }

  session = @dairy.robots[robot].job.session()
  @dairy.run_robot(robot, @now)
  if session is some(ended) and not @dairy.is_in_robot(ended.cow) { @let_out(ended.cow) }
  prove every id in 0..robot_count {
    goes_by_clock((old @dairy).robots[id], @dairy.robots[id], @now)
  }

  if @dairy.robots[robot].job is :idle { @let_in(robot) }
}

fn Barn.let_in(edit self, robot: RobotId) {
  claim every id in 0..robot_count {
    @dairy.robots[id].history.starts_with((old @dairy).robots[id].history)
  }

  cow = @line.take_first() else return
  session = @animals[cow].next_session(cow, @dairy.cows[cow].expected_yield(@now))
  @dairy.start_milking(robot, session, @now)
  @animals[cow].walk.go_to(:robot(robot), @now)
  @close_up_line()
}

fn Barn.let_out(edit self, cow: CowId) {
  if @dairy.cows[cow].is_unfinished() { return @turn_away(cow, :failed, :failed) }
  @animals[cow].plan_visit(:milked, @now)
  @wander(cow)
}
