// The simulation. It moves the cows about and brings them to the dairy, whose rules decide the
// rest. This file has the barn, its claims and its clock. Its other methods are in barn/, as parts
// of this module, so that a claim about every method covers them too.
import ../rules/cow { CowId, Flag, herd_size }
import ../rules/dairy { Dairy, RobotId, robot_count }
import ../rules/fetch_list { Entry, Sighting }
import ../rules/gate { Gate }
import ../rules/robot { Robot, cleans_only_as_planned, plans_are_kept }
import ../rules/tank { Milking }
import ../rules/units { Seconds, Time, hour, minute }
import ./animal { Animal }
import ./farmer { Farmer }
import ./floor { Spot, feed_places }
import ./herd
import ./line { Line, Waiter }
import ./news { News, Setback }
import ./round { Walk }
import ./times { end_time, start_time, tanker_time, tick_length }
import ./waits { Wait, longest_first }

part barn/at_gate, barn/cows, barn/judging, barn/lists, barn/orders, barn/robots, barn/specs

pub type Barn {
  pub readonly dairy: Dairy,
  pub readonly now: Time,
  pub readonly animals: List<Animal>,
  pub readonly line: Line = Line(),
  pub readonly farmer: Farmer = Farmer(tanker_time),
  pub readonly news: List<News> = [],
}
  // These hold for each tick and each thing that the farmer does. run_until only repeats tick.
  claim every method except [run_until] { only_admitted_get_in(old self, self) }
  claim every method except [run_until] { places_are_kept(old self, self) }
  claim every method except [run_until] { brought_cows_get_in(old self, self) }
  claim every method except [run_until] {
    every id in 0..robot_count {
      goes_by_clock((old @dairy).robots[id], @dairy.robots[id], @now)
    }
  }
  claim every method except [run_until, toggle_cleaning, stop_cleaning] {
    every id in 0..robot_count {
      plans_are_kept((old @dairy).robots[id], @dairy.robots[id], @now)
    }
  }
  // Only the farmer plans a cleaning, so one that was stopped never starts again by itself.
  claim every method except [run_until, toggle_cleaning] {
    every id in 0..robot_count {
      cleans_only_as_planned((old @dairy).robots[id], @dairy.robots[id], @now)
    }
  }
  // Only a tick moves the clock, so no command cuts a wait or a rinse short.
  claim every method except [run_until, tick] { @now == old @now }
  // The simulation never sets or clears a flag, and only time or a breakdown moves any milk.
  claim every pub method except [set_flag] {
    every cow in 0..herd_size { @dairy.cows[cow].flag == (old @dairy).cows[cow].flag }
  }
  claim every pub method except [run_until, break_robot] { identical(@dairy.tank, old @dairy.tank) }
  // However long it runs, it never loses or rewrites a milking, or changes the farmer's settings.
  claim every method { @dairy.tank.log.starts_with((old @dairy).tank.log) }
  claim every method except [set_gate] { @dairy.gate == (old @dairy).gate }
  // A due time goes by her habit, which never changes, and by what has really happened to her.
  claim @animals.size == herd_size
  claim every method {
    every cow in 0..herd_size { @animals[cow].usual_gap == (old @animals)[cow].usual_gap }
  }
  claim every pub method except [run_until, break_robot] { identical(@animals, old @animals) }
  claim every method except [run_until] { visits_are_true(old self, self) }
  claim every method { @news.starts_with(old @news) }

pub fn Barn.new(seed: Int) -> Barn {
  cows = List.filled_by(herd_size, id => herd.make_cow(seed, id, tanker_time))
  var barn = Barn {
    dairy: Dairy(cows.map(cow => cow.0), tanker_time),
    now: tanker_time,
    animals: cows.map(cow => cow.1),
  }

  barn.run_until(start_time)
  barn
}

pub fn Barn.is_over(self) -> Bool { @now >= end_time }

pub fn Barn.run_until(edit self, time: Time) {
  while @now + tick_length <= time and not @is_over() { @tick() }
}

fn Barn.tick(edit self) {
  claim @now == old @now + tick_length

  @now += tick_length
  for cow in 0..herd_size {
    invariant identical(@dairy, old @dairy) and @now == old @now + tick_length
    invariant only_admitted_get_in(old self, self) and visits_are_true(old self, self)
    invariant every waiter in old @line.waiters {
      can_be_pushed(waiter) or @line.waiters.has(waiter)
    }

    invariant every id in 0..herd_size {
      if (old self).owes_place(id, @now) { @holds_place(id) }
    }

    @move_cow(cow)
  }

  @farmer.work(edit @animals, @now, tick_length)
  @run_robots()
}
