// The four things that make a good morning.
import ../rules/dairy { robot_count }
import ../rules/units { Seconds, minute }
import ./barn { Barn, verdict_of }

pub const most_overdue = 5
pub const most_hours_on_foot = 2

pub data Goals {
  overdue: Int,
  robots_cleaned: Int,
  good_walks: Int,
  wasted_walks: Int,
  on_foot: Seconds,
}

pub fn Goals.new(barn: Barn) -> Goals {
  verdicts = barn.farmer.walks().map(walk => verdict_of(walk, barn.dairy.tank.log))
  Goals {
    overdue: barn.overdue_count(),
    robots_cleaned: barn.dairy.robots.count(robot => robot.has_been_cleaned()),
    good_walks: verdicts.count(verdict => verdict.was_worth_it()),
    wasted_walks: verdicts.count(verdict => verdict.was_wasted()),
    on_foot: barn.farmer.time_on_foot,
  }
}

pub fn Goals.is_herd_milked(self) -> Bool { @overdue <= most_overdue }

pub fn Goals.are_robots_clean(self) -> Bool { @robots_cleaned == robot_count }

pub fn Goals.were_walks_wise(self) -> Bool { @good_walks > 0 and @good_walks >= 2 * @wasted_walks }

// This goes by whole minutes, as the page shows them.
pub fn Goals.were_walks_short(self) -> Bool { @on_foot / minute <= most_hours_on_foot * 60 }
