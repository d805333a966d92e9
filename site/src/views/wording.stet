// The words that several views use for the same thing.
import ../rules/job { Job }
import ../rules/units { Seconds, Time, clock_text, hour }
import ../simulation/floor { Spot }

// What a robot's job is called. A case's name is also the class that gives it its color.
pub table Activity | label: Str {
  milking          | "Milking"
  discarding       | "Flagged cow"
  rinsing          | "Rinsing"
  cleaning         | "Cleaning"
  broken           | "Broken"
  repairing        | "In repair"
  idle             | "Idle"
}

pub fn activity_of(job: Job) -> Activity {
  match job {
    :milking(session) => if session.flag is none { :milking } else { :discarding }
    :washing(:rinse) => :rinsing
    :washing(:cleaning) => :cleaning
    :broken => :broken
    :repairing => :repairing
    :idle => :idle
  }
}

pub fn habit_text(usual_gap: Seconds) -> Text { "every {(usual_gap + hour / 2) / hour} h" }

pub fn due_text(due_at: Time, now: Time) -> Text {
  if now >= due_at { "any moment" } else { "at {clock_text(due_at)}" }
}

expect due_text(hour, hour - 1) == "at 01:00" and due_text(hour, hour) == "any moment"

// What goes before each item of a list such as "a, b and c".
pub fn separator_before(index: Int, count: Int) -> Str {
  if index == 0 { "" } else if index == count - 1 { " and " } else { ", " }
}

expect [0, 1, 2].map(i => "{separator_before(i, 3)}{i}").join("") == "0, 1 and 2"

pub table whereabouts(heading_for: Spot, has_arrived: Bool) -> Str {
  :cubicle(_) | true => "Lying down"
  :feed(_)    | true => "Eating"
  :line(_)    | _    => "In line"
  :robot(_)   | _    => "In a robot"
  :gate       | true => "Waiting at the gate"
  :gate       | _    => "Going to the gate"
  _           | _    => "Walking"
}
