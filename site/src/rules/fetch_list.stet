// Picks out the cows that the farmer might fetch, and ranks them.
import ./cow { Cow, CowId, herd_size }
import ./dairy { Dairy }
import ./units { Time, hour }

// What the barn knows about a cow that her record doesn't. She's available if she isn't already on
// her way to the gate, past it, or being fetched.
pub data Sighting { is_available: Bool, pushes: Int = 0 }

pub type Reason = unfinished | overdue | pushed_out

pub data Entry { key cow: CowId, reason: Reason, urgency: Int }

spec fn belongs_on_list(dairy: Dairy, id: CowId, seen: Sighting, now: Time) -> Bool {
  cow = dairy.cows[id]
  is_left_out = now - cow.last_milked >= 12 * hour or seen.pushes > 0
  seen.is_available
    and (cow.left_behind is not none or (is_left_out and dairy.gate.admits(cow, now)))
}

spec fn is_true_of(reason: Reason, cow: Cow, seen: Sighting, now: Time) -> Bool {
  match reason {
    :unfinished => cow.left_behind is not none
    :overdue => cow.left_behind is none and now - cow.last_milked >= 12 * hour
    :pushed_out => cow.left_behind is none and now - cow.last_milked < 12 * hour and seen.pushes > 0
  }
}

pub fn rank(dairy: Dairy, sightings: [Sighting], now: Time) -> List<Entry> {
  require sightings.size == herd_size

  // The list has exactly the cows that need fetching, and none that the gate would send back.
  claim every id in 0..herd_size {
    belongs_on_list(dairy, id, sightings[id], now) == result.any(entry => entry.cow == id)
  }

  claim every entry in result { dairy.gate.admits(dairy.cows[entry.cow], now) }

  // It names no cow twice, and the reason that it gives for each is true.
  claim every later in 0..result.size {
    every earlier in 0..later { result[earlier].cow != result[later].cow }
  }

  claim every entry in result {
    is_true_of(entry.reason, dairy.cows[entry.cow], sightings[entry.cow], now)
  }

  // The unfinished cows come first, and otherwise the most urgent.
  claim every i in 1..result.size { result[i - 1].sort_key() <= result[i].sort_key() }
  claim every i in 1..result.size {
    if dairy.cows[result[i].cow].is_unfinished() { dairy.cows[result[i - 1].cow].is_unfinished() }
  }

  claim every i in 1..result.size {
    if (result[i - 1].reason == :unfinished) == (result[i].reason == :unfinished) {
      result[i - 1].urgency >= result[i].urgency
    }
  }

  var entries = List<Entry>()
  for id in 0..herd_size {
    // The sort goes by the reason, so this is what puts the unfinished cows first.
    invariant every entry in entries {
      (entry.reason == :unfinished) == dairy.cows[entry.cow].is_unfinished()
    }

    cow = dairy.cows[id]
    if not sightings[id].is_available or not dairy.gate.admits(cow, now) { continue }
    reason = reason_to_fetch(cow, sightings[id].pushes, now) else continue
    entries.push(Entry { cow: id, reason, urgency: urgency_of(cow, sightings[id].pushes, now) })
  }

  entries.sort_by(entry => entry.sort_key())
  entries
}

fn reason_to_fetch(cow: Cow, pushes: Int, now: Time) -> Reason? {
  if cow.is_unfinished() { return :unfinished }
  if cow.is_overdue(now) { return :overdue }
  if pushes > 0 { :pushed_out } else { none }
}

// The milk that she carries, times how long it has been, and a quarter more for each push.
fn urgency_of(cow: Cow, pushes: Int, now: Time) -> Int {
  cow.expected_yield(now) * cow.time_since_emptied(now) * (4 + pushes)
}

// Half-milked cows come first, since they're the likeliest to get an infected udder.
fn Entry.sort_key(self) -> (Bool, Int) { (@reason != :unfinished, -@urgency) }
