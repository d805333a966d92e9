// What the tests of the rules share. Their cows are all alike, so a number here is just an id.
import ./cow { Cow, CowId, herd_size }
import ./dairy { Dairy }
import ./job { Session }
import ./units { Seconds, hour }

pub fn new_dairy() -> Dairy {
  Dairy(List.filled(herd_size, Cow { name: "Antje", daily_yield: 300, last_milked: -10 * hour }), 0)
}

// This milking gives 12 liters in 450 seconds, and milk flows for the last 300 of them.
pub fn session_of(cow: CowId, kicks_after: Seconds? = none) -> Session {
  Session { cow, full_amount: 120, flow_time: 300, kicks_after }
}
