// What has happened to the cows at the gate, in the line and in the robots.
import ../rules/cow { CowId }
import ../rules/gate { Decision }
import ../rules/units { Time }

// A way for a visit to end without her being milked out.
pub type Setback = refused(Decision) | crowded_out | pushed_out(by: CowId) | failed

pub type Happening = admitted | setback(Setback)

pub data News { time: Time, cow: CowId, happening: Happening }
