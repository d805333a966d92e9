// What has happened to the cows at the gate, in the line and in the robots.
import ../rules/cow { CowId }
import ../rules/gate { Verdict }
import ../rules/units { Time }

pub type Happening = admitted | refused(Verdict) | crowded_out | pushed_out(by: CowId) | failed

pub data News { time: Time, cow: CowId, happening: Happening }
