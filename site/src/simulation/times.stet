// The times of the morning, and the step by which its clock moves.
import ../rules/units { hour }

pub const tick_length = 10

// The tanker empties the tank, the farmer gets up an hour later, and the morning ends at noon.
pub const tanker_time = 4 * hour
pub const start_time = 5 * hour
pub const end_time = 12 * hour
