// How long some cows have waited, as the warnings under the fetch list show it.
import ../rules/cow { CowId }
import ../rules/units { Seconds }

pub data Wait { key cow: CowId, span: Seconds }

// Ties go by collar number.
pub fn longest_first(waits: [Wait]) -> List<Wait> {
  waits.sorted_by(wait => (-wait.span, wait.cow))
}
