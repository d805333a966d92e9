// The figures that sum up a morning so far.
import ../rules/units { Deciliters }
import ./barn { Barn }
import ./times { end_time }

pub data Totals {
  in_tank: Deciliters,
  discarded: Deciliters,
  milkings: Int,
  failed: Int,
  pushed_out: Int,
  overdue: Int,
}

pub fn Totals.new(barn: Barn) -> Totals {
  tank = barn.dairy.tank
  Totals {
    in_tank: tank.total,
    discarded: tank.discarded,
    milkings: tank.log.size,
    failed: tank.log.count(milking => not milking.is_complete),
    pushed_out: barn.news.count(news => news.happening is :setback(:pushed_out(_))),
    overdue: barn.overdue_count(),
  }
}

// How the morning ends if the farmer does nothing at all.
pub fn Totals.left_alone(seed: Int) -> Totals {
  var barn = Barn(seed)
  barn.run_until(end_time)
  Totals(barn)
}
