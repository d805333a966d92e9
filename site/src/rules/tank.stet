// The main tank, the drain, and the log of every milking that went to one or the other.
import ./cow { CowId, Flag }
import ./units { Deciliters, Time }

pub data Milking {
  cow: CowId,
  robot: Int,
  ended: Time,
  amount: Deciliters,
  flag: Flag?,
  is_complete: Bool,
}

pub type Tank {
  pub readonly total: Deciliters,
  pub readonly discarded: Deciliters,
  pub readonly log: List<Milking>,
}
  // The tank holds the sum of the accepted milkings, and so nothing from a flagged one.
  claim @total == @log.sum(milking => if milking.flag is none { milking.amount } else { 0 })
  // No milk is lost or counted twice.
  claim @total + @discarded == @log.sum(milking => milking.amount)

pub fn Tank.new() -> Tank { Tank { total: 0, discarded: 0, log: [] } }

pub fn Tank.receive(edit self, milking: Milking) {
  claim @log == old @log + [milking]
  claim if milking.flag is not none { @total == old @total }

  if milking.flag is none { @total += milking.amount } else { @discarded += milking.amount }
  @log.push(milking)
}
