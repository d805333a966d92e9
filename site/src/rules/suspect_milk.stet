// The milk that reached the tank from cows who have been flagged since.
import ./cow { CowId, herd_size }
import ./dairy { Dairy }
import ./tank { Milking }
import ./units { Deciliters, Time }

pub data SuspectMilk { amount: Deciliters, cows: List<CowId> }

// One cow's part of it, and when each of those milkings ended.
pub data Share { amount: Deciliters, times: List<Time> }

// The tank accepted this milking, and its cow is flagged now.
spec fn is_flagged_late(dairy: Dairy, milking: Milking) -> Bool {
  milking.flag is none and dairy.cows[milking.cow].flag is not none
}

pub fn SuspectMilk.new(dairy: Dairy) -> SuspectMilk {
  claim result.amount
    == dairy.tank.log.sum(it => if is_flagged_late(dairy, it) { it.amount } else { 0 })

  // It names just the cows who gave any of it, once each and in collar order.
  claim every cow in 0..herd_size {
    result.cows.has(cow)
      == dairy.tank.log.any(it => it.cow == cow and it.amount != 0 and is_flagged_late(dairy, it))
  }

  claim every i in 1..result.cows.size { result.cows[i - 1] < result.cows[i] }

  milkings = dairy.tank.log.filter(it => is_suspect(dairy, it))
  var cows = List<CowId>()
  for cow in 0..herd_size {
    if milkings.any(it => it.cow == cow) { cows.push(cow) }
  }

  SuspectMilk { amount: milkings.sum(it => it.amount), cows }
}

pub fn share_of(dairy: Dairy, cow: CowId) -> Share {
  claim result.amount == dairy.tank.log.sum(it => if it.cow == cow and is_flagged_late(dairy, it) {
    it.amount
  } else {
    0
  })

  milkings = dairy.tank.log.filter(it => it.cow == cow and is_suspect(dairy, it))
  Share { amount: milkings.sum(it => it.amount), times: milkings.map(it => it.ended) }
}

fn is_suspect(dairy: Dairy, milking: Milking) -> Bool {
  milking.amount != 0 and milking.flag is none and dairy.cows[milking.cow].flag is not none
}
