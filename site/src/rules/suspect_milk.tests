import ./dairy_helpers { new_dairy, session_of }
import ./units { Seconds }

fn milk(edit dairy: Dairy, cow: CowId, from: Time, kicks_after: Seconds? = none) {
  dairy.run_robot(0, from)  // This ends any rinse.
  dairy.start_milking(0, session_of(cow, kicks_after), from)
  dairy.run_robot(0, from + (kicks_after else 450))
}

test "failed milkings count, but not those that gave nothing or went to the drain" {
  var dairy = new_dairy()
  milk(edit dairy, 7, 0, kicks_after: 250)
  milk(edit dairy, 7, 1000, kicks_after: 100)
  dairy.set_flag(7, :colostrum)
  milk(edit dairy, 7, 2000)
  dairy.set_flag(7, none)
  milk(edit dairy, 7, 3000)
  milk(edit dairy, 8, 4000)
  expect share_of(dairy, 7) == Share { amount: 0, times: [] }

  dairy.set_flag(7, :mastitis)
  expect share_of(dairy, 7) == Share { amount: 160, times: [250, 3450] }
  expect SuspectMilk(dairy) == SuspectMilk { amount: 160, cows: [7] }
}

test "the cows are named in collar order, apart from one who gave nothing" {
  var dairy = new_dairy()
  milk(edit dairy, 119, 0)
  milk(edit dairy, 7, 1000, kicks_after: 100)
  milk(edit dairy, 0, 2000)
  for cow in [119, 7, 0] { dairy.set_flag(cow, :antibiotics) }
  expect SuspectMilk(dairy) == SuspectMilk { amount: 240, cows: [0, 119] }
  expect share_of(dairy, 7).times.is_empty()
}
