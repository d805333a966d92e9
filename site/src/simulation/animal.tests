import ./herd

test "a cow is marked until she's due in less than three hours" {
  var animal = herd.make_cow(1, 0, 0).1
  animal.usual_gap = 10 * hour + 30 * minute
  animal.plan_visit(:setback(:pushed_out(1)), 6 * hour)
  expect animal.due_at() == 9 * hour + 30 * minute
  expect animal.wont_come_soon(6 * hour + 30 * minute)
  expect not animal.wont_come_soon(6 * hour + 30 * minute + 1)
}
