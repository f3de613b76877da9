import ./examples { base_with, pair, plan_with, routine, urgent }

test "taking the first slot from a waiting urgent parcel delays it, and taking the second doesn't" {
  base = base_with([urgent(20), routine(20)], [100, 100])
  expect not keeps_urgent_chances(base, plan_with([]), plan_with([(0, pair(1, 0, 0))]))
  expect keeps_urgent_chances(base, plan_with([]), plan_with([(1, pair(1, 0, 0))]))
}
