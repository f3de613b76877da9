import ./examples { base_with, pair, plan_with, routine }

test "a battery's reach is the last kilometer that keeps the reserve" {
  var base = base_with([], [100])

  // 75 km takes 780 Wh, 76 km takes 797 Wh, and 77 km takes 814 Wh.
  expect reach(base, 1000, :n) == 76 and reach(base, 990, :n) == 75
  base.wind.speed = 46
  expect reach(base, 1000, :n) == 0
}

test "the strongest battery is off the shelf from its launch until it's full" {
  base = base_with([routine(50)], [100, 60])
  flights = forecast.forecast(base, plan_with([(2, pair(1, 1, 1))]))
  expect [449, 450, 560, 561].map(
    minute => strongest_on_shelf(base, flights, minute)?.capacity else 0
  ) == [1000, 600, 600, 999]
}
