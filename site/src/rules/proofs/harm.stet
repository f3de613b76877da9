// What holds for each of two changes holds for the two together.
part of harm

pub proof fn adding_twice(base: Base, first: Plan, second: Plan, third: Plan) {
  about only_adds_ready_flights(base, first, second), only_adds_ready_flights(base, second, third)
  claim if only_adds_ready_flights(base, first, second)
      and only_adds_ready_flights(base, second, third) {
    only_adds_ready_flights(base, first, third)
  }
}
