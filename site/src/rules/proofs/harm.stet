// What holds for each of two changes holds for the two together.
part of harm

pub proof fn adding_twice(base: Base, first: Plan, second: Plan, third: Plan) {
  about only_adds_ready_flights(base, first, second), only_adds_ready_flights(base, second, third)
  claim if only_adds_ready_flights(base, first, second)
      and only_adds_ready_flights(base, second, third) {
    only_adds_ready_flights(base, first, third)
  }
}

pub proof fn no_change_is_harmless(base: Base, plan: Plan) {
  about is_harmless(base, plan, plan)
  claim is_harmless(base, plan, plan)
}

pub proof fn harmless_twice(base: Base, first: Plan, second: Plan, third: Plan) {
  about is_harmless(base, first, second), is_harmless(base, second, third)
  claim if is_harmless(base, first, second) and is_harmless(base, second, third) {
    is_harmless(base, first, third)
  }
}
