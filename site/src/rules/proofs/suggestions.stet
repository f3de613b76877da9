// The code checks a change against needs that it worked out once, and the claims against the plan.
part of suggestions

proof fn kept_needs_yield(base: Base, plan: Plan, changed: Plan, needs: UrgentNeeds) {
  require needs.are_those_of(base, plan), needs.are_kept(base, plan, changed)
  claim yields_to_urgent(base, plan, changed) and puts_line_up_first(base, plan, changed)
}
