// Two swaps, one after the other, do the same as one swap that has all of their changes.
part of swaps

pub spec fn after_changes(plan: Plan, changes: [Change]) -> Plan {
  last = changes.last() else return plan
  after_changes(plan, changes[..changes.size - 1]).filling(last.slot, last.pairing)
}

pub proof fn applying_in_turn(plan: Plan, first: [Change], second: [Change]) {
  claim after_changes(plan, first + second) == after_changes(after_changes(plan, first), second)

  if second.size > 0 { applying_in_turn(plan, first, second[..second.size - 1]) }
}
