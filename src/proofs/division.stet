// The lemma behind the rule that a kept tube fares as a chosen one would.
part of division

// A tube of the user's has the same pairs as it would in any plan that has that tube.
proof fn has_same_members(plan: Plan, given: [Int]) {
  require every pair in 0..given.size { has_same_tube(plan.tube_of, given, pair) }
  claim every chosen: Plan {
    every pair in 0..given.size {
      if has_same_tube(chosen.tube_of, given, pair) {
        members(chosen.tube_of, chosen.tube_of[pair]) == members(plan.tube_of, plan.tube_of[pair])
      }
    }
  } by {
    if has_same_tube(chosen.tube_of, given, pair) {
      same_members(chosen.tube_of, chosen.tube_of[pair], plan.tube_of, plan.tube_of[pair])
    }
  }
}
