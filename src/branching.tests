import ./holding { no_holding }
import ./samples { plan_with }

test "plans share a branch until they differ" {
  plans = [no_holding, Plan.of(:midway, [1]), Plan.of(:midway, [2, 1]), Plan.of(:gap_60, [])]
  branching = Branching.of(plans, 3)
  expect branching.branch_of == [0, 1, 2, 0]
  expect branching.junctions == [
    Junction { parents: [], branches: [Branch { rule: none, is_remembered: true }] },
    Junction {
      parents: [0],
      branches: [Branch { rule: none }, Branch { rule: :midway, is_remembered: true }],
    },
    Junction {
      parents: [1],
      branches: [Branch { rule: none }, Branch { rule: none }, Branch { rule: :midway }],
    },
  ]
}

test "each plan's branch holds just where the plan does" (drafts: List<[Rule?; 4]>) {
  unheld: [Rule?; 4] = [none; 4]
  by_plan = [unheld] + drafts
  branching = Branching.of(by_plan.map(rules => plan_with(rules)), 4)
  for number, rules in by_plan {
    var branch = branching.branch_of[number]
    for at, junction in reverse branching.junctions {
      expect junction.branches[branch].rule == rules[at]
      inherited = junction.branches.size - junction.parents.size
      if branch >= inherited { branch = junction.parents[branch - inherited] }
    }
  }
}

test "a plan that mixes rules is remembered up to its last midway station" {
  branching = Branching.of([plan_with([:timetable, none, :midway, :gap_60])], 4)
  expect branching.junctions.map(junction => junction.branches[0].is_remembered)
    == [true, true, false, false]
}
