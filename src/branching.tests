import ./holding { no_holding }

test "plans share a branch until they differ" {
  plans = [
    no_holding,
    Plan { rule: :midway, stations: [1] },
    Plan { rule: :midway, stations: [2, 1] },
    Plan { rule: :gap_60, stations: [] },
  ]
  branching = Branching.of(plans, 3)
  expect branching.branch_of == [0, 1, 2, 0]
  expect branching.junctions == [
    Junction { parents: [], branches: [Branch { rule: none, is_remembered: true }] },
    Junction {
      parents: [0],
      branches: [Branch { rule: none }, Branch { rule: :midway, is_remembered: true }],
    },
    Junction {
      parents: [1],
      branches: [Branch { rule: none }, Branch { rule: none }, Branch { rule: :midway }],
    },
  ]
}

test "each plan's branch holds just where the plan does" (drafts: List<(Rule?, u8)>) {
  var plans: List<Plan> = [no_holding]
  for (rule, bits) in drafts {
    plans.push(Plan { rule, stations: [Size(0), 1, 2, 3].filter(at => ((bits >> at) & 1) == 1) })
  }

  branching = Branching.of(plans, 4)
  for number, plan in plans {
    var branch = branching.branch_of[number]
    for at, junction in reverse branching.junctions {
      expect junction.branches[branch].rule == plan.rule_at(at)
      inherited = junction.branches.size - junction.parents.size
      if branch >= inherited { branch = junction.parents[branch - inherited] }
    }
  }
}
