// Works out what rival plans have in common, so that it's only simulated once.
//
// A hold changes nothing upstream. So plans are on one *branch* until the first station where they
// differ, and there the branch splits.
part proofs/branching

import ./holding { Plan, Rule }

// One branch, at one station.
pub data Branch {
  rule: Rule?,
  is_remembered: Bool = false,  // Whether the midway rule will look back here from a later station.
}

pub data Junction {
  parents: List<Size>,     // The branch that each of this station's new ones splits from.
  branches: List<Branch>,  // Those from upstream, which keep their numbers, and then the new ones.
}

pub data Branching {
  junctions: List<Junction>,  // By station.
  branch_of: List<Size>,      // The branch that each plan ends on.
}

// The rules that a branch has met, from the first of these junctions to the last.
pub spec fn rules_of(junctions: [Junction], branch: Int) -> List<Rule?> {
  claim result.size == junctions.size

  last = junctions.last() else return []
  rules_of(junctions[..junctions.size - 1], last.source(branch)) + [last.branch(branch).rule]
}

// Whether each plan ends on a branch that has held just where the plan does.
pub spec fn Branching.is_for(self, plans: [Plan], stations: Int) -> Bool {
  @junctions.size == stations
    and are_joined(@junctions)
    and @branch_of.size == plans.size
    and every number, branch in @branch_of {
      branch < count_after(@junctions)
        and rules_of(@junctions, branch) == plans[number].rules(stations)
    }
}

pub fn Branching.of(plans: [Plan], stations: Size) -> Branching {
  require plans.size > 0
  claim result.is_for(plans, stations)

  var junctions = List<Junction>(), branch_of = List.filled(plans.size, Size(0)), count: Size = 1
  for at in 0..stations {
    invariant junctions.size == at, count == count_after(junctions), are_joined(junctions)
    invariant every number in 0..plans.size { is_on(plans[number], junctions, branch_of[number]) }

    spec came_on = branch_of
    var junction = Junction { parents: [], branches: List.filled(count, Branch { rule: none }) }
    var taken = Map<(Size, Rule?), Size>(), continued = Set<Size>()
    for number, plan in plans {
      invariant junction.follows(junctions), branch_of.size == plans.size
      invariant every key, branch in taken {
        junction.leads(key.0, key.1, branch) and continued.has(key.0)
      }

      invariant every later in number..plans.size { branch_of[later] == came_on[later] }
      invariant every done in 0..number {
        junction.takes(plans[done], at, came_on[done], branch_of[done])
          and continued.has(came_on[done])
      }

      (parent, rule) = (branch_of[number], plan.rule_at(at))
      if not taken.has((parent, rule)) {
        taken[(parent, rule)] = junction.add_branch(parent, rule, continued.has(parent))
        continued.add(parent)
      }

      branch_of[number] = taken[(parent, rule)]
      if plan.posts.any(post => post.rule is :midway and post.station > at) {
        junction.branches[branch_of[number]].is_remembered = true
      }
    }

    count = junction.branches.size
    junctions.push(junction)
  }

  Branching { junctions, branch_of }
}

pub fn Branching.count(self) -> Size { @junctions[@junctions.size - 1].branches.size }

// The first way out of a branch keeps its number.
fn Junction.add_branch(edit self, parent: Size, rule: Rule?, is_split: Bool) -> Size {
  if not is_split {
    @branches[parent].rule = rule
    return parent
  }

  @parents.push(parent)
  @branches.push(Branch { rule })
  @branches.size - 1
}
