// Works out what rival plans have in common, so that it's only simulated once.
//
// A hold changes nothing upstream. So plans are on one *branch* until the first station where they
// differ, and there the branch splits.
import ./holding { Plan, Rule }

// One branch, at one station.
pub data Branch {
  rule: Rule?,
  is_remembered: Bool = false,  // Whether the midway rule will look back here from a later station.
}

pub data Junction {
  parents: List<Size>,     // The branch that each of this station's new ones splits from.
  branches: List<Branch>,  // Those from upstream, which keep their numbers, and then the new ones.
}

pub data Branching {
  junctions: List<Junction>,  // By station.
  branch_of: List<Size>,      // The branch that each plan ends on.
}

pub fn Branching.of(plans: [Plan], stations: Size) -> Branching {
  require plans.size > 0

  var junctions = List<Junction>(), branch_of = List.filled(plans.size, Size(0)), count: Size = 1
  for at in 0..stations {
    var junction = Junction { parents: [], branches: List.filled(count, Branch { rule: none }) }
    var taken = Map<(Size, Rule?), Size>(), continued = Set<Size>()
    for number, plan in plans {
      (parent, rule) = (branch_of[number], plan.rule_at(at))
      if not taken.has((parent, rule)) {
        taken[(parent, rule)] = junction.add_branch(parent, rule, continued.has(parent))
        continued.add(parent)
      }

      branch_of[number] = taken[(parent, rule)]
      if plan.rule is some(:midway) and plan.stations.any(station => station > at) {
        junction.branches[branch_of[number]].is_remembered = true
      }
    }

    count = junction.branches.size
    junctions.push(junction)
  }

  Branching { junctions, branch_of }
}

pub fn Branching.count(self) -> Size { @junctions[@junctions.size - 1].branches.size }

// The first way out of a branch keeps its number.
fn Junction.add_branch(edit self, parent: Size, rule: Rule?, is_split: Bool) -> Size {
  if not is_split {
    @branches[parent].rule = rule
    return parent
  }

  @parents.push(parent)
  @branches.push(Branch { rule })
  @branches.size - 1
}
