// Why each plan's branch holds where the plan does, and keeps the trail that it will need.
part of branching

pub spec fn Junction.branch(self, number: Int) -> Branch {
  if 0 <= number < @branches.size { @branches[number] } else { Branch { rule: none } }
}

pub spec fn Junction.inherited(self) -> Int { @branches.size - @parents.size }

// The branch upstream that this one continues or splits from.
pub spec fn Junction.source(self, branch: Int) -> Int {
  new = branch - @inherited()
  if 0 <= new < @parents.size { @parents[new] } else { branch }
}

pub spec fn count_after(junctions: [Junction]) -> Int {
  if junctions.last() is some(last) { last.branches.size } else { 1 }
}

pub spec fn has_trail(junctions: [Junction], branch: Int) -> Bool {
  if junctions.last() is some(last) { last.branch(branch).is_remembered } else { true }
}

pub spec fn Branch.needs_trail(self) -> Bool { @is_remembered or @rule is some(:midway) }

pub spec fn Junction.follows(self, upstream: [Junction]) -> Bool {
  @inherited() == count_after(upstream)
    and (every parent in @parents { parent < @inherited() })
    and every number in 0..@branches.size {
      not @branches[number].needs_trail() or has_trail(upstream, @source(number))
    }
}

pub spec fn are_joined(junctions: [Junction]) -> Bool {
  every at in 0..junctions.size { junctions[at].follows(junctions[..at]) }
}

spec fn looks_back(plan: Plan, at: Int) -> Bool {
  any post in plan.posts { post.rule is :midway and post.station >= at }
}

spec fn is_on(plan: Plan, junctions: [Junction], branch: Int) -> Bool {
  0 <= branch < count_after(junctions)
    and rules_of(junctions, branch) == plan.rules(junctions.size)
    and (not looks_back(plan, junctions.size) or has_trail(junctions, branch))
}

spec fn Junction.leads(self, parent: Int, rule: Rule?, branch: Int) -> Bool {
  0 <= branch < @branches.size and @source(branch) == parent and @branches[branch].rule == rule
}

spec fn Junction.takes(self, plan: Plan, at: Int, parent: Int, branch: Int) -> Bool {
  @leads(parent, plan.rule_for(at), branch)
    and (not looks_back(plan, at + 1) or @branches[branch].is_remembered)
}
