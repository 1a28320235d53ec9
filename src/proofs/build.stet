part of build

proof fn bars_by_school(build: Build, goal: TechniqueId) {
  spec tree = build.tree

  require tree.techniques.has(goal)

  claim tree.bars(build.techniques, goal) == any school in tree.schools_needed[goal] {
    any other, _ in build.schools { tree.excludes(school, other) }
  }

  prove every id in build.techniques {
    every school in tree.schools_needed[id] { build.schools.has(school) }
  }

  prove every school, id in build.schools { tree.schools_needed[id].has(school) }
}

// What's at odds with a step toward the goal is at odds with the goal.
pub proof fn odds_pass_to_goal(tree: Tree, goal: TechniqueId, route: Set<TechniqueId>) {
  require tree.techniques.has(goal) and is_needed_for(tree, goal, route)
  claim every other: TechniqueId {
    if tree.bars(route, other) { tree.are_at_odds(other, goal) }
  } by {
    peace_is_complete(tree, other)
  }
}

// Whether nothing on the route is a rival of any of these.
pub spec fn has_no_rival_in(tree: Tree, route: Set<TechniqueId>, ids: Set<TechniqueId>) -> Bool {
  every step in route {
    every id in ids { not tree.are_rivals(step, id) }
  }
}

pub proof fn rival_bars_goal(build: Build, goal: TechniqueId, route: Set<TechniqueId>) {
  require build.tree.techniques.has(goal) and is_needed_for(build.tree, goal, route)
  claim build.tree.bars(build.techniques, goal)
    or has_no_rival_in(build.tree, route, build.techniques)

  odds_pass_to_goal(build.tree, goal, route)
  rivals_are_at_odds(build.tree)
  odds_are_mutual(build.tree)
}

// `route` is what the larger build lacks for the goal.
pub proof fn barred_goal_has_a_rival(
  build: Build,
  larger: Build,
  goal: TechniqueId,
  route: Set<TechniqueId>,
) {
  spec tree = build.tree

  require identical(larger.tree, tree) and larger.techniques.has_all(build.techniques)
  require larger.can_complete(route)
    and route.has(goal)
    and has_no_rival_in(tree, route, build.techniques)

  claim not tree.bars(build.techniques, goal)

  whole = tree.union(larger.techniques, route)
  prove every id in route { tree.techniques.has(id) }
  prove every id in larger.techniques { tree.techniques.has(id) }
  prove every id: TechniqueId {
    whole.has(id) == (larger.techniques.has(id) or route.has(id))
  }

  prove tree.is_complete(whole)
  prove has_no_rival_in(tree, whole, build.techniques)
  no_rivals_no_odds(tree, whole, build.techniques, goal)
}

proof fn no_rivals_no_odds(
  tree: Tree,
  these: Set<TechniqueId>,
  those: Set<TechniqueId>,
  goal: TechniqueId,
) {
  require tree.is_complete(these) and tree.is_complete(those) and these.has(goal)
  require has_no_rival_in(tree, these, those)
  claim not tree.bars(those, goal)
}
