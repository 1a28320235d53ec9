// A set of techniques that is legal in its tree at all times.
part proofs/build

import ./tree {
  SchoolId, TechniqueId, Tree, odds_are_mutual, peace_is_complete, rivals_are_at_odds,
}

pub type Build {
  pub readonly tree: read Tree,
  pub readonly techniques: Set<TechniqueId>,
  // For each school in the build, the first of its techniques to be added.
  schools: Map<SchoolId, TechniqueId>,
}
  // Every prerequisite is there, and no two schools exclude each other.
  claim @tree.is_legal(@techniques)
  claim every id in @techniques { is_listed(@tree, id, @schools) }
  claim every school, id in @schools { @techniques.has(id) and is_in_school(@tree, id, school) }

// A technique that is needed, and one whose school excludes it.
pub data Clash { needed: TechniqueId, rival: TechniqueId }

pub fn Build.empty(tree: Tree) -> Build {
  claim identical(result.tree, tree) and result.techniques.is_empty()

  Build { tree, techniques: Set(), schools: Map() }
}

// The techniques that the build lacks for `goal`, starting with the goal itself.
pub fn Build.route_to(self, goal: TechniqueId) -> Set<TechniqueId> {
  proved require @tree.techniques.has(goal)
  claim never panics
  claim terminates
  claim @can_complete(result)
  claim result.has(goal) or @techniques.has(goal)

  claim is_needed_for(@tree, goal, result)

  @route_to_all([goal])
}

// The techniques that the build lacks for the goals, starting with the goals themselves.
pub fn Build.route_to_all(self, goals: [TechniqueId]) -> Set<TechniqueId> {
  proved require @tree.has_all(goals)
  claim never panics
  claim terminates
  claim @can_complete(result)
  claim every goal in goals { result.has(goal) or @techniques.has(goal) }
  claim is_needed_for_all(@tree, goals, result)

  var route = Set<TechniqueId>(), visited: Size = 0
  for at, goal in goals {
    invariant every id in route { goals.has(id) and not @techniques.has(id) }
    invariant every done in goals[..at] { route.has(done) or @techniques.has(done) }

    if not @techniques.has(goal) { route.add(goal) }
  }

  while visited < route.size {
    invariant visited <= route.size and @is_explored(route, visited)
    decreases (1 << 32) - visited  // No Set is larger than that.
    invariant every id in route { @tree.techniques.has(id) }
    invariant every goal in goals { route.has(goal) or @techniques.has(goal) }
    invariant is_needed_for_all(@tree, goals, route)

    technique = @tree.techniques[route.key_at(visited)]
    spec before = route
    for at, prerequisite in technique.requires {
      invariant before.keys().is_prefix_of(route.keys()) and route.has_all(before)
      invariant @is_explored(route, visited)
      invariant every id in route { @tree.techniques.has(id) }
      invariant every other in technique.requires[..at] {
        route.has(other) or @techniques.has(other)
      }

      invariant is_needed_for_all(@tree, goals, route)

      if not @techniques.has(prerequisite) { route.add(prerequisite) }
    }

    visited += 1
  }

  route
}

// Whether no build with the goal could do without any of these.
pub spec fn is_needed_for(tree: Tree, goal: TechniqueId, ids: Set<TechniqueId>) -> Bool {
  every other: Set<TechniqueId> {
    if tree.is_complete(other) and other.has(goal) { other.has_all(ids) }
  }
}

// Whether no build with all of the goals could do without any of these.
pub spec fn is_needed_for_all(tree: Tree, goals: [TechniqueId], ids: Set<TechniqueId>) -> Bool {
  every other: Set<TechniqueId> {
    if tree.is_complete(other) and (every goal in goals { other.has(goal) }) { other.has_all(ids) }
  }
}

// Whether the route's techniques are all new, and the first `count` have their prerequisites.
spec fn Build.is_explored(self, route: Set<TechniqueId>, count: Int) -> Bool {
  (every id in route { not @techniques.has(id) }) and every at, id in route.keys() {
    if at < count {
      @tree.techniques.get(id) is some(technique)
        and every other in technique.requires { route.has(other) or @techniques.has(other) }
    }
  }
}

// Whether these are all new, and have their prerequisites among themselves or in the build.
pub spec fn Build.can_complete(self, route: Set<TechniqueId>) -> Bool {
  every id in route {
    not @techniques.has(id)
      and @tree.techniques.get(id) is some(technique)
      and every other in technique.requires { route.has(other) or @techniques.has(other) }
  }
}

// Whether the goal needs a school that the build excludes. This is much quicker than its route.
pub fn Build.rules_out(self, goal: TechniqueId) -> Bool {
  proved require @tree.techniques.has(goal)
  claim never panics
  claim result == @tree.bars(@techniques, goal)
  claim if result {
    every ids: Set<TechniqueId> {
      not (@tree.is_complete(ids) and ids.has(goal) and @admits(ids))
    }
  }

  proof bars_by_school(self, goal)
  for school in @tree.schools_needed[goal] {
    if not @schools.has(school) and rival_among(@tree, @schools, school) is not none { return true }
  }

  false
}

// The first technique on the route that the build, or the rest of the route, rules out.
pub fn Build.find_clash(self, route: Set<TechniqueId>) -> Clash? {
  proved require every id in route { @tree.techniques.has(id) }
  claim never panics
  claim if result is some(clash) {
    route.has(clash.needed)
      and (route.has(clash.rival) or @techniques.has(clash.rival))
      and @tree.are_rivals(clash.needed, clash.rival)
  } else {
    @admits(route)
  }

  var schools = copy @schools
  for needed in route {
    invariant every id in route { _rest.has(id) or is_listed(@tree, id, schools) }
    invariant every id in @techniques { is_listed(@tree, id, schools) }
    invariant every school, id in schools {
      (route.has(id) or @techniques.has(id)) and is_in_school(@tree, id, school)
    }

    invariant every school, _ in schools {
      every other, _ in schools { not @tree.excludes(school, other) }
    }

    school = @tree.techniques[needed].school
    if schools.has(school) { continue }
    schools[school] = needed
    if rival_among(@tree, schools, school) is some(rival) { return Clash { needed, rival } }
  }

  none
}

fn rival_among(tree: Tree, schools: Map<SchoolId, TechniqueId>, school: SchoolId) -> TechniqueId? {
  claim if result is some(rival) {
    any other, id in schools { id == rival and tree.excludes(school, other) }
  } else {
    every other, _ in schools {
      not tree.excludes(school, other) and not tree.excludes(other, school)
    }
  }

  for other, id in schools {
    if tree.excludes(school, other) { return id }
  }

  none
}

spec fn is_in_school(tree: Tree, id: TechniqueId, school: SchoolId) -> Bool {
  tree.techniques.get(id) is some(technique) and technique.school == school
}

spec fn is_listed(tree: Tree, id: TechniqueId, schools: Map<SchoolId, TechniqueId>) -> Bool {
  tree.techniques.get(id) is some(technique) and schools.has(technique.school)
}

pub spec fn Build.admits(self, route: Set<TechniqueId>) -> Bool {
  every id in route {
    (every other in route { not @tree.are_rivals(id, other) })
      and every other in @techniques { not @tree.are_rivals(id, other) }
  }
}

pub fn Build.add(edit self, route: Set<TechniqueId>) {
  proved require @can_complete(route) and @admits(route)
  claim never panics
  claim identical(@tree, old @tree)
  claim every id: TechniqueId {
    @techniques.has(id) == ((old @techniques).has(id) or route.has(id))
  }

  claim @techniques.keys() == (old @techniques).keys() + route.keys()

  list_schools(@tree, edit @schools, route)
  append(edit @techniques, route)
}

fn list_schools(tree: Tree, edit schools: Map<SchoolId, TechniqueId>, ids: Set<TechniqueId>) {
  claim every id in ids { is_listed(tree, id, schools) }
  claim every school, _ in old schools { schools.has(school) }
  claim every school, id in schools {
    (old schools).get(school) == id or (ids.has(id) and is_in_school(tree, id, school))
  }

  for id in ids { _ = schools.get_or_insert(tree.techniques[id].school, id) }
}

// Unlike `add_all`, this promises the order, which the proofs about a build's total cost rely on.
fn append(edit ids: Set<TechniqueId>, more: Set<TechniqueId>) {
  proved require every id in more { not ids.has(id) }
  claim ids.keys() == (old ids).keys() + more.keys()
  claim every id: TechniqueId { ids.has(id) == ((old ids).has(id) or more.has(id)) }

  for at in 0..more.size {
    invariant ids.keys() == (old ids).keys() + more.keys()[..at]

    ids.add(more.key_at(at))
  }
}
