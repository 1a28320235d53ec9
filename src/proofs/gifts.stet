part of gifts

// An offer changes no charge, so the gifts are the same with it.
pub proof fn offer_changes_no_gift(
  build: Build,
  planned: Build,
  paid: Holdings,
  holdings: Holdings,
) {
  spec gifts = build.tree.gifts.keys()

  require holdings.adds_offer_to(paid)
  require adds_gifts_to(build, planned, paid) and has_all_givable(build, planned, paid, gifts)
  require shuts_nothing_out(build, planned, paid)

  claim adds_gifts_to(build, planned, holdings) and has_all_givable(build, planned, holdings, gifts)
  claim shuts_nothing_out(build, planned, holdings)
}

// Whether the plan is a fair one with gifts added. Those may leave it less than lean.
pub spec fn is_fair_with_gifts(plan: Plan, planned: Build, tree: Tree, holdings: Holdings) -> Bool {
  identical(plan.build.tree, tree)
    and adds_gifts_to(plan.build, planned, holdings)
    and shuts_nothing_out(plan.build, planned, holdings)
    and is_lean(planned, holdings.learned.keys())
    and is_balanced(plan.build, plan.unspent, holdings)
    and has_all_affordable(plan.build, holdings, holdings.learned.keys())
}

pub proof fn stays_fair(plan: Plan, planned: Plan, tree: Tree, holdings: Holdings) {
  require planned.is_fair(tree, holdings, holdings.learned.keys())
  require adds_gifts_to(plan.build, planned.build, holdings)
    and identical(plan.unspent, planned.unspent)
  require shuts_nothing_out(plan.build, planned.build, holdings)
  claim is_fair_with_gifts(plan, planned.build, tree, holdings)
  claim has_all_protected(plan.build, holdings, holdings.learned.keys())
}

// Whether these are just the schools needed by those of `ids` that could rejoin the plan.
spec fn are_left_open(schools: Set<SchoolId>, planned: Build, ids: [TechniqueId]) -> Bool {
  every school: SchoolId {
    schools.has(school) == any id in ids {
      could_rejoin(planned, id)
        and planned.tree.schools_needed.get(id) is some(needed)
        and needed.has(school)
    }
  }
}

proof fn clash_shuts_out(
  left_open: Set<SchoolId>,
  planned: Build,
  holdings: Holdings,
  gift: TechniqueId,
) {
  require are_left_open(left_open, planned, holdings.learned.keys())
    and planned.tree.techniques.has(gift)
  claim shuts_out(planned, holdings, gift) == any school in left_open {
    any own in planned.tree.schools_needed[gift] { planned.tree.excludes(school, own) }
  }

  prove every id: TechniqueId { holdings.learned.keys().has(id) == holdings.learned.has(id) }
}

proof fn route_shuts_nothing_out(
  planned: Build,
  holdings: Holdings,
  gift: TechniqueId,
  route: Set<TechniqueId>,
) {
  require planned.tree.techniques.has(gift) and is_needed_for(planned.tree, gift, route)
  require not shuts_out(planned, holdings, gift)
  claim every id in route { not shuts_out(planned, holdings, id) }

  odds_pass_to_goal(planned.tree, gift, route)
}

// If the plan has no clash with a lost technique, nor have the gifts.
pub proof fn gifts_admit_route(
  build: Build,
  planned: Build,
  holdings: Holdings,
  lost: TechniqueId,
  route: Set<TechniqueId>,
) {
  require identical(build.tree, planned.tree) and build.techniques.has_all(planned.techniques)
  require shuts_nothing_out(build, planned, holdings) and holdings.learned.has(lost)
  require route.has(lost) and build.can_complete(route) and is_needed_for(build.tree, lost, route)
  require planned.admits(route)
  claim build.admits(route)

  barred_goal_has_a_rival(planned, build, lost, route)
  prove could_rejoin(planned, lost)
  rival_bars_goal(build, lost, route)
}
