part of gifts

// Whether the plan is a fair one with gifts added. Those may leave it less than lean.
pub spec fn is_fair_with_gifts(
  plan: Plan,
  before_gifts: Build,
  tree: Tree,
  holdings: Holdings,
) -> Bool {
  identical(plan.build.tree, tree)
    and adds_gifts_to(plan.build, before_gifts, holdings)
    and shuts_nothing_out(plan.build, before_gifts, holdings)
    and is_lean(before_gifts, holdings.learned.keys())
    and is_balanced(plan.build, plan.unspent, holdings)
    and has_all_affordable(plan.build, holdings, holdings.learned.keys())
}

// An offer changes no charge, so what holds of the gifts without it holds with it too.
pub proof fn gifts_leave_it_fair(
  plan: Plan,
  chosen: Plan,
  tree: Tree,
  before_offer: Holdings,
  holdings: Holdings,
) {
  require holdings.adds_offer_to(before_offer) and identical(plan.unspent, chosen.unspent)
  require chosen.is_fair(tree, holdings, holdings.learned.keys())
  require adds_gifts_to(plan.build, chosen.build, before_offer)
  require has_all_givable(plan.build, chosen.build, before_offer, tree.gifts.keys())
  require shuts_nothing_out(plan.build, chosen.build, before_offer)
  claim is_fair_with_gifts(plan, chosen.build, tree, holdings)
  claim has_all_givable(plan.build, chosen.build, holdings, tree.gifts.keys())
  claim has_all_protected(plan.build, holdings, holdings.learned.keys())

  prove adds_gifts_to(plan.build, chosen.build, holdings)
  prove shuts_nothing_out(plan.build, chosen.build, holdings)
}

// Whether these are just the schools needed by those of `ids` that could rejoin the plan.
spec fn are_left_open(schools: Set<SchoolId>, before_gifts: Build, ids: [TechniqueId]) -> Bool {
  every school: SchoolId {
    schools.has(school) == any id in ids {
      could_rejoin(before_gifts, id)
        and before_gifts.tree.schools_needed.get(id) is some(needed)
        and needed.has(school)
    }
  }
}

proof fn clash_shuts_out(
  left_open: Set<SchoolId>,
  before_gifts: Build,
  holdings: Holdings,
  gift: TechniqueId,
) {
  require are_left_open(left_open, before_gifts, holdings.learned.keys())
    and before_gifts.tree.techniques.has(gift)
  claim shuts_out(before_gifts, holdings, gift) == any school in left_open {
    any own in before_gifts.tree.schools_needed[gift] { before_gifts.tree.excludes(school, own) }
  }

  prove every id: TechniqueId { holdings.learned.keys().has(id) == holdings.learned.has(id) }
}

proof fn route_shuts_nothing_out(
  before_gifts: Build,
  holdings: Holdings,
  gift: TechniqueId,
  route: Set<TechniqueId>,
) {
  require before_gifts.tree.techniques.has(gift) and is_needed_for(before_gifts.tree, gift, route)
  require not shuts_out(before_gifts, holdings, gift)
  claim every id in route { not shuts_out(before_gifts, holdings, id) }

  odds_pass_to_goal(before_gifts.tree, gift, route)
}

// If the plan has no clash with a lost technique, nor have the gifts.
pub proof fn gifts_admit_route(
  build: Build,
  before_gifts: Build,
  holdings: Holdings,
  lost: TechniqueId,
  route: Set<TechniqueId>,
) {
  require identical(build.tree, before_gifts.tree)
    and build.techniques.has_all(before_gifts.techniques)
  require shuts_nothing_out(build, before_gifts, holdings) and holdings.learned.has(lost)
  require route.has(lost) and build.can_complete(route) and is_needed_for(build.tree, lost, route)
  require before_gifts.admits(route)
  claim build.admits(route)

  barred_goal_has_a_rival(before_gifts, build, lost, route)
  prove could_rejoin(before_gifts, lost)
  rival_bars_goal(build, lost, route)
}
