part of gifts

// An offer changes no charge, so the gifts are the same with it.
pub proof fn offer_changes_no_gift(
  build: Build,
  planned: Build,
  paid: Holdings,
  holdings: Holdings,
) {
  spec gifts = build.tree.gifts.keys()

  require holdings.adds_offer_to(paid)
  require adds_gifts_to(build, planned, paid) and has_all_givable(build, paid, gifts)

  claim adds_gifts_to(build, planned, holdings) and has_all_givable(build, holdings, gifts)
}

// Whether the plan is a fair one with gifts added. Those may leave it less than lean.
pub spec fn is_fair_with_gifts(plan: Plan, planned: Build, tree: Tree, holdings: Holdings) -> Bool {
  identical(plan.build.tree, tree)
    and adds_gifts_to(plan.build, planned, holdings)
    and is_lean(planned, holdings.learned.keys())
    and is_balanced(plan.build, plan.unspent, holdings)
    and has_all_affordable(plan.build, holdings, holdings.learned.keys())
}

pub proof fn stays_fair(plan: Plan, planned: Plan, tree: Tree, holdings: Holdings) {
  require planned.is_fair(tree, holdings, holdings.learned.keys())
  require adds_gifts_to(plan.build, planned.build, holdings)
    and identical(plan.unspent, planned.unspent)
  claim is_fair_with_gifts(plan, planned.build, tree, holdings)
  claim has_all_standing(plan.build, holdings, holdings.learned.keys())
}
