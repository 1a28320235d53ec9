// Hands out the gifts that no kept technique needs. That's done once the plan is settled, so they
// never cost the player a technique.
part proofs/gifts

import ./build { Build, barred_goal_has_a_rival, is_needed_for, odds_pass_to_goal, rival_bars_goal }
import ./holdings { Holdings }
import ./plan { Plan, adds_only_for, has_all_affordable, has_all_protected, is_balanced, is_lean }
import ./price { Currency }
import ./tree { SchoolId, TechniqueId, Tree }

// Adds each gift, in the order that they're listed, if all that the build lacks for it comes free,
// and it clashes neither with the build nor with what the player could buy back.
pub fn with_gifts(take before_gifts: Build, holdings: Holdings) -> Build {
  proved require before_gifts.tree.has_all(holdings.learned.keys())
  claim never panics
  claim adds_gifts_to(result, old before_gifts, holdings)
  claim has_all_givable(result, old before_gifts, holdings, result.tree.gifts.keys())
  claim shuts_nothing_out(result, old before_gifts, holdings)

  var build = before_gifts
  tree = build.tree
  left_open = schools_to_leave_open(build, holdings)
  gifts = tree.gifts.keys()
  for at, gift in gifts {
    invariant adds_gifts_to(build, old before_gifts, holdings)
    invariant has_all_givable(build, old before_gifts, holdings, gifts[..at])
    invariant shuts_nothing_out(build, old before_gifts, holdings)

    if build.techniques.has(gift) or build.rules_out(gift) { continue }
    proof clash_shuts_out(left_open, old before_gifts, holdings, gift)
    if tree.find_clash(left_open, tree.schools_needed[gift]) is not none { continue }
    route = build.route_to(gift)
    if route.all(id => comes_free(tree, holdings, id)) and build.find_clash(route) is none {
      proof route_shuts_nothing_out(old before_gifts, holdings, gift, route)
      build.add(route)
    }
  }

  build
}

// The schools that the lost techniques need, but for those techniques that the plan rules out.
fn schools_to_leave_open(before_gifts: Build, holdings: Holdings) -> Set<SchoolId> {
  proved require before_gifts.tree.has_all(holdings.learned.keys())
  claim never panics
  claim are_left_open(result, before_gifts, holdings.learned.keys())

  var schools = Set<SchoolId>()
  for at in 0..holdings.learned.size {
    invariant are_left_open(schools, before_gifts, holdings.learned.keys()[..at])

    id = holdings.learned.key_at(at)
    if before_gifts.techniques.has(id) or before_gifts.rules_out(id) { continue }
    schools.add_all(before_gifts.tree.schools_needed[id])
  }

  schools
}

// A learned technique doesn't, since what was lost or sold isn't given back.
pub fn comes_free(tree: Tree, holdings: Holdings, id: TechniqueId) -> Bool {
  not holdings.learned.has(id) and not holdings.must_buy(tree, id)
}

// Whether the build is `before_gifts`, plus only gifts and what they need, all of it for nothing.
pub spec fn adds_gifts_to(build: Build, before_gifts: Build, holdings: Holdings) -> Bool {
  tree = before_gifts.tree
  identical(build.tree, tree)
    and build.techniques.has_all(before_gifts.techniques)
    and adds_only_for(build, before_gifts.techniques, tree.gifts.keys())
    and (every id in build.techniques {
      before_gifts.techniques.has(id) or comes_free(tree, holdings, id)
    })
    and every currency: Currency {
      holdings.total_charge_in(tree, build.techniques.keys(), currency)
        == holdings.total_charge_in(tree, before_gifts.techniques.keys(), currency)
    }
}

// Whether the plan lacks the technique, but has no clash with it.
pub spec fn could_rejoin(before_gifts: Build, id: TechniqueId) -> Bool {
  not before_gifts.techniques.has(id) and not before_gifts.tree.bars(before_gifts.techniques, id)
}

// Whether the technique clashes with a lost one that the player could otherwise buy back.
pub spec fn shuts_out(before_gifts: Build, holdings: Holdings, id: TechniqueId) -> Bool {
  any lost: TechniqueId {
    holdings.learned.has(lost)
      and could_rejoin(before_gifts, lost)
      and before_gifts.tree.are_at_odds(lost, id)
  }
}

pub spec fn shuts_nothing_out(build: Build, before_gifts: Build, holdings: Holdings) -> Bool {
  every id in build.techniques { not shuts_out(before_gifts, holdings, id) }
}

// Whether the build has each of the gifts that it could have, legally and for nothing, but for
// those that would shut something out.
pub spec fn has_all_givable(
  build: Build,
  before_gifts: Build,
  holdings: Holdings,
  gifts: [TechniqueId],
) -> Bool {
  every other: Set<TechniqueId> {
    if build.tree.is_legal(other)
        and other.has_all(build.techniques)
        and (every id in other {
          build.techniques.has(id) or comes_free(build.tree, holdings, id)
        }) {
      every id in gifts {
        build.techniques.has(id) or not other.has(id) or shuts_out(before_gifts, holdings, id)
      }
    }
  }
}
