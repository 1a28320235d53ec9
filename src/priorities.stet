// Turns a player's priorities into an order for the techniques that they have learned.
part offer, proofs/offer, proofs/priorities

import ./build { Build }
import ./character { Character, Priority, Purchase }
import ./holdings { Holdings, has_learned, is_for_sale, total_of }
import ./plan {
  Plan, all_protected_are_kept, can_coexist, coexist_in_any_order, fair_in_any_order,
  has_all_protected, is_larger_or_identical, is_lean, respects_ranks, shares_kept, spends_in_order,
}
import ./price { Amount }
import ./ranks { Ranks, gain_is_better, keeps_more }
import ./search { find_better }
import ./tree { SchoolId, TechniqueId, Tree }
import ./update { Update, is_learnable }

// A learned technique, with what decides its place among those of its rank. Lower is better.
type Candidate {
  id: TechniqueId,
  school_place: Int,
  points: Amount,  // What it takes to keep it, with all of its prerequisites.
}

// How many techniques the player knows in one school, and the points that they paid for those.
type Style { known: Size = 0, points: Amount = 0 }

// The plan that best serves the ranks. Within a rank, the main style goes first, unless another
// choice would keep more techniques.
pub fn best_plan(tree: Tree, holdings: Holdings, ranks: Ranks) -> Plan {
  from tree
  proved require can_plan(tree, holdings, ranks)
  claim never panics
  claim serves_ranks(result, tree, holdings, ranks)

  candidates = list_candidates(tree, holdings)
  by_style = main_style_first(candidates, ranks)
  for_style = plan_in_order(tree, holdings, by_style, ranks)
  if by_style.all(id => for_style.keeps(id)) { return for_style }

  for_price = plan_in_order(tree, holdings, cheapest_first(candidates, ranks), ranks)
  quick = if keeps_more(for_price.build, for_style.build, ranks) { for_price } else { for_style }

  // Those orders look at one technique at a time, so they miss what several have in common.
  proposed = find_better(quick, tree, holdings, by_style, ranks) else return quick

  // That a proposal can be built is only tested. If one can't, the player still gets a build.
  plan_following(proposed, tree, holdings, favoring(proposed, by_style, ranks), ranks) else quick
}

fn plan_in_order(tree: Tree, holdings: Holdings, order: [TechniqueId], ranks: Ranks) -> Plan {
  from tree
  proved require can_plan(tree, holdings, ranks) and goes_by_rank(order, ranks)
  claim never panics
  claim serves_ranks(result, tree, holdings, ranks)

  plan = Plan.choose(tree, holdings, order, ranks)
  proof any_order_serves_ranks(plan, tree, holdings, order, ranks)
  plan
}

fn plan_following(
  proposed: Set<TechniqueId>,
  tree: Tree,
  holdings: Holdings,
  order: [TechniqueId],
  ranks: Ranks,
) -> Plan? {
  from tree
  proved require can_plan(tree, holdings, ranks) and goes_by_rank(order, ranks)
  claim never panics
  claim if result is some(plan) { serves_ranks(plan, tree, holdings, ranks) }
  claim if can_coexist(tree, order) {
    result is some(plan) and spends_in_order(plan.build, holdings, order)
  }

  plan = try Plan.following(proposed, tree, holdings, order, ranks)
  proof any_order_serves_ranks(plan, tree, holdings, order, ranks)
  plan
}

pub spec fn can_plan(tree: Tree, holdings: Holdings, ranks: Ranks) -> Bool {
  is_learnable(tree) and tree.has_all(holdings.learned.keys()) and ranks.cover(holdings)
}

// What holds of the plan for any order that goes by rank, however its ties are broken.
pub spec fn serves_ranks(plan: Plan, tree: Tree, holdings: Holdings, ranks: Ranks) -> Bool {
  plan.is_fair(tree, holdings, holdings.learned.keys())
    and respects_ranks(plan.build, holdings, holdings.learned.keys(), ranks)
    and spends_by_rank(plan.build, holdings, ranks)
}

// The candidates are in order of purchase, which a stable sort keeps as the last tie-breaker.
fn list_candidates(tree: Tree, holdings: Holdings) -> List<Candidate> {
  proved require tree.has_all(holdings.learned.keys())
  claim never panics
  claim are_candidates_for(result, holdings.learned.keys())

  places = place_schools(tree, holdings)
  nothing = Build.empty(tree)
  holdings.learned.keys().map(id => Candidate {
    id,
    school_place: places[tree.techniques[id].school],
    points: holdings.total_charge(tree, nothing.route_to(id)).points,
  })
}

fn main_style_first(candidates: [Candidate], ranks: Ranks) -> List<TechniqueId> {
  proved require are_candidates_for(candidates, ranks.by_id.keys())
  claim never panics
  claim goes_by_rank(result, ranks)

  by_rank(candidates.sorted_by(each => (each.school_place, each.points)), ranks)
}

fn cheapest_first(candidates: [Candidate], ranks: Ranks) -> List<TechniqueId> {
  proved require are_candidates_for(candidates, ranks.by_id.keys())
  claim never panics
  claim goes_by_rank(result, ranks)

  by_rank(candidates.sorted_by(each => (each.points, each.school_place)), ranks)
}

// Those of equal rank stay in the order that they're given.
fn by_rank(candidates: [Candidate], ranks: Ranks) -> List<TechniqueId> {
  proved require are_candidates_for(candidates, ranks.by_id.keys())
  claim never panics
  claim goes_by_rank(result, ranks)

  var order = candidates.map(each => each.id)
  prove every id: TechniqueId { order.has(id) == ranks.by_id.has(id) }
  order.sort_by(id => ranks.by_id[id])
  order
}

// The same order, but with the favored techniques first within each rank.
fn favoring(favored: Set<TechniqueId>, order: [TechniqueId], ranks: Ranks) -> List<TechniqueId> {
  proved require goes_by_rank(order, ranks)
  claim never panics
  claim goes_by_rank(result, ranks) and favors(result, favored, ranks)

  order.sorted_by(id => (ranks.by_id[id], not favored.has(id)))
}

spec fn are_candidates_for(candidates: [Candidate], ids: [TechniqueId]) -> Bool {
  (every each in candidates { ids.has(each.id) }) and every id in ids {
    any each in candidates { each.id == id }
  }
}

// Whether the order has just the techniques that have ranks, with the best ranks first.
spec fn goes_by_rank(order: [TechniqueId], ranks: Ranks) -> Bool {
  (every id: TechniqueId { order.has(id) == ranks.by_id.has(id) })
    and ranks.allow_order(order)
    and every later in 0..order.size {
      every at in 0..later { not ranks.put_above(order[later], order[at]) }
    }
}

// Whether all that comes before a favored technique is favored too, or ranks above it.
spec fn favors(order: [TechniqueId], favored: Set<TechniqueId>, ranks: Ranks) -> Bool {
  every later in 0..order.size {
    every at in 0..later {
      favored.has(order[at])
        or not favored.has(order[later])
        or ranks.put_above(order[at], order[later])
    }
  }
}

// The player's main style comes first: the school where they know the most techniques, and then the
// one where they paid the most points. These are the new tree's schools, so that one technique that
// has moved to a rival school doesn't outrank all those that it left behind.
fn place_schools(tree: Tree, holdings: Holdings) -> Map<SchoolId, Int> {
  proved require tree.has_all(holdings.learned.keys())
  claim never panics
  claim every id, _ in holdings.learned { result.has(tree.techniques[id].school) }

  var styles = Map<SchoolId, Style>()
  ids = holdings.learned.keys()
  prove points_paid(holdings, ids) == total_of(holdings.learned, :points)
  for at, id in ids {
    invariant every done in ids[..at] { styles.has(tree.techniques[done].school) }
    invariant every _, style in styles {
      style.known <= at and style.points <= points_paid(holdings, ids[..at])
    }

    prove points_paid(holdings, ids[..at + 1]) <= points_paid(holdings, ids)
    edit style = styles.get_or_insert(tree.techniques[id].school, Style {})
    style.known += 1
    style.points += holdings.learned[id].points
  }

  var places = Map<SchoolId, Int>()
  schools = styles.keys().sorted_by(id => (-styles[id].known, -styles[id].points))
  for place, school in schools {
    invariant every done in schools[..place] { places.has(done) }

    places[school] = place
  }

  places
}

// Whether the build has more learned techniques of some rank than the other, and no fewer of any
// higher one.
pub spec fn is_better(
  build: [TechniqueId],
  other: [TechniqueId],
  update: Update,
  character: Character,
) -> Bool {
  any rank in 0..character.priorities.size + 2 {
    count_with_rank(build, update, character, rank)
        > count_with_rank(other, update, character, rank)
      and every higher in 0..rank {
        count_with_rank(build, update, character, higher)
          >= count_with_rank(other, update, character, higher)
      }
  }
}

pub spec fn count_with_rank(
  ids: [TechniqueId],
  update: Update,
  character: Character,
  rank: Int,
) -> Int {
  ids.filter(id => has_rank(update, character, id, rank)).size
}

pub spec fn has_rank(update: Update, character: Character, id: TechniqueId, rank: Int) -> Bool {
  has_learned(update, character.history, id)
    and is_rank(rank, update, character, character.history, id)
}

// Whether `rank` is where the first priority that covers the technique is, or else past them all,
// and one further if all of its parts are listed for sale.
pub spec fn is_rank(
  rank: Int,
  update: Update,
  character: Character,
  history: [Purchase],
  id: TechniqueId,
) -> Bool {
  (priorities, listed) = (character.priorities, character.for_sale)
  if (every purchase in history {
    update.successor(purchase.technique) != id or listed.has(purchase.technique)
  }) {
    return rank == priorities.size + 1
  }

  0 <= rank <= priorities.size
    and (rank == priorities.size or covers(priorities[rank], update, history, listed, id))
    and every earlier in 0..rank { not covers(priorities[earlier], update, history, listed, id) }
}

// Whether some priority covers the first technique before any covers the second, or only the
// second is for sale.
pub spec fn outranks(
  update: Update,
  character: Character,
  first: TechniqueId,
  second: TechniqueId,
) -> Bool {
  (is_for_sale(update, character, second)
      and has_learned(update, character.history, first)
      and not is_for_sale(update, character, first))
    or any at, priority in character.priorities {
      covers(priority, update, character.history, character.for_sale, first)
        and every other in 0..=at {
          not covers(
            character.priorities[other],
            update,
            character.history,
            character.for_sale,
            second,
          )
        }
    }
}

// Whether no priority covers the loser before any covers the winner. That the winner is listed for
// sale is ignored.
pub spec fn may_beat(
  update: Update,
  character: Character,
  winner: TechniqueId,
  loser: TechniqueId,
) -> Bool {
  every at, priority in character.priorities {
    if covers(priority, update, character.history, character.for_sale, loser) {
      any other in 0..=at {
        covers(character.priorities[other], update, character.history, [], winner)
      }
    }
  }
}

// Whether the priority names a purchase that becomes `id`, or that purchase's old school. A
// purchase that's listed for sale doesn't count.
pub spec fn covers(
  priority: Priority,
  update: Update,
  history: [Purchase],
  listed: [TechniqueId],
  id: TechniqueId,
) -> Bool {
  any purchase in history {
    update.successor(purchase.technique) == id
      and not listed.has(purchase.technique)
      and names(priority, update.old_tree, purchase.technique)
  }
}

pub spec fn names(priority: Priority, old_tree: Tree, old_id: TechniqueId) -> Bool {
  match priority {
    :technique(named) => named == old_id
    :school(named) => old_tree.techniques.get(old_id) is some(before) and before.school == named
  }
}

// Where no schools clash, whether no learned technique could be added by giving up only those that
// rank below it and aren't protected.
pub spec fn spends_by_rank(build: Build, holdings: Holdings, ranks: Ranks) -> Bool {
  not can_coexist(build.tree, holdings.learned.keys()) or every other: Set<TechniqueId> {
    every wanted in other {
      if is_trade_up(other, wanted, build, holdings, ranks) { build.techniques.has(wanted) }
    }
  }
}

pub spec fn is_trade_up(
  other: Set<TechniqueId>,
  wanted: TechniqueId,
  build: Build,
  holdings: Holdings,
  ranks: Ranks,
) -> Bool {
  build.tree.is_legal(other)
    and holdings.can_afford(build.tree, other)
    and holdings.learned.has(wanted)
    and every id in build.techniques {
      if holdings.learned.has(id) and not other.has(id) {
        ranks.put_above(wanted, id) and not holdings.protects(build.tree, id)
      }
    }
}

// Whether all that's listed for sale is retired or was never learned.
pub spec fn lists_nothing(update: Update, character: Character) -> Bool {
  every purchase in character.history {
    not character.for_sale.has(purchase.technique) or update.successor(purchase.technique) is none
  }
}
