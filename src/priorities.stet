// Turns a player's priorities into an order for the techniques that they have learned.
part offer, proofs/offer, proofs/priorities

import ./build { Build }
import ./character { Character, Priority, Purchase }
import ./holdings { Holdings, has_learned, is_for_sale, learned_are_in_tree, total_of }
import ./plan {
  Plan, all_protected_are_kept, can_coexist, coexist_in_any_order, fair_in_any_order,
  has_all_protected, is_larger_or_identical, is_lean, respects_ranks, shares_kept, spends_in_order,
}
import ./price { Amount }
import ./ranks as ranking { Ranks }
import ./search { find_better }
import ./tree { SchoolId, TechniqueId, Tree }
import ./update { Update, is_learnable }

// A learned technique, with what decides its place. In each number, lower is better.
type Candidate {
  id: TechniqueId,
  // The first priority that covers it. Those that none covers come next, and those for sale last.
  tier: Int,
  school_place: Int,
  points: Amount,  // What it takes to keep it, with all of its prerequisites.
}

// How many techniques the player knows in one school, and the points that they paid for those.
type Style { known: Size = 0, points: Amount = 0 }

// The plan that best serves the character's priorities. Within a tier, the main style goes first,
// unless another choice would keep more techniques.
pub fn best_plan(update: Update, character: Character, holdings: Holdings) -> Plan {
  from update
  proved require character.fits(update.old_tree) and holdings.agrees_with(update, character.history)
  claim never panics
  claim result.is_fair(update.new_tree, holdings, holdings.learned.keys())
  claim spends_by_priority(result.build, update, character, holdings)
  claim yields_by_priority(result.build, update, character, holdings)

  candidates = list_candidates(update, character, holdings)
  ranks = find_ranks(update, character)
  by_school = candidates.sorted_by(each => (each.tier, each.school_place, each.points))
  proof order_is_allowed(by_school, ranks, update, character, holdings)
  main_style_first = plan_for(update.new_tree, holdings, by_school, ranks)
  proof order_follows_priorities(main_style_first.build, update, character, holdings, by_school)
  proof ranks_follow_priorities(main_style_first.build, ranks, update, character, holdings)
  if candidates.all(each => main_style_first.keeps(each.id)) { return main_style_first }

  by_price = candidates.sorted_by(each => (each.tier, each.points, each.school_place))
  proof order_is_allowed(by_price, ranks, update, character, holdings)
  cheapest_first = plan_for(update.new_tree, holdings, by_price, ranks)

  // Any order that goes by tier first has the same guarantees.
  proof order_follows_priorities(cheapest_first.build, update, character, holdings, by_price)
  proof ranks_follow_priorities(cheapest_first.build, ranks, update, character, holdings)
  is_cheapest_better = keeps_more(cheapest_first, main_style_first, update, character)
  quick = if is_cheapest_better { cheapest_first } else { main_style_first }

  // Those orders look at one technique at a time, so they miss what several have in common.
  improved(quick, update, character, holdings, by_school, ranks) else quick
}

// A plan that keeps more than the quick one, if the search finds one. That its proposal can be
// built is only tested, so one that can't is dropped, and the player still gets a build.
fn improved(
  quick: Plan,
  update: Update,
  character: Character,
  holdings: Holdings,
  by_school: [Candidate],
  ranks: Ranks,
) -> Plan? {
  from update
  proved require are_the_learned(by_school, holdings)
    and have_their_tiers(by_school, update, character)
  proved require update.new_tree.has_all(holdings.learned.keys())
  proved require holdings.agrees_with(update, character.history)
    and are_ranks_of(ranks, update, character)
  claim never panics
  claim if result is some(plan) {
    plan.is_fair(update.new_tree, holdings, holdings.learned.keys())
  }

  claim if result is some(plan) { spends_by_priority(plan.build, update, character, holdings) }
  claim if result is some(plan) { yields_by_priority(plan.build, update, character, holdings) }

  order = by_school.map(each => each.id)
  tiers = by_school.chunks_by(each => each.tier).map(tier => tier.map(each => each.id))
  proposed = try find_better(quick, update.new_tree, holdings, order, tiers, ranks)
  by_proposal = by_school.sorted_by(each => (each.tier, not proposed.has(each.id)))
  proof order_is_allowed(by_proposal, ranks, update, character, holdings)
  plan = try plan_following(proposed, update.new_tree, holdings, by_proposal, ranks)
  proof order_follows_priorities(plan.build, update, character, holdings, by_proposal)
  proof ranks_follow_priorities(plan.build, ranks, update, character, holdings)
  plan
}

// Whether the plan keeps more than the other, in the best tier where they differ.
fn keeps_more(plan: Plan, other: Plan, update: Update, character: Character) -> Bool {
  proved require character.fits(update.old_tree)
  claim never panics
  claim result
    == is_better(plan.build.techniques.keys(), other.build.techniques.keys(), update, character)

  tiers = find_tiers(update, character)
  tier_count = character.priorities.size + 2
  (counts, others) =
    (count_by_tier(plan, tiers, tier_count), count_by_tier(other, tiers, tier_count))
  proof counts_are_true(counts, plan.build.techniques.keys(), tiers, update, character)
  proof counts_are_true(others, other.build.techniques.keys(), tiers, update, character)
  counts > others
}

// How many techniques the plan keeps in each tier, starting with the best.
fn count_by_tier(plan: Plan, tiers: Map<TechniqueId, Int>, tier_count: Size) -> List<Int> {
  proved require every _, tier in tiers { 0 <= tier < tier_count }
  claim never panics
  claim result.size == tier_count and are_counts(result, plan.build.techniques.keys(), tiers)

  ids = plan.build.techniques
  var counts = List.filled(tier_count, 0)
  for at in 0..ids.size {
    if tiers.get(ids.key_at(at)) is some(tier) { counts[tier] += 1 }
  }

  counts
}

fn plan_for(tree: Tree, holdings: Holdings, order: [Candidate], ranks: Ranks) -> Plan {
  from tree
  proved require are_the_learned(order, holdings) and tree.has_all(holdings.learned.keys())
  proved require is_learnable(tree) and ranks.allow_order(order.map(each => each.id))
  claim never panics
  claim result.is_fair(tree, holdings, holdings.learned.keys())
  claim respects_ranks(result.build, holdings, holdings.learned.keys(), ranks)
  claim spends_as_ranked(result.build, holdings, order)

  Plan.choose(tree, holdings, order.map(each => each.id), ranks)
}

fn plan_following(
  proposed: Set<TechniqueId>,
  tree: Tree,
  holdings: Holdings,
  order: [Candidate],
  ranks: Ranks,
) -> Plan? {
  from tree
  proved require are_the_learned(order, holdings) and tree.has_all(holdings.learned.keys())
  proved require is_learnable(tree) and ranks.allow_order(order.map(each => each.id))
  claim never panics
  claim if result is some(plan) { plan.is_fair(tree, holdings, holdings.learned.keys()) }
  claim if result is some(plan) {
    respects_ranks(plan.build, holdings, holdings.learned.keys(), ranks)
  }

  claim if result is some(plan) { spends_as_ranked(plan.build, holdings, order) }
  claim result is not none or not can_coexist(tree, order.map(each => each.id))

  ids = order.map(each => each.id)
  prove every id: TechniqueId { ids.has(id) == holdings.learned.keys().has(id) }
  plan = try Plan.following(proposed, tree, holdings, ids, ranks)
  proof fair_in_any_order(plan, holdings, ids, holdings.learned.keys())
  plan
}

// The candidates are in order of purchase, which a stable sort keeps as the last tie-breaker.
fn list_candidates(update: Update, character: Character, holdings: Holdings) -> List<Candidate> {
  proved require character.fits(update.old_tree) and holdings.agrees_with(update, character.history)
  claim never panics
  claim are_the_learned(result, holdings) and have_their_tiers(result, update, character)

  proof learned_are_in_tree(update, character.history, holdings)
  tree = update.new_tree
  tiers = find_tiers(update, character)
  schools = place_schools(tree, holdings)
  nothing = Build.empty(tree)
  holdings.learned.keys().map(id => Candidate {
    id,
    tier: tiers[id],
    school_place: schools[tree.techniques[id].school],
    points: holdings.total_charge(tree, nothing.route_to(id)).points,
  })
}

spec fn are_the_learned(candidates: [Candidate], holdings: Holdings) -> Bool {
  (every each in candidates { holdings.learned.has(each.id) }) and every id, _ in holdings.learned {
    any each in candidates { each.id == id }
  }
}

fn find_ranks(update: Update, character: Character) -> Ranks {
  proved require character.fits(update.old_tree)
  claim never panics
  claim are_ranks_of(result, update, character)

  plain = character.without_offer()
  ranks = Ranks {
    tiers: find_tiers(update, character),
    tiers_with_no_sale: find_tiers(update, plain),
  }

  proof tiers_make_ranks(ranks, update, character, plain)
  ranks
}

// A merged technique gets the best tier of its learned parts, so one unlisted part keeps it off
// sale.
fn find_tiers(update: Update, character: Character) -> Map<TechniqueId, Int> {
  proved require character.fits(update.old_tree)
  claim never panics
  claim every id: TechniqueId { result.has(id) == has_learned(update, character.history, id) }
  claim every id, tier in result { is_tier(tier, update, character, character.history, id) }

  positions = first_positions(character.priorities)
  listed = Set.of(character.for_sale)
  unranked = character.priorities.size
  for_sale = unranked + 1

  var tiers = Map<TechniqueId, Int>()
  for at, purchase in character.history {
    invariant every each: TechniqueId {
      tiers.has(each) == has_learned(update, character.history[..at], each)
    }

    invariant every each: TechniqueId {
      is_tier(tiers.get(each) else for_sale, update, character, character.history[..at], each)
    }

    id = update.successor(purchase.technique) else continue
    edit tier = tiers.get_or_insert(id, for_sale)
    if listed.has(purchase.technique) { continue }

    school = update.old_tree.techniques[purchase.technique].school
    own_tier = positions.get(:technique(purchase.technique)) else unranked
    school_tier = positions.get(:school(school)) else unranked
    tier = min(tier, min(own_tier, school_tier))
  }

  tiers
}

fn first_positions(priorities: [Priority]) -> Map<Priority, Int> {
  claim every priority: Priority { result.get(priority) == priorities.find(priority) }

  var positions = Map<Priority, Int>()
  for position, priority in priorities {
    invariant every each: Priority { positions.get(each) == priorities[..position].find(each) }

    _ = positions.get_or_insert(priority, position)
  }

  positions
}

// The player's main style comes first: the school where they know the most techniques, and then the
// one where they paid the most points. These are the new tree's schools, so that one technique that
// has moved to a rival school doesn't outrank all those that it left behind.
fn place_schools(tree: Tree, holdings: Holdings) -> Map<SchoolId, Int> {
  proved require tree.has_all(holdings.learned.keys())
  claim never panics
  claim every id, _ in holdings.learned { result.has(tree.techniques[id].school) }

  var styles = Map<SchoolId, Style>()
  ids = holdings.learned.keys()
  prove points_paid(holdings, ids) == total_of(holdings.learned, :points)
  for at, id in ids {
    invariant every done in ids[..at] { styles.has(tree.techniques[done].school) }
    invariant every _, style in styles {
      style.known <= at and style.points <= points_paid(holdings, ids[..at])
    }

    prove points_paid(holdings, ids[..at + 1]) <= points_paid(holdings, ids)
    edit style = styles.get_or_insert(tree.techniques[id].school, Style {})
    style.known += 1
    style.points += holdings.learned[id].points
  }

  var places = Map<SchoolId, Int>()
  schools = styles.keys().sorted_by(id => (-styles[id].known, -styles[id].points))
  for place, school in schools {
    invariant every done in schools[..place] { places.has(done) }

    places[school] = place
  }

  places
}

// Whether the build has more learned techniques of some tier than the other, and no fewer of any
// higher one.
pub spec fn is_better(
  build: [TechniqueId],
  other: [TechniqueId],
  update: Update,
  character: Character,
) -> Bool {
  any tier in 0..character.priorities.size + 2 {
    count_in_tier(build, update, character, tier) > count_in_tier(other, update, character, tier)
      and every higher in 0..tier {
        count_in_tier(build, update, character, higher)
          >= count_in_tier(other, update, character, higher)
      }
  }
}

pub spec fn count_in_tier(
  ids: [TechniqueId],
  update: Update,
  character: Character,
  tier: Int,
) -> Int {
  ids.filter(id => is_in_tier(update, character, id, tier)).size
}

pub spec fn is_in_tier(update: Update, character: Character, id: TechniqueId, tier: Int) -> Bool {
  has_learned(update, character.history, id)
    and is_tier(tier, update, character, character.history, id)
}

// Whether `tier` is where the first priority that covers the technique is, or else past them all,
// and one further if all of its parts are listed for sale.
pub spec fn is_tier(
  tier: Int,
  update: Update,
  character: Character,
  history: [Purchase],
  id: TechniqueId,
) -> Bool {
  (priorities, listed) = (character.priorities, character.for_sale)
  if (every purchase in history {
    update.successor(purchase.technique) != id or listed.has(purchase.technique)
  }) {
    return tier == priorities.size + 1
  }

  0 <= tier <= priorities.size
    and (tier == priorities.size or covers(priorities[tier], update, history, listed, id))
    and every earlier in 0..tier { not covers(priorities[earlier], update, history, listed, id) }
}

// Whether some priority covers the first technique before any covers the second, or only the
// second is for sale.
pub spec fn outranks(
  update: Update,
  character: Character,
  first: TechniqueId,
  second: TechniqueId,
) -> Bool {
  (is_for_sale(update, character, second)
      and has_learned(update, character.history, first)
      and not is_for_sale(update, character, first))
    or any at, priority in character.priorities {
      covers(priority, update, character.history, character.for_sale, first)
        and every other in 0..=at {
          not covers(
            character.priorities[other],
            update,
            character.history,
            character.for_sale,
            second,
          )
        }
    }
}

// Whether no priority covers the loser before any covers the winner. That the winner is listed for
// sale is ignored.
pub spec fn may_beat(
  update: Update,
  character: Character,
  winner: TechniqueId,
  loser: TechniqueId,
) -> Bool {
  every at, priority in character.priorities {
    if covers(priority, update, character.history, character.for_sale, loser) {
      any other in 0..=at {
        covers(character.priorities[other], update, character.history, [], winner)
      }
    }
  }
}

// Whether the priority names a purchase that becomes `id`, or that purchase's old school. A
// purchase that's listed for sale doesn't count.
pub spec fn covers(
  priority: Priority,
  update: Update,
  history: [Purchase],
  listed: [TechniqueId],
  id: TechniqueId,
) -> Bool {
  any purchase in history {
    update.successor(purchase.technique) == id
      and not listed.has(purchase.technique)
      and names(priority, update.old_tree, purchase.technique)
  }
}

pub spec fn names(priority: Priority, old_tree: Tree, old_id: TechniqueId) -> Bool {
  match priority {
    :technique(named) => named == old_id
    :school(named) => old_tree.techniques.get(old_id) is some(before) and before.school == named
  }
}

// Where no schools clash, whether no learned technique could be added by giving up only those that
// it outranks and that aren't protected.
pub spec fn spends_by_priority(
  build: Build,
  update: Update,
  character: Character,
  holdings: Holdings,
) -> Bool {
  not can_coexist(build.tree, holdings.learned.keys()) or every other: Set<TechniqueId> {
    every wanted in other {
      if is_trade_up(other, wanted, build, update, character, holdings) {
        build.techniques.has(wanted)
      }
    }
  }
}

// Whether each protected technique that's lost is at odds with a kept one that may beat it.
pub spec fn yields_by_priority(
  build: Build,
  update: Update,
  character: Character,
  holdings: Holdings,
) -> Bool {
  every lost: TechniqueId {
    if holdings.learned.has(lost)
        and holdings.protects(build.tree, lost)
        and not build.techniques.has(lost) {
      any kept in build.techniques {
        has_learned(update, character.history, kept)
          and build.tree.are_at_odds(lost, kept)
          and may_beat(update, character, kept, lost)
      }
    }
  }
}

pub spec fn is_trade_up(
  other: Set<TechniqueId>,
  wanted: TechniqueId,
  build: Build,
  update: Update,
  character: Character,
  holdings: Holdings,
) -> Bool {
  build.tree.is_legal(other)
    and holdings.can_afford(build.tree, other)
    and holdings.learned.has(wanted)
    and every id in build.techniques {
      if holdings.learned.has(id) and not other.has(id) {
        outranks(update, character, wanted, id) and not holdings.protects(build.tree, id)
      }
    }
}
