// Turns a player's priorities into an order for the techniques that they have learned.
import ./build { Build }
import ./character { Character, Priority }
import ./holdings { Holdings }
import ./plan { Plan }
import ./price { Amount }
import ./tree { SchoolId, TechniqueId, Tree }
import ./update { Update }

// A learned technique, with what decides its place. In each number, lower is better.
type Candidate {
  id: TechniqueId,
  tier: Int,  // The first priority that covers it. Those that none covers share the last tier.
  school_rank: Int,
  points: Amount,  // What it takes to keep it, with all of its prerequisites.
}

// The plan that best serves the character's priorities. Within a tier, the main style goes first,
// unless taking the cheapest techniques first would keep more of them.
pub fn best_plan(update: Update, character: Character, holdings: Holdings) -> Plan {
  claim result.is_fair(update.new_tree, holdings, holdings.learned.keys())

  candidates = list_candidates(update, character, holdings)
  by_school = candidates.sorted_by(each => (each.tier, each.school_rank, each.points))
  main_style_first = plan_for(update.new_tree, holdings, by_school)
  if candidates.all(each => main_style_first.keeps(each.id)) { return main_style_first }

  by_price = candidates.sorted_by(each => (each.tier, each.points, each.school_rank))
  cheapest_first = plan_for(update.new_tree, holdings, by_price)
  keeps_more = count_by_tier(cheapest_first, by_price) > count_by_tier(main_style_first, by_price)
  if keeps_more { cheapest_first } else { main_style_first }
}

// How many techniques the plan keeps in each tier, starting with the best.
fn count_by_tier(plan: Plan, ranked: [Candidate]) -> List<Int> {
  ranked.chunks_by(each => each.tier).map(tier => tier.count(each => plan.keeps(each.id)))
}

fn plan_for(tree: Tree, holdings: Holdings, ranked: [Candidate]) -> Plan {
  from tree
  proved require are_the_learned(ranked, holdings)
  claim result.is_fair(tree, holdings, holdings.learned.keys())

  Plan.choose(tree, holdings, ranked.map(each => each.id))
}

// The candidates are in order of purchase, which a stable sort keeps as the last tie-breaker.
fn list_candidates(update: Update, character: Character, holdings: Holdings) -> List<Candidate> {
  claim are_the_learned(result, holdings)

  tree = update.new_tree
  tiers = find_tiers(update, character)
  schools = rank_schools(tree, holdings)
  nothing = Build.empty(tree)
  holdings.learned.keys().map(id => Candidate {
    id,
    tier: tiers[id],
    school_rank: schools[tree.techniques[id].school],
    points: holdings.total_charge(tree, nothing.route_to(id)).points,
  })
}

spec fn are_the_learned(candidates: [Candidate], holdings: Holdings) -> Bool {
  (every each in candidates { holdings.learned.has(each.id) }) and every id, _ in holdings.learned {
    any each in candidates { each.id == id }
  }
}

// A merged technique gets the best tier of its learned parts.
fn find_tiers(update: Update, character: Character) -> Map<TechniqueId, Int> {
  var positions = Map<Priority, Int>()
  for position, priority in character.priorities { _ = positions.get_or_insert(priority, position) }
  last = character.priorities.size

  var tiers = Map<TechniqueId, Int>()
  for purchase in character.history {
    id = update.successor(purchase.technique) else continue
    school = update.old_tree.techniques[purchase.technique].school
    own_tier = positions.get(:technique(purchase.technique)) else last
    school_tier = positions.get(:school(school)) else last
    edit tier = tiers.get_or_insert(id, last)
    tier = min(tier, min(own_tier, school_tier))
  }

  tiers
}

// The player's main style comes first: the school where they know the most techniques, and then the
// one where they paid the most points. These are the new tree's schools, so that one technique that
// has moved to a rival school doesn't outrank all those that it left behind.
fn rank_schools(tree: Tree, holdings: Holdings) -> Map<SchoolId, Int> {
  var payments = Map<SchoolId, List<Amount>>()
  for id, paid in holdings.learned {
    payments.get_or_insert(tree.techniques[id].school, []).push(paid.points)
  }

  var ranks = Map<SchoolId, Int>()
  for rank, school in payments.keys().sorted_by(id => (-payments[id].size, -payments[id].sum())) {
    ranks[school] = rank
  }

  ranks
}
