// Puts the learned techniques in order. Every order goes by rank, and they differ in how they break
// ties.
import ./build { Build }
import ./holdings { Holdings, total_of }
import ./price { Amount }
import ./ranks { Ranks }
import ./tree { SchoolId, TechniqueId, Tree }

// A learned technique, with what decides its place among those of its rank. Lower is better.
pub type Candidate {
  id: TechniqueId,
  school_place: Int,
  points: Amount,  // What it takes to keep it, with all of its prerequisites.
}

// How many techniques the player knows in one school, and the points that they paid for those.
type Style { known: Size = 0, points: Amount = 0 }

// The candidates are in order of purchase, which a stable sort keeps as the last tie-breaker.
pub fn list_candidates(tree: Tree, holdings: Holdings) -> List<Candidate> {
  proved require tree.has_all(holdings.learned.keys())
  claim never panics
  claim are_candidates_for(result, holdings.learned.keys())

  places = place_schools(tree, holdings)
  nothing = Build.empty(tree)
  holdings.learned.keys().map(id => Candidate {
    id,
    school_place: places[tree.techniques[id].school],
    points: holdings.total_charge(tree, nothing.route_to(id)).points,
  })
}

// The player's main style comes first: the school where they know the most techniques, and then the
// one where they paid the most points. These are the new tree's schools, so that one technique that
// has moved to a rival school doesn't outrank all those that it left behind.
fn place_schools(tree: Tree, holdings: Holdings) -> Map<SchoolId, Int> {
  proved require tree.has_all(holdings.learned.keys())
  claim never panics
  claim every id, _ in holdings.learned { result.has(tree.techniques[id].school) }

  var styles = Map<SchoolId, Style>()
  ids = holdings.learned.keys()
  prove points_paid(holdings, ids) == total_of(holdings.learned, :points)
  for at, id in ids {
    invariant every done in ids[..at] { styles.has(tree.techniques[done].school) }
    invariant every _, style in styles {
      style.known <= at and style.points <= points_paid(holdings, ids[..at])
    }

    prove points_paid(holdings, ids[..at + 1]) <= points_paid(holdings, ids)
    edit style = styles.get_or_insert(tree.techniques[id].school, Style {})
    style.known += 1
    style.points += holdings.learned[id].points
  }

  var places = Map<SchoolId, Int>()
  schools = styles.keys().sorted_by(id => (-styles[id].known, -styles[id].points))
  for place, school in schools {
    invariant every done in schools[..place] { places.has(done) }

    places[school] = place
  }

  places
}

pub fn main_style_first(candidates: [Candidate], ranks: Ranks) -> List<TechniqueId> {
  proved require are_candidates_for(candidates, ranks.by_id.keys())
  claim never panics
  claim goes_by_rank(result, ranks)

  by_rank(candidates.sorted_by(each => (each.school_place, each.points)), ranks)
}

pub fn cheapest_first(candidates: [Candidate], ranks: Ranks) -> List<TechniqueId> {
  proved require are_candidates_for(candidates, ranks.by_id.keys())
  claim never panics
  claim goes_by_rank(result, ranks)

  by_rank(candidates.sorted_by(each => (each.points, each.school_place)), ranks)
}

// Those of equal rank stay in the order that they're given.
fn by_rank(candidates: [Candidate], ranks: Ranks) -> List<TechniqueId> {
  proved require are_candidates_for(candidates, ranks.by_id.keys())
  claim never panics
  claim goes_by_rank(result, ranks)

  var order = candidates.map(each => each.id)
  order.sort_by(id => ranks.by_id[id])
  order
}

// The same order, but with the favored techniques first within each rank.
pub fn favoring(
  favored: Set<TechniqueId>,
  order: [TechniqueId],
  ranks: Ranks,
) -> List<TechniqueId> {
  proved require goes_by_rank(order, ranks)
  claim never panics
  claim goes_by_rank(result, ranks) and favors(result, favored, ranks)

  order.sorted_by(id => (ranks.by_id[id], not favored.has(id)))
}

// Whether the order has just the techniques that have ranks, with the best ranks first.
pub spec fn goes_by_rank(order: [TechniqueId], ranks: Ranks) -> Bool {
  (every id: TechniqueId { order.has(id) == ranks.by_id.has(id) })
    and ranks.allow_order(order)
    and every later in 0..order.size {
      every at in 0..later { not ranks.put_above(order[later], order[at]) }
    }
}

// Whether all that comes before a favored technique is favored too, or ranks above it.
pub spec fn favors(order: [TechniqueId], favored: Set<TechniqueId>, ranks: Ranks) -> Bool {
  every later in 0..order.size {
    every at in 0..later {
      favored.has(order[at])
        or not favored.has(order[later])
        or ranks.put_above(order[at], order[later])
    }
  }
}

pub spec fn are_candidates_for(candidates: [Candidate], ids: [TechniqueId]) -> Bool {
  (every each in candidates { ids.has(each.id) }) and every id in ids {
    any each in candidates { each.id == id }
  }
}

spec fn points_paid(holdings: Holdings, ids: [TechniqueId]) -> Int {
  ids.sum(id => holdings.learned.get(id)?.points else 0)
}
