// Looks for the choice of techniques that loses the fewest. It decides on one at a time, and
// carries along a draft for each way of deciding. Its answer is only a proposal, which plan.stet
// turns into a build, so the guarantees don't rest on it.
import bitset { BitSet }
import ./build { Build }
import ./holdings { Holdings }
import ./plan { Plan, find_protected }
import ./price { Price }
import ./ranks { Ranks }
import ./tree { SchoolId, TechniqueId, Tree }

// Each decision can double the drafts, so only this many are carried along. That's all of them if
// no more than 8 techniques and steps are in doubt.
const max_drafts = 256

// A technique that the player has learned, or a step that one of those needs. Each BitSet in this
// module holds positions in the list of items.
type Item {
  charge: Price,
  is_gift: Bool,
  dependents: BitSet,  // What's lost if it's left out, including itself.
  at_odds: BitSet,     // What's lost if it's kept.
}

type Search {
  items: List<Item>,      // Each comes after its prerequisites.
  by_rank: List<BitSet>,  // The learned techniques of each rank, starting with the highest.
  protected: BitSet,
  victors: List<BitSet>,  // For each item, the learned ones that clash with it and rank as high.
  to_beat: Losses,
}
  claim are_below(@protected, @victors.size)
  claim every item in @items { item.is_within(@items.size) }

// How many techniques are lost at each rank. Lower is better, at the first rank that differs.
type Losses = List<Size>

type Draft {
  left_out: BitSet,
  losses: Losses,
  unspent: Price,    // What's left of the budget after the items that have been kept so far.
  shortfall: Price,  // What would be lacking if nothing more were left out.
}

// The learned techniques to keep, or none if it finds no choice with lower losses than the plan's.
// Of equally good choices, it favors what comes first in `order`.
pub fn find_better(
  plan: Plan,
  tree: Tree,
  holdings: Holdings,
  order: [TechniqueId],
  ranks: Ranks,
) -> Set<TechniqueId>? {
  proved require tree.has_all(order)
  claim never panics

  protected = find_protected(tree, holdings, order)

  // What's protected is paid for first, so that a draft that can't be paid for is dropped early.
  ids = with_prerequisites(tree, protected + order)
  by_rank = order.chunks_by(id => copy ranks.by_id.get(id)).map(equals => positions_in(ids, equals))
  items = list_items(tree, holdings, ids.keys())
  victors = list_victors(items, ids.keys(), ranks)
  search = Search {
    items,
    by_rank,
    protected: positions_in(ids, protected),
    victors,
    to_beat: count_losses(by_rank, positions_in(ids, order.filter(id => not plan.keeps(id)))),
  }

  drafts = search.complete(Draft {
    left_out: BitSet(),
    losses: count_losses(by_rank, BitSet()),
    unspent: holdings.budget,
    shortfall: holdings.total_charge(tree, ids).excess_over(holdings.budget),
  })

  best = try drafts.min_by(draft => (draft.losses, order.map(id => draft.leaves_out(ids, id))))
  Set.of(order.filter(id => not best.leaves_out(ids, id)))
}

fn Draft.leaves_out(self, ids: Set<TechniqueId>, id: TechniqueId) -> Bool {
  ids.position(id) is some(at) and @left_out.has(at)
}

// The goals in order, each preceded by those of its prerequisites that haven't come yet.
fn with_prerequisites(tree: Tree, goals: [TechniqueId]) -> Set<TechniqueId> {
  proved require tree.has_all(goals)
  claim never panics
  claim every id in result { tree.techniques.has(id) }

  nothing = Build.empty(tree)
  var ids = Set<TechniqueId>()
  for goal in goals {
    if ids.has(goal) { continue }
    ids.extend(tree.in_learning_order(nothing.route_to(goal).difference(ids)))
  }

  ids
}

fn list_items(tree: Tree, holdings: Holdings, ids: [TechniqueId]) -> List<Item> {
  proved require tree.has_all(ids)
  claim never panics
  claim result.size == ids.size and every item in result { item.is_within(ids.size) }

  // Going backward, all that needs a technique is known before it's passed on to its prerequisites.
  var needing_technique = Map<TechniqueId, BitSet>(), needing_school = Map<SchoolId, BitSet>()
  for at, id in reverse ids {
    invariant every done in ids[at..] { needing_technique.has(done) }
    invariant every _, positions in needing_technique { are_below(positions, ids.size) }
    invariant every _, positions in needing_school { are_below(positions, ids.size) }

    itself = BitSet.of([at])
    add_to_each(edit needing_school, tree.schools_needed[id].keys(), itself)
    add_to_each(edit needing_technique, [id], itself)
    add_to_each(edit needing_technique, tree.techniques[id].requires, needing_technique[id])
  }

  ids.map(id => Item {
    charge: holdings.charge(tree, id),
    is_gift: tree.gifts.has(id) and not holdings.learned.has(id),
    dependents: needing_technique[id],
    at_odds: find_at_odds(tree, tree.schools_needed[id], needing_school),
  })
}

fn add_to_each(edit sets: Map<Text, BitSet>, keys: [Text], more: BitSet) {
  claim every key: Text { sets.has(key) == ((old sets).has(key) or keys.has(key)) }
  claim every key, set in sets {
    every at: Int {
      if set.has(at) {
        more.has(at) or ((old sets).get(key) is some(before) and before.has(at))
      }
    }
  }

  for key in keys { sets.get_or_insert(key, BitSet()).add_all(more) }
}

fn find_at_odds(
  tree: Tree,
  schools: Set<SchoolId>,
  needing_school: Map<SchoolId, BitSet>,
) -> BitSet {
  claim every at: Int {
    if result.has(at) {
      any _, positions in needing_school { positions.has(at) }
    }
  }

  var at_odds = BitSet()
  for other, positions in needing_school {
    if schools.any(school => tree.excludes(school, other)) { at_odds.add_all(positions) }
  }

  at_odds
}

fn list_victors(items: [Item], ids: [TechniqueId], ranks: Ranks) -> List<BitSet> {
  proved require items.size == ids.size and every item in items { item.is_within(ids.size) }
  claim never panics
  claim result.size == ids.size

  // `Ranks.allow` would look both ranks up again for every pair.
  winning_ranks = ids.map(id => copy ranks.with_no_sale.get(id))
  List.filled_by(ids.size, at => {
    rank = ranks.by_id.get(ids[at]) else return BitSet()
    at_odds = items[at].at_odds.iter()
    BitSet.of(at_odds.filter(rival => winning_ranks[rival] is some(own) and own <= rank))
  })
}

fn positions_in(ids: Set<TechniqueId>, wanted: [TechniqueId]) -> BitSet {
  claim are_below(result, ids.size)

  BitSet.of(wanted.filter_map(id => ids.position(id)))
}

fn count_losses(by_rank: [BitSet], left_out: BitSet) -> Losses {
  by_rank.map(equals => equals.count_shared(left_out))
}

// Decides on every item. The drafts that are left are legal, paid for and better than `to_beat`.
fn Search.complete(self, take start: Draft) -> List<Draft> {
  claim never panics

  var drafts: List<Draft> = [start]
  for at, item in @items {
    var next = List<Draft>()
    for draft in take drafts {
      // Keeping a gift that has no clash left costs nothing, so there's nothing to decide.
      if draft.left_out.has(at) or (item.is_gift and draft.left_out.has_all(item.at_odds)) {
        next.push(draft)
        continue
      }

      if @leave_out(draft, item.dependents) is some(without) { next.push(without) }
      if @keep(draft, item) is some(kept) { next.push(kept) }
    }

    drafts = most_promising(next)
  }

  drafts
}

fn Search.keep(self, take draft: Draft, item: Item) -> Draft? {
  proved require item.is_within(@items.size)
  claim never panics

  if not draft.unspent.covers(item.charge) { return none }
  draft.unspent = draft.unspent.excess_over(item.charge)
  if draft.left_out.has_all(item.at_odds) { draft } else { @leave_out(draft, item.at_odds) }
}

// Returns none if that leads nowhere, since leaving out more never mends either fault.
fn Search.leave_out(self, draft: Draft, lost: BitSet) -> Draft? {
  proved require are_below(lost, @items.size)
  claim never panics

  var left_out = copy draft.left_out
  left_out.add_all(lost)
  losses = count_losses(@by_rank, left_out)
  if losses >= @to_beat or @loses_protected_unfairly(left_out) { return none }

  var shortfall = copy draft.shortfall
  for at in lost.iter() {
    if not draft.left_out.has(at) { shortfall = shortfall.excess_over(@items[at].charge) }
  }

  Draft { left_out, losses, unspent: draft.unspent, shortfall }
}

// A protected technique may only be lost in a clash with a kept one that ranks as high.
fn Search.loses_protected_unfairly(self, left_out: BitSet) -> Bool {
  claim never panics

  if not left_out.has_any(@protected) { return false }
  for at in @protected.iter() {
    if left_out.has(at) and left_out.has_all(@victors[at]) { return true }
  }

  false
}

// A draft with few losses may only have put them off, so each is compared just with those that have
// the same losses. This keeps the one that's nearest to being paid for from each such group, then
// the second nearest from each, and so on.
fn most_promising(take drafts: List<Draft>) -> List<Draft> {
  claim never panics

  if drafts.size <= max_drafts { return drafts }

  drafts.sort_by(draft => rough_total(draft.shortfall))
  var group_sizes = Map<Losses, Int>(), placed = List<(Int, Draft)>()
  for draft in take drafts {
    invariant every _, size in group_sizes { size <= placed.size }

    edit place = group_sizes.get_or_insert(draft.losses, 0)
    place += 1
    placed.push((place, draft))
  }

  placed.sort_by(((place, draft)) => (place, draft.losses[..]))
  placed.first_items(max_drafts).map(((_, draft)) => draft)
}

// Counts a manual as a point, which is good enough for a guess at which draft will do best.
fn rough_total(price: Price) -> F64 {
  var total = F64(price.points)
  for _, count in price.manuals { total += F64(count) }
  total
}

spec fn Item.is_within(self, size: Int) -> Bool {
  are_below(@dependents, size) and are_below(@at_odds, size)
}

spec fn are_below(positions: BitSet, size: Int) -> Bool {
  every at: Int { at < size or not positions.has(at) }
}
