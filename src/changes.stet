// What a conversion did to each technique, and why. `technique` is an id in the new tree, and `was`
// has the ids in the old tree that the player had bought.
part proofs/changes

import json { Json }
import ./account {
  are_some_of, blames_only, can_be_given, can_be_told, cost_of_steps, has_true_reason, is_lacking,
  is_shortfall, is_true, lists_every_gain, lists_every_loss, lists_removed, lists_retired,
  net_refund, parts_bought, was_needed_to_pay,
}
import ./build { Build, is_needed_for }
import ./character { Purchase, is_history_in }
import ./gifts { gifts_admit_route, is_fair_with_gifts }
import ./holdings { Holdings, has_learned, paid_toward, total_paid }
import ./plan { Plan, needs_a_purchase, needs_nothing, part_costs_no_more, route_is_over_budget }
import ./price { Currency, Price }
import ./tree { TechniqueId, Tree, costs_fit, total_cost }
import ./update { Update, route_is_compatible }

pub type Change = kept(Kept) | bought(Bought) | gifted(Gifted) | removed(Removed) | retired(Retired)
pub Change is Json { tag = :member("change") }

pub data Kept {
  technique: TechniqueId,
  was: List<TechniqueId>,
  has_moved: Bool,  // It's in another school now.
  is_dearer: Bool,  // It's listed at more than the techniques that it replaces were.
  refund: Price,
}

pub data Bought { technique: TechniqueId, needed_by: List<TechniqueId>, cost: Price }
pub data Gifted { technique: TechniqueId }  // A gift that a kept technique needs is `Bought`.
pub data Removed { technique: TechniqueId, was: List<TechniqueId>, reason: Reason, refund: Price }
pub data Retired { was: List<TechniqueId>, refund: Price }

// A technique that needed nothing bought and has no clash with the build is `sold` if it was for
// sale and the offer was taken up. Otherwise it's `given_up`, which only one that rests on a gift
// can be.
pub type Reason = excluded(Excluded) | unaffordable(Unaffordable) | sold | given_up
pub Reason is Json { tag = :member("type") }

// `needed` is the technique or a prerequisite of it, and its school excludes that of `rival`, which
// is in the new build. `steps_cost` is the price of the new steps that it would need as well.
pub data Excluded { needed: TechniqueId, rival: TechniqueId, steps_cost: Price }

// `missing` has the direct prerequisites that the new build lacks. `shortfall` is what it would
// take to put the technique back, beyond the final refund and the savings left.
pub data Unaffordable { missing: List<TechniqueId>, shortfall: Price }

// Lists the kept techniques that the update touched, then the steps that were bought, then the
// gifts, and then the techniques that were removed or retired.
pub fn list_changes(
  update: Update,
  history: [Purchase],
  holdings: Holdings,
  plan: Plan,
  before_gifts: Build,
  takes_offer: Bool,
) -> List<Change> {
  proved require is_history_in(update.old_tree, history) and holdings.agrees_with(update, history)
  proved require is_fair_with_gifts(plan, before_gifts, update.new_tree, holdings)
  spec build = plan.build.techniques.keys()
  claim never panics
  claim every change in result { can_be_told(change, update) }
  claim every currency: Currency { cost_of_steps(result, currency) <= Int.max_value() }
  claim every change in result { is_true(change, update, history, build) }
  claim every change in result {
    has_true_reason(change, update, history, build, plan.unspent)
  }

  claim every change in result {
    has_right_kind_of_reason(change, update.new_tree, holdings, takes_offer)
  }

  claim every change in result { blames_only(change, before_gifts.techniques) }
  claim lists_every_loss(result, update, history, build)
  claim lists_every_gain(result, update, history, build)
  claim every currency: Currency {
    net_refund(result, currency)
      == plan.unspent.amount(currency) - holdings.savings.amount(currency)
  }

  sources = find_sources(update, history)
  outcome = Outcome { update, history, holdings, plan, before_gifts, takes_offer, sources }
  (kept, gained) = (outcome.kept(), outcome.gained())
  (removed, retired) = (outcome.removed(), outcome.retired())
  prove every currency: Currency {
    cost_of_steps(kept + gained + removed + retired, currency) <= Int.max_value()
  } by {
    steps_fit(outcome, kept, gained, removed + retired, currency)
  }

  proof losses_are_listed(outcome, kept + gained, removed, retired)
  changes = kept + gained + removed + retired
  prove every currency: Currency {
    net_refund(changes, currency)
      == plan.unspent.amount(currency) - holdings.savings.amount(currency)
  } by {
    shares_add_up(outcome, currency)
  }

  changes
}

// All that the changes are worked out from.
type Outcome {
  update: read Update,
  history: [Purchase],
  holdings: read Holdings,
  plan: read Plan,
  before_gifts: read Build,  // The kept techniques, and the steps that those need.
  takes_offer: Bool,
  sources: Sources,
}
  claim @holdings.agrees_with(@update, @history) and are_sources(@sources, @update, @history)
  claim is_history_in(@update.old_tree, @history)
    and @update.new_tree.has_all(@holdings.learned.keys())
  claim is_fair_with_gifts(@plan, @before_gifts, @update.new_tree, @holdings)

// For each learned technique, the old ones that the player had bought and that become it.
type Sources = Map<TechniqueId, List<TechniqueId>>

fn find_sources(update: Update, history: [Purchase]) -> Sources {
  claim are_sources(result, update, history)

  var sources: Sources = Map()
  for at, purchase in history {
    invariant are_sources(sources, update, history[..at])

    id = update.successor(purchase.technique) else continue
    sources.get_or_insert(id, []).push(purchase.technique)
  }

  sources
}

fn Outcome.kept(self) -> List<Change> {
  claim never panics
  claim every change in result { change is not :bought(_) }
  claim @are_true(result)
  claim every currency: Currency {
    net_refund(result, currency) == @overpaid(@sources.keys(), currency)
  }

  var changes = List<Change>()
  for at, id in @sources.keys() {
    invariant @are_true(changes) and every change in changes { change is :kept(_) }
    invariant every currency: Currency {
      net_refund(changes, currency) == @overpaid(@sources.keys()[..at], currency)
    }

    if not @plan.keeps(id) { continue }
    proof parts_are_distinct(@update, @history, id)
    kept = describe_kept(@update, id, @sources[id], @holdings.learned[id]) else continue
    changes.push(:kept(kept))
  }

  changes
}

// Returns none if there's nothing to tell.
fn describe_kept(update: Update, id: TechniqueId, was: [TechniqueId], paid: Price) -> Kept? {
  proved require are_some_of(update.old_tree, was) and was.all_distinct(old_id => old_id)
  proved require update.new_tree.techniques.has(id)
  claim never panics
  claim if result is some(kept) { can_be_told(:kept(kept), update) }
  claim if result is some(kept) { kept.technique == id and kept.was == was }
  claim every currency: Currency {
    (if result is some(kept) { kept.refund.amount(currency) } else { 0 })
      == max(paid.amount(currency) - update.new_tree.techniques[id].cost.amount(currency), 0)
  }

  now = update.new_tree.techniques[id]
  var is_renamed = false, has_moved = false, old_cost = Price {}
  for at, old_id in was {
    invariant every currency: Currency {
      old_cost.amount(currency) == total_cost(update.old_tree.techniques, was[..at], currency)
    }

    proof costs_fit(update.old_tree, was[..at + 1])
    before = update.old_tree.techniques[old_id]
    if old_id != id or before.name != now.name { is_renamed = true }
    if before.school != now.school { has_moved = true }
    old_cost = old_cost.plus(before.cost)
  }

  is_dearer = not old_cost.covers(now.cost)
  refund = paid.excess_over(now.cost)
  if not (is_renamed or has_moved or is_dearer) and refund.is_free() { return none }
  Kept { technique: id, was, has_moved, is_dearer, refund }
}

// The steps, and then the gifts, each in the build's order.
fn Outcome.gained(self) -> List<Change> {
  claim never panics
  claim every change in result { change is :bought(_) | :gifted(_) }
  claim @are_true(result)
  claim lists_every_gain(result, @update, @history, @build())
  claim every currency: Currency { net_refund(result, currency) == -@spent_on_steps(currency) }

  dependents = @dependents_of_steps()
  gains = @gains()
  prove every id in gains { @is_gifted(id) or dependents.has(id) } by {
    if not @is_gifted(id) { step_has_a_dependent(self, id) }
  }

  changes = gains.map(id => if @is_gifted(id) {
    Change.gifted(Gifted { technique: id })
  } else {
    @describe_step(id, dependents[id])
  })

  proof gains_are_listed(self, gains, changes)
  changes.sorted_by(change => change is :gifted(_))
}

// Whether a technique that was gained is a gift that no kept technique needs.
fn Outcome.is_gifted(self, id: TechniqueId) -> Bool {
  @update.new_tree.gifts.has(id) and not @before_gifts.techniques.has(id)
}

// The techniques in the build that the player hadn't learned, with prerequisites first.
fn Outcome.gains(self) -> List<TechniqueId> {
  claim @are_the_gains(result)

  ids = @plan.build.techniques.filter(id => not @holdings.learned.has(id))
  prove every id: TechniqueId {
    ids.has(id) == (@plan.keeps(id) and not @holdings.learned.has(id))
  }

  gains = @update.new_tree.in_learning_order(ids)
  prove every id: TechniqueId { gains.has(id) == ids.has(id) }
  gains
}

fn Outcome.describe_step(self, step: TechniqueId, dependents: Set<TechniqueId>) -> Change {
  proved require @plan.keeps(step)
    and not @holdings.learned.has(step)
    and @plan.build.techniques.has_all(dependents)
    and dependents.size > 0
  claim never panics
  claim @buys(result, step)

  tree = @update.new_tree
  needed_by = tree.in_learning_order(dependents)
  :bought(Bought { technique: step, needed_by, cost: @holdings.charge(tree, step) })
}

// For each new step, the techniques in the build that require it directly. What came with the gifts
// is left out if the step was there before them, or the player would seem to have paid toward one.
fn Outcome.dependents_of_steps(self) -> Map<TechniqueId, Set<TechniqueId>> {
  claim every _, ids in result { ids.size > 0 and @plan.build.techniques.has_all(ids) }
  claim every id in @build() {
    @has_steps_of(result, id, @update.new_tree.techniques[id].requires)
  }

  techniques = @update.new_tree.techniques
  var dependents = Map<TechniqueId, Set<TechniqueId>>()
  for id in @plan.build.techniques {
    invariant every _, ids in dependents { ids.size > 0 and @plan.build.techniques.has_all(ids) }
    invariant every done in @plan.build.techniques {
      _rest.has(done) or @has_steps_of(dependents, done, techniques[done].requires)
    }

    spec before = dependents
    for at, step in techniques[id].requires {
      invariant every _, ids in dependents { ids.size > 0 and @plan.build.techniques.has_all(ids) }
      invariant every earlier, _ in before { dependents.has(earlier) }
      invariant @has_steps_of(dependents, id, techniques[id].requires[..at])

      if @holdings.learned.has(step) { continue }
      if @before_gifts.techniques.has(id) or not @before_gifts.techniques.has(step) {
        dependents.get_or_insert(step, Set()).add(id)
      }
    }
  }

  dependents
}

fn Outcome.removed(self) -> List<Change> {
  claim never panics
  claim every change in result { change is not :bought(_) }
  claim @are_true(result)
  claim every id, _ in @sources { @plan.keeps(id) or lists_removed(result, id) }
  claim every currency: Currency {
    net_refund(result, currency) == @paid_for_removed(@sources.keys(), currency)
  }

  @sources.keys().filter(id => not @plan.keeps(id)).map(id => @describe_removed(id))
}

fn Outcome.describe_removed(self, id: TechniqueId) -> Change {
  proved require @sources.has(id) and not @plan.keeps(id)
  claim result is :removed(removed) and removed.technique == id
  claim never panics
  claim can_be_told(result, @update)
  claim is_true(result, @update, @history, @build())
  claim has_true_reason(result, @update, @history, @build(), @plan.unspent)
  claim blames_only(result, @before_gifts.techniques)
  claim has_right_kind_of_reason(result, @update.new_tree, @holdings, @takes_offer)

  proof parts_are_distinct(@update, @history, id)
  route = @plan.build.route_to(id)
  prove is_lacking(@update.new_tree, @build(), id, route)
  proof route_is_compatible(@update.new_tree, id, route)
  reason = @reason_for_removing(id, route)
  :removed(Removed { technique: id, was: @sources[id], reason, refund: @holdings.learned[id] })
}

fn Outcome.reason_for_removing(self, id: TechniqueId, route: Set<TechniqueId>) -> Reason {
  proved require @holdings.learned.has(id) and route.has(id) and @plan.build.can_complete(route)
  proved require @update.new_tree.is_compatible(route)
    and is_needed_for(@update.new_tree, id, route)
  claim never panics
  claim can_be_given(result, @update.new_tree)
  claim is_right_kind(result, id, @update.new_tree, @holdings, @takes_offer)
  claim match result {
    :excluded(why) => route.has(why.needed)
      and @before_gifts.techniques.has(why.rival)
      and @update.new_tree.are_rivals(why.needed, why.rival)
    :unaffordable(why) => is_shortfall(why.shortfall, @update, @history, route, @plan.unspent)
    :sold | :given_up => was_needed_to_pay(@update, @history, @build(), route, @plan.unspent)
  }

  tree = @update.new_tree
  if @before_gifts.find_clash(route) is some(clash) {
    steps = route.filter(step => not @holdings.learned.has(step))
    steps_cost = @holdings.total_charge(tree, steps)
    return :excluded(Excluded { needed: clash.needed, rival: clash.rival, steps_cost })
  }

  proof gifts_admit_route(@plan.build, @before_gifts, @holdings, id, route)
  proof route_is_over_budget(@plan, @holdings, id, route)
  if not needs_a_purchase(tree, @holdings, id) {
    return if @takes_offer and @holdings.for_sale.has(id) { :sold } else { :given_up }
  }

  missing = Set.of(tree.techniques[id].requires).filter(step => not @plan.keeps(step)).keys()
  shortfall = @holdings.total_charge(tree, route).excess_over(@plan.unspent)
  :unaffordable(Unaffordable { missing, shortfall })
}

fn Outcome.retired(self) -> List<Change> {
  claim never panics
  claim every change in result { change is not :bought(_) }
  claim @are_true(result)
  claim every purchase in @history {
    @update.successor(purchase.technique) is not none or lists_retired(result, purchase.technique)
  }

  claim every currency: Currency {
    net_refund(result, currency) == paid_for_retired(@update, @history, currency)
  }

  @history.filter(purchase => @update.successor(purchase.technique) is none).map(purchase => {
    Change.retired(Retired { was: [purchase.technique], refund: purchase.paid })
  })
}
