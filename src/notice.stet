// The notice that a player reads: a line for each change, and then the refund.
part proofs/notice

import ./account { are_some_of, can_be_told, cost_of_steps }
import ./changes { Bought, Change, Excluded, Kept, Removed, Retired, Unaffordable }
import ./price { Currency, Price }
import ./tree { TechniqueId, Tree }
import ./update { Update }

// What the player offered from their savings, and how much of that is taken.
pub data Savings { offered: Price, taken: Price }

pub fn write_notice(update: Update, changes: [Change], refund: Price, savings: Savings) -> Text {
  proved require every change in changes { can_be_told(change, update) }
  proved require every currency: Currency { cost_of_steps(changes, currency) <= Int.max_value() }
  proved require every currency: Currency {
    savings.taken.amount(currency) <= cost_of_steps(changes, currency)
  }

  claim never panics
  claim changes.is_empty() or tells_all(result, update, changes, refund, savings.taken)

  if changes.is_empty() { return "None of your techniques were affected." }

  var lines = changes.map(change => line_for(update, change, savings))
  lines.push(total_line(refund, spent_on_steps(changes), savings.taken))
  lines.join("\n")
}

fn spent_on_steps(changes: [Change]) -> Price {
  proved require every currency: Currency { cost_of_steps(changes, currency) <= Int.max_value() }
  claim never panics
  claim every currency: Currency { result.amount(currency) == cost_of_steps(changes, currency) }

  var spent = Price {}
  for at, change in changes {
    invariant every currency: Currency {
      spent.amount(currency) == cost_of_steps(changes[..at], currency)
    }

    if change is :bought(step) { spent = spent.plus(step.cost) }
  }

  spent
}

fn line_for(update: Update, change: Change, savings: Savings) -> Text {
  proved require can_be_told(change, update)
  claim never panics
  claim tells(result, update, change)

  match change {
    :kept(kept) => kept_line(update, kept)
    :bought(step) => bought_line(update.new_tree, step, savings)
    :gifted(gift) => "You receive {name(update.new_tree, gift.technique)} as a gift."
    :removed(removed) => removed_line(update, removed, savings)
    :retired(retired) => retired_line(update.old_tree, retired)
  }
}

fn kept_line(update: Update, kept: Kept) -> Text {
  proved require can_be_told(:kept(kept), update)
  claim never panics
  claim names_all(result, update.old_tree, kept.was) and states(result, kept.refund)

  tree = update.new_tree
  technique = tree.techniques[kept.technique]
  former = names(update.old_tree, kept.was)
  var line = "You keep {former}"
  line.add(if former == technique.name { "." } else { ", now as {technique.name}." })
  if kept.has_moved {
    line.add(" Its school is now {school_name(tree, kept.technique)}.")
  }

  if kept.is_dearer {
    line.add(" Its price has risen to {in_words(technique.cost)}, but you pay nothing more.")
  }

  if not kept.refund.is_free() {
    line.add(" Refund: {in_words(kept.refund)} that you paid beyond its current price.")
  }

  line
}

fn bought_line(tree: Tree, step: Bought, savings: Savings) -> Text {
  proved require tree.techniques.has(step.technique) and are_some_of(tree, step.needed_by)
  claim never panics
  claim names_one(result, tree, step.technique) and states(result, step.cost)

  cost = if step.cost.is_free() {
    "It was free."
  } else if savings.taken.is_free() {
    "Paid from your refunds: {in_words(step.cost)}."
  } else {
    "Cost: {in_words(step.cost)}."
  }

  "You learn {name(tree, step.technique)}, as a step toward {names(tree, step.needed_by)}. {cost}"
}

fn removed_line(update: Update, removed: Removed, savings: Savings) -> Text {
  proved require can_be_told(:removed(removed), update)
  claim never panics
  claim names_all(result, update.old_tree, removed.was) and states(result, removed.refund)

  tree = update.new_tree
  former = names(update.old_tree, removed.was)
  now = name(tree, removed.technique)
  subject = if former == now { former } else { "{former} (now {now})" }
  loss = match removed.reason {
    :excluded(why) => "You lose {subject}. {exclusion_in_words(tree, removed.technique, why)}"
    :unaffordable(why) => "You lose {subject}. {shortage_in_words(tree, why, savings)}"
    :sold => "You sell {subject}, as you offered, to pay for your new steps."
    :given_up => "You give up {subject} to pay for your new steps."
  }

  "{loss} {lost_refund(removed.refund)}"
}

fn exclusion_in_words(tree: Tree, id: TechniqueId, why: Excluded) -> Text {
  var words = if why.needed == id {
    "Its school"
  } else {
    "It needs {name(tree, why.needed)}, whose school"
  }

  words.add(
    ", {school_name(tree, why.needed)}, can't be combined with {school_name(tree, why.rival)}"
  )
  words.add(", where you know {name(tree, why.rival)}.")
  if not why.steps_cost.is_free() {
    words.add(" It would also take {in_words(why.steps_cost)} for new steps.")
  }

  words
}

fn shortage_in_words(tree: Tree, why: Unaffordable, savings: Savings) -> Text {
  proved require tree.has_all(why.missing) and not why.shortfall.is_free()

  if why.missing.is_empty() { return "Its refund was needed to pay for your new steps." }
  funds = if savings.offered.is_free() { "refunds" } else { "refunds and savings" }
  "It needs {names(tree, why.missing)}, and your {funds} fell short by {in_words(why.shortfall)}."
}

fn retired_line(old_tree: Tree, retired: Retired) -> Text {
  proved require are_some_of(old_tree, retired.was)
  claim never panics
  claim names_all(result, old_tree, retired.was) and states(result, retired.refund)

  "{names(old_tree, retired.was)} is no longer taught. {lost_refund(retired.refund)}"
}

fn lost_refund(refund: Price) -> Text {
  claim states(result, refund)

  if refund.is_free() {
    "You paid nothing for it, so there's no refund."
  } else {
    "Refund: {in_words(refund)}."
  }
}

fn total_line(refund: Price, spent: Price, from_savings: Price) -> Text {
  proved require from_savings.is_free() or not spent.is_free()
  claim states(result, refund) and states(result, from_savings)

  if not from_savings.is_free() {
    cost =
      "New steps cost {in_words(spent)}, with {in_words(from_savings)} taken from your savings."
    if refund.is_free() { return "{cost} No refund is due." }
    return "{cost} You get back {in_words(refund)}."
  }

  if spent.is_free() {
    return if refund.is_free() {
      "No refund is due."
    } else {
      "In all, you get back {in_words(refund)}."
    }
  }

  if refund.is_free() { return "All of your refunds went on new steps." }
  "After {in_words(spent)} for new steps, you get back {in_words(refund)}."
}

fn name(tree: Tree, id: TechniqueId) -> Text { tree.techniques[id].name }

fn names(tree: Tree, ids: [TechniqueId]) -> Text {
  proved require are_some_of(tree, ids)
  claim never panics
  claim names_all(result, tree, ids)

  list_in_words(ids.map(id => name(tree, id)))
}

fn school_name(tree: Tree, id: TechniqueId) -> Text {
  tree.schools[tree.techniques[id].school].name
}

// As in "3 points, 1 iron manual and 2 jade manuals". The price mustn't be free.
fn in_words(price: Price) -> Text {
  proved require not price.is_free()
  claim never panics
  claim states(result, price)

  var parts = List<Text>()
  if price.points > 0 { parts.push(count_in_words(price.points, "point")) }
  kinds = price.manuals.keys().sorted()
  for at, kind in kinds {
    invariant every done in kinds[..at] { one_states(parts, price, :manual(done)) }

    if price.manuals[kind] > 0 {
      parts.push(count_in_words(price.manuals[kind], "{kind} manual"))
    }
  }

  words = list_in_words(parts)
  proof states_what_its_parts_do(words, parts, price)
  words
}

fn count_in_words(count: Int, noun: Str) -> Text {
  claim says(result, counted(count, noun))

  words = count.with_noun(noun)
  words
}

fn list_in_words(items: [Text]) -> Text {
  require not items.is_empty()
  claim every item in items { says(result, item) }

  last = items.size - 1
  proof join_says_each(items[..last], ", ")
  if last == 0 { items[0] } else { "{items[..last].join(", ")} and {items[last]}" }
}

// Whether the notice is a line for each change, in order, and then one that states the refund and
// what's taken from savings.
pub spec fn tells_all(
  notice: Str,
  update: Update,
  changes: [Change],
  refund: Price,
  from_savings: Price,
) -> Bool {
  any lines: List<Text> {
    are_lines_for(lines, update, changes, refund)
      and states(lines[changes.size], from_savings)
      and notice == lines.join("\n")
  }
}

pub spec fn are_lines_for(lines: [Text], update: Update, changes: [Change], refund: Price) -> Bool {
  lines.size == changes.size + 1
    and (every at, change in changes { tells(lines[at], update, change) })
    and states(lines[changes.size], refund)
}

// Whether the line names the change's techniques as the player knew them, and states its amount.
pub spec fn tells(line: [u8], update: Update, change: Change) -> Bool {
  match change {
    :kept(kept) => names_all(line, update.old_tree, kept.was) and states(line, kept.refund)
    :bought(step) => names_one(line, update.new_tree, step.technique) and states(line, step.cost)
    :gifted(gift) => names_one(line, update.new_tree, gift.technique)
    :removed(lost) => names_all(line, update.old_tree, lost.was) and states(line, lost.refund)
    :retired(lost) => names_all(line, update.old_tree, lost.was) and states(line, lost.refund)
  }
}

pub spec fn names_all(text: [u8], tree: Tree, ids: [TechniqueId]) -> Bool {
  every id in ids { names_one(text, tree, id) }
}

pub spec fn names_one(text: [u8], tree: Tree, id: TechniqueId) -> Bool {
  tree.techniques.get(id) is some(technique) and says(text, technique.name)
}

// Whether the text has the count of each currency in the price, as in "2 jade manual".
pub spec fn states(text: [u8], price: Price) -> Bool {
  every currency: Currency { states_amount(text, price, currency) }
}

pub spec fn states_amount(text: [u8], price: Price, currency: Currency) -> Bool {
  price.amount(currency) == 0 or says(text, counted(price.amount(currency), noun_for(currency)))
}

pub spec fn counted(count: Int, noun: [u8]) -> [u8] { decimal_with_commas(count) + [' '] + noun }

pub spec fn noun_for(currency: Currency) -> [u8] {
  match currency {
    :points => "point".bytes
    :manual(kind) => kind.bytes + " manual".bytes
  }
}

pub spec fn says(text: [u8], part: [u8]) -> Bool {
  opaque
  any at in 0..=text.size { appears_at(text, part, at) }
}
