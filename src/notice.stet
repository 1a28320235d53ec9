// The notice that a player reads: a line for each change, and then the refund.
import ./changes { Bought, Change, Excluded, Kept, Removed, Unaffordable }
import ./price { Price }
import ./tree { TechniqueId, Tree }
import ./update { Update }

pub fn write_notice(update: Update, changes: [Change], refund: Price) -> Text {
  if changes.is_empty() { return "None of your techniques were affected." }

  var lines = List<Text>(), spent = Price {}
  for change in changes {
    if change is :bought(step) { spent = spent.plus(step.cost) }
    lines.push(match change {
      :kept(kept) => kept_line(update, kept)
      :bought(step) => bought_line(update.new_tree, step)
      :removed(removed) => removed_line(update, removed)
      :retired(retired) =>
        "{names(update.old_tree, retired.was)} is no longer taught. {lost_refund(retired.refund)}"
    })
  }

  lines.push(total_line(refund, spent))
  lines.join("\n")
}

fn kept_line(update: Update, kept: Kept) -> Text {
  tree = update.new_tree
  technique = tree.techniques[kept.technique]
  former = names(update.old_tree, kept.was)
  var line = "You keep {former}"
  line.add(if former == technique.name { "." } else { ", now as {technique.name}." })
  if kept.has_moved {
    line.add(" Its school is now {school_name(tree, kept.technique)}.")
  }

  if kept.is_dearer {
    line.add(" Its price has risen to {in_words(technique.cost)}, but you pay nothing more.")
  }

  if not kept.refund.is_free() {
    line.add(" Refund: {in_words(kept.refund)} that you paid beyond its current price.")
  }

  line
}

fn bought_line(tree: Tree, step: Bought) -> Text {
  cost = if step.cost.is_free() {
    "It was free."
  } else {
    "Paid from your refunds: {in_words(step.cost)}."
  }

  "You learn {name(tree, step.technique)}, as a step toward {names(tree, step.needed_by)}. {cost}"
}

fn removed_line(update: Update, removed: Removed) -> Text {
  tree = update.new_tree
  former = names(update.old_tree, removed.was)
  now = name(tree, removed.technique)
  subject = if former == now { former } else { "{former} (now {now})" }
  reason = match removed.reason {
    :excluded(why) => exclusion_in_words(tree, removed.technique, why)
    :unaffordable(why) => shortage_in_words(tree, why)
  }

  "You lose {subject}. {reason} {lost_refund(removed.refund)}"
}

fn exclusion_in_words(tree: Tree, id: TechniqueId, why: Excluded) -> Text {
  var words = if why.needed == id {
    "Its school"
  } else {
    "It needs {name(tree, why.needed)}, whose school"
  }

  words.add(
    ", {school_name(tree, why.needed)}, can't be combined with {school_name(tree, why.rival)}"
  )
  words.add(", where you know {name(tree, why.rival)}.")
  if not why.steps_cost.is_free() {
    words.add(" It would also take {in_words(why.steps_cost)} for new steps.")
  }

  words
}

fn shortage_in_words(tree: Tree, why: Unaffordable) -> Text {
  if why.missing.is_empty() { return "Its refund was needed to pay for your new steps." }
  "It needs {names(tree, why.missing)}, and your refunds fell short by {in_words(why.shortfall)}."
}

fn lost_refund(refund: Price) -> Text {
  if refund.is_free() {
    "You paid nothing for it, so there's no refund."
  } else {
    "Refund: {in_words(refund)}."
  }
}

fn total_line(refund: Price, spent: Price) -> Text {
  if spent.is_free() {
    return if refund.is_free() {
      "No refund is due."
    } else {
      "In all, you get back {in_words(refund)}."
    }
  }

  if refund.is_free() { return "All of your refunds went on new steps." }
  "After {in_words(spent)} for new steps, you get back {in_words(refund)}."
}

fn name(tree: Tree, id: TechniqueId) -> Text { tree.techniques[id].name }

fn names(tree: Tree, ids: [TechniqueId]) -> Text { list_in_words(ids.map(id => name(tree, id))) }

fn school_name(tree: Tree, id: TechniqueId) -> Text {
  tree.schools[tree.techniques[id].school].name
}

// As in "3 points, 1 iron manual and 2 jade manuals". The price mustn't be free.
fn in_words(price: Price) -> Text {
  var parts = List<Text>()
  if price.points > 0 { parts.push(price.points.with_noun("point")) }
  for kind in price.manuals.keys().sorted() {
    if price.manuals[kind] > 0 { parts.push(price.manuals[kind].with_noun("{kind} manual")) }
  }

  list_in_words(parts)
}

fn list_in_words(items: [Text]) -> Text {
  require not items.is_empty()

  last = items.size - 1
  if last == 0 { items[0] } else { "{items[..last].join(", ")} and {items[last]}" }
}
