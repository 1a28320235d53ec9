// Works out what a notice has to say from the inputs and the ids in builds alone, and compares
// that with the whole text. It doesn't look at the list of changes.
import ./conversion { convert }
import ./price as prices
import ./samples { price }
import ./slow_model { World, scrolls }
import ./tree
import ./worlds { Wishes, update_of, with_gifts, with_offer }

// The wordings that would be true. There are several only if a technique has several rivals.
type Line = List<Text>

fn listed(items: [Text]) -> Text {
  match items {
    [] => ""
    [only] => only
    [first, second] => "{first} and {second}"
    else => "{items[0]}, {listed(items[1..])}"
  }
}

// It's empty for a price of nothing.
fn spelled(amount: prices.Price) -> Text {
  counts = [(amount.points, "point"), (scrolls(amount), "scroll manual")]
  listed(counts.filter_map(((count, noun)) => match count {
    0 => none
    1 => "1 {noun}"
    else => "{count} {noun}s"
  }))
}

fn total(amounts: [prices.Price]) -> prices.Price {
  price(amounts.sum(amount => amount.points), amounts.sum(scrolls))
}

fn beyond(amount: prices.Price, limit: prices.Price) -> prices.Price {
  price(max(amount.points - limit.points, 0), max(scrolls(amount) - scrolls(limit), 0))
}

fn World.name(self, id: Text) -> Text { @after.techniques[id].name }

fn World.school_name(self, id: Text) -> Text { @after.schools[@after.techniques[id].school].name }

fn World.parts(self, id: Text) -> List<tree.Technique> {
  @sources(id).map(purchase => @before.techniques[purchase.technique])
}

fn World.former_name(self, id: Text) -> Text { listed(@parts(id).map(part => part.name)) }

fn World.paid_for(self, id: Text) -> prices.Price {
  total(@sources(id).map(purchase => purchase.paid))
}

// It's none for a technique that the update left alone.
fn World.kept_line(self, id: Text) -> Line? {
  (now, parts) = (@after.techniques[id], @parts(id))
  var news = if @former_name(id) == now.name { "." } else { ", now as {now.name}." }
  if parts.any(part => part.school != now.school) {
    news.add(" Its school is now {@school_name(id)}.")
  }

  if beyond(now.cost, total(parts.map(part => part.cost))) != price(0) {
    news.add(" Its price has risen to {spelled(now.cost)}, but you pay nothing more.")
  }

  refund = spelled(beyond(@paid_for(id), now.cost))
  if refund != "" {
    news.add(" Refund: {refund} that you paid beyond its current price.")
  }

  if news == "." { none } else { ["You keep {@former_name(id)}{news}"] }
}

// Whether it's a kept technique, or one of those needs it.
fn World.serves_kept(self, build: [Text], id: Text) -> Bool {
  @with_prerequisites(build.filter(other => @has_learned(other))).has(id)
}

fn World.step_line(self, build: [Text], step: Text) -> Line {
  var requiring = build.filter(id => @after.techniques[id].requires.has(step))
  if @serves_kept(build, step) { requiring.retain(id => @serves_kept(build, id)) }
  goals = requiring.map(id => @name(id))
  cost = spelled(@charge(step))
  label = if @overspend(build) == price(0) { "Paid from your refunds" } else { "Cost" }
  payment = if cost == "" { "It was free." } else { "{label}: {cost}." }
  ["You learn {@name(step)}, as a step toward {listed(goals)}. {payment}"]
}

// Whether it's the build that the player gets with no offer.
fn World.is_usual(self, build: [Text]) -> Bool {
  convert(update_of(self), @without_offer().character).build.map(purchase => purchase.technique)
    == build
}

fn World.lost_line(self, build: [Text], id: Text) -> Line {
  renamed = if @former_name(id) == @name(id) { "" } else { " (now {@name(id)})" }
  (subject, refund) = ("{@former_name(id)}{renamed}", full_refund(@paid_for(id)))
  has_clash = @has_clash(@with_prerequisites(build + [id]))
  if @needs_nothing_bought(id) and not has_clash {
    is_sold = @is_for_sale(id) and not @is_usual(build)
    loss = if is_sold { "sell {subject}, as you offered," } else { "give up {subject}" }
    return ["You {loss} to pay for your new steps. {refund}"]
  }

  @reasons(build, id).map(reason => "You lose {subject}. {reason} {refund}")
}

fn World.reasons(self, build: [Text], id: Text) -> List<Text> {
  lacking = @with_prerequisites([id]).filter(step => not build.has(step))
  steps = spelled(total(lacking.filter(step => not @has_learned(step)).map(step => @charge(step))))
  also = if steps == "" { "" } else { " It would also take {steps} for new steps." }

  var clashes = List<Text>()
  for needed in lacking {
    whose = if needed == id { "Its school" } else { "It needs {@name(needed)}, whose school" }
    for rival in build.filter(other => @has_clash([needed, other])) {
      known = "{@school_name(rival)}, where you know {@name(rival)}"
      clashes.push("{whose}, {@school_name(needed)}, can't be combined with {known}.{also}")
    }
  }

  if not clashes.is_empty() { return clashes }

  missing = @after.techniques[id].requires.filter(step => not build.has(step))
  if missing.is_empty() { return ["Its refund was needed to pay for your new steps."] }
  shortfall = spelled(@shortfall(build, id))
  funds = if @character.savings == price(0) { "refunds" } else { "refunds and savings" }
  [
    "It needs {listed(missing.map(step => @name(step)))}, and your {funds} fell short by {shortfall}.",
  ]
}

// What the build would take with the technique put back, beyond all that was ever paid and the
// savings.
fn World.shortfall(self, build: [Text], id: Text) -> prices.Price {
  needed = total(@with_prerequisites(build + [id]).map(step => @charge(step)))
  beyond(needed, total(@character.history.map(purchase => purchase.paid) + [@character.savings]))
}

fn full_refund(paid: prices.Price) -> Text {
  if paid == price(0) { return "You paid nothing for it, so there's no refund." }
  "Refund: {spelled(paid)}."
}

fn last_line(spent: prices.Price, refund: prices.Price, taken: prices.Price) -> Text {
  if taken != price(0) {
    back = if refund == price(0) { "No refund is due." } else { "You get back {spelled(refund)}." }
    return "New steps cost {spelled(spent)}, with {spelled(taken)} taken from your savings. {back}"
  }

  match (spent == price(0), refund == price(0)) {
    (true, true) => "No refund is due."
    (true, false) => "In all, you get back {spelled(refund)}."
    (false, true) => "All of your refunds went on new steps."
    (false, false) => "After {spelled(spent)} for new steps, you get back {spelled(refund)}."
  }
}

fn World.notice(self, build: [Text]) -> List<Line> {
  gifts = build.filter(id => @after.gifts.has(id) and not @serves_kept(build, id))
  steps = build.filter(id => not @has_learned(id) and not gifts.has(id))
  var lines = @learned().filter(id => build.has(id)).filter_map(id => @kept_line(id))
  lines += steps.map(step => @step_line(build, step))
  for gift in gifts { lines.push(["You receive {@name(gift)} as a gift."]) }
  lines += @learned().filter(id => not build.has(id)).map(id => @lost_line(build, id))
  for purchase in @character.history.filter(each => @mapping[each.technique] is none) {
    name = @before.techniques[purchase.technique].name
    lines.push(["{name} is no longer taught. {full_refund(purchase.paid)}"])
  }

  if lines.is_empty() { return [["None of your techniques were affected."]] }
  refund = @refund(build) else panic("the build costs more than was paid")
  lines.push([last_line(total(steps.map(step => @charge(step))), refund, @overspend(build))])
  lines
}

fn World.expect_true_notice(self) {
  conversion = convert(update_of(self), @character)
  build = conversion.build.map(purchase => purchase.technique)
  (lines, expected) = (conversion.notice.lines(), @notice(build))
  expect lines.size == expected.size
  for at, line in lines { expect expected[at].has(line) }

  // A loss isn't blamed on new steps unless some were paid for.
  if conversion.notice.contains("to pay for your new steps") {
    has_taken = conversion.from_savings != price(0)
    expect conversion.notice.contains(if has_taken { "Cost: " } else { "Paid from your refunds" })
  }

  // The list of changes gives a shortfall even where the text doesn't.
  for change in conversion.changes {
    if change is :removed(removed) and removed.reason is :unaffordable(why) {
      expect why.shortfall == @shortfall(build, removed.technique)
    }
  }
}

test "every line of the notice is true, and none is missing" (seed: u64) {
  worlds.fully_ranked(seed).expect_true_notice()
  worlds.with_few_renames(seed).expect_true_notice()
  worlds.with_wishes(seed, each(Wishes.all)).expect_true_notice()
  worlds.with_skips(seed, :a_mix).expect_true_notice()
  worlds.repriced(seed).expect_true_notice()
  with_offer(worlds.with_skips(seed, :a_mix), seed).expect_true_notice()
  with_gifts(worlds.with_skips(seed, :a_mix), seed).expect_true_notice()
}

test "the first 1,000 worlds get true notices" {
  seed = u64(each(0..1_000))
  worlds.fully_ranked(seed).expect_true_notice()
  worlds.with_few_renames(seed).expect_true_notice()
  worlds.with_skips(seed, :nothing).expect_true_notice()
  with_offer(worlds.fully_ranked(seed), seed).expect_true_notice()
  with_gifts(with_offer(worlds.fully_ranked(seed), seed), seed).expect_true_notice()
}
