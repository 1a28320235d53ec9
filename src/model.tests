// Compares the library with slow_model.tests, on drawn worlds.
import ./conversion { convert }
import ./samples { player, price, update }
import ./slow_model { World }
import ./worlds { Wishes, update_of, with_gifts, with_offer }

// Converts the character, checks the money, and returns the build's ids in alphabetical order.
fn World.converted(self) -> List<Text> {
  conversion = convert(update_of(self), @character)
  build = conversion.build.map(purchase => purchase.technique)
  expect conversion.refund == @refund(build) and conversion.from_savings == @overspend(build)
  for at, purchase in conversion.build {
    expect purchase.paid == @charge(purchase.technique)
    expect @after.techniques[purchase.technique].requires.all(id => build[..at].has(id))
  }

  build.sorted()
}

fn World.expect_promised_build(self) {
  build = @converted()
  expect @builds_better_than(build) == []
  expect build == @promised_build()
}

// This knows nothing of how the library breaks ties.
fn World.expect_to_keep_the_most(self) {
  (build, fair_builds) = (@converted(), @fair_builds(@learned()))
  expect fair_builds.has(build)
  expect @kept_counts(build) == fair_builds.map(other => @kept_counts(other)).max()
}

test "with no exclusions, the build is the best that the priorities allow" (seed: u64) {
  world = worlds.fully_ranked(seed, has_exclusions: false)
  expect world.converted() == world.fair_builds(world.stated_order())[0]
}

test "with refunds to spare, the build is the best that the priorities allow" (seed: u64) {
  var world = worlds.fully_ranked(seed)
  if edit world.character.history.first() is some(purchase) { purchase.paid = price(100, 100) }
  expect world.converted() == world.fair_builds(world.stated_order())[0]
}

test "with both in play, the build is a fair one, however few priorities are stated" (
  seed: u64,
  stated: u8,
) {
  var world = worlds.fully_ranked(seed)
  world.character.priorities.truncate(stated % 8)
  expect world.fair_builds(world.learned()).has(world.converted())
}

test "with both in play, the first 3,000 worlds get the best build" {
  world = worlds.fully_ranked(u64(each(0..3_000)))
  expect world.converted() == world.fair_builds(world.stated_order())[0]
}

test "with few priorities and no exclusions, the build is the promised one" (seed: u64) {
  worlds.with_wishes(seed, each(Wishes.all), has_exclusions: false).expect_promised_build()
}

test "with few priorities and refunds to spare, the build is the promised one" (seed: u64) {
  var world = worlds.with_wishes(seed, each(Wishes.all))
  if edit world.character.history.first() is some(purchase) { purchase.paid = price(100, 100) }
  world.expect_promised_build()
}

// With both in play, a tie between equally good builds may go the other way, as NOTES.md says.
test "with few priorities and both in play, the first 2,000 worlds get the promised build" {
  set_time_limit(120s)
  worlds.with_wishes(u64(each(0..2_000)), each(Wishes.all)).expect_promised_build()
}

test "no fair build keeps more, at the highest priority where the two differ" (seed: u64) {
  worlds.fully_ranked(seed).expect_to_keep_the_most()
  worlds.with_wishes(seed, each(Wishes.all)).expect_to_keep_the_most()
}

test "the first 1,000 worlds keep the most" {
  set_time_limit(120s)
  worlds.with_wishes(u64(each(0..1_000)), each(Wishes.all)).expect_to_keep_the_most()
}

// Drawn worlds seldom reach this case.
test "worlds where a priority could be paid for by letting a lower one push out a school" {
  (seed, wishes) = each(
    (10_737, Wishes.one_technique),
    (34_102, :one_school),
    (8_783, :a_mix),
    (667_496, :one_school),
  )
  worlds.with_wishes(u64(seed), wishes).expect_to_keep_the_most()
}

test "with skipped steps, no fair build keeps more" (seed: u64) {
  worlds.with_skips(seed, each(Wishes.all)).expect_to_keep_the_most()
}

test "with skipped steps and no exclusions, the build is the promised one" (seed: u64) {
  worlds.with_skips(seed, each(Wishes.all), has_exclusions: false).expect_promised_build()
}

test "with skipped steps, the first 500 worlds get the promised build" {
  set_time_limit(120s)
  worlds.with_skips(u64(each(0..500)), each(Wishes.all)).expect_promised_build()
}

test "with an offer, no fair build keeps more, and the usual one stays if it's as good" (
  seed: u64,
) {
  world = with_offer(worlds.with_skips(seed, each(Wishes.all)), seed)
  world.expect_to_keep_the_most()
  (build, usual) = (world.converted(), world.without_offer().converted())
  expect build == usual or world.kept_counts(build) > world.kept_counts(usual)
}

test "with an offer and no exclusions, the build is the promised one" (seed: u64) {
  world = with_offer(worlds.with_wishes(seed, each(Wishes.all), has_exclusions: false), seed)
  expect world.converted() == world.promised_build_with_offer()
}

test "with an offer and savings to spare, the build is the promised one" (seed: u64) {
  var world = with_offer(worlds.with_wishes(seed, each(Wishes.all)), seed)
  world.character.savings = price(100, 100)
  (build, usual) = (world.converted(), world.without_offer().converted())
  expect build == usual or build == world.promised_build()
  expect world.kept_counts(build) == world.kept_counts(world.promised_build())
}

test "with an offer, the first 500 worlds get the promised build" {
  set_time_limit(120s)
  seed = u64(each(0..500))
  world = with_offer(worlds.with_wishes(seed, each(Wishes.all)), seed)
  expect world.converted() == world.promised_build_with_offer()
}

test "past the search's limit, an offer gives a better build or the usual one" {
  set_time_limit(120s)
  seed = u64(each(0..25))
  world = with_offer(worlds.large(seed, each(false, true)), seed)
  (build, usual) = (world.converted(), world.without_offer().converted())
  expect build == usual or world.kept_counts(build) > world.kept_counts(usual)
}

// Drawn worlds seldom reach these two cases.
test "where the search does worse with the offer, the usual build stays" {
  seed = each(3_248, 3_463)
  world = with_offer(worlds.large(u64(seed), true), u64(seed))
  expect world.converted() == world.without_offer().converted()
}

test "where the search finds nothing better, the offer still adds to the usual build" {
  (seed, has_exclusions) = each((818, false), (2_919, false), (222, true), (3_221, true))
  world = with_offer(worlds.large(u64(seed), has_exclusions), u64(seed))
  expect world.kept_counts(world.converted()) > world.kept_counts(world.without_offer().converted())
}

test "new prices alone take no savings and sell nothing" (seed: u64) {
  world = with_offer(worlds.repriced(seed), seed)
  conversion = convert(update_of(world), world.character)
  expect conversion.from_savings == price(0) and not conversion.notice.contains("You sell")
}

test "with gifts and no exclusions, the build is the promised one" (seed: u64) {
  plain = with_gifts(worlds.with_skips(seed, :a_mix, has_exclusions: false), seed)
  world = each(plain, with_offer(plain, seed))
  expect world.converted() == world.adding_gifts(world.promised_build_with_offer())
}

test "with gifts, the first 1,000 worlds get the promised build" {
  set_time_limit(120s)
  seed = u64(each(0..1_000))
  plain = with_gifts(worlds.with_skips(seed, :a_mix), seed)
  world = each(plain, with_offer(plain, seed))
  expect world.converted() == world.adding_gifts(world.promised_build_with_offer())
}

// These four know nothing of which gifts are withheld.
test "a gift that nothing kept needs is blamed for no loss, and bars buying none back" {
  seed = u64(each(0..2_000))
  plain = with_gifts(worlds.with_skips(seed, :a_mix), seed)
  world = each(plain, with_offer(plain, seed))
  conversion = convert(update_of(world), world.character)
  build = conversion.build.map(purchase => purchase.technique)
  needed = world.with_prerequisites(build.filter(id => world.has_learned(id)))
  expect world.open_to(build) == world.open_to(needed)
  for change in conversion.changes {
    if change is :removed(removed) and removed.reason is :excluded(why) {
      expect needed.has(why.rival)
    }
  }
}

test "gifts never make a build worse" (seed: u64) {
  plain = worlds.with_skips(seed, :a_mix)
  world = each(plain, with_offer(plain, seed))
  expect world.kept_counts(with_gifts(world, seed).converted())
    >= world.kept_counts(world.converted())
}

test "making a gift of any one step never makes a build worse" {
  set_time_limit(120s)
  seed = u64(each(0..1_000))
  plain = each(
    worlds.fully_ranked(seed),
    with_offer(worlds.fully_ranked(seed), seed),
    worlds.with_skips(seed, :a_mix),
  )
  usual = plain.kept_counts(plain.converted())
  for step in plain.with_prerequisites(plain.learned()).filter(id => not plain.has_learned(id)) {
    var world = copy plain
    world.after.gifts = [step]
    expect world.kept_counts(world.converted()) >= usual
  }
}

test "gifts that nothing learned needs change no loss, no step and no refund" (seed: u64) {
  plain = with_offer(worlds.with_skips(seed, :a_mix), seed)
  needed = plain.with_prerequisites(plain.learned())
  var world = with_gifts(plain, seed)
  world.after.gifts.retain(id => not needed.has(id))
  (build, usual) = (world.converted(), plain.converted())
  expect world.with_prerequisites(build.filter(id => world.has_learned(id))) == usual
  expect world.refund(build) == plain.refund(usual)
  expect world.overspend(build) == plain.overspend(usual)
}

// This knows nothing of what counts as skipped.
test "new prices alone take no technique and charge for no step, whatever the history" (seed: u64) {
  world = worlds.repriced(seed)
  (learned, conversion) = (world.learned(), convert(update_of(world), world.character))
  expect conversion.build.all(each => learned.has(each.technique) or each.paid == price(0))

  needed = world.with_prerequisites(learned)
  expect world.has_clash(needed) or conversion.build.map(each => each.technique).sorted() == needed
}

test "a later update refunds nothing for a step that was given free" (seed: u64) {
  plain = worlds.with_skips(seed, :nothing)
  world = each(plain, with_gifts(plain, seed))
  history = convert(update_of(world), world.character).build
  retire_steps = world.after.techniques.keys().filter(id => world.was_skipped(id))
    + world.after.gifts.filter(id => not world.has_learned(id))
  var later = copy world.after
  later.techniques.retain((id, _) => not retire_steps.has(id))
  later.gifts.retain(id => not retire_steps.has(id))
  for _, edit technique in later.techniques { technique.requires.clear() }

  change = update(world.after, later, retire_steps.map(id => "{id}>").join(" "))
  expect convert(change, player(history)).refund == price(0)
}

test "an update that changes nothing leaves a converted character alone" (seed: u64) {
  world = worlds.fully_ranked(seed)
  first = convert(update_of(world), world.character)
  second = convert(update(world.after, world.after), player(first.build))
  expect second.build == first.build and second.refund == price(0)
}

test "an update that only raises prices takes nothing and refunds nothing" (seed: u64) {
  world = worlds.fully_ranked(seed)
  history = convert(update_of(world), world.character).build
  var dearer = copy world.after
  for _, edit technique in dearer.techniques {
    technique.cost = price(technique.cost.points + 7, 3)
  }

  conversion = convert(update(world.after, dearer), player(history))
  expect conversion.build == history and conversion.refund == price(0)
}

test "a player who paid nothing gets nothing back" (seed: u64) {
  var world = worlds.fully_ranked(seed)
  for edit purchase in world.character.history { purchase.paid = price(0) }
  expect convert(update_of(world), world.character).refund == price(0)
}
