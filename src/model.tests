// A slow model, which tries every set of techniques. It calls none of the library's logic.
import ./conversion { convert }
import ./samples { player, price, update }
import ./worlds { Wishes, World }

fn World.stands(self, id: Text) -> Bool {
  @without_gifts().needs_nothing_bought(id) and not @is_for_sale(id)
}

// The learned techniques, with the most wanted first.
fn World.ranked(self) -> List<Text> {
  var ranked = List<Text>()
  for priority in @character.priorities {
    if priority is :technique(old_id) and @mapping[old_id] is some(id) { ranked.push_unique(id) }
  }

  ranked
}

// Whether the build keeps a rival of the technique that would rank as high with nothing for sale.
fn World.is_beaten(self, build: [Text], id: Text) -> Bool {
  build.any(kept => {
    @has_learned(kept)
      and @has_clash(@with_prerequisites([kept, id]))
      and @without_offer().tier(kept) <= @tier(id)
  })
}

// Every build that is legal and paid for, and has all that stands and isn't beaten. One that keeps
// a higher priority comes before one that doesn't.
fn World.fair_builds(self, ranked: [Text]) -> List<List<Text>> {
  standing = ranked.filter(id => @stands(id))
  var builds = List<List<Text>>()
  for choice in reverse 0..1 << ranked.size {
    var goals = List<Text>()
    for at, id in ranked {
      if (choice >> (ranked.size - 1 - at)) % 2 == 1 { goals.push(id) }
    }

    build = @with_prerequisites(goals)
    if @has_clash(build) or @refund(build) is none { continue }
    if standing.all(id => build.has(id) or @is_beaten(build, id)) { builds.push_unique(build) }
  }

  builds
}

// The first priority that names an unlisted part of the technique, or that part's old school. The
// unranked come next, and those for sale last.
fn World.tier(self, id: Text) -> Int {
  if @is_for_sale(id) { return @character.priorities.size + 1 }
  old_ids = @unlisted_parts(id)
  first = @character.priorities.find_where(priority => match priority {
    :technique(named) => old_ids.has(named)
    :school(named) => old_ids.any(old_id => @before.techniques[old_id].school == named)
  })

  first else @character.priorities.size
}

// A key for the technique's new school, which is lowest for the player's main style.
fn World.style(self, id: Text) -> (Int, Int, Int) {
  learned = @learned()
  known = learned.filter(other => @after.techniques[other].school == @after.techniques[id].school)
  points = known.sum(other => @sources(other).sum(purchase => purchase.paid.points))
  (-known.size, -points, learned.find(known[0]) else panic("it came from that list"))
}

fn World.points_to_keep(self, id: Text) -> Int {
  @with_prerequisites([id]).sum(step => @charge(step).points)
}

// How many learned techniques the build keeps at each priority, starting with the highest.
fn World.kept_counts(self, build: [Text]) -> List<Int> {
  tiers = build.filter(id => @has_learned(id)).map(id => @tier(id))
  List.filled_by(@character.priorities.size + 2, tier => tiers.count(each => each == tier))
}

// The build that NOTES.md promises when some techniques have equal priority.
fn World.promised_build(self) -> List<Text> {
  learned = @learned()
  by_style = learned.sorted_by(id => (@tier(id), @style(id), @points_to_keep(id)))
  by_points = learned.sorted_by(id => (@tier(id), @points_to_keep(id), @style(id)))
  builds = @fair_builds(by_style)
  preferred: List<List<Text>> = [builds[0], @fair_builds(by_points)[0]]
  most = builds.map(build => @kept_counts(build)).max()
  (preferred + builds).filter(build => @kept_counts(build) == most)[0]
}

// The fair builds that the player would plainly rather have, however ties are broken. Each gains a
// technique, and gives up only lower priorities for it.
fn World.builds_better_than(self, build: [Text]) -> List<List<Text>> {
  learned = @learned()
  @fair_builds(learned).filter(other => {
    gained = learned.filter(id => other.has(id) and not build.has(id))
    lost = learned.filter(id => build.has(id) and not other.has(id))
    gained.any(gain => lost.all(loss => @tier(loss) > @tier(gain)))
  })
}

// Converts the character, checks the money, and returns the build's ids in alphabetical order.
fn World.converted(self) -> List<Text> {
  conversion = convert(@update(), @character)
  build = conversion.build.map(purchase => purchase.technique)
  expect conversion.refund == @refund(build) and conversion.from_savings == @overspend(build)
  for at, purchase in conversion.build {
    expect purchase.paid == @charge(purchase.technique)
    expect @after.techniques[purchase.technique].requires.all(id => build[..at].has(id))
  }

  build.sorted()
}

test "with no exclusions, the build is the best that the priorities allow" (seed: u64) {
  world = World(seed, has_exclusions: false)
  expect world.converted() == world.fair_builds(world.ranked())[0]
}

test "with refunds to spare, the build is the best that the priorities allow" (seed: u64) {
  var world = World(seed)
  if edit world.character.history.first() is some(purchase) { purchase.paid = price(100, 100) }
  expect world.converted() == world.fair_builds(world.ranked())[0]
}

test "with both in play, the build is a fair one, however few priorities are stated" (
  seed: u64,
  stated: u8,
) {
  var world = World(seed)
  world.character.priorities.truncate(stated % 8)
  expect world.fair_builds(world.learned()).has(world.converted())
}

test "with both in play, the first 3,000 worlds get the best build" {
  world = World(u64(each(0..3_000)))
  expect world.converted() == world.fair_builds(world.ranked())[0]
}

fn World.expect_promised_build(self) {
  build = @converted()
  expect @builds_better_than(build) == []
  expect build == @promised_build()
}

test "with few priorities and no exclusions, the build is the promised one" (seed: u64) {
  World.with_wishes(seed, each(Wishes.all), has_exclusions: false).expect_promised_build()
}

test "with few priorities and refunds to spare, the build is the promised one" (seed: u64) {
  var world = World.with_wishes(seed, each(Wishes.all))
  if edit world.character.history.first() is some(purchase) { purchase.paid = price(100, 100) }
  world.expect_promised_build()
}

// With both in play, a tie between equally good builds may go the other way, as NOTES.md says.
test "with few priorities and both in play, the first 2,000 worlds get the promised build" {
  set_time_limit(120s)
  World.with_wishes(u64(each(0..2_000)), each(Wishes.all)).expect_promised_build()
}

// This knows nothing of how the library breaks ties.
fn World.expect_to_keep_the_most(self) {
  (build, fair_builds) = (@converted(), @fair_builds(@learned()))
  expect fair_builds.has(build)
  expect @kept_counts(build) == fair_builds.map(other => @kept_counts(other)).max()
}

test "no fair build keeps more, at the highest priority where the two differ" (seed: u64) {
  World(seed).expect_to_keep_the_most()
  World.with_wishes(seed, each(Wishes.all)).expect_to_keep_the_most()
}

test "the first 1,000 worlds keep the most" {
  set_time_limit(120s)
  World.with_wishes(u64(each(0..1_000)), each(Wishes.all)).expect_to_keep_the_most()
}

// Drawn worlds seldom reach this case.
test "worlds where a priority could be paid for by letting a lower one push out a school" {
  (seed, wishes) = each(
    (10_737, Wishes.one_technique),
    (34_102, :one_school),
    (8_783, :a_mix),
    (667_496, :one_school),
  )
  World.with_wishes(u64(seed), wishes).expect_to_keep_the_most()
}

test "with skipped steps, no fair build keeps more" (seed: u64) {
  World.with_skips(seed, each(Wishes.all)).expect_to_keep_the_most()
}

test "with skipped steps and no exclusions, the build is the promised one" (seed: u64) {
  World.with_skips(seed, each(Wishes.all), has_exclusions: false).expect_promised_build()
}

test "with skipped steps, the first 500 worlds get the promised build" {
  set_time_limit(120s)
  World.with_skips(u64(each(0..500)), each(Wishes.all)).expect_promised_build()
}

// The build with no offer stays, unless the offer allows a better one.
fn World.promised_build_with_offer(self) -> List<Text> {
  (usual, best) = (@without_offer().promised_build(), @promised_build())
  if @kept_counts(best) > @kept_counts(usual) { best } else { usual }
}

test "with an offer, no fair build keeps more, and the usual one stays if it's as good" (
  seed: u64,
) {
  world = World.with_skips(seed, each(Wishes.all)).with_offer(seed)
  world.expect_to_keep_the_most()
  (build, usual) = (world.converted(), world.without_offer().converted())
  expect build == usual or world.kept_counts(build) > world.kept_counts(usual)
}

test "with an offer and no exclusions, the build is the promised one" (seed: u64) {
  world = World.with_wishes(seed, each(Wishes.all), has_exclusions: false).with_offer(seed)
  expect world.converted() == world.promised_build_with_offer()
}

test "with an offer and savings to spare, the build is the promised one" (seed: u64) {
  var world = World.with_wishes(seed, each(Wishes.all)).with_offer(seed)
  world.character.savings = price(100, 100)
  (build, usual) = (world.converted(), world.without_offer().converted())
  expect build == usual or build == world.promised_build()
  expect world.kept_counts(build) == world.kept_counts(world.promised_build())
}

test "with an offer, the first 500 worlds get the promised build" {
  set_time_limit(120s)
  seed = u64(each(0..500))
  world = World.with_wishes(seed, each(Wishes.all)).with_offer(seed)
  expect world.converted() == world.promised_build_with_offer()
}

test "past the search's limit, an offer gives a better build or the usual one" {
  set_time_limit(120s)
  seed = u64(each(0..25))
  world = World.large(seed, each(false, true)).with_offer(seed)
  (build, usual) = (world.converted(), world.without_offer().converted())
  expect build == usual or world.kept_counts(build) > world.kept_counts(usual)
}

// Drawn worlds seldom reach these two cases.
test "where the search does worse with the offer, the usual build stays" {
  seed = each(3_248, 3_463)
  world = World.large(u64(seed), true).with_offer(u64(seed))
  expect world.converted() == world.without_offer().converted()
}

test "where the search finds nothing better, the offer still adds to the usual build" {
  (seed, has_exclusions) = each((818, false), (2_919, false), (222, true), (3_221, true))
  world = World.large(u64(seed), has_exclusions).with_offer(u64(seed))
  expect world.kept_counts(world.converted()) > world.kept_counts(world.without_offer().converted())
}

test "new prices alone take no savings and sell nothing" (seed: u64) {
  world = World.repriced(seed).with_offer(seed)
  conversion = convert(world.update(), world.character)
  expect conversion.from_savings == price(0) and not conversion.notice.contains("You sell")
}

// The learned techniques that the build has, or could legally have again.
fn World.open_to(self, build: [Text]) -> List<Text> {
  @learned().filter(id => not @has_clash(@with_prerequisites(build + [id])))
}

// The build with each gift that it can legally have for nothing, without getting anything back or
// clashing with what could be bought back.
fn World.adding_gifts(self, planned: [Text]) -> List<Text> {
  var build = copy planned
  for gift in @after.gifts {
    if @open_to(planned).any(id => @has_clash(@with_prerequisites([id, gift]))) { continue }
    larger = @with_prerequisites(build + [gift])
    is_free = larger.all(id => build.has(id) or (not @has_learned(id) and @charge(id) == price(0)))
    if is_free and not @has_clash(larger) { build = larger }
  }

  build
}

test "with gifts and no exclusions, the build is the promised one" (seed: u64) {
  plain = World.with_skips(seed, :a_mix, has_exclusions: false).with_gifts(seed)
  world = each(plain, plain.with_offer(seed))
  expect world.converted() == world.adding_gifts(world.promised_build_with_offer())
}

test "with gifts, the first 1,000 worlds get the promised build" {
  set_time_limit(120s)
  seed = u64(each(0..1_000))
  plain = World.with_skips(seed, :a_mix).with_gifts(seed)
  world = each(plain, plain.with_offer(seed))
  expect world.converted() == world.adding_gifts(world.promised_build_with_offer())
}

// These four know nothing of which gifts are withheld.
test "a gift that nothing kept needs is blamed for no loss, and bars buying none back" {
  seed = u64(each(0..2_000))
  plain = World.with_skips(seed, :a_mix).with_gifts(seed)
  world = each(plain, plain.with_offer(seed))
  conversion = convert(world.update(), world.character)
  build = conversion.build.map(purchase => purchase.technique)
  needed = world.with_prerequisites(build.filter(id => world.has_learned(id)))
  expect world.open_to(build) == world.open_to(needed)
  for change in conversion.changes {
    if change is :removed(removed) and removed.reason is :excluded(why) {
      expect needed.has(why.rival)
    }
  }
}

test "gifts never make a build worse" (seed: u64) {
  plain = World.with_skips(seed, :a_mix)
  world = each(plain, plain.with_offer(seed))
  expect world.kept_counts(world.with_gifts(seed).converted())
    >= world.kept_counts(world.converted())
}

test "making a gift of any one step never makes a build worse" {
  set_time_limit(120s)
  seed = u64(each(0..1_000))
  plain = each(World(seed), World(seed).with_offer(seed), World.with_skips(seed, :a_mix))
  usual = plain.kept_counts(plain.converted())
  for step in plain.with_prerequisites(plain.learned()).filter(id => not plain.has_learned(id)) {
    var world = copy plain
    world.after.gifts = [step]
    expect world.kept_counts(world.converted()) >= usual
  }
}

test "gifts that nothing learned needs change no loss, no step and no refund" (seed: u64) {
  plain = World.with_skips(seed, :a_mix).with_offer(seed)
  needed = plain.with_prerequisites(plain.learned())
  var world = plain.with_gifts(seed)
  world.after.gifts.retain(id => not needed.has(id))
  (build, usual) = (world.converted(), plain.converted())
  expect world.with_prerequisites(build.filter(id => world.has_learned(id))) == usual
  expect world.refund(build) == plain.refund(usual)
  expect world.overspend(build) == plain.overspend(usual)
}

// This knows nothing of what counts as skipped.
test "new prices alone take no technique and charge for no step, whatever the history" (seed: u64) {
  world = World.repriced(seed)
  (learned, conversion) = (world.learned(), convert(world.update(), world.character))
  expect conversion.build.all(each => learned.has(each.technique) or each.paid == price(0))

  needed = world.with_prerequisites(learned)
  expect world.has_clash(needed) or conversion.build.map(each => each.technique).sorted() == needed
}

test "a later update refunds nothing for a step that was given free" (seed: u64) {
  plain = World.with_skips(seed, :nothing)
  world = each(plain, plain.with_gifts(seed))
  history = convert(world.update(), world.character).build
  retire_steps = world.after.techniques.keys().filter(id => world.was_skipped(id))
    + world.after.gifts.filter(id => not world.has_learned(id))
  var later = copy world.after
  later.techniques.retain((id, _) => not retire_steps.has(id))
  later.gifts.retain(id => not retire_steps.has(id))
  for _, edit technique in later.techniques { technique.requires.clear() }

  change = update(world.after, later, retire_steps.map(id => "{id}>").join(" "))
  expect convert(change, player(history)).refund == price(0)
}

test "an update that changes nothing leaves a converted character alone" (seed: u64) {
  world = World(seed)
  first = convert(world.update(), world.character)
  second = convert(update(world.after, world.after), player(first.build))
  expect second.build == first.build and second.refund == price(0)
}

test "an update that only raises prices takes nothing and refunds nothing" (seed: u64) {
  world = World(seed)
  history = convert(world.update(), world.character).build
  var dearer = copy world.after
  for _, edit technique in dearer.techniques {
    technique.cost = price(technique.cost.points + 7, 3)
  }

  conversion = convert(update(world.after, dearer), player(history))
  expect conversion.build == history and conversion.refund == price(0)
}

test "a player who paid nothing gets nothing back" (seed: u64) {
  var world = World(seed)
  for edit purchase in world.character.history { purchase.paid = price(0) }
  expect convert(world.update(), world.character).refund == price(0)
}
