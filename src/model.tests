// A slow model, which tries every set of techniques. It calls none of the library's logic.
import ./character { Purchase }
import ./conversion { convert }
import ./price as prices
import ./samples { player, price, update }
import ./worlds { World }

fn scrolls(paid: prices.Price) -> Int { paid.manuals.get("scroll") else 0 }

fn World.sources(self, id: Text) -> List<Purchase> {
  @character.history.filter(purchase => @mapping[purchase.technique] == id)
}

fn World.has_learned(self, id: Text) -> Bool { not @sources(id).is_empty() }

fn World.charge(self, id: Text) -> prices.Price {
  (cost, sources) = (@after.techniques[id].cost, @sources(id))
  if sources.is_empty() { return cost }
  points = min(cost.points, sources.sum(purchase => purchase.paid.points))
  price(points, min(scrolls(cost), sources.sum(purchase => scrolls(purchase.paid))))
}

// What's left of the payments after the build, or none if they don't cover it.
fn World.refund(self, build: [Text]) -> prices.Price? {
  history = @character.history
  points = history.sum(each => each.paid.points) - build.sum(id => @charge(id).points)
  manuals = history.sum(each => scrolls(each.paid)) - build.sum(id => scrolls(@charge(id)))
  if points < 0 or manuals < 0 { none } else { price(points, manuals) }
}

fn World.with_prerequisites(self, goals: [Text]) -> List<Text> {
  var all = copy goals
  for id in goals { all += @with_prerequisites(@after.techniques[id].requires) }
  all.sort()
  all.dedup()
  all
}

fn World.has_clash(self, build: [Text]) -> Bool {
  schools = build.map(id => @after.techniques[id].school)
  schools.any(school => @after.schools[school].excludes.any(other => schools.has(other)))
}

fn World.stands(self, id: Text) -> Bool {
  @with_prerequisites([id]).all(step => @has_learned(step) or @charge(step) == price(0))
}

// The learned techniques, with the most wanted first.
fn World.ranked(self) -> List<Text> {
  var ranked = List<Text>()
  for priority in @character.priorities {
    if priority is :technique(old_id) and @mapping[old_id] is some(id) { ranked.push_unique(id) }
  }

  ranked
}

// Every build that is legal and paid for, and sells nothing that stands. One that keeps a higher
// priority comes before one that doesn't.
fn World.fair_builds(self) -> List<List<Text>> {
  ranked = @ranked()
  var builds = List<List<Text>>()
  for choice in reverse 0..1 << ranked.size {
    var goals = List<Text>()
    for at, id in ranked {
      if (choice >> (ranked.size - 1 - at)) % 2 == 1 { goals.push(id) }
    }

    build = @with_prerequisites(goals)
    if @has_clash(build) or @refund(build) is none { continue }
    removed = ranked.filter(id => not build.has(id))
    if removed.all(id => not @stands(id) or @has_clash(@with_prerequisites(build + [id]))) {
      builds.push_unique(build)
    }
  }

  builds
}

// Converts the character, checks the money, and returns the build's ids in alphabetical order.
fn World.converted(self) -> List<Text> {
  conversion = convert(@update(), @character)
  build = conversion.build.map(purchase => purchase.technique)
  expect conversion.refund == @refund(build)
  for at, purchase in conversion.build {
    expect purchase.paid == @charge(purchase.technique)
    expect @after.techniques[purchase.technique].requires.all(id => build[..at].has(id))
  }

  build.sorted()
}

test "with no exclusions, the build is the best that the priorities allow" (seed: u64) {
  world = World(seed, has_exclusions: false)
  expect world.converted() == world.fair_builds()[0]
}

test "with refunds to spare, the build is the best that the priorities allow" (seed: u64) {
  var world = World(seed)
  if edit world.character.history.first() is some(purchase) { purchase.paid = price(100, 100) }
  expect world.converted() == world.fair_builds()[0]
}

test "with both in play, the build is a fair one, however few priorities are stated" (
  seed: u64,
  stated: u8,
) {
  var world = World(seed)
  fair_builds = world.fair_builds()
  world.character.priorities.truncate(stated % 8)
  expect fair_builds.has(world.converted())
}

// With both in play, the library doesn't search every build, and NOTES.md says when it settles for
// another. That takes about one world in 30,000, and none of these.
test "with both in play, the first 3,000 worlds get the best build" {
  world = World(u64(each(0..3_000)))
  expect world.converted() == world.fair_builds()[0]
}

test "an update that changes nothing leaves a converted character alone" (seed: u64) {
  world = World(seed)
  first = convert(world.update(), world.character)
  second = convert(update(world.after, world.after), player(first.build))
  expect second.build == first.build and second.refund == price(0)
}

test "an update that only raises prices takes nothing and refunds nothing" (seed: u64) {
  world = World(seed)
  history = convert(world.update(), world.character).build
  var dearer = copy world.after
  for _, edit technique in dearer.techniques {
    technique.cost = price(technique.cost.points + 7, 3)
  }

  conversion = convert(update(world.after, dearer), player(history))
  expect conversion.build == history and conversion.refund == price(0)
}

test "a player who paid nothing gets nothing back" (seed: u64) {
  var world = World(seed)
  for edit purchase in world.character.history { purchase.paid = price(0) }
  expect convert(world.update(), world.character).refund == price(0)
}
