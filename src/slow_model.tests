// A slow model of a conversion, which tries every set of techniques. It calls none of the library's
// logic. worlds.tests draws its inputs, and model.tests compares it with the library.
import ./character { Character, Purchase }
import ./price as prices
import ./samples { price }
import ./tree { Design }
import ./update { Mapping }

pub data World { before: Design, after: Design, mapping: Mapping, character: Character }

pub fn World.without_offer(self) -> World {
  World { ..self, character: Character { ..@character, savings: price(0), for_sale: [] } }
}

pub fn World.without_gifts(self) -> World {
  World { ..self, after: Design { ..@after, gifts: [] } }
}

// What the player has, and what they offer.

pub fn World.sources(self, id: Text) -> List<Purchase> {
  @character.history.filter(purchase => @mapping[purchase.technique] == id)
}

pub fn World.has_learned(self, id: Text) -> Bool { not @sources(id).is_empty() }

// The learned techniques, oldest first.
pub fn World.learned(self) -> List<Text> {
  Set.of(@character.history.filter_map(purchase => @mapping[purchase.technique])).keys()
}

// Whether the old tree requires one technique for another, directly or not.
fn World.led_to(self, step: Text, goal: Text) -> Bool {
  @before.techniques[goal].requires.any(other => other == step or @led_to(step, other))
}

// Whether it's what a skipped technique becomes, and the player learned no other part of it.
pub fn World.was_skipped(self, id: Text) -> Bool {
  not @has_learned(id) and @mapping.any((old_id, target) => {
    target == id and @character.history.any(purchase => @led_to(old_id, purchase.technique))
  })
}

// The old ids of the learned parts that the player didn't list for sale.
pub fn World.unlisted_parts(self, id: Text) -> List<Text> {
  @sources(id)
    .map(purchase => purchase.technique)
    .filter(old_id => not @character.for_sale.has(old_id))
}

pub fn World.is_for_sale(self, id: Text) -> Bool {
  @has_learned(id) and @unlisted_parts(id).is_empty()
}

// What's legal.

pub fn World.with_prerequisites(self, goals: [Text]) -> List<Text> {
  var all = copy goals
  for id in goals { all += @with_prerequisites(@after.techniques[id].requires) }
  all.sort()
  all.dedup()
  all
}

pub fn World.has_clash(self, build: [Text]) -> Bool {
  schools = build.map(id => @after.techniques[id].school)
  schools.any(school => @after.schools[school].excludes.any(other => schools.has(other)))
}

// The money.

pub fn scrolls(paid: prices.Price) -> Int { paid.manuals.get("scroll") else 0 }

pub fn World.charge(self, id: Text) -> prices.Price {
  (cost, sources) = (@after.techniques[id].cost, @sources(id))
  if sources.is_empty() {
    return if @was_skipped(id) or @after.gifts.has(id) { price(0) } else { cost }
  }

  points = min(cost.points, sources.sum(purchase => purchase.paid.points))
  price(points, min(scrolls(cost), sources.sum(purchase => scrolls(purchase.paid))))
}

pub fn World.needs_nothing_bought(self, id: Text) -> Bool {
  @with_prerequisites([id]).all(step => @has_learned(step) or @charge(step) == price(0))
}

// The points and scrolls that were paid, less those that the build takes.
fn World.balance(self, build: [Text]) -> (Int, Int) {
  history = @character.history
  points = history.sum(each => each.paid.points) - build.sum(id => @charge(id).points)
  manuals = history.sum(each => scrolls(each.paid)) - build.sum(id => scrolls(@charge(id)))
  (points, manuals)
}

// What the build takes beyond the payments.
pub fn World.overspend(self, build: [Text]) -> prices.Price {
  (points, manuals) = @balance(build)
  price(max(-points, 0), max(-manuals, 0))
}

// What's left of the payments after the build, or none if they and the savings don't cover it.
pub fn World.refund(self, build: [Text]) -> prices.Price? {
  (points, manuals) = @balance(build)
  if -points > @character.savings.points or -manuals > scrolls(@character.savings) { return none }
  price(max(points, 0), max(manuals, 0))
}

// Priorities.

// The first priority that names an unlisted part of the technique, or that part's old school. The
// unranked come next, and those for sale last.
fn World.rank(self, id: Text) -> Int {
  if @is_for_sale(id) { return @character.priorities.size + 1 }
  old_ids = @unlisted_parts(id)
  first = @character.priorities.find_where(priority => match priority {
    :technique(named) => old_ids.has(named)
    :school(named) => old_ids.any(old_id => @before.techniques[old_id].school == named)
  })

  first else @character.priorities.size
}

// The learned techniques, with the most wanted first.
pub fn World.stated_order(self) -> List<Text> {
  var order = List<Text>()
  for priority in @character.priorities {
    if priority is :technique(old_id) and @mapping[old_id] is some(id) { order.push_unique(id) }
  }

  order
}

// How many learned techniques the build keeps at each priority, starting with the highest.
pub fn World.kept_counts(self, build: [Text]) -> List<Int> {
  ranks = build.filter(id => @has_learned(id)).map(id => @rank(id))
  List.filled_by(@character.priorities.size + 2, rank => ranks.count(each => each == rank))
}

fn World.is_protected(self, id: Text) -> Bool {
  @without_gifts().needs_nothing_bought(id) and not @is_for_sale(id)
}

// Whether the build keeps a rival of the technique that would rank as high with nothing for sale.
fn World.is_beaten(self, build: [Text], id: Text) -> Bool {
  build.any(kept => {
    @has_learned(kept)
      and @has_clash(@with_prerequisites([kept, id]))
      and @without_offer().rank(kept) <= @rank(id)
  })
}

// The builds to choose from, and the one that's chosen.

// Every build that is legal and paid for, and has all that's protected and isn't beaten. One that
// keeps a higher priority comes before one that doesn't.
pub fn World.fair_builds(self, order: [Text]) -> List<List<Text>> {
  protected = order.filter(id => @is_protected(id))
  var builds = List<List<Text>>()
  for choice in reverse 0..1 << order.size {
    var goals = List<Text>()
    for at, id in order {
      if (choice >> (order.size - 1 - at)) % 2 == 1 { goals.push(id) }
    }

    build = @with_prerequisites(goals)
    if @has_clash(build) or @refund(build) is none { continue }
    if protected.all(id => build.has(id) or @is_beaten(build, id)) { builds.push_unique(build) }
  }

  builds
}

// The fair builds that the player would plainly rather have, however ties are broken. Each gains a
// technique, and gives up only lower priorities for it.
pub fn World.builds_better_than(self, build: [Text]) -> List<List<Text>> {
  learned = @learned()
  @fair_builds(learned).filter(other => {
    gained = learned.filter(id => other.has(id) and not build.has(id))
    lost = learned.filter(id => build.has(id) and not other.has(id))
    gained.any(gain => lost.all(loss => @rank(loss) > @rank(gain)))
  })
}

// A key for the technique's new school, which is lowest for the player's main style.
fn World.style(self, id: Text) -> (Int, Int, Int) {
  learned = @learned()
  known = learned.filter(other => @after.techniques[other].school == @after.techniques[id].school)
  points = known.sum(other => @sources(other).sum(purchase => purchase.paid.points))
  (-known.size, -points, learned.find(known[0]) else panic("it came from that list"))
}

fn World.points_to_keep(self, id: Text) -> Int {
  @with_prerequisites([id]).sum(step => @charge(step).points)
}

// The build that NOTES.md promises when some techniques have equal priority.
pub fn World.promised_build(self) -> List<Text> {
  learned = @learned()
  by_style = learned.sorted_by(id => (@rank(id), @style(id), @points_to_keep(id)))
  by_points = learned.sorted_by(id => (@rank(id), @points_to_keep(id), @style(id)))
  builds = @fair_builds(by_style)
  preferred: List<List<Text>> = [builds[0], @fair_builds(by_points)[0]]
  most = builds.map(build => @kept_counts(build)).max()
  (preferred + builds).filter(build => @kept_counts(build) == most)[0]
}

// The build with no offer stays, unless the offer allows a better one.
pub fn World.promised_build_with_offer(self) -> List<Text> {
  (usual, best) = (@without_offer().promised_build(), @promised_build())
  if @kept_counts(best) > @kept_counts(usual) { best } else { usual }
}

// Gifts.

// The learned techniques that the build has, or could legally have again.
pub fn World.open_to(self, build: [Text]) -> List<Text> {
  @learned().filter(id => not @has_clash(@with_prerequisites(build + [id])))
}

// The build with each gift that it can legally have for nothing, without getting anything back or
// clashing with what could be bought back.
pub fn World.adding_gifts(self, before_gifts: [Text]) -> List<Text> {
  var build = copy before_gifts
  for gift in @after.gifts {
    if @open_to(before_gifts).any(id => @has_clash(@with_prerequisites([id, gift]))) { continue }
    larger = @with_prerequisites(build + [gift])
    is_free = larger.all(id => build.has(id) or (not @has_learned(id) and @charge(id) == price(0)))
    if is_free and not @has_clash(larger) { build = larger }
  }

  build
}
