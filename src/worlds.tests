// Small random updates and characters, crowded enough that merges, steps and exclusions meet.
import random
import ./character { Character, Priority, Purchase }
import ./samples { bought, design, price, technique }
import ./slow_model { World }
import ./tree { Design, Tree }
import ./update { Mapping, Update }

const old_count = 7
const new_count = 8

// The character ranks every purchase.
pub fn fully_ranked(seed: u64, has_exclusions: Bool = true) -> World {
  var rng = random.new(seed)
  var exclusions = List<Str>()
  for pair in ["tiger crane", "crane snake", "snake tiger"] {
    if has_exclusions and rng.below(2) == 0 { exclusions.push(pair) }
  }

  var before = design([]), mapping: Mapping = Map(), history = List<Purchase>()
  for index in 0..old_count {
    (id, old_technique) = technique("o{index}", rng.below(6), school: draw_school(edit rng))
    before.techniques[id] = old_technique
    mapping[id] = if rng.below(8) == 0 { none } else { "n{rng.below(new_count)}" }
    if rng.below(5) > 0 {
      history.push(bought(id, rng.below(5), scrolls: rng.below(4) / 3))
    }
  }

  var priorities = history.map(purchase => Priority.technique(purchase.technique))
  rng.shuffle(edit priorities)
  character = Character { id: "mei", history, priorities }
  World { before, after: draw_tree(edit rng, exclusions), mapping, character }
}

// What most players state, in place of a ranking of every purchase.
pub type Wishes = nothing | one_school | one_technique | a_few_techniques | a_mix

// A priority may be repeated, or name something that the character never learned.
pub fn with_wishes(seed: u64, wishes: Wishes, has_exclusions: Bool = true) -> World {
  var world = fully_ranked(seed, has_exclusions), rng = random.new(~seed)
  (schools, techniques) = match wishes {
    :nothing => (0, 0)
    :one_school => (1, 0)
    :one_technique => (0, 1)
    :a_few_techniques => (0, 2 + rng.below(2))
    :a_mix => (1 + rng.below(2), 1 + rng.below(3))
  }

  var priorities = List<Priority>()
  for _ in 0..schools { priorities.push(:school(draw_school(edit rng))) }
  for _ in 0..techniques { priorities.push(:technique("o{rng.below(old_count)}")) }
  rng.shuffle(edit priorities)
  world.character.priorities = priorities
  world
}

// Many techniques keep their ids and names, and some of those their schools or prices too. The
// character states no priorities.
pub fn with_few_renames(seed: u64) -> World {
  var world = with_wishes(seed, :nothing), rng = random.new(~seed)
  for old_id, target in copy world.mapping {
    id = target else continue
    if world.mapping.has(id) { continue }
    var same = world.before.techniques[old_id]
    now = world.after.techniques[id]
    if rng.below(4) > 0 { same.name = now.name }
    if rng.below(2) > 0 { same.school = now.school }
    if rng.below(2) > 0 { same.cost = now.cost }
    world.before.techniques[id] = same
    world.mapping[id] = id
    for edit purchase in world.character.history {
      if purchase.technique == old_id { purchase.technique = id }
    }
  }

  world.character.history.truncate(1 + rng.below(old_count))
  world
}

// The old tree has prerequisites too, and the history leaves many of them out.
pub fn with_skips(seed: u64, wishes: Wishes, has_exclusions: Bool = true) -> World {
  var world = with_wishes(seed, wishes, has_exclusions), rng = random.new(seed +% 1)
  for index in 0..old_count {
    for earlier in 0..index {
      if rng.below(3) == 0 {
        world.before.techniques["o{index}"].requires.push("o{earlier}")
      }
    }
  }

  world.character.history.retain(_ => rng.below(4) > 0)
  world
}

// Far more techniques are in doubt than the search can try every choice of. Each needs up to two
// of 30 new steps, and the player favors one school.
pub fn large(seed: u64, has_exclusions: Bool) -> World {
  var rng = random.new(seed)
  var techniques =
    List.filled_by(30, at => technique("step{at}", 5 + rng.below(25), scrolls: rng.below(3)))
  var history = List<Purchase>()
  for at in 0..60 {
    requires = List.filled_by(rng.below(3), _ => "step{rng.below(30)}").join(" ")
    (points, manuals) = (1 + rng.below(9), rng.below(4) / 3)
    techniques.push(technique("t{at}", points, requires, draw_school(edit rng), manuals))
    history.push(bought("t{at}", points, manuals))
  }

  before =
    design(history.map(purchase => technique(purchase.technique, 0, school: draw_school(edit rng))))
  after = design(techniques, if has_exclusions { ["crane snake"] } else { [] })
  mapping = Map.of(history, purchase => (purchase.technique, some(purchase.technique)))
  World {
    before,
    after,
    mapping,
    character: Character { id: "mei", history, priorities: [:school("tiger")] },
  }
}

// The character offers savings, or techniques for sale, or both. An id that's listed may be
// repeated, retired or never learned.
pub fn with_offer(take world: World, seed: u64) -> World {
  var rng = random.new(seed +% 2)
  (has_savings, has_sale) = [(true, false), (false, true), (true, true)][rng.below(3)]
  if has_savings {
    world.character.savings = price(rng.below(7), rng.below(3) / 2)
  }

  if has_sale {
    old_ids = world.before.techniques.keys()
    world.character.for_sale =
      List.filled_by(1 + rng.below(old_ids.size), _ => old_ids[rng.below(old_ids.size)])
  }

  world
}

// The new tree lists up to four gifts, which may be repeated, learned, or rivals of each other.
pub fn with_gifts(take world: World, seed: u64) -> World {
  var rng = random.new(seed +% 3)
  new_ids = world.after.techniques.keys()
  world.after.gifts = List.filled_by(1 + rng.below(4), _ => new_ids[rng.below(new_ids.size)])
  world
}

// Only the prices change, and the character has bought techniques whatever their prerequisites.
pub fn repriced(seed: u64) -> World {
  var world = fully_ranked(seed), rng = random.new(~seed)
  world.before = world.after
  world.mapping = Map.of(world.after.techniques.keys(), id => (id, some(id)))
  world.character = Character { id: "mei", history: [] }
  for id, edit each in world.after.techniques {
    if rng.below(2) == 0 { each.cost = price(rng.below(9), rng.below(2)) }
    if rng.below(3) == 0 {
      world.character.history.push(bought(id, rng.below(6), rng.below(2)))
    }
  }

  world
}

fn draw_school(edit rng: random.Rng) -> Str { ["tiger", "crane", "snake"][rng.below(3)] }

// A prerequisite is left out if it would make a technique that nobody can learn.
fn draw_tree(edit rng: random.Rng, exclusions: [Str]) -> Design {
  var techniques = List<(Text, tree.Technique)>(), schools_needed = List<List<Text>>()
  for index in 0..new_count {
    school = draw_school(edit rng)
    var requires = "", schools: List<Text> = [school]
    for earlier in 0..index {
      joined = schools + schools_needed[earlier]
      is_learnable = joined.all(a => joined.all(b => not exclusions.has("{a} {b}")))
      if rng.below(4) == 0 and is_learnable {
        requires.add(" n{earlier}")
        schools = joined
      }
    }

    techniques.push(technique("n{index}", rng.below(6), requires, school, rng.below(8) / 7))
    schools_needed.push(schools)
  }

  rng.shuffle(edit techniques)
  design(techniques, exclusions)
}

pub fn update_of(world: World) -> Update {
  Update(Tree(world.before), Tree(world.after), world.mapping)
}
