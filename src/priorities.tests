import ./samples { adding_prerequisites, bought, design, ids, player, price, technique, update }
import ./choice { best_plan }
import ./conversion { convert }
import ./holdings { Holdings }
import ./price as prices { Amount }
import ./ranks { Ranks }

// The ids in the new build, in alphabetical order.
fn kept(
  change: Update,
  take history: List<Purchase>,
  take priorities: List<Priority> = [],
) -> Text {
  character = player(history, priorities)
  holdings = Holdings.of(change, character.history)
  plan = best_plan(change.new_tree, holdings, Ranks.of(change, character))
  plan.build.techniques.keys().sorted().join(" ")
}

fn styles() -> List<(Text, tree.Technique)> {
  [
    technique("claw", 5),
    technique("pounce", 5, "claw"),
    technique("wing", 5, school: "crane"),
    technique("beak", 5, school: "crane"),
  ]
}

fn feud() -> Update { update(design(styles()), design(styles(), ["tiger crane"])) }

test "with no priorities, the larger school wins, then the dearer one, then the earlier one" {
  expect kept(feud(), [bought("claw", 5), bought("wing", 1), bought("beak", 1)]) == "beak wing"
  expect kept(feud(), [bought("claw", 1), bought("wing", 2)]) == "wing"
  expect kept(feud(), [bought("claw", 1), bought("wing", 1)]) == "claw"
  expect kept(feud(), [bought("wing", 1), bought("claw", 1)]) == "wing"
}

test "a stated priority beats a larger school, and an earlier one beats a later one" {
  history: List<Purchase> = [bought("wing", 1), bought("beak", 1), bought("claw", 1)]
  expect kept(feud(), history, [:technique("claw")]) == "claw"
  expect kept(feud(), history, [:school("tiger"), :technique("wing"), :school("tiger")]) == "claw"
  expect kept(feud(), history, [:technique("wing"), :school("tiger")]) == "beak wing"
}

test "a priority that the player never learned has no effect" {
  history: List<Purchase> = [bought("wing", 1), bought("beak", 1), bought("claw", 1)]
  expect kept(feud(), history, [:technique("pounce"), :school("snake")]) == "beak wing"
}

test "a merged technique has the best priority of its parts" {
  after = design([technique("maul", 5), technique("wing", 5, school: "crane")], ["tiger crane"])
  change = update(design(styles()), after, "claw>maul pounce>maul beak>")
  history: List<Purchase> = [bought("wing", 5), bought("claw", 1), bought("pounce", 1)]
  expect kept(change, history, [:technique("pounce"), :technique("wing"), :technique("claw")])
    == "maul"
}

test "a merged technique counts as one in a clash" {
  parts = ["a", "b", "c", "d", "e"].map(id => technique(id, 5))
  snake = [technique("bow", 2, school: "snake"), technique("hiss", 2, school: "snake")]
  after = design([technique("claw", 25)] + snake, ["snake tiger"])
  change = update(design(parts + snake), after, "a>claw b>claw c>claw d>claw e>claw")
  history = (parts + snake).map(((id, each)) => bought(id, each.cost.points))
  conversion = convert(change, player(history))
  expect conversion.build == [bought("bow", 2), bought("hiss", 2)]
  expect conversion.refund == price(25)
  expect conversion.changes is [:removed(claw)] and claw.reason is :excluded(_)
}

test "one technique that moves to a rival school doesn't cost the player the rest of their style" {
  before = design(["a", "b", "c"].map(id => technique(id, 1)), ["tiger snake"])
  after = design(
    [technique("a", 1, school: "snake"), technique("b", 1), technique("c", 1)],
    ["tiger snake"],
  )
  history = before.techniques.keys().map(id => bought(id, 1))
  expect kept(update(before, after), history, [:school("tiger")]) == "b c"
}

test "to pay for a school's new root, one dear technique goes before several cheap ones" {
  before = design(["a", "b", "c", "d"].map(id => technique(id, 5)))
  after = design([technique("root", 3)] + ["a", "b", "c", "d"].map(id => technique(id, 5, "root")))
  history: List<Purchase> = [bought("a", 5), bought("b", 1), bought("c", 1), bought("d", 1)]
  expect kept(update(before, after), history) == "b c d root"
  expect kept(update(before, after), history, [:technique("a")]) == "a root"
}

test "one costly step in the main style doesn't sink more of a second style, unless it's asked for" {
  after = design([
    technique("claw", 0),
    technique("fist", 0),
    technique("long", 5),
    technique("pounce", 0, "long"),
    technique("short", 1, school: "crane"),
    technique("wing", 2, "short", school: "crane"),
    technique("beak", 2, "short", school: "crane"),
  ])
  change = adding_prerequisites(after)
  history: List<Purchase> = [
    bought("claw", 1),
    bought("fist", 0),
    bought("pounce", 0),
    bought("wing", 2),
    bought("beak", 2),
  ]
  expect kept(change, history) == "beak claw fist short wing"
  expect kept(change, history, [:school("tiger")]) == "claw fist long pounce"
}

// Ten techniques that have the same price and prerequisites.
fn forms(points: Amount, requires: Str, school: Str = "tiger") -> List<(Text, tree.Technique)> {
  List.filled_by(10, at => technique("f{at}", points, requires, school))
}

fn bought_forms(points: Amount) -> List<Purchase> {
  List.filled_by(10, at => bought("f{at}", points))
}

const all_forms = "f0 f1 f2 f3 f4 f5 f6 f7 f8 f9"

test "one technique's cheaper step doesn't cost the player ten that share another" {
  after = design(
    forms(0, "root") + [technique("root", 4), technique("step", 3), technique("jab", 0, "step")]
  )
  history = bought_forms(0) + [bought("jab", 4)]
  expect kept(adding_prerequisites(after), history, [:school("tiger")]) == "{all_forms} root"
}

test "ten techniques aren't sold for one because they rest on a dear one that stays anyway" {
  after = design(
    forms(1, "base short")
      + [technique("base", 30), technique("short", 1)]
      + [technique("long", 10), technique("jab", 1, "long")]
  )
  history = bought_forms(1) + [bought("base", 30), bought("jab", 1)]
  expect kept(adding_prerequisites(after), history) == "base {all_forms} short"
}

test "one technique's new step doesn't shut out a whole second style, unless it's asked for" {
  tiger = List.filled_by(10, at => technique("t{at}", 2))
  after = design(
    forms(2, "", "snake")
      + tiger
      + [technique("leap", 0, school: "crane"), technique("jab", 1, "leap")],
    ["crane snake"],
  )
  history = bought_forms(2) + tiger.map(((id, _)) => bought(id, 2)) + [bought("jab", 1)]
  all_tiger = all_forms.replace("f", "t")
  expect kept(adding_prerequisites(after), history) == "{all_forms} {all_tiger}"
  expect kept(adding_prerequisites(after), history, [:school("tiger")]) == "jab leap {all_tiger}"
}

test "a clash that the player has no view on doesn't cost them the one technique that they named" {
  after = design(
    forms(1, "") + [
      technique("wing", 2, school: "crane"),
      technique("step", 5, school: "snake"),
      technique("favorite", 0, "step", school: "snake"),
    ],
    ["tiger crane"],
  )
  history = bought_forms(1) + [bought("wing", 2), bought("favorite", 0)]
  expect kept(adding_prerequisites(after), history) == all_forms
  expect kept(adding_prerequisites(after), history, [:technique("favorite")])
    == "favorite step wing"
}

test "of two shared steps that would keep equally many, the main style's is bought" {
  (main_style, expected) = each(("tiger", "claw crouch maul"), ("crane", "beak leap wing"))
  after = design([
    technique("step", 3, school: main_style),
    technique("jab", 0, "step", school: main_style),
    technique("crouch", 4),
    technique("claw", 0, "crouch"),
    technique("maul", 0, "crouch"),
    technique("leap", 4, school: "crane"),
    technique("wing", 0, "leap", school: "crane"),
    technique("beak", 0, "leap", school: "crane"),
  ])
  history = ["claw", "maul", "wing", "beak"].map(id => bought(id, 0)) + [bought("jab", 4)]
  expect kept(adding_prerequisites(after), history) == expected
}

test "if taking the cheapest first keeps the most, no other build is put in its place" {
  after = design([
    technique("fist", 0),
    technique("palm", 0),
    technique("crouch", 3),
    technique("claw", 0, "crouch"),
    technique("hop", 1, school: "crane"),
    technique("wing", 0, "hop", school: "crane"),
    technique("leap", 2, school: "crane"),
    technique("beak", 0, "leap", school: "crane"),
    technique("coil", 1, school: "snake"),
    technique("fang", 0, "coil", school: "snake"),
  ])
  history = ["palm", "claw", "wing", "beak", "fang"].map(id => bought(id, 0)) + [bought("fist", 3)]
  expect kept(adding_prerequisites(after), history) == "coil fang fist hop palm wing"
}

// Ten Tiger techniques, Wing and Hiss. Snake now excludes Tiger, and Wing has a new step.
fn wing_needs_a_point() -> Update {
  others = [
    technique("leap", 1, school: "crane"),
    technique("wing", 2, "leap", "crane"),
    technique("hiss", 0, school: "snake"),
  ]
  adding_prerequisites(design(forms(5, "") + others, ["snake tiger"]))
}

fn favoring_wing_then_tiger() -> Character {
  history = bought_forms(5) + [bought("wing", 2), bought("hiss", 0)]
  player(history, [:technique("wing"), :school("tiger")])
}

test "an unranked technique doesn't drive out a ranked school to pay for a favorite's step" {
  conversion = convert(wing_needs_a_point(), favoring_wing_then_tiger())
  expect conversion.build == bought_forms(5) and conversion.refund == price(2)
  expect conversion.notice.lines() == [
    "You lose WING. It needs LEAP, and your refunds fell short by 1 point. Refund: 2 points.",
    "You lose HISS. Its school, SNAKE, can't be combined with TIGER, where you know F0. You paid nothing for it, so there's no refund.",
    "In all, you get back 2 points.",
  ]
}

test "savings or one sale pay for the favorite's step, and the ranked school stays" {
  (character, wing) = (favoring_wing_then_tiger(), [bought("leap", 1), bought("wing", 2)])
  saved = convert(wing_needs_a_point(), Character { ..character, savings: price(1) })
  expect saved.build == bought_forms(5) + wing and saved.from_savings == price(1)

  sold = convert(wing_needs_a_point(), Character { ..character, for_sale: ["f9"] })
  expect sold.build == bought_forms(5)[..9] + wing and sold.refund == price(4)
}

test "a technique that's for sale may still drive out a school that it would rank with" {
  character = Character {
    ..favoring_wing_then_tiger(),
    priorities: [:technique("wing")],
    for_sale: ids(each("", "hiss")),
  }

  expect convert(wing_needs_a_point(), character).build
    == [bought("leap", 1), bought("wing", 2), bought("hiss", 0)]
}
