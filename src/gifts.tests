// The new tree may list techniques that every player is given.
import ./character { Character }
import ./conversion { Conversion, convert }
import ./samples { bought, design, ids, player, price, technique, update }
import ./tree { Design, Technique }

fn old_design() -> Design { design([technique("kick", 5), technique("roar", 4)]) }

// Adds Bow and Stance, and then replaces or adds the others. Crane excludes Tiger and Snake.
fn giving(gifts: Str, others: [(Text, Technique)] = []) -> Design {
  var all = design(
    [technique("kick", 5), technique("roar", 4), technique("bow", 2), technique("stance", 3)],
    ["crane tiger", "crane snake"],
  )
  for (id, other) in others { all.techniques[id] = other }
  all.gifts = ids(gifts)
  all
}

// A player who paid the old prices.
fn knowing(history: Str) -> Character {
  player(ids(history).map(id => bought(id, old_design().techniques[id].cost.points)))
}

fn convert_to(after: Design, character: Character, mapping: Str = "") -> Conversion {
  convert(update(old_design(), after, mapping), character)
}

test "a gift that a kept technique needs is a free step" {
  after = giving("stance", [technique("kick", 5, "stance"), technique("stance", 3, scrolls: 1)])
  conversion = convert_to(after, Character { ..knowing("kick"), savings: price(each(0, 10)) })
  expect conversion.build == [bought("stance", 0), bought("kick", 5)]
  expect conversion.from_savings == price(0) and conversion.changes is [:bought(_)]
  expect conversion.notice.lines()
    == ["You learn STANCE, as a step toward KICK. It was free.", "No refund is due."]
}

test "a gift earns no refund for a player who had learned it" {
  conversion = convert_to(giving("roar"), knowing("roar"))
  expect conversion.build == [bought("roar", 4)] and conversion.refund == price(0)
  expect conversion.notice == "None of your techniques were affected."
}

test "a player who had learned one part of a gift keeps it as a learned technique" {
  conversion = convert_to(giving("kick"), knowing("roar"), "roar>kick")
  expect conversion.build == [bought("kick", 4)] and conversion.refund == price(0)
  expect conversion.changes is [:kept(_)]
}
