// Short ways for tests to write their inputs. A name is its id in capitals.
import ./character { Character, Priority, Purchase }
import ./price { Amount, Price }
import ./tree { Design, School, Technique, Tree }
import ./update { Mapping, Update }

pub fn price(points: Amount, scrolls: Amount = 0) -> Price {
  Price { points, manuals: if scrolls == 0 { Map() } else { Map.of_pairs([("scroll", scrolls)]) } }
}

pub fn technique(
  id: Str,
  points: Amount,
  requires: Str = "",
  school: Str = "tiger",
  scrolls: Amount = 0,
) -> (Text, Technique) {
  cost = price(points, scrolls)
  (id, Technique { name: id.upper_ascii(), school, cost, requires: ids(requires) })
}

// The schools are tiger, crane and snake. Each exclusion is a pair, such as "tiger crane".
pub fn design(take techniques: List<(Text, Technique)>, exclusions: [Str] = []) -> Design {
  schools = Map.of(ids("tiger crane snake"), id => (id, School { name: id.upper_ascii() }))
  amended(Design { schools, techniques: Map.of_pairs(techniques) }, exclusions: exclusions)
}

pub fn basics() -> Design {
  design([technique("kick", 5), technique("roar", 4), technique("hiss", 2)])
}

// Adds the other techniques, or replaces those with the same ids, and adds exclusions and gifts.
pub fn amended(
  take base: Design,
  others: [(Text, Technique)] = [],
  exclusions: [Str] = [],
  gifts: Str = "",
) -> Design {
  for (id, other) in others { base.techniques[id] = other }
  for exclusion in exclusions {
    [school, excluded] = ids(exclusion) else panic("an exclusion names two schools")
    base.schools[school].excludes.push(excluded)
  }

  base.gifts += ids(gifts)
  base
}

pub fn without(dropped: Str, take whole: Design) -> Design {
  whole.techniques.retain((id, _) => not ids(dropped).has(id))
  whole
}

pub fn ids(words: Str) -> List<Text> { words.words().map(word => "{word}") }

// "a>b c>" turns a into b, and retires c.
pub fn mapping(words: Str) -> Mapping {
  var entries: Mapping = Map()
  for word in words.words() {
    (source, some(target)) = word.cut('>') else panic("an entry has a >")
    entries[source] = if target.is_empty() { none } else { "{target}" }
  }

  entries
}

pub fn update(before: Design, after: Design, entries: Str = "") -> Update {
  Update(Tree(before), Tree(after), mapping(entries))
}

// An update to this tree from one that had the same techniques, but no prerequisites.
pub fn adding_prerequisites(after: Design) -> Update {
  var before = copy after
  for _, edit each in before.techniques { each.requires.clear() }
  update(before, after)
}

pub fn bought(id: Str, points: Amount, scrolls: Amount = 0) -> Purchase {
  Purchase { technique: id, paid: price(points, scrolls) }
}

pub fn player(take history: List<Purchase>, take priorities: List<Priority> = []) -> Character {
  Character { id: "mei", history, priorities }
}

// A player who paid the prices in `basics`.
pub fn knowing(
  history: Str,
  savings: Price = Price {},
  priorities: [Priority] = [],
  for_sale: Str = "",
) -> Character {
  purchases = ids(history).map(id => bought(id, basics().techniques[id].cost.points))
  Character { ..player(purchases, priorities), savings, for_sale: ids(for_sale) }
}
