// A skill tree: its schools and techniques, and what makes a build legal in it.
part proofs/tree

import graph
import json { Json }
import ./price { Currency, Price, checked_total }

pub type SchoolId = Text
pub type TechniqueId = Text

// An exclusion works both ways, whichever of the two schools lists it.
pub data School is Json { name: Text, excludes: List<SchoolId> = [] }

pub data Technique is Json {
  name: Text,
  school: SchoolId,
  cost: Price,
  requires: List<TechniqueId> = [],
}

// A tree as its designers wrote it, which may have mistakes.
pub data Design {
  schools: Map<SchoolId, School>,
  techniques: Map<TechniqueId, Technique>,
  // The kinds that its costs may name. With no list, they may name any.
  manuals: List<Text>? = none,
  // What players are given when they're converted to this tree.
  gifts: List<TechniqueId> = [],
}

// A null may have been meant as an empty list, so reading it as no list could let a typo through.
pub Design is Json { null_is_none = false }

pub type TreeError =
  | unknown_school(technique: TechniqueId, school: SchoolId)
  | unknown_prerequisite(technique: TechniqueId, prerequisite: TechniqueId)
  | unknown_manual(technique: TechniqueId, kind: Text)
  | unknown_exclusion(school: SchoolId, excluded: SchoolId)
  | unknown_gift(TechniqueId)
  | excludes_itself(SchoolId)
  | cycle(List<TechniqueId>)
  | costs_too_large

pub TreeError is Shown {
  fn text(self) -> Text {
    match self {
      :unknown_school(id, school) => "technique {id} is in {school}, which isn't a school"
      :unknown_prerequisite(id, other) => "technique {id} requires {other}, which isn't a technique"
      :unknown_manual(id, kind) => {
        "the cost of technique {id} names {kind}, which isn't a listed kind of manual"
      }
      :unknown_exclusion(id, other) => "school {id} excludes {other}, which isn't a school"
      :unknown_gift(id) => "the gifts include {id}, which isn't a technique"
      :excludes_itself(id) => "school {id} excludes itself"
      :cycle(ids) => "the prerequisites form a cycle: {ids.join(", ")}"
      :costs_too_large => "the costs add up to more than {Int.max_value()}"
    }
  }
}

// A design that has been checked.
pub type Tree {
  pub readonly schools: Map<SchoolId, School>,
  pub readonly techniques: Map<TechniqueId, Technique>,
  pub readonly manuals: List<Text>?,
  pub readonly gifts: Set<TechniqueId>,
  // Every technique, each after its prerequisites.
  pub readonly learning_order: Set<TechniqueId>,
  // For each technique, the schools that it and all of its prerequisites belong to.
  pub readonly schools_needed: Map<TechniqueId, Set<SchoolId>>,
}
  claim every id, schools in @schools_needed { are_needed_for(@techniques, id, schools) }
  claim lists_all_schools(@techniques, @schools_needed)
  claim every id, _ in @techniques { @learning_order.has(id) and @schools_needed.has(id) }
  claim every _, technique in @techniques { @schools.has(technique.school) }
  claim names_only_listed_kinds(@techniques, @manuals)
  claim every id in @gifts { @techniques.has(id) }
  claim every currency: Currency {
    total_cost(@techniques, @techniques.keys(), currency) <= Int.max_value()
  }

pub fn Tree.new(take design: Design) -> Tree fails TreeError {
  claim if succeeds {
    result.schools == old design.schools
      and result.techniques == old design.techniques
      and result.manuals == old design.manuals
      and every id: TechniqueId { result.gifts.has(id) == (old design.gifts).has(id) }
  }

  check_exclusions(design.schools)
  check_references(design)
  check_manuals(design)
  check_gifts(design)
  check_costs(design.techniques)

  learning_order = Set.of(prerequisites_first(design.techniques))

  // `dependency_order` has no claim that says this, and the proofs about a Tree need it.
  if not design.techniques.all((id, _) => learning_order.has(id)) {
    panic("the learning order has every technique")
  }

  schools_needed = find_schools_needed(design.techniques, learning_order)
  Tree {
    schools: design.schools,
    techniques: design.techniques,
    manuals: design.manuals,
    gifts: Set.of(design.gifts),
    learning_order,
    schools_needed,
  }
}

fn check_exclusions(schools: Map<SchoolId, School>) {
  for id, school in schools {
    for excluded in school.excludes {
      if excluded == id { fail TreeError.excludes_itself(id) }
      if not schools.has(excluded) { fail TreeError.unknown_exclusion(id, excluded) }
    }
  }
}

fn check_references(design: Design) {
  claim if succeeds {
    every _, technique in design.techniques { design.schools.has(technique.school) }
  }

  for id, technique in design.techniques {
    if not design.schools.has(technique.school) {
      fail TreeError.unknown_school(id, technique.school)
    }

    if technique.requires.first_where(other => not design.techniques.has(other)) is some(unknown) {
      fail TreeError.unknown_prerequisite(id, unknown)
    }
  }
}

fn check_manuals(design: Design) {
  claim succeeds == names_only_listed_kinds(design.techniques, design.manuals)

  listed = Set.of(design.manuals else return)
  for id, technique in design.techniques {
    for kind, _ in technique.cost.manuals {
      if not listed.has(kind) { fail TreeError.unknown_manual(id, kind) }
    }
  }
}

fn check_gifts(design: Design) {
  claim succeeds == every id in design.gifts { design.techniques.has(id) }

  for id in design.gifts {
    if not design.techniques.has(id) { fail TreeError.unknown_gift(id) }
  }
}

fn check_costs(techniques: Map<TechniqueId, Technique>) {
  claim if succeeds {
    every currency: Currency {
      total_cost(techniques, techniques.keys(), currency) <= Int.max_value()
    }
  }

  if checked_total(techniques.keys().map(id => techniques[id].cost)) is none {
    fail TreeError.costs_too_large
  }
}

// Whether each kind of manual that a cost names, even with a count of 0, is in the list, if any.
pub spec fn names_only_listed_kinds(
  techniques: Map<TechniqueId, Technique>,
  manuals: List<Text>?,
) -> Bool {
  listed = manuals else return true
  every _, technique in techniques {
    every kind, _ in technique.cost.manuals { listed.has(kind) }
  }
}

pub spec fn total_cost(
  techniques: Map<TechniqueId, Technique>,
  ids: [TechniqueId],
  currency: Currency,
) -> Int {
  ids.sum(id => cost_in(techniques, id, currency))
}

pub spec fn cost_in(
  techniques: Map<TechniqueId, Technique>,
  id: TechniqueId,
  currency: Currency,
) -> Int {
  claim result >= 0

  if techniques.get(id) is some(technique) { technique.cost.amount(currency) } else { 0 }
}

fn prerequisites_first(techniques: Map<TechniqueId, Technique>) -> List<TechniqueId> {
  var edges = List<(TechniqueId, TechniqueId)>()
  for id, technique in techniques {
    for prerequisite in technique.requires { edges.push((id, prerequisite)) }
  }

  match graph.dependency_order(techniques.keys(), edges) {
    :sorted(ids) => ids
    :cycle(ids) => fail TreeError.cycle(ids)
  }
}

fn find_schools_needed(
  techniques: Map<TechniqueId, Technique>,
  learning_order: Set<TechniqueId>,
) -> Map<TechniqueId, Set<SchoolId>> {
  claim every id, schools in result { are_needed_for(techniques, id, schools) }
  claim lists_all_schools(techniques, result) and every id in learning_order { result.has(id) }

  var needed = Map<TechniqueId, Set<SchoolId>>()
  for id in learning_order {
    invariant every done, schools in needed { are_needed_for(techniques, done, schools) }
    invariant lists_all_schools(techniques, needed)
    invariant every each: TechniqueId {
      needed.has(each) == (learning_order.has(each) and not _rest.has(each))
    }

    var schools = Set<SchoolId>()
    schools.add(techniques[id].school)
    for at, prerequisite in techniques[id].requires {
      invariant are_needed_for(techniques, id, schools) and schools.has(techniques[id].school)
      invariant every other in techniques[id].requires[..at] {
        has_schools_of(schools, needed, other)
      }

      schools.add_all(needed[prerequisite])
    }

    needed[id] = schools
  }

  needed
}

// Whether each entry has its technique's own school, and all those that its prerequisites need.
pub spec fn lists_all_schools(
  techniques: Map<TechniqueId, Technique>,
  needed: Map<TechniqueId, Set<SchoolId>>,
) -> Bool {
  every id, schools in needed {
    techniques.get(id) is some(technique)
      and schools.has(technique.school)
      and every other in technique.requires { has_schools_of(schools, needed, other) }
  }
}

pub spec fn has_schools_of(
  schools: Set<SchoolId>,
  needed: Map<TechniqueId, Set<SchoolId>>,
  id: TechniqueId,
) -> Bool {
  needed.get(id) is some(own) and every school in own { schools.has(school) }
}

// Whether every build that has the goal, with its prerequisites, has a technique of each school.
pub spec fn are_needed_for(
  techniques: Map<TechniqueId, Technique>,
  goal: TechniqueId,
  schools: Set<SchoolId>,
) -> Bool {
  every ids: Set<TechniqueId> {
    if has_prerequisites(techniques, ids) and ids.has(goal) {
      every school in schools {
        any id in ids {
          techniques.get(id) is some(technique) and technique.school == school
        }
      }
    }
  }
}

// Whether nobody may belong to both schools.
pub fn Tree.excludes(self, first: Str, second: Str) -> Bool {
  claim result == (@forbids(first, second) or @forbids(second, first))

  (@schools.get(first) is some(a) and a.excludes.any(id => id == second))
    or (@schools.get(second) is some(b) and b.excludes.any(id => id == first))
}

// Whether the first school lists the second among its exclusions.
pub spec fn Tree.forbids(self, first: Str, second: Str) -> Bool {
  @schools.get(first) is some(school) and any id in school.excludes { id == second }
}

// Two schools that exclude each other, one from each set, if there are any.
pub fn Tree.find_clash(self, these: Set<SchoolId>, those: Set<SchoolId>) -> (SchoolId, SchoolId)? {
  claim if result is some((a, b)) {
    these.has(a) and those.has(b) and @excludes(a, b)
  } else {
    every a in these {
      every b in those { not @excludes(a, b) }
    }
  }

  for a in these {
    for b in those {
      if @excludes(a, b) { return (a, b) }
    }
  }

  none
}

// The techniques in an order in which they could be learned.
pub fn Tree.in_learning_order(self, ids: Set<TechniqueId>) -> List<TechniqueId> {
  proved require every id in ids { @techniques.has(id) }
  claim never panics
  claim is_permutation(result, ids.keys())

  ids.keys().sorted_by(id => @learning_order.position(id) else panic("ids come from this tree"))
}

pub spec fn Tree.has_all(self, ids: [TechniqueId]) -> Bool {
  every id in ids { @techniques.has(id) }
}

// Whether these are all in the tree, and include all of their own prerequisites.
pub spec fn Tree.is_complete(self, ids: Set<TechniqueId>) -> Bool {
  has_prerequisites(@techniques, ids)
}

pub spec fn has_prerequisites(
  techniques: Map<TechniqueId, Technique>,
  ids: Set<TechniqueId>,
) -> Bool {
  every id in ids {
    techniques.get(id) is some(technique) and every other in technique.requires { ids.has(other) }
  }
}

// Whether none of these is in a school that another one's school excludes.
pub spec fn Tree.is_compatible(self, ids: Set<TechniqueId>) -> Bool {
  every first in ids {
    every second in ids { not @are_rivals(first, second) }
  }
}

pub spec fn Tree.is_legal(self, ids: Set<TechniqueId>) -> Bool {
  @is_complete(ids) and @is_compatible(ids)
}

// Every clash comes from two schools that exclude each other. These are the words for one:
// - `are_rivals` is about two techniques, by their own schools alone.
// - `are_at_odds` is about two techniques, counting the prerequisites of both. That's what
//   README.md calls a clash. Rivals are always at odds.
// - `bars` is about a set and a technique, which is at odds with something in the set.
// - `Build.rules_out` is the code that works out `bars` for a build's techniques.
// - `shuts_out`, in gifts.stet, is about a gift that's at odds with a lost technique which the
//   build doesn't bar. Receiving the gift would stop the player from buying that one back.

pub spec fn Tree.are_rivals(self, first: TechniqueId, second: TechniqueId) -> Bool {
  @techniques.get(first) is some(a)
    and @techniques.get(second) is some(b)
    and @excludes(a.school, b.school)
}

pub spec fn Tree.are_at_odds(self, first: TechniqueId, second: TechniqueId) -> Bool {
  @schools_needed.get(first) is some(these)
    and @schools_needed.get(second) is some(those)
    and any a in these {
      any b in those { @excludes(a, b) }
    }
}

pub spec fn Tree.bars(self, ids: Set<TechniqueId>, goal: TechniqueId) -> Bool {
  any id in ids { @are_at_odds(goal, id) }
}
