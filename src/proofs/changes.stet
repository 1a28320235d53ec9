part of changes

spec fn are_sources(sources: Sources, update: Update, history: [Purchase]) -> Bool {
  every id: TechniqueId {
    sources.has(id) == has_learned(update, history, id)
      and if sources.get(id) is some(was) {
        was == parts_bought(update, history, id)
      } else {
        parts_bought(update, history, id).size == 0
      }
  }
}

spec fn Outcome.build(self) -> [TechniqueId] { @plan.build.techniques.keys() }

spec fn Outcome.are_true(self, changes: [Change]) -> Bool {
  every change in changes { is_true(change, @update, @history, @build()) }
}
