// The lemmas about lines of editions.
part of editions

proof fn steps_add_up(first: Int, more: Int, id: Text, sources: [Source]) {
  about edition_after(more, edition_after(first, id, sources), sources)
  claim if first >= 0 and more >= 0 {
    edition_after(more, edition_after(first, id, sources), sources)
      == edition_after(first + more, id, sources)
  }
}

proof fn current_stays(steps: Int, id: Text, sources: [Source]) {
  about edition_after(steps, id, sources)
  claim if edition_after(1, id, sources) == id { edition_after(steps, id, sources) == id }
}
