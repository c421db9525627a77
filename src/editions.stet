// Follows each source to its current edition, and tells which sources count as one.
import graph
import unicode
import ./dossier { Invalid }
import ./evidence { EventKind, Source, weight }
import ./policy { Name }
import ./promises

// One step by `leads_to` goes as far as that many by `replaced_by`.
spec fn skips(leads_to: Map<Text, Text>, steps: Int, sources: [Source]) -> Bool {
  every id: Text {
    (leads_to.get(id) else id) == promises.edition_after(steps, id, sources)
  }
}

pub type Editions {
  current: Map<Text, Text>,  // The id of each replaced source's current edition.
  groups: Map<Text, Size>,   // Sources that count as one have the same number.
}

pub spec fn Editions.are_of(self, sources: [Source]) -> Bool {
  skips(@current, sources.size, sources)
}

pub fn Editions.new(sources: [Source]) -> Editions fails Invalid {
  claim if promises.have_own_ids(sources) and promises.are_soundly_replaced(sources) {
    succeeds and result.are_of(sources)
  }

  current = current_ids(sources)
  Editions { current, groups: groups_of(sources, current) }
}

// Returns the sources that have these ids, in the dossier's order.
pub fn as_entered(ids: [Name], sources: [Source]) -> List<Source> {
  claim result == promises.entered_editions(ids, sources)

  sources.filter(source => ids.any(id => id == source.id))
}

// Returns their current editions instead, each once.
pub fn Editions.as_current(self, ids: [Name], sources: [Source]) -> List<Source> {
  claim if @are_of(sources) { result == promises.current_editions(ids, sources) }

  current = ids.map(id => step(@current, id))
  prove if @are_of(sources) {
    every source in sources {
      current.has(source.id) == any id in ids { promises.current_edition(id, sources) == source.id }
    }
  }

  sources.filter(source => current.has(source.id))
}

// Returns how many sources these count as.
pub fn Editions.count_distinct(self, cited: [Source]) -> Size {
  Set.of(cited.map(source => @groups[source.id])).size
}

// Joins sources that have the same current edition or the same citation. It takes all the declared
// sources, since the one that links two others may not be cited with them.
fn groups_of(sources: [Source], current: Map<Text, Text>) -> Map<Text, Size> {
  var joined = graph.UnionFind.new()
  var by_edition = Map<Text, Size>(), by_citation = Map<Text, Size>()
  for at, source in sources {
    _ = joined.union(at, by_edition.get_or_insert(step(current, source.id), at))
    _ = joined.union(at, by_citation.get_or_insert(unicode.name_key(source.citation), at))
  }

  var groups = Map<Text, Size>()
  for at, source in sources { groups[source.id] = joined.find(at) }
  groups
}

// Returns the id of each replaced source's current edition.
pub fn current_ids(sources: [Source]) -> Map<Text, Text> fails Invalid {
  claim if promises.have_own_ids(sources) { succeeds == promises.are_soundly_replaced(sources) }
  claim if succeeds and promises.have_own_ids(sources) { skips(result, sources.size, sources) }

  later = replacements_in(sources)
  current = follow(later, sources.size)
  prove if promises.have_own_ids(sources) { skips(current, sources.size, sources) }

  // After that many steps, only a line that goes in a circle is still at a replaced source.
  circling = Set.of(current.values().filter(id => later.has(id)))
  prove if promises.have_own_ids(sources) and promises.are_soundly_replaced(sources) {
    every _, reached in current { not later.has(reached) }
  } by {
    prove every id, _ in current {
      any source in sources { source.id == id }
    }
  }

  for at, source in sources {
    if circling.has(source.id) {
      fail refusal(at, "\"{later[source.id]}\" leads back to \"{source.id}\"")
    }
  }

  prove if promises.have_own_ids(sources) {
    every id: Text {
      if current.get(id) is some(reached) { not later.has(reached) }
    }
  }

  current
}

// Returns the id of each replaced source's next edition.
fn replacements_in(sources: [Source]) -> Map<Text, Text> {
  claim if promises.have_own_ids(sources) {
    succeeds == every source in sources { promises.is_replaced_in_kind(source, sources) }
  }

  claim if succeeds and promises.have_own_ids(sources) {
    every id: Text { result.get(id) == promises.replacement_of(id, sources) }
  }

  kinds = Map.of(sources, source => (source.id, source.kind))
  var later = Map<Text, Text>()
  for at, source in sources {
    id = source.replaced_by else continue
    kind = kinds.get(id) else fail refusal(at, "\"{id}\" isn't in sources")
    if kind != source.kind {
      fail refusal(at, "\"{id}\" is of kind {kind.name}, and not {source.kind.name}")
    }

    later[source.id] = id
  }

  later
}

fn refusal(at: Size, problem: Text) -> Invalid {
  Invalid { field: "sources[{at}].replaced_by", problem }
}

// Returns where each replaced source has led after that many steps. Halving them keeps a long line
// of editions quick.
fn follow(later: Map<Text, Text>, steps: Size) -> Map<Text, Text> {
  claim every sources: List<Source> {
    if skips(later, 1, sources) { skips(result, steps, sources) }
  }

  claim every id: Text { result.has(id) == (steps > 0 and later.has(id)) }

  if steps == 0 { return Map() }
  half = follow(later, steps / 2)
  Map.of(later.keys(), id => {
    reached = step(half, step(half, id))
    (id, if steps % 2 == 0 { reached } else { step(later, reached) })
  })
}

// A source that isn't replaced leads to itself.
fn step(leads_to: Map<Text, Text>, id: Text) -> Text { leads_to.get(id) else id }
