// Follows each source to its current edition, and tells which sources count as one.
import graph
import unicode
import ./dossier { Invalid }
import ./evidence { Source }
import ./policy { Name }

// Returns the id that's reached by following `replaced_by` that many times, or as far as it goes.
spec fn edition_after(steps: Int, id: Text, sources: [Source]) -> Text {
  if steps <= 0 { return id }
  earlier = edition_after(steps - 1, id, sources)
  replacement_of(earlier, sources) else earlier
}

spec fn replacement_of(id: Text, sources: [Source]) -> Text? {
  at = try sources.find_where(source => source.id == id)
  sources[at].replaced_by
}

// A line of editions that isn't a circle has fewer steps than there are sources.
spec fn current_edition(id: Text, sources: [Source]) -> Text {
  edition_after(sources.size, id, sources)
}

// Each `replaced_by` names a source of the same kind, and each line of editions has an end.
pub spec fn are_soundly_replaced(sources: [Source]) -> Bool {
  every source in sources {
    source.replaced_by is none
      or ((any later in sources { source.replaced_by == later.id and later.kind == source.kind })
        and replacement_of(current_edition(source.id, sources), sources) is none)
  }
}

pub type Editions {
  current: Map<Text, Text>,  // The id of each replaced source's current edition.
  groups: Map<Text, Size>,   // Sources that count as one have the same number.
}

pub fn Editions.new(sources: [Source]) -> Editions fails Invalid {
  current = current_ids(sources)
  Editions { current, groups: groups_of(sources, current) }
}

// Returns the sources that have these ids, in the dossier's order.
pub fn as_entered(ids: [Name], sources: [Source]) -> List<Source> {
  sources.filter(source => ids.any(id => id == source.id))
}

// Returns their current editions instead, each once.
pub fn Editions.as_current(self, ids: [Name], sources: [Source]) -> List<Source> {
  current = ids.map(id => step(@current, id))
  sources.filter(source => current.has(source.id))
}

// Returns how many sources these count as.
pub fn Editions.count_distinct(self, cited: [Source]) -> Size {
  Set.of(cited.map(source => @groups[source.id])).size
}

// Joins sources that have the same current edition or the same citation. It takes all the declared
// sources, since the one that links two others may not be cited with them.
fn groups_of(sources: [Source], current: Map<Text, Text>) -> Map<Text, Size> {
  var joined = graph.UnionFind.new()
  var by_edition = Map<Text, Size>(), by_citation = Map<Text, Size>()
  for at, source in sources {
    _ = joined.union(at, by_edition.get_or_insert(step(current, source.id), at))
    _ = joined.union(at, by_citation.get_or_insert(unicode.name_key(source.citation), at))
  }

  var groups = Map<Text, Size>()
  for at, source in sources { groups[source.id] = joined.find(at) }
  groups
}

// Returns the id of each replaced source's current edition.
pub fn current_ids(sources: [Source]) -> Map<Text, Text> fails Invalid {
  later = replacements_in(sources)
  current = follow(later, sources.size)

  // After that many steps, only a line that goes in a circle is still at a replaced source.
  circling = Set.of(current.values().filter(id => later.has(id)))
  for at, source in sources {
    if circling.has(source.id) {
      fail refusal(at, "\"{later[source.id]}\" leads back to \"{source.id}\"")
    }
  }

  current
}

// Returns the id of each replaced source's next edition.
fn replacements_in(sources: [Source]) -> Map<Text, Text> {
  kinds = Map.of(sources, source => (source.id, source.kind))
  var later = Map<Text, Text>()
  for at, source in sources {
    id = source.replaced_by else continue
    kind = kinds.get(id) else fail refusal(at, "\"{id}\" isn't in sources")
    if kind != source.kind {
      fail refusal(at, "\"{id}\" is of kind {kind.name}, and not {source.kind.name}")
    }

    later[source.id] = id
  }

  later
}

fn refusal(at: Size, problem: Text) -> Invalid {
  Invalid { field: "sources[{at}].replaced_by", problem }
}

// Returns where each replaced source has led after that many steps. Halving them keeps a long line
// of editions quick.
fn follow(later: Map<Text, Text>, steps: Size) -> Map<Text, Text> {
  if steps == 0 { return Map() }
  half = follow(later, steps / 2)
  Map.of(later.keys(), id => {
    reached = step(half, step(half, id))
    (id, if steps % 2 == 0 { reached } else { step(later, reached) })
  })
}

// A source that isn't replaced leads to itself.
fn step(leads_to: Map<Text, Text>, id: Text) -> Text { leads_to.get(id) else id }
