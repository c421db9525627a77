// The lemmas about lines of editions.
part of promises

import ../promises

proof fn steps_add_up(first: Int, more: Int, id: Text, sources: [Source]) {
  about edition_after(more, edition_after(first, id, sources), sources)
  claim if first >= 0 and more >= 0 {
    edition_after(more, edition_after(first, id, sources), sources)
      == edition_after(first + more, id, sources)
  }
}

proof fn current_stays(steps: Int, id: Text, sources: [Source]) {
  about edition_after(steps, id, sources)
  claim if edition_after(1, id, sources) == id { edition_after(steps, id, sources) == id }
}

proof fn kind_is_kept(steps: Int, source: Source, sources: [Source]) {
  require have_own_ids(sources) and are_soundly_replaced(sources) and sources.has(source)
  claim any later in sources {
    later.id == edition_after(steps, source.id, sources) and later.kind == source.kind
  }

  if steps > 0 { kind_is_kept(steps - 1, source, sources) }
}

spec fn current_source(source: Source, sources: [Source]) -> Source {
  at = sources.find_where(later => later.id == current_edition(source.id, sources))
    else return source
  sources[at]
}

// The editions that were entered are of the same kinds as the current ones, and there are no fewer.
pub proof fn entered_weigh_as_much(ids: [Name], sources: [Source], event: EventKind) {
  spec entered = entered_editions(ids, sources)
  spec current = current_editions(ids, sources)

  require have_own_ids(sources) and are_soundly_replaced(sources)

  claim every source in entered {
    any later in current { later.kind == source.kind }
  }

  claim every later in current {
    any source in entered { later.kind == source.kind }
  }

  claim current.count(source => weight(event, source.kind) == :secondary)
    <= entered.count(source => weight(event, source.kind) == :secondary)

  prove every source in sources {
    later = current_source(source, sources)
    sources.has(later)
      and later.kind == source.kind
      and later.id == current_edition(source.id, sources)
  } by {
    kind_is_kept(sources.size, source, sources)
  }

  prove every source in entered { current.has(current_source(source, sources)) }
  prove every later in current {
    every id in ids {
      if current_edition(id, sources) == later.id {
        any source in sources { source.id == id }
      }
    }
  }

  prove every later in current {
    any source in entered { current_edition(source.id, sources) == later.id }
  }

  prove every later in current {
    any source in entered { current_source(source, sources) == later }
  }

  spec secondary = entered.filter(source => weight(event, source.kind) == :secondary)
  pigeonhole(
    current.filter(source => weight(event, source.kind) == :secondary),
    source => source.id,
    secondary.map(source => current_source(source, sources).id),
  )
}
