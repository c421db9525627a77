// Draws sources that replace each other and share citations, and checks the report against a slow
// model of the rules under Editions in README.md.
import random
import ./dossier { Account, Dossier, Invalid }
import ./evidence { Source, SourceKind }
import ./history { Record }
import ./policy { Name, Policy }
import ./provenance
import ./samples { museum_policy, one_of, painting, sale }

// Letters and publications are secondary, and testimony has no weight.
fn draw_sources(edit rng: random.Rng) -> List<Source> {
  size = 1 + rng.below(7)
  kinds: List<SourceKind> = [:publication, :publication, :publication, :letter, :testimony]
  List.filled_by(size, at => Source {
    id: "{at}",
    kind: one_of(edit rng, kinds),
    citation: "Title {rng.below(9)}",
    replaced_by: if rng.below(3) == 0 { "{rng.below(size + 1)}" } else { none },
  })
}

fn draw_cited(edit rng: random.Rng, sources: [Source]) -> List<Source> {
  var cited = sources.filter(_ => rng.below(3) > 0)
  rng.shuffle(edit cited)
  cited
}

fn sale_citing(cited: [Source], sources: List<Source>, needed: Int) -> Record {
  ids: List<Name> = cited.map(source => source.id)
  dossier = painting("ann", [Account { ..sale("artist", "ann", "1910"), sources: ids }])
  policy = Policy { ..museum_policy(), secondary_sources: needed }
  provenance.review(Dossier { ..dossier, sources }, policy).ownership[1]
}

// Returns none if following the source's replacements meets a mistake.
fn current_of(source: Source, sources: [Source]) -> Source? {
  var reached = copy source, passed = List<Source>()
  while reached.replaced_by is some(id) {
    if passed.has(reached) { return none }
    passed.push(reached)
    reached = try sources.first_where(later => later.id == id and later.kind == source.kind)
  }

  reached
}

fn are_valid(sources: [Source]) -> Bool {
  sources.all(source => current_of(source, sources) is not none)
}

fn counted_with(source: Source, sources: [Source]) -> List<Source> {
  var same: List<Source> = [source]
  for _ in sources {
    same = sources.filter(a => same.any(b => {
      a.citation == b.citation or current_of(a, sources) == current_of(b, sources)
    }))
  }

  same
}

test "editions are refused, cited and counted as the model says" (seed: u64) {
  var rng = random.new(seed)
  for _ in 0..200 {
    sources = draw_sources(edit rng)
    cited = draw_cited(edit rng, sources)
    needed = 1 + rng.below(3)
    if not are_valid(sources) {
      expect sale_citing(cited, sources, needed) fails Invalid { .. }
      continue
    }

    sold = sale_citing(cited, sources, needed)
    expect sold.account.sources == cited.map(source => source.id)
    expect sold.sources
      == sources.filter(edition => cited.any(source => current_of(source, sources) == edition))

    secondary = cited.filter(source => source.kind != :testimony)
    distinct = Set.of(secondary.map(source => counted_with(source, sources)))
    expect (sold.standing == :documented) == (distinct.size >= needed)
  }
}

test "marking a source as replaced never makes an unproved account documented" (seed: u64) {
  var rng = random.new(seed)
  for _ in 0..50 {
    var sources = draw_sources(edit rng).map(source => Source { ..source, replaced_by: none })
    cited = draw_cited(edit rng, sources)
    needed = 2 + rng.below(2)
    var standing = sale_citing(cited, sources, needed).standing
    for at in 0..sources.size {
      var marked = copy sources
      marked[at].replaced_by = one_of(edit rng, sources).id
      if not are_valid(marked) { continue }

      after = sale_citing(cited, marked, needed).standing
      if standing == :unproved { expect after == :unproved }
      standing = after
      sources = marked
    }
  }
}
