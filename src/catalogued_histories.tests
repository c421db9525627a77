// Invents a line of owners, and tells some of it by dated papers and some by a catalogue's vague
// hearsay. All of it is true, so the hearsay should add little to what the papers leave open.
import random
import ./dates { Span }
import ./dossier { Account, Party }
import ./evidence { EventKind }
import ./gaps { Gap, GapKind }
import ./provenance { Report }
import ./reviews { gaps_of, outline }
import ./samples { catalogued, date, midsummer, museum_policy, one_of, owned, painting, passed }

const made = 1900
const offered = 2020

type Telling = papers | catalogue | lost

// The owners are numbered in turn. This one gets the work in that year, or else just owns it then.
data Fact { owner: Int, is_transfer: Bool, year: Int, telling: Telling, account: Account }

fn name_of(owner: Int) -> Text {
  if owner == 0 { "artist" } else { "owner {owner}" }
}

fn vaguely(edit rng: random.Rng, year: Int) -> Text {
  match rng.below(6) {
    0 => "{year}"
    1 => "c. {year - 4 + rng.below(9)}"
    2 => "{year - rng.below(20)}..{year + rng.below(20)}"
    3 => "before {year + rng.below(10)}"
    4 => "after {year - rng.below(10)}"
    else => "unknown"
  }
}

fn draw_facts(edit rng: random.Rng) -> List<Fact> {
  var facts = List<Fact>(), owner = 0, year = made
  for at in 0..2 + rng.below(7) {
    year += 2 + rng.below(10)
    telling = one_of(edit rng, [Telling.papers, :papers, :catalogue, :catalogue, :lost])
    when = if telling == :papers { "{year}" } else { vaguely(edit rng, year) }
    is_transfer = rng.below(3) > 0
    var account = owned(name_of(owner), when)
    if is_transfer {
      owner += 1
      kind = one_of(edit rng, [EventKind.sale, :gift, :inheritance])
      account = passed(kind, name_of(owner - 1), name_of(owner), when)
    }

    account.event = "event {at}"
    if telling == :catalogue { account = catalogued(account) }
    facts.push(Fact { owner, is_transfer, year, telling, account })
  }

  facts
}

fn accounts_of(facts: [Fact], telling: Telling) -> List<Account> {
  facts.filter(fact => fact.telling == telling).map(fact => fact.account)
}

// Reviews the papers and this hearsay, entered in any order.
fn review(edit rng: random.Rng, facts: [Fact], hearsay: [Account]) -> Report {
  last = facts[facts.size - 1].owner
  var dossier = painting(name_of(last), accounts_of(facts, :papers) + hearsay)
  rng.shuffle(edit dossier.accounts)
  for owner in 1..=last {
    dossier.parties.push(Party { id: name_of(owner), name: name_of(owner), role: :collector })
  }

  provenance.review(dossier, museum_policy())
}

fn ends_of(gap: Gap) -> Text {
  "{gap.kind.name}: {gap.records[0].account.event} to {gap.records[gap.records.size - 1].account.event}"
}

test "true hearsay of owners adds no gap or conflict, however vaguely it's dated" (seed: u64) {
  var rng = random.new(seed)
  for _ in 0..10 {
    facts = draw_facts(edit rng)
    report = review(edit rng, facts, accounts_of(facts, :catalogue))
    expect report.findings.map(each => ends_of(each.gap)).sorted()
      == review(edit rng, facts, []).findings.map(each => ends_of(each.gap)).sorted()

    gaps = gaps_of(:ownership, report)
    for fact in facts.filter(each => each.is_transfer and each.telling == :catalogue) {
      expect gaps.any(gap => gap.records.any(record => record.account == fact.account))
      expect gaps.any(gap => gap.span.has(midsummer(fact.year)))
    }
  }
}

test "a gap is as the papers leave it, unless it names hearsay whose true date restores that" (
  seed: u64,
) {
  var rng = random.new(seed)
  for _ in 0..10 {
    facts = draw_facts(edit rng)
    left = Map.of(gaps_of(:ownership, review(edit rng, facts, [])), gap => (ends_of(gap), gap.span))
    gaps = gaps_of(:ownership, review(edit rng, facts, accounts_of(facts, :catalogue)))
    for gap in gaps {
      expect gap.problem.contains("a closer date") == (gap.span != left[ends_of(gap)])
    }

    dated = facts.filter(fact => fact.telling == :catalogue).map(fact => {
      is_named = gaps.any(gap => gap.problem.contains("\"{fact.account.event}\""))
      if is_named { Account { ..fact.account, date: date("{fact.year}") } } else { fact.account }
    })

    for gap in gaps_of(:ownership, review(edit rng, facts, dated)) {
      expect gap.span == left[ends_of(gap)]
    }
  }
}

// Says whether hearsay leads from a fact to papers, the making or the offer, with no transfer lost.
fn joins_papers(at: Int, facts: [Fact]) -> Bool {
  [facts[..at].reversed(), copy facts[at + 1..]].any(onward => {
    onward.first_where(
      fact => fact.telling == :papers or (fact.telling == :lost and fact.is_transfer)
    )?.telling != :lost
  })
}

test "true hearsay that joins the papers at either end changes no finding's dates" (seed: u64) {
  var rng = random.new(seed)
  for _ in 0..10 {
    facts = draw_facts(edit rng)
    var joined = List<Account>()
    for at, fact in facts {
      if fact.telling == :catalogue and joins_papers(at, facts) { joined.push(fact.account) }
    }

    expect outline(review(edit rng, facts, joined)) == outline(review(edit rng, facts, []))
  }
}

// Returns the years from the last paper before an owner surely had the work, to the first after.
fn years_of(owner: Int, facts: [Fact]) -> Span {
  papers = facts.filter(fact => fact.telling == :papers)
  got = papers.last_where(fact => fact.owner < owner or (fact.owner == owner and fact.is_transfer))
  gone = papers.first_where(fact => fact.owner > owner)
  date("{got?.year else made}..{gone?.year else offered}").span(0)
}

test "hearsay of loans leaves gaps in custody then, and only while the lender could own the work" (
  seed: u64,
) {
  var rng = random.new(seed)
  for _ in 0..10 {
    facts = draw_facts(edit rng)
    fact = one_of(edit rng, facts)
    if not facts.any(each => each.owner == fact.owner and each.telling == :papers) { continue }

    year = fact.year + 1
    var loans = List<Account>()
    for borrower in ["museum", "dealer", "ann"].first_items(1 + rng.below(3)) {
      kind = one_of(edit rng, [EventKind.loan, :consignment, :deposit])
      loans.push(passed(kind, name_of(fact.owner), borrower, vaguely(edit rng, year)))
      if rng.below(2) == 0 {
        loans.push(passed(:returned, borrower, name_of(fact.owner), vaguely(edit rng, year)))
      }
    }

    gaps = gaps_of(:custody, review(edit rng, facts, loans.map(catalogued)))
    expect gaps.any(gap => gap.span.has(midsummer(year)))

    // An inventory never ends a loan, so only a documented transfer has to end the gap.
    owned_from = years_of(fact.owner, facts).first
    sold_by = years_of(fact.owner, facts.filter(each => each.is_transfer)).last
    for gap in gaps {
      expect owned_from <= gap.span.first and gap.span.last <= sold_by
    }
  }
}
