// Draws accounts of every kind with no story behind them, so that they often contradict each other,
// and checks the report against what was entered. They're all in one month, so their dates often
// meet, or miss by a day.
import random
import time { Date }
import ./dates { Approximate }
import ./dossier { Account, Dossier, form_of }
import ./evidence { EventKind, Source, SourceKind }
import ./gaps { Gap, GapKind }
import ./history { History, Record }
import ./policy { Concern, Name, Policy }
import ./provenance { Report }
import ./reviews { accounts_in, all_records }
import ./samples { citing, crossing, date, held, one_of, painting, passed, settlement, stay }
import ./timeline { Timeline }
import ./trail { Step }
import ./wording

const countries: List<Name> = ["France", "Germany", "Canada"]
const parties: List<Name> = ["artist", "ann", "bo", "dealer"]
const made = 3
const offered = 30

data Case { dossier: Dossier, policy: Policy, report: Report }

fn march(day: Int) -> Date { Date.of(1940, 3, day) else panic("that's a date") }

fn draw_date(edit rng: random.Rng, first: Int) -> Approximate {
  last = min(first + rng.below(one_of(edit rng, [1, 1, 4, 30])), offered)
  date("{march(first)}..{march(last)}")
}

fn draw_account(edit rng: random.Rng, kind: EventKind) -> Account {
  var who = copy parties, places = copy countries
  rng.shuffle(edit who)
  rng.shuffle(edit places)
  var account = match form_of(kind) {
    :presence => Account { ..held(who[0], "unknown"), kind }
    :crossing => crossing(places[0], places[1], "unknown")
    :stay => stay(places[0], "unknown", "unknown")
    :settlement => settlement(who[0], "parting", "unknown")
    else => passed(kind, who[0], who[1], "unknown")
  }

  first = 1 + rng.below(one_of(edit rng, [8, offered]))
  account.date = draw_date(edit rng, first)
  if kind == :stay {
    start = max(first, made)
    account.until = draw_date(edit rng, start + rng.below(offered - start + 1))
  }

  match rng.below(12) {
    0 => account.from = none
    1 => account.to = none
    2..=4 if form_of(kind) == :transfer => account.via = who[2]
    5..=7 if kind != :settlement => account.country = places[0]
    8..=11 if kind == :crossing => account.country = none
    else => {}
  }

  if rng.below(4) == 0 { return citing(account, [one_of(edit rng, SourceKind.all)]) }
  citing(account, evidence.primary_sources(kind).first_items(1))
}

// Returns another account of the same event, which may differ in one way.
fn retell(edit rng: random.Rng, first: Account) -> Account {
  other = draw_account(edit rng, first.kind)
  match rng.below(7) {
    0 => Account { ..first, date: other.date, until: other.until }
    1 => Account { ..first, from: other.from, to: other.to, party: other.party }
    2 => Account { ..first, via: other.via }
    3 => Account { ..first, country: other.country, destination: other.destination }
    4 => Account { ..first, sources: other.sources }
    5 => Account { ..first, from: first.to, to: first.from }
    else => Account { ..draw_account(edit rng, :gift), event: first.event }
  }
}

// Has each settlement, and most restitutions, name a sale, a gift or a seizure. Accounts of one
// event mostly name the same.
fn aim(edit rng: random.Rng, edit accounts: List<Account>) {
  if accounts.any(account => account.kind == :settlement) {
    kind = one_of(edit rng, [EventKind.sale, :gift, :seizure])
    accounts.push(Account { ..draw_account(edit rng, kind), event: "parting" })
  }

  partings = accounts.filter(account => account.kind is :sale | :gift | :seizure)
  if partings.is_empty() { return }
  var named = one_of(edit rng, partings).event
  for edit account in accounts {
    if rng.below(3) == 0 { named = one_of(edit rng, partings).event }
    if account.kind == :settlement or (account.kind == :restitution and rng.below(4) > 0) {
      account.resolves = named
    }
  }
}

// Each dossier has just a few kinds of account, so that they bear on each other.
fn draw_case(edit rng: random.Rng, entered: [EventKind]) -> Case {
  var kinds = List.filled_by(3, _ => one_of(edit rng, entered))
  kinds.push(one_of(edit rng, [EventKind.stay, :sale]))
  var accounts = List<Account>()
  for at in 0..1 + rng.below(7) {
    kind = one_of(edit rng, kinds)
    account = Account { ..draw_account(edit rng, kind), event: "event {at}" }
    accounts.push(account)
    while rng.below(5) == 0 { accounts.push(retell(edit rng, account)) }
  }

  aim(edit rng, edit accounts)
  rng.shuffle(edit accounts)
  var dossier = painting(one_of(edit rng, parties), accounts)
  dossier.artwork.made = dates.exactly(march(made))
  dossier.offer.date = march(offered)
  if rng.below(3) == 0 { dossier.offer.via = one_of(edit rng, parties) }
  policy = Policy {
    countries: copy countries,
    concerns: [
      Concern { name: "Long", period: date("1940-03-12..1940-03-20"), countries: ["Germany"] },
      Concern { name: "Short", period: date("1940-03-22"), countries: ["France", "Germany"] },
    ],
    secondary_sources: if rng.below(2) == 0 { 1 } else { none },
    documented_since: if rng.below(2) == 0 { date("1940-03-10") } else { none },
  }

  for edit party in dossier.parties {
    if rng.below(2) == 0 { continue }
    party.persecuted = policy.concerns.map(concern => concern.name).filter(_ => rng.below(2) == 0)
    heir = one_of(edit rng, parties)
    if heir != party.id { party.heir = heir }
  }

  Case { dossier, policy, report: provenance.review(dossier, policy) }
}

fn draw_cases(seed: u64) -> List<Case> {
  var rng = random.new(seed)
  entered = EventKind.all.filter(kind => form_of(kind) != :end_of_history)
  List.filled_by(20, _ => draw_case(edit rng, entered))
}

// Half of these are mostly losses, and attempts to put them right.
fn draw_cases_with_losses(seed: u64) -> List<Case> {
  var rng = random.new(seed)
  entered: List<EventKind> = [:sale, :gift, :seizure, :restitution, :settlement]
  draw_cases(seed) + List.filled_by(20, _ => draw_case(edit rng, entered))
}

fn Case.records(self) -> List<Record> { all_records(@report) }

fn Case.has_conflict_between(self, a: Account, b: Account) -> Bool {
  @report.findings.any(each => {
    listed = each.gap.records.map(record => record.account)
    each.gap.kind == :conflict and listed.has(a) and listed.has(b)
  })
}

// The rest of these helpers are a model that counts days of the month.
fn days_of(when: Approximate) -> List<Int> {
  days =
    List.filled_by(offered, at => at + 1).filter(day => when.span(0).has(march(day).day_number()))
  if days.has(made) { days.filter(day => day >= made) } else { days }
}

fn earliest(when: Approximate) -> Int { days_of(when).min() else panic("it's in the month") }

fn latest(when: Approximate) -> Int { days_of(when).max() else panic("it's in the month") }

// A crossing that names no origin could be from any country.
fn puts_in(account: Account, country: Name) -> Bool {
  account.country == country
    or account.destination == country
    or (account.kind == :crossing and account.country is none)
}

fn could_be_on(account: Account, day: Int) -> Bool {
  earliest(account.date) <= day <= latest(account.until else account.date)
}

fn surely_covers(account: Account, day: Int) -> Bool {
  account.until is some(until) and latest(account.date) <= day <= earliest(until)
}

// However their dates are read, `other` neither ends by the day that the stay begins, nor begins
// from the day that it ends.
fn contradicts(other: Account, stayed: Account) -> Bool {
  until = stayed.until else return false
  (start, end) = (latest(stayed.date), earliest(until))
  is_elsewhere = countries.any(country => stayed.country != country and puts_in(other, country))
  if start > end or not is_elsewhere { return false }

  last = other.until else other.date
  if surely_covers(other, earliest(last)) {
    return start < earliest(last) and latest(other.date) < end
  }

  start < earliest(other.date) and latest(last) < end
}

fn contradict_only_together(told: [Account], stayed: Account) -> Bool {
  days = days_of(told[0].date).filter(day => told.all(other => could_be_on(other, day)))
  not told.any(other => contradicts(other, stayed)) and days.all(day => {
    told.any(other => contradicts(Account { ..other, date: dates.exactly(march(day)) }, stayed))
  })
}

test "a stay that any account contradicts is disputed, and the conflict lists them all" (
  seed: u64,
) {
  for drawn in draw_cases(seed) {
    for record in drawn.report.whereabouts {
      for other in drawn.records().filter(each => contradicts(each.account, record.account)) {
        expect record.standing == :disputed
        expect drawn.has_conflict_between(record.account, other.account)
      }
    }

    for finding in drawn.report.findings {
      if not finding.gap.problem.starts_with("The work is put in another country") { continue }
      listed = finding.gap.records.map(record => record.account)
      for event, told in listed[1..].group_by(account => account.event) {
        if drawn.is_told_differently(event) {
          expect told.all(other => contradicts(other, listed[0]))
        } else if event != listed[0].event {
          expect told.any(other => contradicts(other, listed[0]))
            or contradict_only_together(told, listed[0])
        }
      }
    }
  }
}

fn Case.could_be_in(self, places: [Name], day: Int) -> Bool {
  records = @records()
  is_elsewhere =
    records.any(each => each.standing == :documented and surely_covers(each.account, day))
  not is_elsewhere or records.any(each => {
    account = @with_origin(each.account)
    places.any(country => puts_in(account, country)) and could_be_on(account, day)
  })
}

fn Case.with_origin(self, account: Account) -> Account {
  if account.kind != :crossing or account.country is not none { return account }
  told = @records().filter(each => each.account.event == account.event)
  Account {
    ..account,
    country: told.first_where(each => each.standing == :documented)?.account.country,
  }
}

fn Case.could_travel_on(self, day: Int) -> Bool {
  not @report.whereabouts.any(each => {
    each.standing == :documented
      and surely_covers(each.account, day - 1)
      and surely_covers(each.account, day + 1)
  })
}

// Returns the parties with whom a gap in ownership begins, or who are said in it to be owners.
fn Case.owners_in(self, gap: Gap) -> List<Name> {
  first = gap.records[0].account
  told = @records().map(record => record.account).filter(account => account.event == first.event)
  said = gap.records[1..gap.records.size - 1].map(record => record.account)
  (told + said).filter_map(account => account.to else account.party)
    + said.filter_map(account => account.from)
}

fn Case.was_persecuted(self, id: Name, concern: Concern) -> Bool {
  @dossier.parties.any(party => party.id == id and party.persecuted.has(concern.name))
}

test "a gap names a concern unless stays have the work elsewhere, and no owner was persecuted" (
  seed: u64,
) {
  for drawn in draw_cases(seed) {
    for concern in drawn.policy.concerns {
      places = concern.countries else panic("each of these has countries")
      open = days_of(concern.period).filter(day => drawn.could_be_in(places, day))
      unsettled = days_of(concern.period).filter(day => drawn.could_travel_on(day))
      for finding in drawn.report.findings {
        days = match finding.gap.kind {
          :forced_sale => continue  // The model of losses has these.
          :border => open + unsettled
          :ownership if drawn.owners_in(finding.gap).any(id => drawn.was_persecuted(id, concern)) =>
            days_of(concern.period)
          else => copy open
        }

        could_overlap = days.any(day => finding.gap.span.has(march(day).day_number()))
        expect finding.concerns.has(concern.name) == could_overlap
      }
    }
  }
}

fn are_at_odds(a: Account, b: Account) -> Bool {
  facts = [
    (a.from, b.from),
    (a.to, b.to),
    (a.via, b.via),
    (a.party, b.party),
    (a.country, b.country),
    (a.destination, b.destination),
    (a.resolves, b.resolves),
  ]
  times = [(a.date, b.date), (a.until else a.date, b.until else b.date)]

  // Put together, they'd have to make an account that could be entered.
  (from, to) = (a.from else b.from, a.to else b.to)
  a.kind != b.kind
    or (from is not none and from == to)
    or facts.any(((x, y)) => x is not none and y is not none and x != y)
    or times.any(((x, y)) => latest(x) < earliest(y) or latest(y) < earliest(x))
}

fn Case.is_told_differently(self, event: Name) -> Bool {
  told = @told(event)
  told.any(a => told.any(b => are_at_odds(a, b)))
}

test "the accounts of an event are said to differ just if two of them do" (seed: u64) {
  for drawn in draw_cases(seed) {
    for event, told in drawn.records().group_by(record => Text(record.account.event)) {
      differ = told.any(a => told.any(b => are_at_odds(a.account, b.account)))
      expect differ == drawn.report.findings.any(
        each => each.gap.problem.starts_with("Accounts of \"{event}\" differ")
      )
      if differ { expect told.all(record => record.standing == :disputed) }
    }
  }
}

test "a conflict lists all the accounts of an event or none, unless they differ" (seed: u64) {
  for drawn in draw_cases(seed) {
    for finding in drawn.report.findings.filter(each => each.gap.kind == :conflict) {
      for event, listed in accounts_in(finding.gap.records).group_by(account => account.event) {
        if drawn.is_told_differently(event) { continue }
        expect drawn.told(event).all(account => listed.has(account))
      }
    }
  }
}

// Returns two accounts that say between them just what `whole` does.
fn shared_out(edit rng: random.Rng, whole: Account) -> List<Account> {
  var halves = List.filled(2, whole)
  halves[rng.below(2)].via = none
  halves[rng.below(2)].country = none
  if rng.below(2) == 0 { halves[rng.below(2)].from = none } else { halves[rng.below(2)].to = none }

  early = rng.below(2)
  halves[early].date = date("before {march(latest(whole.date))}")
  halves[1 - early].date = date("after {march(earliest(whole.date))}")
  halves
}

// A conflict with a stay has all the days of an account that contradicts it alone, so its dates are
// left out if one of `halves` does.
fn gaps_and_conflicts(report: Report, halves: [Account]) -> Set<Text> {
  Set.of(report.findings.map(each => {
    gap = each.gap
    has_own_days = gap.problem.starts_with("The work is put in another country")
      and halves.any(half => contradicts(half, gap.records[0].account))
    if has_own_days { gap.problem } else { "{gap.kind.name} {gap.span}" }
  }))
}

test "a documented event leaves the same gaps and conflicts if two accounts share out its facts" (
  seed: u64,
) {
  var rng = random.new(seed)
  for drawn in draw_cases(seed) {
    var dossier = copy drawn.dossier
    whole = dossier.accounts.remove(0)
    told = drawn.records().filter(record => record.account.event == whole.event)
    if whole.kind == :stay or told.map(record => record.standing) != [:documented] { continue }

    halves = shared_out(edit rng, whole)
    dossier.accounts = halves + dossier.accounts
    expect gaps_and_conflicts(provenance.review(dossier, drawn.policy), halves)
      == gaps_and_conflicts(drawn.report, halves)
  }
}

test "each part of the report is in an order that its dates allow" (seed: u64) {
  for drawn in draw_cases(seed) {
    for part in [drawn.report.ownership, drawn.report.custody, drawn.report.whereabouts] {
      events =
        part.filter(record => record.standing != :supporting and record.account.kind != :made)
      for at, record in events {
        expect events[..at].all(earlier => not record.extent().is_before(earlier.span))
      }
    }
  }
}

test "no undocumented move is put wholly before the work was made" (seed: u64) {
  for drawn in draw_cases(seed) {
    for finding in drawn.report.findings {
      if finding.gap.kind is :conflict | :seizure | :forced_sale { continue }
      expect march(made).day_number() <= finding.gap.span.last
    }
  }
}

fn transfers_in(steps: [Step]) -> List<Size> {
  steps.filter(step => step.is_transfer()).map(step => step.record)
}

test "a break in custody is a gap, unless a gap in ownership is at the same time" (seed: u64) {
  for drawn in draw_cases(seed) {
    trails = Timeline.new(History.new(drawn.dossier, drawn.policy), drawn.policy).trails

    // Transfers that join up in the owners' order leave no gap by failing to in another.
    if transfers_in(trails.holders) != transfers_in(trails.owners) { continue }
    for broken in trail.breaks(trails.holders) {
      found = drawn.report.findings.filter(each => each.gap.span.overlaps(broken.span))
      expect found.any(each => each.gap.kind is :custody | :ownership)
    }
  }
}

test "an agent whom no documented account gives the work to is a gap that's never tolerated" (
  seed: u64,
) {
  for drawn in draw_cases(seed) {
    agent = drawn.dossier.offer.via else continue
    documented = drawn.records().filter(record => record.standing == :documented)
    if agent == drawn.dossier.offer.seller or agent == "artist" { continue }
    if documented.any(record => record.account.to == agent) { continue }

    policy = Policy { ..drawn.policy, documented_since: date("1950") }
    found = provenance.review(drawn.dossier, policy).findings
      .filter(each => each.gap.kind == :custody and each.action != :proceed)
    expect not found.is_empty()
    if documented.any(record => record.account.party == agent) { continue }

    expect found.any(each => {
      each.gap.span.last == march(offered).day_number()
        and each.gap.problem.contains(" to {agent}.")
        and each.gap.documents.any(document => document.contains("consignment note"))
    })
  }
}

test "the text has each finding in turn, with its citations and documents, and every account" (
  seed: u64,
) {
  for drawn in draw_cases(seed) {
    report = drawn.report
    var wanted: List<Text> = ["Recommendation: {report.recommendation.name.upper_ascii()}."]
    for at, finding in report.findings {
      gap = finding.gap
      action = if finding.action == :proceed { "tolerated" } else { finding.action.name }
      wanted += ["\n{at + 1}. {gap.kind.title}, {gap.span} ({action}", gap.problem]
      wanted += finding.concerns + gap.records.flat_map(words_of) + gap.documents
    }

    for loss in report.resolved {
      wanted += ["{loss.kind.title}, {loss.span}"]
      wanted += (loss.records + loss.resolved_by).flat_map(words_of)
    }

    wanted += report.cautions.flat_map(caution => [caution.record.summary] + caution.concerns)
    wanted += drawn.records().flat_map(words_of)
    text = wording.text(report)
    var rest: Str = text
    for words in wanted {
      expect rest.contains(words)
      rest = rest.cut_text(words).1 else panic("it's there")
    }
  }
}

fn words_of(record: Record) -> List<Text> {
  standing = if record.standing == :unproved { "not proved" } else { record.standing.name }
  heading: List<Text> = [record.summary, record.account.event, standing]
  heading + record.sources.map(source => source.citation)
}

// A model of the rules under Losses in README.md. It takes on trust which accounts are documented.
fn Case.told(self, event: Name) -> List<Account> {
  @dossier.accounts.filter(account => account.event == event)
}

fn Case.is_disputed(self, event: Name) -> Bool {
  @records().any(record => record.account.event == event and record.standing == :disputed)
}

fn Case.own_days(self, event: Name) -> List<Int> {
  told = @told(event)
  days = List.filled_by(offered, at => at + 1)
  documented = History.new(@dossier, @policy).records
    .filter(record => record.standing is :documented | :corroborating)
    .map(record => record.account)
    .filter(account => account.event == event)
  if not documented.is_empty() and not @is_disputed(event) {
    return days.filter(day => documented.all(account => could_be_on(account, day)))
  }

  days.filter(day => {
    told.any(account => earliest(account.date) <= day)
      and told.any(account => day <= latest(account.until else account.date))
  })
}

fn Case.concerns_of(self, victims: [Name], event: Name) -> List<Text> {
  days = @own_days(event)
  found = @policy.concerns.filter(concern => {
    victims.any(id => @was_persecuted(id, concern))
      and days_of(concern.period).any(day => days.has(day))
  })

  found.map(concern => concern.name)
}

fn Case.puts_right(self, attempt: Account, event: Name) -> Bool {
  victim = @told(event).filter_map(account => account.from).first() else return false
  heirs = @dossier.parties.filter(party => party.id == victim).filter_map(party => party.heir)
  paper = if attempt.kind == :restitution { "restitution_order" } else { "settlement_agreement" }
  attempt.sources.has(paper)
    and (heirs + [victim]).any(id => attempt.to == id or attempt.party == id)
    and @own_days(attempt.event).any(day => @own_days(event)[0] <= day)
    and @concerns_of([victim], attempt.event).is_empty()
    and not @is_disputed(attempt.event)
    and not @is_disputed(event)
}

fn expect_loss(drawn: Case, kind: GapKind, event: Name, is_loss: Bool, concerns: List<Text>) {
  report = drawn.report
  open = report.findings.filter(
    each => each.gap.kind == kind and each.gap.records[0].account.event == event
  )
  resolved =
    report.resolved.filter(each => each.kind == kind and each.records[0].account.event == event)
  if not is_loss {
    expect open.is_empty() and resolved.is_empty()
    return
  }

  expect not report.cautions.any(each => each.record.account.event == event)
  days = drawn.own_days(event)
  span = date("{march(days[0])}..{march(days[days.size - 1])}").span(0)
  attempts = drawn.dossier.accounts.filter(account => account.resolves == event)
  good = attempts.filter(attempt => drawn.puts_right(attempt, event))
  if not good.is_empty() {
    expect open.is_empty()
    expect resolved.map(
      each => (each.span, accounts_in(each.records), accounts_in(each.resolved_by))
    ) == [(span, drawn.told(event), good)]
    return
  }

  expect resolved.is_empty() and not open.is_empty() and report.recommendation == :escalate
  for finding in open {
    expect finding.action == :escalate
    for attempt in attempts {
      expect accounts_in(finding.gap.records).has(attempt)
      expect finding.gap.problem.contains("\"{attempt.event}\" ({attempt.date}) falls short: ")
    }
  }

  if kind == :forced_sale {
    expect open.map(each => (each.gap.span, each.concerns)) == [(span, concerns)]
    expect accounts_in(open[0].gap.records).first_items(drawn.told(event).size) == drawn.told(event)
  }
}

test "each loss is escalated or resolved as a model says, and nothing else is a loss" (seed: u64) {
  for drawn in draw_cases_with_losses(seed) {
    for event, told in drawn.dossier.accounts.group_by(account => account.event) {
      givers =
        told.filter(account => account.kind is :sale | :gift).filter_map(account => account.from)
      concerns = drawn.concerns_of(givers, event)
      expect_loss(drawn, :forced_sale, event, not concerns.is_empty(), concerns)
      expect_loss(drawn, :seizure, event, told.any(account => account.kind == :seizure), [])
    }

    expect drawn.report.resolved.map(loss => loss.span.first).is_sorted()
  }
}

// Leaves out the findings of the losses in `cleared`.
fn rulings(report: Report, cleared: [Text]) -> List<Text> {
  others = report.findings.filter(each => {
    each.gap.kind is not :seizure | :forced_sale
      or not cleared.has(each.gap.records[0].account.event)
  })

  others.map(each => "{each.action.name} {each.gap.kind.name} {each.gap.span} {each.concerns}")
}

test "resolving a loss clears that loss alone" (seed: u64) {
  for drawn in draw_cases_with_losses(seed) {
    for loss in drawn.report.resolved {
      // Take away its settlements, and stop its restitutions from naming it.
      resolving = loss.resolved_by.map(record => record.account.event)
      var dossier = copy drawn.dossier
      dossier.accounts.retain(
        account => account.kind != :settlement or not resolving.has(account.event)
      )
      for edit account in dossier.accounts {
        if resolving.has(account.event) { account.resolves = none }
      }

      open = provenance.review(dossier, drawn.policy)
      expect open.recommendation == :escalate
        and open.resolved.size == drawn.report.resolved.size - 1
      expect rulings(open, [loss.records[0].account.event]) == rulings(drawn.report, [])
      expect open.cautions.size == drawn.report.cautions.size
    }
  }
}

fn has_gap_on(day: Int, kind: GapKind, report: Report) -> Bool {
  report.findings.any(each => each.gap.kind == kind and each.gap.span.has(day))
}

test "hearsay never closes a gap, or takes a day from one" (seed: u64) {
  for drawn in draw_cases(seed) {
    records = History.new(drawn.dossier, drawn.policy).records
    others = records.filter(record => record.standing != :unproved)
    dossier = Dossier { ..drawn.dossier, accounts: accounts_in(others[1..others.size - 1]) }

    // Hearsay may be what a settlement names, or change the standing of another account.
    alone = History.new(dossier, drawn.policy) catch _ { continue }
    if alone.records != others or others.size == records.size { continue }

    for finding in provenance.review(dossier, drawn.policy).findings {
      gap = finding.gap
      if gap.kind is not :ownership | :custody | :border { continue }
      for day in gap.span.first..=gap.span.last { expect has_gap_on(day, gap.kind, drawn.report) }
    }
  }
}

// Returns each record as often as the report shows it.
fn shown_in(report: Report) -> List<Record> {
  report.findings.flat_map(each => each.gap.records)
    + report.resolved.flat_map(loss => loss.records + loss.resolved_by)
    + report.cautions.map(caution => caution.record)
    + report.ownership
    + report.custody
    + report.whereabouts
}

test "a report shows an account that corroborates as supporting, wherever it's listed" (seed: u64) {
  for drawn in draw_cases_with_losses(seed) {
    expect shown_in(drawn.report).all(record => record.standing != :corroborating)
  }
}

test "a new edition of each source changes only citations, and none in a conflict" (seed: u64) {
  for drawn in draw_cases_with_losses(seed) {
    sources = drawn.dossier.sources.flat_map(source => [
      Source { ..source, id: "new {source.id}", citation: "{source.citation}, revised" },
      Source { ..source, replaced_by: "new {source.id}" },
    ])
    report = provenance.review(Dossier { ..drawn.dossier, sources }, drawn.policy)
    expect wording.text(report).replace(", revised", "") == wording.text(drawn.report)
    for record in shown_in(report) {
      account = record.account
      conflicts = record.standing == :disputed or drawn.has_conflict_between(account, account)
      expect record.sources.map(source => source.id)
        == account.sources.map(id => if conflicts { "{id}" } else { "new {id}" })
    }
  }
}
