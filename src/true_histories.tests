// Invents what really happened to a work, writes it down badly, and checks the review against the
// truth. Nothing here copies the review's own reasoning.
import random
import time { Date }
import ./dossier { Account, Dossier, Party, form_of }
import ./evidence { EventKind }
import ./gaps { Gap, GapKind }
import ./policy { Concern, Policy }
import ./provenance { Report }
import ./reviews { accounts_in, all_records }
import ./samples {
  citing, crossing, date, held, lent, midsummer, one_of, owned, painting, passed, stay,
}

type Happening = sale | loan | crossing | trip | inventory | sighting | seizure | stay
type Transfer = EventKind where it is :sale | :gift | :inheritance | :restitution

// A loan, a trip or a seizure can lose the papers for just one of its ends. Anything else loses
// them all.
type Paperwork = complete | hearsay | lost | start_lost | end_lost
type Dating = year | day | circa | range | before | after | undated
type Wait = Int where 0 <= it <= 9

// How the work gets from a seller to a buyer. Every auction is at the same house.
type Route =
  | direct
  | auction(Dating)
  | dealer(Dating)
  | dealer_then_auction(Dating, Dating)
  | on_approval(Dating)

// A second account of one of a turn's events. A sketchy one leaves some facts out.
type Retelling = agreeing | sketchy | other_kind | other_party | other_date | other_country
data Second { retelling: Retelling, dating: Dating, is_hearsay: Bool, is_of_last_event: Bool }

data Turn {
  happening: Happening,
  years_later: Wait,
  dating: Dating,
  paperwork: Paperwork,
  route: Route,
  transfer: Transfer = :sale,  // What stands in for a sale.
  second: Second? = none,
  has_order: Bool = false,  // A seizure cites the order for its restitution.
}

// A handover or a crossing that the dossier doesn't document.
data Hole { kind: GapKind, year: Int }

data Story {
  dossier: Dossier,
  policy: Policy,
  holes: List<Hole>,
  rivals: List<(Account, Account)>,
  places: List<(Int, Text)>,  // Each year, with each country that the work was in at midsummer.
}

const stay_years = 17

fn written(year: Int, dating: Dating) -> Text {
  match dating {
    :year => "{year}"
    :day => "{year}-06-24"
    :circa => "c. {year + 3}"
    :range => "{year - 12}..{year + 4}"
    :before => "before {year + 2}"
    :after => "after {year - 2}"
    :undated => "unknown"
  }
}

fn with_handovers(sold: Account, route: Route, year: Int) -> List<Account> {
  (some(seller), some(buyer)) = (sold.from, sold.to) else panic("a story names both")
  auctioned = Account { ..sold, via: "house" }
  match route {
    :direct => [sold]
    :auction(dating) => [passed(:consignment, seller, "house", written(year, dating)), auctioned]
    :dealer(dating) => [
      passed(:consignment, seller, "dealer", written(year, dating)),
      Account { ..sold, via: "dealer" },
    ]
    :dealer_then_auction(first, second) => [
      passed(:consignment, seller, "dealer", written(year, first)),
      passed(:consignment, "dealer", "house", written(year, second)),
      auctioned,
    ]
    :on_approval(dating) => [passed(:loan, seller, buyer, written(year, dating)), sold]
  }
}

fn Second.agrees(self) -> Bool { @retelling is :agreeing | :sketchy }

// Returns none if `first` says too little to be contradicted in that way.
fn retold(first: Account, second: Second, year: Int) -> Account? {
  var account = Account { ..first, date: date(written(year, second.dating)) }
  match second.retelling {
    :agreeing => {}
    :sketchy if first.kind == :stay => account.until = date("unknown")
    :sketchy => account = Account { ..account, from: none, via: none, country: none }
    :other_kind => {
      account.kind = try EventKind.all.first_where(kind => {
        kind != first.kind and form_of(kind) == form_of(first.kind)
      })

      account = citing(account, evidence.primary_sources(account.kind))
    }
    :other_party if first.to is not none => account.to = "ed"
    :other_party if first.party is not none => account.party = "ed"
    :other_date if first.date.span(5).is_before(date("{year + 15}").span(0)) =>
      account.date = date("{year + 15}")
    :other_country if first.country is not none => account.country = "nowhere"
    else => return none
  }

  if second.is_hearsay { citing(account, [:letter]) } else { account }
}

// Returns the kind of gap that an event leaves if its account can't be relied on.
table gap_left_by(kind: EventKind) -> GapKind? {
  :sale or :gift or :inheritance or :restitution or :seizure => :ownership
  :loan or :consignment or :deposit or :returned => :custody
  :crossing => :border
  else      => none
}

// What really happened in a turn. `accounts` would tell of it in full.
data Episode { turn: Turn, year: Int, accounts: List<Account> }

// What really happened to a work, and where it ended up.
data Truth {
  episodes: List<Episode>,
  places: List<(Int, Text)>,
  last_owner: Text,
  last_country: Text,
  last_year: Int,
}

// Each sale is to a new owner and each crossing to a new country, unless `goes_round`. Then there
// are three of each, which take turns.
fn invent(turns: [Turn], goes_round: Bool) -> Truth {
  stops = if goes_round { 3 } else { turns.size + 1 }
  var episodes = List<Episode>(), places = List<(Int, Text)>()
  var sales = 0, crossings = 0, free_from = 1915
  for at, turn in turns {
    owner = "owner {sales % stops}"
    country = "country {crossings % stops}"
    year = free_from + turn.years_later
    end = if turn.happening == :stay { year + stay_years } else { year }
    for each in free_from..=end { places.push((each, country)) }
    free_from = end
    if turn.happening == :sale { sales += 1 }
    if turn.happening == :crossing { crossings += 1 }
    if turn.happening == :trip { places.push((year, "abroad {at}")) }

    when = written(year, turn.dating)
    accounts: List<Account> = match turn.happening {
      :sale => with_handovers(
        passed(turn.transfer, owner, "owner {sales % stops}", when),
        turn.route,
        year,
      )
      :crossing => [crossing(country, "country {crossings % stops}", when)]
      :loan => lent(owner, "borrower {at}", when, when)
      :trip => [crossing(country, "abroad {at}", when), crossing("abroad {at}", country, when)]
      :seizure => [
        passed(:seizure, owner, "looter {at}", when),
        passed(:restitution, "looter {at}", owner, when),
      ]
      :stay => [stay(country, when, written(end, turn.dating))]
      :inventory => [Account { ..owned(owner, when), country }]
      :sighting => [Account { ..held(owner, when), country }]
    }

    episodes.push(Episode { turn, year, accounts })
  }

  Truth {
    episodes,
    places,
    last_owner: "owner {sales % stops}",
    last_country: "country {crossings % stops}",
    last_year: free_from,
  }
}

// Returns the accounts that its paperwork leaves, with the sources that they then cite.
fn Episode.surviving(self) -> List<Account> {
  var told = copy @accounts
  if @turn.happening == :seizure {
    told[0] =
      citing(told[0], if @turn.has_order { [:restitution_order] } else { [:official_record] })
  }

  match @turn.paperwork {
    :complete => told
    :hearsay => told.map(account => citing(account, [:testimony]))
    :start_lost if @turn.happening != :sale => told[1..]
    :end_lost if @turn.happening != :sale => told[..told.size - 1]
    else => []
  }
}

// Returns the kinds of gap that a turn's paperwork leaves.
fn Turn.gaps_left(self) -> List<GapKind> {
  is_complete = @paperwork == :complete

  // A loan, a trip or a seizure that left no trace at all can't be found.
  has_trace = @paperwork != :lost
  match @happening {
    :sale if not is_complete => [:ownership]
    :crossing if not is_complete => [:border]
    :loan if has_trace and not is_complete => [:custody]
    :trip if has_trace and not is_complete => [:border]

    // A seizure only joins up if it cites the order itself, and even then it's a finding.
    :seizure if is_complete and @has_order => [:seizure]
    :seizure if @paperwork == :start_lost => [:ownership]
    :seizure if has_trace => [:ownership, :seizure]
    else => []
  }
}

// What's written down of a history, and what that fails to show.
data Papers {
  accounts: List<Account> = [],
  holes: List<Hole> = [],
  rivals: List<(Account, Account)> = [],
}

fn Papers.write_down(edit self, episode: Episode) {
  Episode { turn, year, .. } = episode
  @holes += turn.gaps_left().map(kind => Hole { kind, year })
  told = episode.surviving()
  for account in told {
    @accounts.push(Account { ..account, event: "{account.kind.name} {@accounts.size}" })
  }

  if told.is_empty() { return }
  var second = turn.second else return
  if turn.paperwork == :hearsay { second.is_hearsay = true }
  first = @accounts[@accounts.size - if second.is_of_last_event { 1 } else { told.size }]
  other = retold(first, second, year) else return
  @accounts.push(other)
  if second.agrees() { return }

  @rivals.push((first, other))
  if gap_left_by(first.kind) is some(kind) { @holes.push(Hole { kind, year }) }
}

// Invents a history, and enters what's written down of it in an order that the seed picks.
fn tell(turns: [Turn], seed: u64, goes_round: Bool) -> Story {
  truth = invent(turns, goes_round)
  var papers = Papers {}
  for episode in truth.episodes { papers.write_down(episode) }

  var rng = random.new(seed), dossier = painting(truth.last_owner, papers.accounts)
  rng.shuffle(edit dossier.accounts)
  dossier.artwork.artist = "owner 0"
  dossier.artwork.country = "country 0"
  dossier.offer.country = truth.last_country
  dossier.offer.date = Date.of(truth.last_year + 20, 1, 1) else panic("a story is short")

  var policy = Policy {
    countries: ["nowhere"],
    concerns: [Concern { name: "War", period: date("1933..1945") }],
  }

  dossier.parties.push(Party { id: "house", name: "house", role: :dealer })
  for number in 0..=turns.size + 2 {
    policy.countries.push("country {number}")
    policy.countries.push("abroad {number}")
    for id in ["owner {number}", "borrower {number}", "looter {number}"] {
      dossier.parties.push(Party { id, name: id, role: :collector })
    }
  }

  Story { dossier, policy, holes: papers.holes, rivals: papers.rivals, places: truth.places }
}

fn cites(gap: Gap, account: Account) -> Bool {
  gap.records.any(record => {
    record.account == account and record.sources.map(source => source.id) == account.sources
  })
}

fn expect_every_hole_found(story: Story) -> Report {
  report = provenance.review(story.dossier, story.policy)
  for hole in story.holes {
    day = midsummer(hole.year)
    expect report.findings.any(each => each.gap.kind == hole.kind and each.gap.span.has(day))
    expect report.recommendation != :proceed
    if 1933 <= hole.year <= 1945 or hole.kind == :seizure {
      expect report.recommendation == :escalate
    }
  }

  for (first, second) in story.rivals {
    expect report.findings.any(each => {
      each.gap.kind == :conflict and cites(each.gap, first) and cites(each.gap, second)
    })
  }

  listed = accounts_in(all_records(report))
  expect listed.size == story.dossier.accounts.size + 2
  expect story.dossier.accounts.all(account => listed.has(account))
  report
}

test "what's undocumented falls inside a gap, however vaguely the rest is dated" (
  turns: List<Turn>,
  seed: u64,
) {
  _ = expect_every_hole_found(tell(turns, seed, false))
}

// If a work comes back to where it was, lost records may leave no trace, so none is lost here.
test "hearsay falls inside a gap even if the work goes round the same stops" (
  turns: List<Turn>,
  seed: u64,
) {
  kept = turns.map(turn => if turn.paperwork != :complete {
    Turn { ..turn, paperwork: :hearsay }
  } else {
    turn
  })

  _ = expect_every_hole_found(tell(kept, seed, true))
}

fn blameless(turn: Turn) -> Turn {
  happening: Happening = if turn.happening == :seizure { :sale } else { turn.happening }
  second = if turn.second is some(other) and other.agrees() { other } else { none }
  Turn { ..turn, happening, paperwork: :complete, second }
}

test "a fully documented history proceeds, however vaguely it's dated" (
  turns: List<Turn>,
  seed: u64,
) {
  report = expect_every_hole_found(tell(turns.map(blameless), seed, false))
  expect report.findings.is_empty() and report.recommendation == :proceed
}

fn draw_turn(edit rng: random.Rng) -> Turn {
  (start, end) = (one_of(edit rng, Dating.all), one_of(edit rng, Dating.all))
  second = Second {
    retelling: one_of(edit rng, Retelling.all),
    dating: one_of(edit rng, Dating.all),
    is_hearsay: rng.below(2) == 0,
    is_of_last_event: rng.below(2) == 0,
  }

  routes: List<Route> = [
    :direct,
    :auction(start),
    :dealer(start),
    :dealer_then_auction(start, end),
    :on_approval(start),
  ]
  transfers: List<Transfer> = [:sale, :gift, :inheritance, :restitution]
  Turn {
    happening: one_of(edit rng, Happening.all),
    years_later: rng.below(10),
    dating: one_of(edit rng, Dating.all),
    paperwork: if rng.below(2) == 0 { :complete } else { one_of(edit rng, Paperwork.all) },
    route: one_of(edit rng, routes),
    transfer: one_of(edit rng, transfers),
    second: if rng.below(3) == 0 { second } else { none },
    has_order: rng.below(2) == 0,
  }
}

// In a long history, one wide gap can cover for another that's too narrow.
test "in many short histories, what's undocumented falls inside a gap, and a complete one has none" (
  seed: u64,
) {
  var rng = random.new(seed)
  for _ in 0..10 {
    turns = List.filled_by(1 + rng.below(6), _ => draw_turn(edit rng))
    _ = expect_every_hole_found(tell(turns, seed, false))
    expect expect_every_hole_found(tell(turns.map(blameless), seed, false)).findings.is_empty()
  }
}

test "a stay never rules out a country that the work was in during a gap" (seed: u64) {
  var rng = random.new(seed)
  var turns = List.filled_by(2 + rng.below(6), _ => draw_turn(edit rng))
  for _ in 0..2 { turns[rng.below(turns.size)].happening = :stay }

  var story = tell(turns, seed, goes_round: rng.below(2) == 0)
  story.policy.concerns = story.places.map(((year, country)) => Concern {
    name: "{country} {year}",
    period: date("{year}-06-24"),
    countries: [country],
  })

  report = provenance.review(story.dossier, story.policy)
  stays = report.whereabouts.filter_map(record => record.throughout())
  for finding in report.findings {
    for (year, country) in story.places {
      day = midsummer(year)
      if not finding.gap.span.has(day) { continue }

      // A stay covers the whole of its first and last days, for any gap but a crossing.
      if finding.gap.kind != :border and stays.any(days => days.first == day or days.last == day) {
        continue
      }

      expect finding.action == :escalate and finding.concerns.has("{country} {year}")
    }
  }
}

fn complete(
  happening: Happening,
  dating: Dating,
  route: Route = :direct,
  years_later: Wait = 0,
) -> Turn {
  Turn { happening, years_later, dating, paperwork: :complete, route }
}

// Every owner sells through the same house, and one of them has no papers for having it back first.
test "an unreturned consignment falls inside a gap, whoever else uses that house" (seed: u64) {
  var rng = random.new(seed)
  for _ in 0..20 {
    turns = List.filled_by(2 + rng.below(3), _ => {
      route: Route = if rng.below(2) == 0 {
        :direct
      } else {
        :auction(one_of(edit rng, Dating.all))
      }

      complete(:sale, one_of(edit rng, Dating.all), route, years_later: 9)
    })

    owner = rng.below(turns.size)
    year = 1919 + 9 * owner
    when = written(year, one_of(edit rng, Dating.all))
    var story = tell(turns, seed, false)
    story.dossier.accounts.push(passed(:consignment, "owner {owner}", "house", when))
    story.holes.push(Hole { kind: :custody, year })
    _ = expect_every_hole_found(story)
  }
}

test "a complete history of sales through one dealer and one house has no findings" (seed: u64) {
  var rng = random.new(seed)
  for _ in 0..20 {
    turns = List.filled_by(3 + rng.below(4), _ => {
      blameless(Turn { ..draw_turn(edit rng), happening: :sale })
    })

    expect expect_every_hole_found(tell(turns, seed, false)).findings.is_empty()
  }
}

// Earlier owners may have sold through the same agent.
test "an offer through an agent has a gap up to it, unless its own consignment is documented" (
  seed: u64,
) {
  var rng = random.new(seed)
  for _ in 0..10 {
    var story = tell(List.filled_by(rng.below(6), _ => blameless(draw_turn(edit rng))), seed, false)
    offer = story.dossier.offer
    agent = one_of(edit rng, ["house", "dealer"])
    story.dossier.offer.via = agent
    year = offer.date.year - 10
    consigned =
      passed(:consignment, offer.seller, agent, written(year, one_of(edit rng, Dating.all)))
    paperwork = one_of(edit rng, [Paperwork.complete, :hearsay, :lost])
    if paperwork == :complete { story.dossier.accounts.push(consigned) }
    if paperwork == :hearsay { story.dossier.accounts.push(citing(consigned, [:testimony])) }
    if paperwork != :complete { story.holes.push(Hole { kind: :custody, year }) }
    expect expect_every_hole_found(story).findings.is_empty() == (paperwork == :complete)
  }
}

// A generated test drew this history.
test "many undated trips don't use up the search for one order" {
  turns = [
    complete(:trip, :undated),
    complete(:inventory, :year),
    complete(:sale, :year),
    complete(:sale, :year),
    complete(:trip, :undated),
    complete(:trip, :undated),
    complete(:sale, :range, :on_approval(:range)),
    complete(:inventory, :year),
    complete(:inventory, :range),
    complete(:sale, :undated, :on_approval(:day)),
    complete(:trip, :undated),
    complete(:trip, :undated),
    complete(:loan, :range),
    complete(:loan, :year),
    complete(:inventory, :day),
    complete(:sale, :day, :on_approval(:year)),
    complete(:sale, :range, :on_approval(:undated)),
    complete(:trip, :range),
    complete(:trip, :undated),
    complete(:inventory, :undated),
    complete(:trip, :day),
    complete(:inventory, :range),
    complete(:loan, :range),
    complete(:inventory, :range),
    complete(:sale, :day, :dealer_then_auction(:undated, :day)),
    complete(:inventory, :year),
    complete(:sale, :year),
    complete(:sale, :year),
    complete(:sale, :year),
    complete(:sale, :year),
    complete(:trip, :undated),
    complete(:loan, :range),
    complete(:inventory, :day),
    complete(:loan, :year),
    complete(:trip, :undated),
    complete(:loan, :year),
    complete(:sale, :year),
    complete(:sale, :year),
    complete(:inventory, :day),
    complete(:trip, :year),
    complete(:inventory, :range, years_later: 3),
    complete(:trip, :range, years_later: 8),
    complete(:sale, :undated, :dealer_then_auction(:undated, :range), years_later: 2),
    complete(:inventory, :undated),
    complete(:sale, :year),
    complete(:sale, :year),
    complete(:sale, :year),
    complete(:sale, :year),
    complete(:inventory, :year, years_later: 2),
    complete(:sale, :range, :dealer_then_auction(:year, :undated), years_later: 3),
    complete(:sale, :year),
    complete(:sale, :year),
    complete(:sale, :year),
    complete(:sale, :year),
    complete(:loan, :undated),
    complete(:inventory, :year),
    complete(:sale, :year),
  ]
  expect expect_every_hole_found(tell(turns, 0, false)).findings.is_empty()
}

// A generated test drew this history. Each letter is a sale on approval, an inventory, a crossing
// or a trip.
test "a buyer on approval doesn't hand the work on before the sale" {
  var turns: List<Turn> = [complete(:sale, :year)]
  for letter in "siciscsstscstccstsscscstccssssccscssssssscttsctsctstcssttcscscccctts".bytes {
    happening = Happening.all.first_where(each => each.name[0] == letter) else panic("it's one")
    turns.push(complete(happening, :after, :on_approval(:after)))
  }

  expect expect_every_hole_found(tell(turns, 0, false)).findings.is_empty()
}

// A generated test drew this history. A trip is tried too soon, and that only shows after all the
// sales.
test "many handovers between one dealer and one house don't use up the search for one order" {
  resold = Route.dealer_then_auction(:before, :before)
  dated = Route.dealer_then_auction(:range, :before)
  second = Second {
    retelling: :agreeing,
    dating: :range,
    is_hearsay: false,
    is_of_last_event: true,
  }

  turns = [
    complete(:sale, :before, resold, 0),
    complete(:trip, :range, :direct, 1),
    complete(:sale, :before, resold, 5),
    complete(:sale, :before, resold, 5),
    complete(:sale, :before, resold, 1),
    complete(:trip, :range, :direct, 1),
    complete(:trip, :range, :direct, 1),
    complete(:sale, :before, dated, 0),
    complete(:trip, :range, :direct, 1),
    complete(:sale, :before, resold, 1),
    complete(:sale, :before, :direct, 7),
    complete(:sale, :before, :on_approval(:before), 3),
    complete(:sale, :before, resold, 1),
    complete(:sale, :before, resold, 2),
    complete(:sale, :before, dated, 1),
    complete(:sale, :range, dated, 1),
    Turn { ..complete(:trip, :before, :direct, 1), second },
    complete(:sale, :before, resold, 0),
    complete(:trip, :before, :direct, 1),
    complete(:sale, :range, resold, 0),
    complete(:trip, :before, :direct, 0),
  ]
  expect expect_every_hole_found(tell(turns, 0, false)).findings.is_empty()
}

// A generated test drew this history.
fn resales_with_stays() -> List<Turn> {
  second = Second { retelling: :sketchy, dating: :range, is_hearsay: false, is_of_last_event: true }
  [
    complete(:sale, :undated, :dealer_then_auction(:before, :undated), 0),
    complete(:sale, :before, :dealer_then_auction(:range, :range), 0),
    complete(:sale, :range, :dealer_then_auction(:range, :undated), 0),
    complete(:sale, :after, :dealer_then_auction(:range, :range), 0),
    complete(:sale, :range, :dealer_then_auction(:undated, :range), 0),
    complete(:inventory, :range, :direct, 0),
    complete(:stay, :after, :direct, 0),
    Turn { ..complete(:trip, :before, :direct, 0), second },
    complete(:sale, :undated, :dealer_then_auction(:before, :undated), 0),
    complete(:sale, :before, :dealer_then_auction(:range, :before), 0),
    complete(:sale, :before, :dealer_then_auction(:range, :undated), 0),
    complete(:sale, :undated, :dealer_then_auction(:range, :undated), 0),
    complete(:sale, :undated, :dealer_then_auction(:after, :undated), 0),
    complete(:sale, :undated, :dealer_then_auction(:range, :before), 7),
    complete(:sale, :undated, :dealer_then_auction(:range, :undated), 6),
    complete(:stay, :range, :direct, 2),
    complete(:trip, :undated, :direct, 0),
    complete(:sale, :after, :dealer_then_auction(:before, :undated), 0),
    complete(:sale, :before, :dealer_then_auction(:before, :undated), 0),
  ]
}

test "many resales through one dealer and one house have no findings in a history with stays" {
  expect expect_every_hole_found(tell(resales_with_stays(), 0, false)).findings.is_empty()
}

test "many resales have no findings, wherever another stay is and however it's dated" (seed: u64) {
  var rng = random.new(seed), turns = resales_with_stays()
  turns.insert(rng.below(turns.size + 1), complete(:stay, one_of(edit rng, Dating.all)))
  expect expect_every_hole_found(tell(turns, seed, false)).findings.is_empty()
}

test "seizures and restitutions that have lost their other halves fall inside gaps" (seed: u64) {
  var rng = random.new(seed)
  for _ in 0..10 {
    var turns = List.filled_by(2 + rng.below(4), _ => draw_turn(edit rng))
    for edit turn in turns {
      if rng.below(3) == 0 { continue }
      turn.happening = :seizure
      turn.paperwork = one_of(edit rng, [Paperwork.complete, :start_lost, :end_lost])
    }

    _ = expect_every_hole_found(tell(turns, seed, false))
  }
}
