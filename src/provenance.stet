// The library's entry point: reviews an artwork's history against a museum's policy.
import json { Json }
import ./conflicts
import ./dossier { Dossier, Invalid, form_of }
import ./evidence { Subject }
import ./gaps { Gap }
import ./history { History, Record }
import ./policy { Policy, Whereabouts }
import ./tracks
import ./trail { Step }

// These are in order of seriousness.
pub type Action = proceed | research | escalate

pub data Finding {
  action: Action,        // This is `proceed` for a gap that the policy tolerates.
  concerns: List<Text>,  // The names of those that the gap could overlap.
  gap: Gap,
}

// A documented transfer that could have been in a period and place of concern. It isn't a gap, but
// its papers may not show whether it was forced.
pub data Caution { concerns: List<Text>, record: Record }

pub data Report {
  title: Text,
  recommendation: Action,
  findings: List<Finding>,  // The most serious is first.
  cautions: List<Caution>,

  // Every account is in one of these three, each of which is in historical order.
  ownership: List<Record>,
  custody: List<Record>,
  whereabouts: List<Record>,
}

pub Report is Json

pub fn review(dossier: Dossier, policy: Policy) -> Report fails Invalid {
  report_on(dossier.artwork.title, History.new(dossier, policy), policy)
}

fn report_on(title: Str, history: History, policy: Policy) -> Report {
  owners = tracks.follow(history, :ownership)
  holders = tracks.follow(history, :custody)
  countries = tracks.follow(history, :whereabouts)
  found = gaps.seizures(history)
    + gaps.in_trail(history, :ownership, owners)
    + gaps.in_trail(history, :custody, holders)
    + gaps.in_trail(history, :whereabouts, countries)
    + conflicts.between_accounts(history.records)
    + conflicts.between_owners(history, owners)
    + conflicts.with_stays(history.records)
    + conflicts.with_the_making(history)

  findings = rank(found, policy, history.whereabouts())
  ownership = chain(history, :ownership, owners)
  Report {
    title,
    recommendation: recommend(findings),
    findings,
    cautions: ownership.filter_map(record => caution(record, policy)),
    ownership,
    custody: chain(history, :custody, holders),
    whereabouts: chain(history, :whereabouts, countries),
  }
}

fn judge(gap: Gap, policy: Policy, whereabouts: Whereabouts) -> Finding {
  concerns = policy.concerns.filter(concern => policy.could_overlap(concern, gap.span, whereabouts))
  action: Action = if not concerns.is_empty() or gap.kind == :seizure {
    :escalate
  } else if policy.requires_documents(gap.span) {
    :research
  } else {
    :proceed
  }

  Finding { action, concerns: concerns.map(concern => concern.name), gap }
}

// Ranks by action, then by kind of gap, and then puts the longest and the earliest first.
fn rank(found: [Gap], policy: Policy, whereabouts: Whereabouts) -> List<Finding> {
  found.map(gap => judge(gap, policy, whereabouts)).sorted_by(finding => {
    gap = finding.gap
    (-Int(finding.action), Int(gap.kind), -gap.span.days(), gap.span.first)
  })
}

fn recommend(findings: [Finding]) -> Action {
  if findings.any(finding => finding.action == :escalate) { return :escalate }
  if findings.any(finding => finding.action == :research) { :research } else { :proceed }
}

fn caution(record: Record, policy: Policy) -> Caution? {
  if record.standing != :documented or form_of(record.account.kind) != :transfer { return none }
  concerns = policy.concerns.filter(concern => {
    concern.period.span(policy.circa_years).overlaps(record.span)
      and (record.account.country.map(country => concern.covers(country)) else true)
  })

  if concerns.is_empty() { return none }
  Caution { concerns: concerns.map(concern => concern.name), record }
}

// Returns the records about a subject, in the order of its trail.
fn chain(history: History, subject: Subject, steps: [Step]) -> List<Record> {
  history.records.filter(record => record.account.kind.subject == subject).sorted_by(record => {
    position = steps.find_where(step => history.records[step.record] == record)
      else steps.find_where(
        step => history.records[step.record].account.event == record.account.event
      )
      else panic("a record is in its trail, or supports one that is")

    (position, record.standing == :supporting)
  })
}
