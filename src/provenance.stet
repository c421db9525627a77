// The library's entry point: reviews an artwork's history against a museum's policy.
import json { Json }
import ./conflicts
import ./dossier { Dossier, Invalid, form_of }
import ./evidence { Subject }
import ./gaps { Gap, GapKind }
import ./history { History, Record }
import ./policy { Policy, Whereabouts, could_be_there }
import ./timeline { Timeline }
import ./trail { Step }

// These are in order of seriousness.
pub type Action = proceed | research | escalate

pub data Finding {
  action: Action,        // This is `proceed` for a gap that the policy tolerates.
  concerns: List<Text>,  // The names of those that the gap could overlap.
  gap: Gap,
}

// A documented transfer that could have been in a period and place of concern. It isn't a gap, but
// its papers may not show whether it was forced.
pub data Caution { concerns: List<Text>, record: Record }

pub data Report {
  title: Text,
  recommendation: Action,
  findings: List<Finding>,  // The most serious is first.
  cautions: List<Caution>,

  // Every account is in one of these three, each of which is in historical order.
  ownership: List<Record>,
  custody: List<Record>,
  whereabouts: List<Record>,
}

pub Report is Json

pub fn review(dossier: Dossier, policy: Policy) -> Report fails Invalid {
  report_on(dossier.artwork.title, Timeline.new(History.new(dossier, policy), policy), policy)
}

fn report_on(title: Str, timeline: Timeline, policy: Policy) -> Report {
  // A gap that could overlap a period and place of concern is escalated, and so is the whole work.
  claim every finding in result.findings {
    if is_of_concern(finding.gap, policy, timeline.history.whereabouts()) {
      finding.action == :escalate and result.recommendation == :escalate
    }
  }

  // Proceeding means that every gap ended before the date from which the policy needs documents.
  claim if result.recommendation == :proceed {
    every finding in result.findings {
      policy.documented_since is some(since)
        and finding.gap.span.last < since.span(policy.circa_years).first
    }
  }

  claim is_most_serious_first(result.findings)

  // Both sides of a conflict are reported, and no record is left out of the chains.
  claim every a in timeline.history.records {
    every b in timeline.history.records {
      if conflicts.tell_it_differently(a, b) {
        any finding in result.findings { conflicts.sets_side_by_side(finding.gap, a, b) }
      }
    }
  }

  claim every record in timeline.history.records {
    result.ownership.has(record) or result.custody.has(record) or result.whereabouts.has(record)
  }

  history = timeline.history
  trails = timeline.trails
  others = gaps.seizures(history)
    + timeline.gaps
    + conflicts.between_owners(history, trails.owners)
    + conflicts.with_stays(history.records)
    + conflicts.with_the_making(history)

  found = conflicts.between_accounts(history.records) + others
  findings = rank(found, policy, history.whereabouts())
  ownership = chain(history, :ownership, trails.owners)
  Report {
    title,
    recommendation: recommend(findings),
    findings,
    cautions: ownership.filter_map(record => caution(record, policy)),
    ownership,
    custody: chain(history, :custody, trails.holders),
    whereabouts: chain(history, :whereabouts, trails.countries),
  }
}

spec fn is_of_concern(gap: Gap, policy: Policy, whereabouts: Whereabouts) -> Bool {
  any concern in policy.concerns {
    any day: Int {
      gap.span.has(day)
        and concern.period.span(policy.circa_years).has(day)
        and could_be_there(whereabouts, concern, day)
    }
  }
}

spec fn is_most_serious_first(findings: [Finding]) -> Bool {
  every at in 1..findings.size { not outranks(findings[at], findings[at - 1]) }
}

spec fn outranks(a: Finding, b: Finding) -> Bool {
  if a.action != b.action { return a.action == :escalate or b.action == :proceed }
  if a.gap.kind != b.gap.kind { return gravity(a.gap.kind) > gravity(b.gap.kind) }

  (x, y) = (a.gap.span, b.gap.span)
  longer_by = (x.last - x.first) - (y.last - y.first)
  longer_by > 0 or (longer_by == 0 and x.first < y.first)
}

spec fn gravity(kind: GapKind) -> Int {
  match kind {
    :seizure => 5
    :ownership => 4
    :conflict => 3
    :border => 2
    :custody => 1
  }
}

fn judge(gap: Gap, policy: Policy, whereabouts: Whereabouts) -> Finding {
  claim result.gap == gap
  claim (result.action == :escalate)
    == (gap.kind == :seizure or is_of_concern(gap, policy, whereabouts))
  claim if result.action == :proceed { not policy.requires_documents(gap.span) }

  concerns = policy.concerns.filter(concern => policy.could_overlap(concern, gap.span, whereabouts))
  action: Action = if not concerns.is_empty() or gap.kind == :seizure {
    :escalate
  } else if policy.requires_documents(gap.span) {
    :research
  } else {
    :proceed
  }

  Finding { action, concerns: concerns.map(concern => concern.name), gap }
}

// Ranks by action, then by kind of gap, and then puts the longest and the earliest first.
fn rank(found: [Gap], policy: Policy, whereabouts: Whereabouts) -> List<Finding> {
  claim every gap in found {
    any finding in result { finding.gap == gap }
  }

  claim every finding in result { finding == judge(finding.gap, policy, whereabouts) }
  claim is_most_serious_first(result)

  found.map(gap => judge(gap, policy, whereabouts)).sorted_by(finding => {
    gap = finding.gap
    (-Int(finding.action), Int(gap.kind), -gap.span.days(), gap.span.first)
  })
}

fn recommend(findings: [Finding]) -> Action {
  if findings.any(finding => finding.action == :escalate) { return :escalate }
  if findings.any(finding => finding.action == :research) { :research } else { :proceed }
}

fn caution(record: Record, policy: Policy) -> Caution? {
  if record.standing != :documented or form_of(record.account.kind) != :transfer { return none }
  concerns = policy.concerns.filter(concern => {
    concern.period.span(policy.circa_years).overlaps(record.span)
      and (record.account.country.map(country => concern.covers(country)) else true)
  })

  if concerns.is_empty() { return none }
  Caution { concerns: concerns.map(concern => concern.name), record }
}

// Returns the records about a subject, in the order of its trail.
fn chain(history: History, subject: Subject, steps: [Step]) -> List<Record> {
  history.records.filter(record => record.account.kind.subject == subject).sorted_by(record => {
    position = steps.find_where(step => history.records[step.record] == record)
      else steps.find_where(
        step => history.records[step.record].account.event == record.account.event
      )
      else panic("a record is in its trail, or supports one that is")

    (position, record.standing == :supporting)
  })
}
