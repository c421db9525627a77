// Hearsay never closes a gap, or takes from it a day that the documented accounts leave open.
import ../dates
import ../gaps { Gap, GapKind }

// Returns the gaps that were `found`, with every day of those that the documented accounts leave.
pub fn keep(found: [Gap], left_open: [Gap]) -> List<Gap> {
  claim every gap in found { have_whole_gap(result, gap) }
  claim are_kept(left_open, result)

  var kept = copy found
  for gap in left_open {
    invariant every each in found { have_whole_gap(kept, each) }

    if gap.kind != :conflict { reopen(edit kept, gap) }
  }

  kept
}

// Each day of each gap that was left open is in one of the same kind.
pub spec fn are_kept(left_open: [Gap], found: [Gap]) -> Bool {
  every gap in left_open {
    every day: Int {
      if gap.kind != :conflict and gap.span.has(day) { is_open(day, gap.kind, found) }
    }
  }
}

// One of them is that gap, with all its days and perhaps more.
pub spec fn have_whole_gap(all: [Gap], gap: Gap) -> Bool {
  any each in all {
    each.kind == gap.kind and each.records == gap.records and each.span.includes(gap.span)
  }
}

spec fn is_open(day: Int, kind: GapKind, all: [Gap]) -> Bool {
  any gap in all { gap.kind == kind and gap.span.has(day) }
}

// Stretches the gap that shares most days with `gap`, or if none shares any, adds it.
fn reopen(edit kept: List<Gap>, gap: Gap) {
  claim every each in old kept { have_whole_gap(kept, each) }
  claim every day: Int {
    if gap.span.has(day) { is_open(day, gap.kind, kept) }
  }

  open = kept.filter_map(each => if each.kind == gap.kind { some(each.span) } else { none })
  if dates.cover(open, gap.span) { return }

  nearest =
    kept.find_max_by(each => (each.kind == gap.kind, each.span.overlap(gap.span)?.days() else 0))
  if nearest is some(at) and kept[at].kind == gap.kind and kept[at].span.overlaps(gap.span) {
    kept[at].span = kept[at].span.joined(gap.span)
  } else {
    kept.push(gap)
  }
}
