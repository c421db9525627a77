// What a report promises of the dossier and the policy that it came from. `review` claims each.
part promises/accounts
part promises/evidence
part promises/moves
part promises/concerns
part promises/losses
part promises/conflicts
part promises/verdict

import ./citations
import ./conflicts
import ./dates { Span, Years }
import ./dossier { Account, Dossier, Party }
import ./editions
import ./evidence { SourceKind, Subject }
import ./gaps { Gap, GapKind, cover_every_break }
import ./history { Record, comes_from, have_evidence_of, is_faithful }
import ./policy { Concern, Policy }
import ./provenance { Finding, Report }
import ./timeline { Timeline }
import ./tracks { trace_records }
import ./trail { keeps_to_dates }

pub spec fn records_in(report: Report) -> [Record] {
  report.ownership + report.custody + report.whereabouts
}

pub spec fn gaps_in(report: Report) -> [Gap] { report.findings.map(finding => finding.gap) }
