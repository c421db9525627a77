// What a report promises of the dossier and the policy that it came from. `review` claims each.
part promises/input, promises/accounts
part promises/evidence
part promises/moves
part promises/concerns
part promises/losses
part promises/conflicts
part promises/verdict
part proofs/editions

import ./citations
import ./conflicts
import ./dates { Span, Years }
import ./dossier { Account, Dossier, Party }
import ./editions
import ./evidence { EventKind, Source, SourceKind, Subject, weight }
import ./gaps { Gap, GapKind, cover_every_break }
import ./history { History, Record }
import ./policy { Concern, Name, Policy }
import ./provenance { Finding, Report }
import ./timeline { Timeline }
import ./tracks { trace_records }
import ./trail { keeps_to_dates }

pub spec fn records_in(report: Report) -> [Record] {
  report.ownership + report.custody + report.whereabouts
}

pub spec fn gaps_in(report: Report) -> [Gap] { report.findings.map(finding => finding.gap) }
