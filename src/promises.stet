// What a report promises of the dossier and the policy that it came from. `provenance.review`
// claims each promise, and every spec function that those claims use is in this module. Its parts
// follow the list under "What's proved" in README.md.
part promises/input
part promises/accounts
part promises/evidence
part promises/moves
part promises/trails
part promises/concerns
part promises/losses
part promises/conflicts
part promises/verdict
part proofs/editions

import ./dates { Span, Years }
import ./dossier { Account, Dossier, Party }
import ./evidence { EventKind, Source, SourceCount, SourceKind, Subject, weight }
import ./gaps { Gap, GapKind }
import ./history { History, Record }
import ./policy { Concern, Name, Policy }
import ./provenance { Finding, Report }
import ./timeline { Timeline }
import ./trail { Step }

pub spec fn records_in(report: Report) -> [Record] {
  report.ownership + report.custody + report.whereabouts
}

pub spec fn gaps_in(report: Report) -> [Gap] { report.findings.map(finding => finding.gap) }
