# Notes

## Open questions about the spec
- **Where could a gap have been?** The spec escalates a gap that *could* overlap a period and place of concern. A painting seen in New York in 1930 and again in 1950 could have been anywhere between, so we take every gap to reach every country. Only documented stays in other countries, for every day of the overlap, rule a concern out. That escalates more than going by the places at the gap's ends would.
- **Should a fully documented sale in a period and place of concern be escalated?** It may have been made under duress, but it isn't a gap, so it isn't escalated. The report marks it in the chain.
- **Does a restitution settle a seizure?** We leave that to people: a seizure is escalated whatever came after it.
- **What is adequate evidence?** The spec doesn't say. The table in README.md is our choice, and the policy says only whether secondary sources can stand in for a primary one.

## Rules that must always hold
1. Possession by a dealer or a borrower never proves ownership.
2. A gap that could overlap a period and place of concern is always escalated.
3. Conflicting sources both stay in the report, each with its original citation.
4. We're never told to proceed while a handover or a border crossing that the policy covers lacks adequate evidence.
5. No account that a curator entered is silently dropped, and a mistake in the input is refused and not guessed at.
6. The most serious gap is listed first, and every gap names documents that might close it.
