# Reviews

## 2027-01-08, of 8265c49
I read the code, and ran the built command on:
- 60,000 random dossiers, with and without a replaced source. None crashed it.
- 630,000 true histories, written down with vague dates, hearsay, lost papers and unknown parties. I looked for undocumented moves outside every gap, and in 80,000 for false conflicts and for verdicts that change with the order of entry.
- Cases by hand: editions in conflicts, bad replacements, persecuted owners, stays, settlements, repeated accounts, control characters, and files that are cut short or doubled.
- Tangled histories of up to 1,500 accounts. Each took under a second.

Every case below uses examples/policy.json. The work was made in Germany in 1905, the artist sold it to A in 1912, and A offers it in Germany on 2026-11-02, unless the case says otherwise. Accounts are entered in the order given, and each cites a primary source unless another is named.

### Bugs, worst first
**1. A vaguely dated postwar loan or crossing hides a wartime gap.**

| kind | from | to | date |
|-|-|-|-|
| `deposit` | X | W | `1940s` |
| `returned` | W | A | `1952` |
| `loan`, with no return | A | M | `c. 1953` |

- Right: ESCALATE. Nothing shows how X got the work, and X could have deposited it in 1941. Without the loan, or with the loan dated `1953`, the program gives a gap in custody from 1912-01-01 to 1949-12-31 and escalates. `c. 1953` includes 1953, so that history is still possible. SPEC.md and rule 2 of NOTES.md escalate a gap that could overlap a concern, in whichever order the accounts happened.
- Got: "RESEARCH. There are gaps, but none could overlap a period and place of concern." The one gap is in custody, from 1948-01-01 to 2026-11-02. It's the same if the deposit has no `from`.
- Crossings do it too. Enter Austria to Switzerland in the `1940s`, Switzerland to Germany in `1952`, and Germany to France in `c. 1953`. The answer is RESEARCH, with one border gap from 1948-01-01, though nothing shows how the work got from Germany to Austria, which it could have left in 1941. With `1953`, it's ESCALATE.

**2. A postwar sale cuts the war years from the gap of a vaguely dated loan.** Here M offers the work.

| kind | from | to | date |
|-|-|-|-|
| `loan` | left out | M | `1940s` |
| `sale` | A | left out | `1947` |

- Right: ESCALATE. An unknown party could have lent the work to M in 1941, and M then bought it in 1947. If the sale names M as buyer, the program gives a gap in custody from 1912-01-01 to 1949-12-31 and escalates. An unknown buyer could be M, so knowing less can't rule those years out (SPEC.md, and rule 2).
- Got: RESEARCH, with a gap in custody from 1947-01-01 to 1949-12-31, and one in ownership from 1947-01-01.

**3. An old edition vanishes from the report, and the new one is credited with what it denies.** Here B offers the work. The catalogue `first`, "Oster (1994), no. 61", is replaced by `second`, "Oster (2010), no. 74".

| event | account | date | source |
|-|-|-|-|
| `to B` | `sale` from A to B | `1950` | a bill of sale |
| `to B` | `sale` from A to B | `1950` | `first` |
| `kept` | `owned` by A | `1955` | `second` |

- Right: the second account cites "Oster (1994), no. 61". The two editions conflict, and SPEC.md and rule 3 keep both, each with its original citation. NOTES.md also says that a conflict between owners cites the hearsay that retells either event.
- Got: the conflict `A is the owner in "kept", but had ceased to be by "to B"` lists just the bill and the 2010 edition. Under OWNERSHIP, the sale's supporting account cites "Oster (2010), no. 74". The 1994 citation is nowhere in the text or the JSON.

### For the owner to decide
README.md or NOTES.md names each of these, but each could hurt a user.

These can give too mild an answer:
- **The order of entry decides whether a persecuted owner's gap is escalated.** The 1912 buyer is Z. The work crosses to Switzerland in 1930, stays there until 1950, and is offered there by B, who has an inventory of 1948. A, who was persecuted under "Nazi Germany", and Y each have an inventory of the `1920s`. If Y's is entered first, it's ESCALATE. If A's is, it's RESEARCH, though A could as well have been the last known owner. README.md goes by the one order shown, but rule 2 says any order.
- **A persecuted lender doesn't count as an owner.** In that case, replace the two inventories of the 1920s with a loan by A in 1928 and its return to A. The gap in ownership runs from 1912 to 1948, and the answer is RESEARCH.
- **A postwar gap in ownership clears a wartime gap in custody.** A has an inventory of 1948, and a photograph of 1949 shows M holding the work. If A offers it, the handover to M could date from 1912, and it's ESCALATE. If B offers it, with no papers at all, that gap starts in 1948, and it's RESEARCH.
- **A doubled space makes one source into two.** A sale of 1938 to B, who offers the work, cites two publications, `Oster (1994), no. 61` and the same with two spaces after "Oster". It's documented, and the answer is PROCEED.
- **A disputed loan doesn't run on,** which is a known limit. One event of the `1920s` is told as a loan to M and as a consignment to M, its return is dated 1921 and 1922, and A is seen with the work in 1925. The gap ends in 1929, and it's RESEARCH. As hearsay, the loan is escalated.

These can give too harsh an answer:
- **The order of entry can escalate a gap of the 1920s.** A lends the work to M and to N, both in the `1920s`, and only N's return, in 1933, is entered. If M's loan is entered first, it's RESEARCH. If N's is, there's an extra gap up to 1933-12-31, and it's ESCALATE.
- **A documented return doesn't end a hearsay loan,** which is the other known limit. A catalogue's loan of the `1920s`, with a receipt for its return in 1922, gives a gap from 1912 to 2026, and ESCALATE.
