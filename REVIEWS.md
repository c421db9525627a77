# Reviews

## 2027-01-08, of 8265c49
I read the code, and ran the built command on:
- 60,000 random dossiers, with and without a replaced source. None crashed it.
- 630,000 true histories, written down with vague dates, hearsay, lost papers and unknown parties. I looked for undocumented moves outside every gap, and in 80,000 for false conflicts and for verdicts that change with the order of entry.
- Cases by hand: editions in conflicts, bad replacements, persecuted owners, stays, settlements, repeated accounts, control characters, and files that are cut short or doubled.
- Tangled histories of up to 1,500 accounts. Each took under a second.

Every case below uses examples/policy.json. The work was made in Germany in 1905, the artist sold it to A in 1912, and A offers it in Germany on 2026-11-02, unless the case says otherwise. Accounts are entered in the order given, and each cites a primary source unless another is named.

### Bugs, worst first
**1. A vaguely dated postwar loan or crossing hides a wartime gap.**

| kind | from | to | date |
|-|-|-|-|
| `deposit` | X | W | `1940s` |
| `returned` | W | A | `1952` |
| `loan`, with no return | A | M | `c. 1953` |

- Right: ESCALATE. Nothing shows how X got the work, and X could have deposited it in 1941. Without the loan, or with the loan dated `1953`, the program gives a gap in custody from 1912-01-01 to 1949-12-31 and escalates. `c. 1953` includes 1953, so that history is still possible. SPEC.md and rule 2 of NOTES.md escalate a gap that could overlap a concern, in whichever order the accounts happened.
- Got: "RESEARCH. There are gaps, but none could overlap a period and place of concern." The one gap is in custody, from 1948-01-01 to 2026-11-02. It's the same if the deposit has no `from`.
- Crossings do it too. Enter Austria to Switzerland in the `1940s`, Switzerland to Germany in `1952`, and Germany to France in `c. 1953`. The answer is RESEARCH, with one border gap from 1948-01-01, though nothing shows how the work got from Germany to Austria, which it could have left in 1941. With `1953`, it's ESCALATE.

**2. A postwar sale cuts the war years from the gap of a vaguely dated loan.** Here M offers the work.

| kind | from | to | date |
|-|-|-|-|
| `loan` | left out | M | `1940s` |
| `sale` | A | left out | `1947` |

- Right: ESCALATE. An unknown party could have lent the work to M in 1941, and M then bought it in 1947. If the sale names M as buyer, the program gives a gap in custody from 1912-01-01 to 1949-12-31 and escalates. An unknown buyer could be M, so knowing less can't rule those years out (SPEC.md, and rule 2).
- Got: RESEARCH, with a gap in custody from 1947-01-01 to 1949-12-31, and one in ownership from 1947-01-01.

**3. An old edition vanishes from the report, and the new one is credited with what it denies.** Here B offers the work. The catalogue `first`, "Oster (1994), no. 61", is replaced by `second`, "Oster (2010), no. 74".

| event | account | date | source |
|-|-|-|-|
| `to B` | `sale` from A to B | `1950` | a bill of sale |
| `to B` | `sale` from A to B | `1950` | `first` |
| `kept` | `owned` by A | `1955` | `second` |

- Right: the second account cites "Oster (1994), no. 61". The two editions conflict, and SPEC.md and rule 3 keep both, each with its original citation. NOTES.md also says that a conflict between owners cites the hearsay that retells either event.
- Got: the conflict `A is the owner in "kept", but had ceased to be by "to B"` lists just the bill and the 2010 edition. Under OWNERSHIP, the sale's supporting account cites "Oster (2010), no. 74". The 1994 citation is nowhere in the text or the JSON.

### For the owner to decide
README.md or NOTES.md names each of these, but each could hurt a user.

These can give too mild an answer:
- **The order of entry decides whether a persecuted owner's gap is escalated.** The 1912 buyer is Z. The work crosses to Switzerland in 1930, stays there until 1950, and is offered there by B, who has an inventory of 1948. A, who was persecuted under "Nazi Germany", and Y each have an inventory of the `1920s`. If Y's is entered first, it's ESCALATE. If A's is, it's RESEARCH, though A could as well have been the last known owner. README.md goes by the one order shown, but rule 2 says any order.
- **A persecuted lender doesn't count as an owner.** In that case, replace the two inventories of the 1920s with a loan by A in 1928 and its return to A. The gap in ownership runs from 1912 to 1948, and the answer is RESEARCH.
- **A postwar gap in ownership clears a wartime gap in custody.** A has an inventory of 1948, and a photograph of 1949 shows M holding the work. If A offers it, the handover to M could date from 1912, and it's ESCALATE. If B offers it, with no papers at all, that gap starts in 1948, and it's RESEARCH.
- **A doubled space makes one source into two.** A sale of 1938 to B, who offers the work, cites two publications, `Oster (1994), no. 61` and the same with two spaces after "Oster". It's documented, and the answer is PROCEED.
- **A disputed loan doesn't run on,** which is a known limit. One event of the `1920s` is told as a loan to M and as a consignment to M, its return is dated 1921 and 1922, and A is seen with the work in 1925. The gap ends in 1929, and it's RESEARCH. As hearsay, the loan is escalated.

These can give too harsh an answer:
- **The order of entry can escalate a gap of the 1920s.** A lends the work to M and to N, both in the `1920s`, and only N's return, in 1933, is entered. If M's loan is entered first, it's RESEARCH. If N's is, there's an extra gap up to 1933-12-31, and it's ESCALATE.
- **A documented return doesn't end a hearsay loan,** which is the other known limit. A catalogue's loan of the `1920s`, with a receipt for its return in 1922, gives a gap from 1912 to 2026, and ESCALATE.

## 2027-01-08, of 226412a
The code is as in the review above, so its findings stand. I looked where it didn't, and ran the built command on:
- About 470,000 dossiers, to see whether one small change makes the answer milder: more hearsay, a lost paper, an unknown party or country, a vaguer date, or a second account. Half were of old works, whose early gaps the policy tolerates.
- About 440,000 more, made from complete histories with stays, seizures and restitutions, in any order of entry. No complete one got a false finding, and repeating an account changed no answer. Neither set crashed it.
- Cases by hand: disputed restitutions and purchases back, crossings during a stay, odd dates and policies, repeated JSON keys, a byte order mark and line separators.
- Up to 1,000 stays, sightings or accounts of one event. The slowest, 500 rival stays, took 4 seconds.

The cases have the same policy, start and sources as those above.

### Bugs, worst first
**1. Entering a disputed restitution twice resolves the loss.** Here A offers the work in Switzerland.

| event | account | date |
|-|-|-|
| `theft` | `seizure` from A by X | `1948` |
| `back` | `restitution` from X to A, in Switzerland, which resolves `theft` | `1950s` |
| `back` | the same again | `1950s` |
| `inventory` | `owned` by A | `1952` |
| `export` | `crossing` from Germany to Switzerland | `1958` |

- Right: ESCALATE, with the seizure open. The restitution has to be both before the inventory and after the crossing, so it's disputed. NOTES.md resolves a loss only if "neither event is disputed", and rule 13 escalates an open one. With one account of `back`, the program does that, and says that it "falls short: it's disputed".
- Got: RESEARCH, with the seizure under RESOLVED LOSSES, though the same report has the conflict over `back` and marks its first account as disputed. The second account may be an exact copy, or cite another restitution order. A seizure of 1938 from a persecuted A is shown as resolved too, though other findings then escalate the work.

**2. A stay clears a wartime crossing from an unknown country.** Here A offers the work in Switzerland.

| account | date | source |
|-|-|-|
| `crossing` from Germany to Switzerland | `1930` | a customs record |
| `stay` in Switzerland until `1950` | `1930` | a custody register |
| `crossing` to Switzerland, with no `country` | `1941` | a shipping record |

- Right: ESCALATE, with a conflict. To enter Switzerland in 1941, the work had to be outside it during the stay, perhaps in Germany. NOTES.md lets no stay rule out a concern "if any account, however weak or vague, could put the work in its countries then". Naming any of the policy's five other countries as the origin gives ESCALATE. So does citing a customs record.
- Got: "RESEARCH. There are gaps, but none could overlap a period and place of concern." There's one border gap, from 1930-01-01 to 1950-12-31, and no conflict. The stay is still documented. It's the same with a letter or testimony.

**3. A disputed date of 1955 or 1956 invents a conflict over the war years.**

| event | account | date | source |
|-|-|-|-|
| `to B` | `sale` from A to B | `1930` | a bill of sale |
| `inventory` | `owned` by B | `1950` | an inventory |
| `back` | `sale` from B to A | `1955` | a bill of sale |
| `back` | `sale` from B to A | `1956` | a catalogue raisonné |

- Right: RESEARCH, with the conflict over the date, and a gap in ownership from 1950. Both accounts say that A bought the work back, so nothing contradicts A's offer, and B's ownership is documented through the war. The answer is RESEARCH if only testimony tells of the purchase back, or if the same disputed sale is to C, who offers the work.
- Got: ESCALATE. The first finding is a conflict from 1930-01-01 to 2026-11-02: `A is the owner in "offer", but had ceased to be by "to B"`. That's the finding for a dossier with no purchase back at all.

**4. Testimony that's dated before the making closes a gap.** Here there's no sale to A, and the artist offers the work via N. M returns it to the artist in `1931`, and the artist consigns it to N in `c. 1936`. That's ESCALATE, with a gap in custody from 1931-01-01 to 2026-11-02. Now add testimony that X `held` the work in `1895`.
- Right: the same gaps with it as without it, and a conflict with the making. By README.md and rule 15, an unproved account never closes a gap or takes a day from one.
- Got: RESEARCH, with no gap after 1931. The harm is small here, since the gap that's lost is an extra one, of the kind that README.md warns of.

### For the owner to decide
- **`c. 1930..1932` ends in 1932, though `c. 1930` reaches 1935.** If A was persecuted under "Nazi Germany", and sells to B, who offers the work, the first date gives PROCEED with nothing to check. The second gives a presumed forced sale. A test has "c." apply to just the end that it's written on, but README.md doesn't say so, and a catalogue's "c. 1930–32" usually means both.
- **An ordinary loan of the 1920s with no return is escalated.** A lends the work to M in the `1920s`, and sells it in `1925` to B, who offers it. The report puts the loan after the sale, and has two gaps, one of them from 1920 to 2026. With any year from 1920 to 1925, or as hearsay, there's one gap that ends in 1925, and it's RESEARCH. README.md allows an extra gap where a work goes back to an earlier holder, but also says that a lender has to have had the work.
