# Notes

## Rules that must always hold
The owner has accepted the exceptions under Known limits in README.md.
1. Possession by a dealer or a borrower never proves ownership.
2. A gap that could overlap a period and place of concern is always escalated, in whichever order the vaguely dated accounts really happened, and even after a settlement.
3. Conflicting sources both stay in the report, each with its original citation.
4. We're never told to proceed while a handover or a border crossing that the policy covers lacks adequate evidence.
5. No account that a curator entered is silently dropped, and a mistake in the input is refused and not guessed at.
6. The most serious gap is listed first, and every gap names documents that might close it.
7. A documented consignment or loan, ended by a documented transfer that its dates allow, leaves no gap.
8. A gap in ownership never comes back as a longer gap in custody just because the owner who ends it later lends or consigns the work.
9. An account of who owned the work never ends a loan, a consignment or a deposit.
10. If no one order of the documented accounts, within their dates, joins up for owners, holders and countries at once, the report has a finding.
11. A complete history in which no owner, borrower or destination comes up twice has no findings but its open losses.
12. We're never told to proceed on an offer through an agent, unless documented accounts show how the agent got the work.
13. While a seizure or a presumed forced sale is unresolved, the work is escalated.
14. Resolving a loss clears that loss alone. It never removes, narrows or lowers any other finding.
15. Hearsay, which is any unproved account, never closes a gap, or takes from it a day that the documented accounts leave open.
16. Hearsay that contradicts other accounts wherever its dates let it fall is a conflict, with each citation.
17. Every day on which the work could have been out on an unproved or disputed loan, consignment or deposit is in a gap, unless it's after a documented return that has to end it.
18. Editions of one source never count as more than one source.
19. Marking a source as replaced never makes an unproved account documented.

## Other rules that a user would notice
- A gap reaches every country. Only documented stays in other countries, for every day of the overlap, rule a concern out, and not if any account, however weak or vague, could put the work in its countries then.
- A crossing with no origin could be from any other country, and counts against a stay as a named one does. If a documented account of the same event names the origin, it's from there.
- A stay's first and last days rule a place out for every gap but an undocumented crossing, which could have been on one of them.
- No stay rules a persecuted party's concerns out for a gap in ownership that begins with them as owner, or lists hearsay that they were. Any account of the gap's first event can name them as its receiver, and any account between the gap's ends as giver, receiver or owner, even a disputed one.
- A documented transfer that could be in a period and place of concern is pointed out in the report, and isn't escalated, unless it's a loss. No loss, open or resolved, is pointed out in that way. The recommendation's line says how many transfers are.
- A sale or gift is presumed forced if any account, however weak, names a persecuted party as its giver, and the event's own days could be in one of their concerns, in any country. It's one escalated finding, with those days and just those concerns.
- An event's own days are those that its documented accounts all allow. If it's disputed or has no documented account, they run from the earliest day of any account to the latest. A loss keeps them, even if it's hearsay that other accounts hold in place.
- Each account of an undocumented seizure is a finding. A documented seizure is one.
- A loss is a seizure or a presumed forced sale, and its victim is the giver that any of its accounts names. If its accounts differ on which it was, it's reported as both.
- A seizure that itself cites a restitution order or a settlement agreement is documented, and joins up as a sale does. It's escalated until it's resolved.
- A loss is resolved by an account that names it in `resolves`, if that's a restitution that cites a restitution order or a settlement that cites a settlement agreement, is with the victim or their heir, isn't surely earlier than the loss, couldn't be in a period under which the victim was persecuted, and neither event is disputed.
- That account has to give `resolves`, its receiver and its source itself, though its days are its event's. An heir's own heir doesn't count. A conflict between owners disputes no account, so it doesn't keep a loss open.
- An open loss lists each account that names it, with every reason why it falls short. A resolved loss lists just those that resolve it. Naming a transfer that isn't a loss changes nothing.
- A settlement moves nothing, and never makes, begins or ends a gap. It's listed under ownership, as late as its dates allow.
- Accounts of one event conflict if they give different `resolves`, but not if one leaves it out.
- A restitution isn't escalated by itself. If the loss isn't entered, that's a gap like any other, and a restitution from a documented owner leaves none, even if its receiver appears nowhere earlier.
- The table in README.md says what evidence is adequate. The policy says only whether secondary sources can stand in for a primary one.
- The making and the offer are taken as given. The artist is the first owner, and an unknown artist or country of making leaves a gap from the start.
- A gap runs from the documented account before it to the one after. An unproved account's date can widen it, but never narrows it.
- Hearsay that fits several gaps is listed in one, where it leaves the fewest steps missing. Hearsay of an owner that fits their documented time needn't be in any.
- Undated hearsay that the present owner sold the work may fall in a gap from before they bought it. It's then no conflict, and the gap widens over the time that they're documented to have had it.
- Joining the making or the offer holds hearsay in place only inside a gap that the documented accounts leave. So a rival, undated account of how the seller got the work gives a gap with all its days.
- Disputed accounts, and hearsay of a crossing or a stay, aren't held in place. Nor is the country that hearsay gives, so an undated sale abroad can still give a border gap with all its days.
- A disputed loan, consignment or deposit runs on as hearsay does, however good its sources are and whatever disputes it. A disputed return ends nothing.
- Hearsay that a custodian bought, was given or inherited the work while they had it adds no gap in custody. Hearsay of a transfer to anyone else during a documented loan does.
- A gap names the hearsay of an owner, a sale, a gift or an inheritance that stretches it, but not that of a seizure or a restitution.
- Hearsay of a loan or its return could be during a documented loan between the same two parties, and its gap then runs on to the next paper. It can't be during any other, unless hearsay has brought the work back to its lender. Someone who's first known from a restitution could have had the work at any time before it.
- A documented return with no documented handover of its own ends an unproved or disputed loan, consignment or deposit between the same two named parties, if the dates let that come first. Its gap ends by the return's last day, and starts where it otherwise would.
- Each return ends one loan, and the accounts of one event are one loan. A loan is over at the first return by which there have been as many as the loans that could have begun. Any that could be left over runs on, and so does a disputed account that names another borrower or a later date.
- Documented handovers take their returns and transfers first, each the earliest that it could. One that's left over could be a return's own if it's to that borrower or to an unknown party, unless a transfer, or the lender having the work, surely comes between.
- Hearsay that follows on from a loan that a return ends, such as a sighting with the borrower or a catalogue's date for the return, stays before that return if its dates allow.
- A conflict between owners has the own days of the two events that its text names. It also cites the hearsay that alone gives the party the work or takes it from them, or that goes on treating them as the owner.
- A conflict that lists an account also lists the other accounts of its event, documented or not, just after it. Its dates don't change. If an event's accounts differ, none supports another, and they have a conflict of their own.
- Hearsay never lifts a dispute over the dates of documented accounts.
- "before 1938" and "after 1938" both include 1938. "1900s" is refused, as it may be a decade or a century.
- An account dated after the offer is refused. One dated before the making is a conflict and is disputed, so it neither ends a gap nor rules a place out.
- Where the dates allow several orders, the review shows one that joins up if it readily can, and entry order breaks ties. If every move is documented, nothing is disputed and no inventory ends a gap, it searches for one.
- Where the dates allow it, a loan, consignment or deposit, and any handover onward, comes before the transfer that ends it, whatever the order of entry. So does that custodian's return to the seller.
- If the dates let an account that doesn't join up fall at several points in the history, the gaps of that kind cover its missing step at each. Where it's hard to tell whether another account had to come first, the gap is the wider one. Widening never adds a gap.
- A documented handover or crossing from an unknown party or country, or from one that nothing documented brings the work to beforehand, could be as early as its dates allow. The gaps cover its missing step back to that point, however many steps a later one saves.
- A sighting doesn't bring the work there, and nor does a loan's own return, or a visit that other documented accounts surely end before the handover. So if a seller of 1920 deposits the work in the "1940s", that could be as early as a stranger's deposit. The making, a transfer and an inventory that ends a gap in ownership do.
- A vaguely dated sale stays in order with the accounts that it joins. A restitution doesn't, as its receiver had the work before: if the loss isn't entered, their inventories and loans may be earlier than it, and the gaps allow for that.
- Nor does a documented seizure that a gap follows. As with an unreturned loan, the gap allows for each time that its victim had the work within its dates.
- A break in custody that has only accounts of ownership in it and at its ends isn't a gap of its own, unless it ends at an offer through an agent. Those accounts are judged by whether the owners join up.
- A widened gap still lists the accounts at its ends in the one order that the report shows.
- Accounts also conflict if a party owns or disposes of the work after it has gone to someone else, or if the work is put in another country during a stay.
- In a conflict between owners, an event has just the days that its documented accounts all allow. Those are its days too if it pulls on a vague account, or if its accounts only contradict a stay together.
- An account that contradicts a stay by itself gives the conflict all its own days, even if another dates that event more closely.
- Each event happened once. If one of owners, holders and countries joins up only when a vaguely dated account is early, and another only when it's late, that's a conflict, even if the history has other gaps. The vague account is disputed, and the conflict lists it, the accounts that pull it each way and any that link them.
- Such a conflict's dates take in those of the accounts that pull, and each day that the other accounts leave for the vague one.
- Where accounts contradict each other whatever their dates, the most closely dated count as pulling. A stay keeps the work in its country on the days that it surely covers.
- If there's no one order and the review can't tell which accounts clash, or there are too many orders to try, the conflict lists every documented account and runs from the making to the offer.
- Accounts that differ about one event are all disputed, however good their sources, so the event is a gap too. They differ if one has a party giving the work and another has that party getting it. An interrupted stay is disputed as well.
- Each account stands on its own sources, and sources with the same citation, apart from capitals and spaces at its ends, count once.
- Sources count as one if any chain of editions and shared citations links them, even through sources that the account doesn't cite. So a second entry of an old edition counts as one with the current edition. Both are still cited.
- If editions replace each other in a circle, the refusal names the first source that's in a circle, and not one that only leads to it.
- If accounts of an event agree, the documented one that names most of its parties stands for it. The event has the custodian and the country that any documented one gives, and just the days that they all allow. Two that each name one party still leave a gap. Each documented account of a stay counts for its own days.
- Anyone who borrowed, stored, was consigned, seized or returned the work, or is named as `via` on a transfer or the offer, has to meet the same standard as a dealer to count as its owner.
- If the offer's `via` isn't its seller, documented accounts have to leave the work with them. Otherwise there's a gap in custody up to the offer, which names the agent and suggests a consignment note.
- The gap in which the offer's agent got the work is never tolerated, even if it ends before `documented_since`.
- A documented transfer shows by itself that its `via` acted for the giver, so it needs no consignment. One that's entered still needs evidence.
- A loan has to end in a return, a handover onward or a transfer `via` the borrower or to them. If it goes on under a new owner, enter it again.
- Where a documented account of who owned the work ends a gap in ownership, that owner is taken to have had the work by then, as a buyer is. That doesn't apply if the accounts leave it with a custodian at that point, or if its return to someone else could be later than that account's last day. Hearsay can leave it with one, but can't take it back, and someone who's only seen holding it counts as one.
- Where a gap in ownership begins at a documented account of who owned the work, that owner is taken to have had it until then, as a seller is. That doesn't apply if any account, however weak or vague, could have it with someone else on one of that account's days.
- For that, a loan, a consignment or a sighting counts by its event's dates alone, and only a documented account brings the work back. A later return to that owner, with no documented handover before it, could end a loan of any length. A documented transfer, apart from a restitution, stays in order with those that it joins. Hearsay that's held in place counts by the times that it's held to, and one in the gap that the inventory begins is after it.
- A vaguely dated documented loan or sale stops an inventory from starting a gap in custody, even where the same account as hearsay wouldn't. So there, papers can give a wider gap than hearsay.
- An inventory may end a gap in custody if an earlier owner's loan was surely returned by the inventory's last possible day.
- Gaps with the same action are ranked as seizure, forced sale, ownership, conflict, border, custody, and then longest and earliest first.
- The event names "making" and "offer" are reserved.
- The text report replaces control characters and direction marks. The JSON has each citation exactly.
