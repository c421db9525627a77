# Notes

## Rules that must always hold
The owner has accepted the exceptions under Known limits in README.md.
1. Possession by a dealer or a borrower never proves ownership.
2. A gap that could overlap a period and place of concern is always escalated, in whichever order the vaguely dated accounts really happened, and even after a settlement.
3. Conflicting sources both stay in the report, each with its original citation.
4. We're never told to proceed while a handover or a border crossing that the policy covers lacks adequate evidence, or on an offer through an agent unless documented accounts show how the agent got the work.
5. No account that a curator entered is silently dropped, and a mistake in the input is refused and not guessed at.
6. The most serious gap is listed first, and every gap names documents that might close it.
7. A documented consignment or loan, ended by a documented transfer that its dates allow, leaves no gap. A complete history in which no owner, borrower or destination comes up twice has no findings but its open losses.
8. A gap in ownership never comes back as a longer gap in custody just because the owner who ends it later lends or consigns the work.
9. An account of who owned the work never ends a loan, a consignment or a deposit.
10. If no one order of the documented accounts, within their dates, joins up for owners, holders and countries at once, the report has a finding.
11. While a seizure or a presumed forced sale is unresolved, the work is escalated. Resolving it never removes, narrows or lowers any other finding.
12. Hearsay never closes a gap, or takes from it a day that the documented accounts leave open. If it contradicts other accounts wherever its dates let it fall, it's a conflict, with each citation.
13. Every day on which the work could have been out on an unproved or disputed loan, consignment or deposit is in a gap, unless it's after a documented return that has to end it.
14. Editions of one source never count as more than one source, and marking a source as replaced never makes an unproved account documented.

## Other rules that a user would notice
Below, a loan also means a consignment or a deposit, and an inventory means any documented `owned` account.

### Input and evidence
- "before 1938" and "after 1938" both include 1938. "1900s" is refused, as it may be a decade or a century. The event names "making" and "offer" are reserved.
- A wrong `replaced_by` is refused even if no account cites it. For a circle of editions, the refusal names the first source that's in the circle.
- Sources count as one if they have the same current edition, or the same citation apart from capitals and the spaces at its ends. So do any that a chain of those links, even in a conflict or through sources that the account doesn't cite. Two entries with one citation are both still cited.
- Anyone who borrowed, stored, was consigned, seized or returned the work, or is named as `via`, has to meet a dealer's standard to count as its owner.
- If accounts of an event agree, the documented one that names most of its parties stands for it, so two that each name one party still leave a gap. The event has the custodian and the country that any documented one gives. Each documented account of a stay counts for its own days.
- An event's own days are those that its documented accounts all allow. If it's disputed or has no documented account, they run from the first day of any account to the last.
- The text report replaces control characters and direction marks. The JSON has each citation exactly.

### Gaps
- The making and the offer are taken as given. The artist is the first owner, and an unknown artist or country of making leaves a gap from the start.
- A gap runs from the documented account before it to the one after. It's one span, so if it allows for two times it has the days between them. However it's widened, it lists the accounts at its ends in the order that the report shows.
- Gaps with the same action are ranked as seizure, forced sale, ownership, conflict, border, custody, and then longest and earliest first.
- A loan has to end in a return, a handover onward, or a transfer `via` the borrower or to them. If it goes on under a new owner, enter it again. A consignment that's entered needs evidence, even if a documented transfer ends it.
- If documented accounts don't leave the work with the offer's agent, a gap in custody runs up to the offer, names the agent and suggests a consignment note. If they were only seen with it, the gap ends there. A seller who's their own agent needs no papers.
- A break in custody that has only accounts of ownership in it and at its ends is judged by whether the owners join up, unless it ends at an offer through an agent.

### Stays
- A stay keeps the work in its country on the days that it surely covers. Its first and last days don't count against an undocumented crossing, which could have been on one of them.
- A crossing with no origin could be from any other country, unless a documented account of it names one. So it's a conflict if it's surely during a stay, and no stay rules a place out on the days that it could have been.
- For the rule that no stay helps a persecuted owner's gap, any account of the gap's first event can name them as its receiver, and any between its ends can name them, even a disputed one. That goes by the accounts that the gap lists.

### Conflicts
- Accounts of one event differ if they give it different kinds, parties, countries or `resolves`, or if one has a party giving the work and another has that party getting it. A fact that one leaves out doesn't differ. They're all disputed however good their sources, so the event is a gap too, and none supports another.
- An account that's dated before the making is a conflict. Like any disputed account, it neither ends a gap nor rules a place out.
- A conflict lists an event's supporting accounts just after the one that they support. They don't change its dates.
- It's a conflict if a party owns or disposes of the work after it has gone to someone else. That disputes no account, so it doesn't keep a loss open. The conflict has the own days of the two events that its text names. It also cites the hearsay that alone gives the party the work or takes it from them, or that goes on treating them as the owner.
- A conflict with a stay has all the days of an account that contradicts the stay by itself, even if another dates that event more closely. If accounts only contradict it together, it has their event's own days.
- A date that has to be both early and late is a conflict even if the history has other gaps, and hearsay never lifts it. It lists the vague account, those that pull it each way and any that link them. It has the own days of those that pull, and each day that the other accounts leave for the vague one. Where accounts contradict each other whatever their dates, the most closely dated count as pulling.

### Losses
- A loss's victim is the giver that any of its accounts names. If they differ on whether it was a seizure or a sale, it's reported as both.
- A presumed forced sale is one finding, with its event's own days and just the victim's concerns that share one. A documented seizure is one finding, and each account of an undocumented one is a finding.
- An account that resolves a loss has to give `resolves`, its receiver and its source itself, though its days are its event's. An heir's own heir doesn't count. Naming a transfer that isn't a loss changes nothing.
- A settlement moves nothing, and never makes, begins or ends a gap. It's listed under ownership, as late as its dates allow.
- A restitution whose loss isn't entered is judged as any other transfer is. One from a documented owner leaves no gap, even if its receiver appears nowhere earlier.

### The order of vaguely dated accounts
- The report shows an order that joins up if it readily can, and the order of entry breaks ties. If every move is documented, nothing is disputed and no inventory ends a gap, the review searches for one.
- Where the dates allow it, a loan, any handover onward and the custodian's return to the seller come before the transfer that ends that loan.
- The gaps take in the missing steps of every order that needs the fewest, and of each point where an account that doesn't join up could fall. One that joins up nowhere could fall at any point. Where it's hard to tell whether another account had to come first, the gap is the wider one.
- At such a point, a lender has to have had the work, and so does the victim of a documented seizure that a gap follows. A sale stays in order with the accounts that it joins. A restitution doesn't: if the loss isn't entered, its receiver could have had the work at any earlier time.
- A documented handover or crossing from an unknown party or country, or from one that nothing documented brings the work to beforehand, could be as early as its dates allow, however many steps a later point saves. The making, a transfer and an inventory that ends a gap do bring the work there. A sighting, the loan's own return and a visit that's surely over don't, so a seller of 1920 who deposits the work in the "1940s" is like a stranger.

### Inventories
- Where an inventory ends a gap in ownership, that owner is taken to have had the work by then, as a buyer is. That doesn't apply if the accounts leave it with a custodian at that point, or if its return to someone else could be later than the inventory's last day. Hearsay can leave it with a custodian but can't take it back, and someone who's only seen holding it counts as one.
- Where an inventory begins a gap in ownership, that owner is taken to have had the work until then, as a seller is. That doesn't apply if any account, however weak or vague, could have it with someone else on one of the inventory's days.
- For that, a loan or a sighting counts by its event's dates alone, and only a documented account brings the work back. A later return to that owner, with no documented handover before it, could end a loan of any length. A documented transfer, apart from a restitution, stays in order with those that it joins. Hearsay that's held in place counts by the times that it's held to, and comes after the inventory if it's in that gap. So a vague paper can give a wider gap than the same account as hearsay.

### Hearsay of owners
- Hearsay that fits several gaps is listed in the one where it leaves the fewest steps missing. Hearsay of an owner that fits their documented time needn't be in any.
- Hearsay of a sale, a gift or an inheritance is held in order with a documented account that it joins at either end, directly or through other hearsay. If that owner had the work more than once, the gaps allow for each time. Joining the making or the offer counts only inside a gap that the documented accounts leave.
- Hearsay that nothing holds in place could have been at any point that its dates allow, and its gap widens for those. Nothing holds a disputed account, the country that hearsay gives, or hearsay of a seizure, a restitution, a crossing, a stay or a return with no loan. A gap's text doesn't name a seizure or a restitution that stretches it.
- Hearsay that an owner parted with the work and had it back could have been at any time that they had it, in any order that the documented accounts allow. From each, its gap runs on to the next documented account of ownership.
- Undated hearsay that the present owner sold the work may fall in a gap from before they bought it. It's then no conflict, and the gap widens over the time that they're documented to have had it.
- Hearsay that a custodian bought, was given or inherited the work while they had it adds no gap in custody. Hearsay of a transfer to anyone else during a documented loan does.

### Unproved and disputed loans
- A lender's times come from each order of the documented accounts that misses the fewest steps, whatever their countries. If they got the work in a gap, that's from the gap's start. If nothing gives them the work within the loan's dates, it could have begun at any point.
- Hearsay of a return stays with its loan. Either could be during a documented loan between the same two parties. It can't be during any other, unless hearsay has brought the work back to its lender.
- A documented return caps the end of a loan's gap at the return's last day, and doesn't move its start. Hearsay that follows on from that loan, such as a sighting with the borrower, stays before the return if its dates allow. A disputed return ends nothing.
- The accounts of one event are one loan. It's over at the first return by which there have been as many returns as loans that could have begun. Any that could be left over runs on, and so does a disputed account that names another borrower or a later date.
- Documented handovers take their returns and transfers first, each the earliest that it could. One that's left over could be a return's own if it's to that borrower or to an unknown party, unless a transfer, or the lender having the work, surely comes between. Such a return ends no other loan.
