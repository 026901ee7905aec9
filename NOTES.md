# Notes

## Open questions
None.

## Rules that must always hold
The top of src/main.stet says what keeps each of these, under the same numbers.
1. An expense paid by company card is never also reimbursed.
2. A person gets at most one meal allowance per day, even when trips overlap.
3. When two card charges fit a line equally well, a person must choose.
4. A card charge counts at most once, on one line or as one trip's private spending, even when requests race. None drops off the unexplained list without a reason.
5. Every cent that a line costs is either the company's or the employee's, and the company's part never passes what was approved.
6. Nobody is paid twice, and a settled trip leaves nothing owed either way. The charges on its lines and its private list, plus all payments to the traveler, less those collected, equal the company's share plus the meal allowances.
7. Nobody approves or pays their own expenses, or gets a held line of their own reimbursed by their own ruling.
8. Nobody sees a colleague's expenses unless they're the manager or in finance.
9. A cash expense that no charge puts in doubt is reimbursed with no extra step.
10. No report takes an employee past 5,000 lines of one amount, even when two are sent at once.
11. The pairs don't depend on the order in which the lines and charges arrived.
12. A person's choice or list is never overruled by an automatic pair.
13. A charge never stops holding a line because the traveler chose it for an unlike merchant's line.
14. README.md's example runs as shown, however often it's followed and whatever ran in the checkout before. Following it never changes the development data.

## Other rules
README.md explains the words, and has the rules for pairs, names, runs and holds.

### Trips and reports
- A category that the terms leave out has a limit of 0.
- There's one currency. A foreign expense is claimed at what it cost in that currency.
- An advance is refused if the trip's advances would then add up to more than its limits and full meal allowances. Cash from an advance is claimed as `own_money`.
- A report can't be edited. Until it's settled it can be withdrawn or rejected, even after approval, which ends its choices and frees its charges and meal days.
- A line may be dated outside its trip, as a ticket that's bought ahead is. A trip's dates can't be amended to leave out a meal day that's claimed.

### Hotels and meals
- A bill has to add up to its line. A discount is taken off the item that it's for.
- A trip's days include its first and last, and its nights end on the eve of its last. Its bills use the nightly limit in the order they were filed, and as billed, even if part was refunded.
- Room tax that follows a bill's rooms is rounded half up, and its date doesn't matter. Tax on a bill with no room counts towards the lodging limit, and not the nightly one.
- A day's allowance has to be claimed, and the employee says which meals were provided. Breakfast takes off 20%, lunch 30% and dinner 50%. A trip's first and last days are full days.
- A day that two trips share goes to the one that claims it first. A second claim is refused.

### Card files
- A card file's columns can be in any order, and any others are ignored, even a currency. It's saved whole or not at all.
- A refund is a negative charge. It's never paired, and changes no settlement until finance lists it.
- A charge is explained by finance's note, by a list, or by a line that isn't void. For a wrong charge, finance gives a note, and rules it out for any line that it fits.

### Choices and rulings
- A line's candidates are the charges of its amount within three days, and any others that hold it, leaving out those that are ruled out. A traveler who has chosen one of those others can still change to another, but a line with any other pair has only the near ones.
- A traveler can't change finance's choice. Finance can choose a charge of any date. A choice always needs equal amounts, even among the candidates.
- Finance can only rule out a charge of another amount if it's among the line's candidates, or is already ruled out for it.

### Lists of charges
- The same list again, in any order, changes nothing, so an empty one leaves a pair or a choice alone.
- The line's report may be settled, but not void (409 `void_line`). The trip has to be approved, settled or reopened (409 `not_approved`).
- A listed charge may have a note, or be ruled out for that line.
- A refusal changes nothing. In order, a list gets 400 for a repeated id or more than 100, 404 for an unknown one, 409 `does_not_fit` for another cardholder's charge or a sum below zero or above the largest amount, and 409 `charge_taken` for a charge that's in another list or was chosen for another line. An automatic pair gives way.
- A line with a list has no `charge_id` or `chosen_by`, and an earlier choice doesn't come back when the list is removed. Any other line's `charge_ids` is empty.
- Choosing, undoing a choice or ruling out on a line with a list gets 409 `has_charges`.
- Category totals count lines' costs, even in `claimed`. The private total isn't part of `owed_for_card`.
- A manager sees a list's ids and sum, but not its charges.

### Settling
- Settling doesn't wait for the card statement or the trip's last day, and unexplained charges don't hold it up. A late charge that pairs with a reimbursed line, or holds it, reopens the trip with that money owed back.
- A settlement counts submitted reports too, as a forecast. It can't be settled while a report is undecided, or a line needs a choice or awaits its charge.
- When a trip waits for other trips' undecided reports, its `reports_to_approve` has those with a line or a listed charge of the released line's amount. They don't reopen a trip that's already settled, unless a line's status changes.
- Undoing a line's choice or ruling out its charge reopens a settled trip, even if the line is then paired again. Settling a trip again pays only the difference.

### Accounts
- A request goes by its sender's token and role as they are when it's carried out, and not when it began.
- `ADMIN_TOKEN` signs in as account 1. A token that's made for that account works beside it, and changing either doesn't end the other.

### Sizes
- An amount is at most 1,000,000,000.00, and a year is from 1900 to 9999.
- An employee can have 100 trips waiting for approval. A trip can have 100 reports, counting void ones.
- Nothing is saved of a report that would pass the 5,000 lines of one amount, which include settled ones. Someone who's already past that limit keeps those lines, and can file other amounts and meal days. It never refuses a card file.
- A report is at most 1 MiB, with 366 meal days and 500 items on a bill. A card file is at most 4 MiB, with 10,000 charges.
- A card file that moves 250,000 pairs, as for 500 cardholders with runs of 500 fares, is saved within 15 s on four idle cores.
- Other writes may have to wait while a large card file is saved: several seconds for the largest, and at most 15.
- Withdrawing or rejecting a report takes about 15 s if each of its 1,000 lines has a list of 100.
