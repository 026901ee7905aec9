# Notes

## Open questions
None.

## Rules that must always hold
1. An expense paid by company card is never also reimbursed.
2. A person gets at most one meal allowance per day, even when trips overlap.
3. When two card charges fit a line equally well, a person must choose.
4. A card charge counts at most once, on one line or as one trip's private spending, even when requests race. None drops off the unexplained list without a reason.
5. Every cent that a line costs is either the company's or the employee's, and the company's part never passes what was approved.
6. Nobody is paid twice: a settled trip leaves nothing owed either way.
7. Nobody approves or pays their own expenses, or sees a colleague's unless they're the manager or in finance.
8. Nobody gets a held line reimbursed by a ruling on their own expenses.
9. A cash expense that no charge puts in doubt is reimbursed with no extra step.
10. No report takes an employee past 5,000 lines of one amount, even when two are sent at once.
11. On a settled trip, the charges on its lines and its private list, plus all payments to the traveler, less those collected, equal the company's share plus the meal allowances.
12. The pairs don't depend on the order in which the lines and charges arrived.
13. A person's choice or list is never overruled by an automatic pair.
14. A charge never stops holding a line because the traveler chose it for an unlike merchant's line.

## Other rules
Trips and reports
- A category that the terms leave out has a limit of 0. Card payments use a limit before the employee's own do.
- The employee bears what's over a limit, unless an approver raises it.
- There's one currency. A foreign expense is claimed at what it cost in that currency.
- An advance is refused if the trip's advances would then add up to more than its limits and full meal allowances.
- A report can't be edited. Until it's settled it can be withdrawn or rejected, even after approval, which frees its charges and meal days. After that it's final.
- A line may be dated outside its trip, as a ticket that's bought ahead is. A meal day may not, and a trip's dates can't be amended to leave one out.
- Cash from an advance is claimed as `own_money`.
- Two cash lines that look alike are both reimbursed, if their reports are approved and no charge puts them in doubt.

Hotels and meals
- A bill has to add up to its line. A discount is taken off the item that it's for.
- A room is allowed up to the nightly limit, for each night from the trip's first day to the eve of its last. A trip's bills share that limit, in the order they were filed. One that costs 0.00 uses none of it, and any other uses it as billed, even if part was refunded.
- On a bill with any room, room tax is allowed in the same proportion as that bill's rooms, rounded half up, whatever its date.
- On a bill with no room, room tax is allowed in full on the trip's days, first and last included, as parking and internet are on any bill. It counts towards the lodging limit, and not the nightly one.
- A meal that's on a receipt or a hotel bill is personal, since the allowance pays for meals. If the card paid for it, it comes off the balance.
- A day's allowance has to be claimed, and the employee says which meals were provided.
- A provided breakfast takes off 20%, lunch 30% and dinner 50%. A trip's first and last days are full days.
- A day that two trips share goes to the one that claims it first. A second claim is refused.

Matching
- An automatic pair needs the same cardholder, the same amount to the cent, at most three days between them, and names that begin alike.
- Names are compared without their case, accents, punctuation, store numbers or words such as "hotel". A vowel sign or other mark never splits a word.
- Names that only differ in their vowel signs are the same merchant, as the owner has decided.
- Two names begin alike if they're the same merchant, if one is the other cut short to five bytes or more, or if they have the same first word, of three letters or more. Marks only count for that last test. A mark or a digit isn't a letter, and a Korean syllable is one. A name with nothing but store numbers and words such as "hotel" has no first word for that test.
- For every other rule, merchants are also alike if one's first word, however short, is any whole word of the other.
- A line that's claimed as `own_money` is matched too, and a charge overrules the claim.
- A run is two or more of an employee's lines, on any trips and however they were claimed, with one amount and the same merchant, each 0 to 3 days after the one before. It goes as far as it can, and leaves out lodging, lines with a choice or a list, and rejected or withdrawn reports.
- A run's delay is the smallest, from 0 to 3 days, at which each of its lines can have a charge of its own, dated exactly that much later. That charge has the same merchant, and isn't chosen, listed or ruled out for the line. Each line is paired with its charge, even if another is as near or nearer.
- A line with several such charges needs a choice, even if another line gets one of them. No line outside the run is paired with one automatically.
- All other lines, with any run that has no delay, are matched among the charges that runs haven't paired. The same merchant beats a similar one, and then the nearer day wins. For a hotel, any day of the bill counts as the line's day.
- Automatic pairs are worked out afresh at each change, so a later charge or line can undo one. A person's choice stands until it's undone or its report is void.
- A line with no pair needs a choice if a free charge of its amount is within three days, whatever the merchant. A cash line also does if a like merchant's charge in those days is paired with another line.
- A cash line with no pair also needs a choice while a like merchant's charge of its amount is on no line and in no list, and is dated up to 365 days before it. For a hotel, that's before the earliest day of the line and its bill. A note on the charge makes no difference.
- If that line is airfare, lodging, or 100.00 or more, such a charge holds it whatever the merchant.
- It also does while another line of its employee, on any trip, has its amount and a like merchant, is at most three days from it, and is paired with a charge. That charge's own date and merchant don't matter.
- It also does if finance had chosen a charge for such a line when that line's report was rejected or withdrawn, whichever line the charge is on now.
- A charge that the traveler chose for an unlike merchant's line also holds other cash lines as a free one does, until finance rules it out for them or makes that choice itself. By rule 14, that includes the cash twin of any line that it could be paired with automatically: one of its amount and a like merchant, at most three days from that line.
- Only finance can rule a charge out for a line, and then that charge no longer holds that line. One of another amount has to be among the line's candidates, or already ruled out for it.
- Once a line's report is rejected or withdrawn, a charge that was ruled out for it is never paired automatically with an `own_money` line of the same `day`, amount and merchant. For runs and ties it counts as ruled out, so the line can get another charge. It still holds the line as any other charge would, and is its candidate, until finance rules again.
- A line's candidates are the charges of its amount within three days, and any others that hold it, leaving out those that are ruled out. Those others are never paired with it automatically. A traveler who has chosen one of them can still change to another, but a line with any other pair has only the near ones.
- A stored line keeps its status until a line, a charge or a list of its employee and amount next changes, even if the service's rules have changed since.
- A traveler chooses among a line's candidates, and can't change finance's choice. Finance can choose a charge of any date. A choice always needs equal amounts, even among the candidates.
- A card file's columns can be in any order, and any others are ignored, even a currency.
- A card file is saved whole or not at all, and a known reference with other details refuses it. A charge can't be deleted: finance explains a wrong one, and rules it out for any line that it fits.
- A refund is a negative charge. It's never paired, and changes no settlement until finance lists it.
- A charge is explained by finance's note, by a list, or by a line of a report that's not rejected or withdrawn. One with a note can still be paired.

Lists of charges
- Finance can list all of a line's charges, or a trip's private spending, but never on their own expenses. A list replaces the earlier one, and an empty one removes it. The same list again, in any order, changes nothing, so an empty one leaves a pair or a choice alone.
- The line's report may be settled, but not rejected or withdrawn (409 `void_line`). The trip has to be approved, settled or reopened (409 `not_approved`).
- A listed charge may have any amount, date, merchant or note, and may be a refund or ruled out for that line.
- A refusal changes nothing. In order, a list gets 400 for a repeated id or more than 100, 404 for an unknown one, 409 `does_not_fit` for another cardholder's charge or a sum below zero or above the largest amount, and 409 `charge_taken` for a charge that's in another list or was chosen for another line. An automatic pair gives way.
- A line with a list is `paired`, and none of it is reimbursed. It has no `charge_id` or `chosen_by`, and an earlier choice doesn't come back when the list is removed. Any other line's `charge_ids` is empty.
- Choosing, undoing a choice or ruling out on a line with a list gets 409 `has_charges`. Rejecting or withdrawing its report frees the charges.
- A line's cost is its list's sum, or else its amount. It's allowed what it would be without a list, or its cost if that's less, and the rest of its cost is personal. Category totals count costs, even in `claimed`.
- A trip's private total comes off its balance, apart from `owed_for_card`, and uses no limit. A manager sees a list's ids and sum, but not its charges.
- Other lines treat a listed charge as one that finance chose for another line. So they can't take it, and it holds a cash line of its amount that has a like merchant within three days.
- A line's list also holds a cash line with a like merchant, at most three days from that line, even after a rejection or withdrawal. If the two lines have one amount, each positive charge in the list holds it. Otherwise only those of the cash line's amount do, whatever their own names and dates.

Settling
- Settling doesn't wait for the card statement. A late charge that pairs with a reimbursed line, or holds it, reopens the trip with that money owed back.
- A settlement counts submitted reports too, as a forecast. It can't be settled while a report is undecided, or a line needs a choice or awaits its charge.
- Nor can it be while one of its lines is only `out_of_pocket` thanks to other trips' undecided reports, as when a line of theirs has taken the charge that would hold it. Those with a line or a listed charge of its amount are then in `reports_to_approve`. They don't reopen a trip that's already settled, unless a line's status changes.
- A trip can be settled before its last day, as when it's called off after an advance. Unexplained charges don't hold it up.
- A new report, an advance, new terms, a change to one of its lists or a change in a line's status reopens a settled trip. So does undoing a line's choice or ruling out its charge, even if it's then paired again. Settling it again pays only the difference.
- A trip that an older build settled is reopened at the upgrade if it has allowed tax on a bill with no room, on a report that counts. That's so even if its lodging limit leaves nothing more to pay.

Accounts
- A request goes by its sender's token and role as they are when it's carried out, and not when it began.
- `ADMIN_TOKEN` signs in as account 1. A token that's made for that account works beside it, and changing either doesn't end the other.

Sizes
- An amount is at most 1,000,000,000.00, and a year is from 1900 to 9999.
- An employee can have 100 trips waiting for approval. A trip can have 100 reports and 1,000 lines, counting those that were rejected or withdrawn.
- An employee's 5,000 lines of one amount are counted over all trips, with settled ones and without those that were rejected or withdrawn. A report that would pass that gets 409 `over_quota`, and none of it is saved.
- Someone who's already past that limit keeps those lines, and can file other amounts and meal days. It never refuses a card file.
- A report is at most 1 MiB, with 366 meal days and 500 items on a bill. A card file is at most 4 MiB, with 10,000 charges.
- A card file that moves 250,000 pairs, as for 500 cardholders with runs of 500 fares, is saved within 15 s on four idle cores.
- Other writes may have to wait while a large card file is saved: several seconds for the largest, and at most 15.
- Withdrawing or rejecting a report takes about 15 s if each of its 1,000 lines has a list of 100.
