# Notes

## Open questions
SPEC.md is a short brief. Each of these is the answer that the service gives until the owner gives another.

- **Should a trip wait for the card statement before it's paid?** The service can't know of a charge that hasn't been uploaded. It lets finance settle, and a late charge for a reimbursed line reopens the trip with that money owed back.
- **How much does a provided meal take off the allowance?** Breakfast 20%, lunch 30% and dinner 50%. The first and last days of a trip are full days.
- **How close must a charge be?** The same cardholder, the same amount to the cent, at most three days apart, and a like merchant name.
- **Which trip pays for a day that two trips share?** The one that claims it first. A second claim is refused.
- **Who bears spending over an approved limit?** The employee, unless an approver raises the limit.
- **Is there more than one currency?** No. A foreign expense is claimed at what it cost in the company's currency.

## Rules that must always hold
1. An expense paid by company card is never also reimbursed.
2. A person gets at most one meal allowance per day, even when trips overlap.
3. When two card charges fit a line equally well, a person must choose.
4. A card charge explains at most one line, and none drops off the unexplained list without a reason.
5. Every cent that's claimed is either the company's or the employee's, and the company's part never passes what was approved.
6. Nobody is paid twice: a settled trip leaves nothing owed either way.
7. Nobody approves or pays their own expenses, or sees a colleague's unless they're the manager or in finance.
