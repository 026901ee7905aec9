# Trip expense settlement

An HTTP service on Postgres that matches expense claims to travel approvals and company card charges, and works out who owes whom after each trip. It splits hotel bills into allowed and personal parts, takes provided meals off the daily allowance, settles the tips, refunds and private spending that finance lists, and shows the card charges that nobody has explained. NOTES.md has the open questions and the finer rules.

## Running it

Postgres 14 or later has to be installed.

    export ADMIN_TOKEN=$(openssl rand -hex 16)
    stet run        # serves http://127.0.0.1:8080, on a development database
    stet release    # writes a program to out/, which uses the Postgres that DATABASE_URL names

Stop any older build before you start this one on its database. The first start rewrites the table of lines, to add two columns, and fails if it sees that table in use. It changes no line's status or pair. An older build would match by its own rules. One from before lists would also ignore lists, and could settle a trip without them, or without the city tax that the first start reopens it for. It won't start after that.

`HOST` and `PORT` set the address, and `HOSTS` the names that it answers to. Here is one trip on an empty database, with the admin acting as approver and finance:

```sh
as() { token=$1 path=$2; shift 2; curl -s "127.0.0.1:8080$path" -H "Authorization: Bearer $token" "$@"; echo; }

as $ADMIN_TOKEN /accounts --json '{"name": "Ann", "role": "employee"}'
ANN=$(as $ADMIN_TOKEN /accounts/2/token -X POST | cut -d'"' -f4)

as $ANN /trips --json '{"purpose": "Berlin fair", "terms": {
  "first_day": "2027-03-01", "last_day": "2027-03-02", "limits": {"ground": 100, "lodging": 200},
  "nightly_room_limit": 150, "daily_meal_allowance": 60}}'
as $ADMIN_TOKEN /trips/1/approve --json '{}'
as $ADMIN_TOKEN /trips/1/advances --json '{"amount": 50}'

as $ANN /trips/1/reports --json '{
  "lines": [
    {"category": "ground", "day": "2027-03-01", "merchant": "Taxi Berlin", "amount": 32.50, "paid_with": "own_money"},
    {"category": "lodging", "day": "2027-03-02", "merchant": "Hotel Adlon", "amount": 192, "paid_with": "company_card",
     "bill": [{"day": "2027-03-01", "kind": "room", "amount": 180}, {"day": "2027-03-01", "kind": "minibar", "amount": 12}]}],
  "meal_days": [{"day": "2027-03-01"}, {"day": "2027-03-02", "provided": ["breakfast"]}]}'
as $ADMIN_TOKEN /reports/1/approve -X POST

as $ADMIN_TOKEN /charges -H 'Content-Type: text/csv' --data-binary 'reference,employee_id,day,merchant,amount
T-1001,2,2027-03-03,ADLON BERLIN 0042,192.00
T-1002,2,2027-03-02,DUTY FREE,55.00'

as $ANN /trips/1/settlement            # 32.50 + 108.00 for meals - 42.00 personal - 50.00 advanced
as $ADMIN_TOKEN /trips/1/settle --json '{"balance": 48.50}'
as $ADMIN_TOKEN /charges/unexplained   # the duty free
```

## Routes

An account's role is `employee`, `finance` or `admin`, and an admin can do all that finance does. An *approver* is the traveler's manager or someone in finance. Nobody is approver or finance for their own expenses.

| Route | Who | What it does |
|-|-|-|
| `POST /accounts`, `PUT /accounts/:id` | admin | Saves `name`, `role` and an optional `manager_id` |
| `POST /accounts/:id/token` | admin | Makes a bearer token, and ends the last one |
| `GET /accounts` | finance | Lists the accounts |
| `POST /trips` | anyone | Asks for a trip, with its `purpose` and `terms` |
| `GET /trips`, `GET /trips/:id` | traveler, approver | Filters by `employee_id` and `status`: `requested`, `rejected`, `approved`, `settled` or `reopened` |
| `POST /trips/:id/approve`, `…/reject` | approver | Approves with `{}`, or with other `terms`. Approving again amends them |
| `POST /trips/:id/advances` | finance | Records a cash advance of `amount` |
| `POST /trips/:id/reports` | traveler | Files `lines`, `meal_days` or both |
| `GET /reports`, `GET /reports/:id` | traveler, approver | Filters by `trip_id` and `status`: `submitted`, `approved`, `settled`, `rejected` or `withdrawn` |
| `POST /reports/:id/approve`, `…/reject` | approver | Decides on a report |
| `POST /reports/:id/withdraw` | traveler | Takes a report back |
| `POST /charges` | finance | Uploads a CSV file. Charges that it already has are skipped |
| `GET /charges`, `GET /charges/unexplained` | cardholder, finance | Filters by `employee_id` |
| `POST /charges/:id/explain` | finance | Gives a `note` for a charge that no line will claim |
| `GET /lines/:id/candidates` | traveler, finance | Lists the charges that could be for a line |
| `PUT /lines/:id/choice`, `DELETE …` | traveler, finance | Pairs the line with `charge_id`, or undoes that |
| `POST /lines/:id/rule-out` | finance | Says that `charge_id` isn't for this line |
| `PUT /lines/:id/charges` | finance | Lists all of the line's `charge_ids`, in place of its pair or choice. Returns the line |
| `PUT /trips/:id/private-charges` | finance | Lists the `charge_ids` to collect as private spending. Returns the settlement |
| `GET /trips/:id/settlement` | traveler, approver | Shows the splits, the payments, the `open_items`, and the `balance`, which is positive if the company owes |
| `POST /trips/:id/settle` | finance | Records that the `balance` it names was paid or collected |
| `GET /healthz` | no sign-in | Says whether the server is ready |

- **Categories** with limits are `airfare`, `ground`, `lodging`, `fees` and `other`. A line can also be `meals` or `personal`, which the employee bears.
- **A lodging line's `bill`** has `room`, `room_tax`, `parking` and `internet`, which can be allowed, and `meals`, `minibar`, `laundry`, `leisure` and `other`, which are personal.
- **A line's `status`** is `paired`, `needs_choice`, `awaiting_charge` or `out_of_pocket`. Only the last is reimbursed.
- **Pages** have `items`, and a `next` to pass as `after`. **Errors** have an `error`, and often a `code` and a `field`. Send an `Idempotency-Key` header to make a write safe to retry.

## Merchants' names

Names are compared without their case, accents, punctuation, store numbers or words such as "hotel". A vowel sign or other mark never splits a word.

- **An automatic pair needs names that begin alike.** They're the same, or one is cut short, or they have the same first word, of three letters or more. So Uber is paired with UBER *TRIP, and Lufthansa with LUFTHAN 2201234.
- **For every other rule,** two merchants are also *like* each other if one's first word is anywhere in the other. So COURTYARD BY MARRIOTT can hold a Marriott Downtown line, but only a person can pair them.

## Daily fares that the card charges late

A *run* is two or more of an employee's lines, on any trips, with one amount and the same merchant, each at most three days after the one before. It leaves out lodging, lines with a choice or a list, and rejected or withdrawn reports.

Its *delay* is the smallest, from 0 to 3 days, at which each line has a charge of its own, from the same merchant and dated exactly that much later. Each line is paired with that charge, even if another is nearer. So fares on March 1, 2 and 3 get the charges of March 2, 3 and 4. Other lines are then matched among the charges that are left.

These are automatic pairs like any others. Fares that an older build paired stay as they are until a line, a charge or a list of their employee and amount next changes.

## Tips, split payments, refunds and private spending

Finance settles these by listing up to 100 of the traveler's charges, of any amount, date or merchant. A list replaces the earlier one, and an empty one removes it. Changing it reopens a settled trip.

- **A line with a list** is `paired`, and its `cost` in the settlement is the list's sum. It's allowed what it would be without the list, or its cost if that's less. So the traveler bears an unclaimed tip, and a refund comes off the personal part first.
- **A trip's private list** shows as `private_charge_ids`. Their sum, `private_total`, comes off the balance and uses no limit.

## Card payments that are claimed as own money

Unless finance lists its charges, a card payment that's claimed as `own_money` is caught only once its charge is uploaded, at the exact amount, and within these dates and names. The line is paired, or held as `needs_choice`, if a charge of its employee and amount:
- is within three days of it, and has a like merchant or is free, which means on no other line and in no list,
- or is dated up to 365 days before it, and is free. It needs a like merchant, unless the line is airfare, lodging, or 100.00 or more,
- or is on another line that has a like merchant and is within three days of it,
- or was on such a line by finance's choice or list, when that line's report was rejected or withdrawn.

If that other line has this one's amount, the last two go for each positive charge in its list, whatever the charge's amount.

A charge that the traveler chose for an unlike merchant's line still counts as free here, until finance makes that choice itself. For the third condition, it also counts as being on each line that it could be paired with automatically.

Anything else is reimbursed. A held line waits until someone chooses a charge for it, or finance rules out each charge that holds it. If another line releases it by taking the charge, it isn't paid until that line's report is approved, even on another trip.

A ruling outlasts its report. Once that's rejected or withdrawn, the charge is never paired automatically with an `own_money` line of the same day, amount and merchant. It still holds that line, so finance has to rule again.

## Limits
Names and holds
- **A smaller expense under another name can still be paid twice.** That's one under 100.00 that isn't airfare or lodging, and whose charge is over three days before it.
- **Unrelated names that begin alike can still be paired,** such as Berlin Taxi and BERLIN DUTY FREE, or two that only differ in their vowel signs.
- **A card payment that's claimed as cash is reimbursed if its charge has a tip, or is over three days late.** The charge stays unexplained, but the settlement doesn't mention it.
- **A made-up line can release a held one,** by taking its charge under a like name, and its approver is the only check on that. While its report is undecided, it can also keep a settled trip from reopening.
- **A charge that paid for nothing can still be paired with a cash line,** even if it was reversed or its note says that it's disputed.
- **Each ruling is for one line and one charge.** So ten cash fares after 40 free charges of that fare need 400.
- **A line that an older build left `out_of_pocket` can still be paid twice.** The new rules only reach it when a line, a charge or a list of its employee and amount next changes.

Fares
- **Fares with uneven delays, or with a charge still to come, are matched one by one.** That includes a card that dates Friday's fare on Monday.
- **A new fare whose charge hasn't come unpairs its whole run,** even before it's approved, and that can reach back years. It can reopen a settled trip, which can be settled again once the charge comes.
- **One fare that really was cash spoils a run.** It can get the previous day's charge and go unpaid, while a card fare awaits that charge.
- **A fare with two charges at its run's delay needs a choice,** as when someone rides twice in a day. The rest of its run is still paired.

Charges and bills
- **A charge of another amount than its line stays unexplained** until finance deals with it, by a list or a note.
- **A wrong charge can't be corrected,** and any file with the right row for its reference is refused. A file that's cut short in its last cell saves such a charge.
- **Someone in finance can upload their own card's charges.**
- **A refund for a room comes off the bill's personal part first,** so the company can end up paying for the minibar.
- **A bill that's paid partly in cash is filed as two lines,** since none of a line with a list is reimbursed.
- **The amount of room tax isn't judged,** since the service can't know the right rate. The approver and the lodging limit are the only checks on it.
- **The same cash bill can be paid on two trips.** Its approvers are the only check on that.

Trips and accounts
- **Ruling out the charge of a settled card line leaves it awaiting another,** and its report is final. The trip can't be settled again until finance gives the line some charge, even a made-up one.
- **Some mistakes can't be mended.** A void report's lines still count towards its trip's 1,000. Settled meal days can't be moved or freed, even if the trip never took place.
- **New terms may take a budget below its advances,** as when a trip is cut short. The settlement collects the excess.
- **An admin is trusted, and may make anyone's token,** and so act as them. When an admin is demoted, the tokens that they made have to be replaced by hand.

Sizes
- **An employee can have 5,000 lines of one amount,** over all trips. A report that would pass that gets 409 `over_quota`. NOTES.md has the other sizes.
- **There's no further cap on lines or charges.** So an employee who has very many can slow a card file. One that moves 250,000 pairs takes 12 to 13 s on four idle cores, and one that needs over 30 s has to be split.
- **A large write may get 503 under load.** Nothing of it is saved then, and it can be sent again.

## What's proved, and what isn't

### Proved
The proofs cover the calculations of pairs and settlements, whenever they give an answer. They leave three gaps, which are only tested:
- **What goes in and out.** That's loading the right rows, passing them on correctly, with people's choices, lists and rulings, and saving the answers.
- **Which merchants are the same or alike.** That includes which names begin alike. The rules below take it as given. It's only proved that a name is the same as itself, and that the order of two names makes no difference.
- **Which lines make a run, and what its delay is.**

So it isn't proved that a card payment is never also reimbursed, but only that the [four conditions](#card-payments-that-are-claimed-as-own-money) catch the ones that they describe.

Matching
- No charge is given to two lines, or taken from a choice or a list. A line with a choice or a list gets no other charge.
- An automatic pair has equal amounts and names that begin alike, is at most three days apart, and hasn't been ruled out. Nor has it been for a void line of the same day, amount and merchant, if the line is `own_money`. Below, "ruled out" covers that too for pairs, but not for holds.
- If a line's run has a delay, the line gets the charge of its amount and merchant at that delay, leaving out any that's chosen, listed or ruled out for it. It gets none if there are several, or if that charge is also another line's only one.
- Any other line is paired exactly when it and one of the remaining charges are each other's best fit. The same merchant beats a similar one, then the nearer day wins, and nothing else breaks a tie. It never gets a charge that a run could use at its delay.
- An `own_money` line with no pair is `needs_choice` if a charge meets one of the four conditions, and hasn't been ruled out for it. Otherwise it's `out_of_pocket`. That includes what a charge holds once the traveler has chosen it for an unlike merchant's line.
- A `company_card` line with no pair is `needs_choice` if a free charge of its amount, under any name, is within three days and hasn't been ruled out for it. Otherwise it's `awaiting_charge`.
- A line's candidates are exactly the charges that NOTES.md describes, and `PUT /lines/:id/choice` lets a traveler choose only among them. A free charge that's over three days away is a candidate only for an `own_money` line, by the second or the fourth condition.

Money
- A hotel room is allowed for each of the trip's nights, up to what the trip's earlier bills have left of the nightly limit. Room tax is allowed in the same proportion as the bill's rooms, to the nearest cent. Parking and internet are allowed on the trip's days, and so is tax on a bill with no room. Nothing else on a bill is.
- A bill is allowed in full if it has only rooms, tax, parking and internet, all within the trip and its nightly limit. Its cost and the lodging limit still cap it after that.
- A day's allowance is the full one less the provided meals' shares, to the nearest cent.
- A line is allowed no more than its cost, and otherwise what it would be without a list. The rest of its cost is personal. A hotel bill that costs 0.00 uses none of the nightly limit.
- In each category the company bears the allowed total or the limit, whichever is less, and card payments use the limit first. The employee bears the rest. A held line counts for neither until it's decided.
- A settlement reimburses no more than its `out_of_pocket` lines add up to.
- The balance is what's reimbursed plus the meal allowances, less the employee's share of card payments, the private total and what's already been paid.
- Once the balance is paid, the trip has cost the company just its share plus the meal allowances. That counts the card's lines, the private total and all payments. It leaves out charges that are on no line and in no list.
- One check on a list is that all of its charges are the traveler's, and that their sum is from zero to the largest amount. That check is proved right, but it's only tested that both routes make it.
- A settlement payment is always the trip's balance as that request worked it out, and is never recorded while open items are listed. Finding the open items is only tested. One call of `POST /trips/:id/settle` records at most one payment.

### Checked by the compiler
- A route can only write lines, charges, lists and rulings inside `pairing.change`, and only those of the employees and amounts that it then pairs again. A charge's note is the one exception. The limit to those rows is checked on each write.
- A statement can only reach a table through src/access.stet.
- No route takes one of the library's signed-in callers, which aren't checked again in the transaction. That those of src/access.stet are is only tested.

### Checked by the database, at each commit
- A person has at most one meal claim a day, on a day of its trip.
- A charge is in at most one pair or list, of its own cardholder, and a pair has equal amounts. Only its note can change, and it's never deleted.
- A line is `paired` exactly if it has one charge or a list, and it never has both. Its list is void when it is, and is then kept.
- A report's lines and meal days stay as they were filed, apart from a line's pairing, and none is added once it's decided. They're void exactly when it's rejected or withdrawn. A settled report never changes.
- A new report leaves its employee with at most 5,000 lines of each of its amounts, not counting void ones.
- A trip becomes settled only along with a settlement payment, and has no open items while it is. A new report, an advance, new terms, a change to one of its lists or a change in a line's status has to reopen it. Payments never change.
- A decision on a trip or a report, a payment, a note, a list and a ruling each name who made them, and that's never the traveler, unless they withdraw a report.

These rules add a few milliseconds to a small write. Those that read a line's status or charge are hand-written triggers, which are fast enough for a card file that moves many pairs.

### Only tested
- Which merchants are alike, the limit on advances, and the limits on sizes. Names are drawn from known words in four scripts.
- That a charge holds each line that it held before the traveler chose it for an unlike merchant's line. Random lines are compared before and after such choices.
- Which lines make a run, what its delay is, and that the pairs don't depend on the order in which lines and charges arrived. Random fares are shuffled, and compared with a separate model.
- Which settled trips the upgrade reopens for their city tax, and that it leaves stored lines alone.
- A list's other refusals, that a line's cost is its list's sum, and that the same list again changes nothing.
- That finance's choices and rulings are kept when their line is voided, and that a trip waits for another trip's report that releases one of its lines.
- Loading the right rows, saving the pairs, the lists of open items and of unexplained charges, and so that a settled trip's balance is 0. One test takes random steps on trips, reports, charges and choices, and compares the service with a separate model after each.
- Who may see or do what. One test tries each route as a stranger, and two compare what outsiders are told with and without a colleague's claim or charge. Ids come from shared counters, so they do show how many trips, reports and charges there are. A manager can also tell from a line's status that some charge fits it.
- Requests that race, and that no request gets a 500. test/largest.py sends the largest inputs to the built server, and `slow/largest.sh busy` does that while someone else keeps filing reports. There a large write that gets 503 has to have saved nothing, and is sent again until it's saved once. `slow/largest.sh full` sends its card files against 5,000 lines with different names, and not 1,000, and gives 1,000 lines the longest list, and not 50. `slow/largest.sh fares` times the card file for 500 cardholders with long runs of fares, and not 20.
