# Trip expense settlement

An HTTP service on Postgres that matches expense claims to travel approvals and company card charges, and works out who owes whom after each trip. It splits hotel bills into allowed and personal parts, takes provided meals off the daily allowance, and lists the card charges that nobody has explained. NOTES.md has the open questions and the finer rules.

## Running it

Postgres 14 or later has to be installed.

    export ADMIN_TOKEN=$(openssl rand -hex 16)
    stet run        # serves http://127.0.0.1:8080, on a development database
    stet release    # writes a program to out/, which uses the Postgres that DATABASE_URL names

Stop any older build before you start this one on its database. The first start reopens the settled trips that are owed a city tax, and a build that's still serving could settle them again without it. An older build won't start after that.

`HOST` and `PORT` set the address, and `HOSTS` the names that it answers to. Here is one trip on an empty database, with the admin acting as approver and finance:

```sh
as() { token=$1 path=$2; shift 2; curl -s "127.0.0.1:8080$path" -H "Authorization: Bearer $token" "$@"; echo; }

as $ADMIN_TOKEN /accounts --json '{"name": "Ann", "role": "employee"}'
ANN=$(as $ADMIN_TOKEN /accounts/2/token -X POST | cut -d'"' -f4)

as $ANN /trips --json '{"purpose": "Berlin fair", "terms": {
  "first_day": "2027-03-01", "last_day": "2027-03-02", "limits": {"ground": 100, "lodging": 200},
  "nightly_room_limit": 150, "daily_meal_allowance": 60}}'
as $ADMIN_TOKEN /trips/1/approve --json '{}'
as $ADMIN_TOKEN /trips/1/advances --json '{"amount": 50}'

as $ANN /trips/1/reports --json '{
  "lines": [
    {"category": "ground", "day": "2027-03-01", "merchant": "Taxi Berlin", "amount": 32.50, "paid_with": "own_money"},
    {"category": "lodging", "day": "2027-03-02", "merchant": "Hotel Adlon", "amount": 192, "paid_with": "company_card",
     "bill": [{"day": "2027-03-01", "kind": "room", "amount": 180}, {"day": "2027-03-01", "kind": "minibar", "amount": 12}]}],
  "meal_days": [{"day": "2027-03-01"}, {"day": "2027-03-02", "provided": ["breakfast"]}]}'
as $ADMIN_TOKEN /reports/1/approve -X POST

as $ADMIN_TOKEN /charges -H 'Content-Type: text/csv' --data-binary 'reference,employee_id,day,merchant,amount
T-1001,2,2027-03-03,ADLON BERLIN 0042,192.00
T-1002,2,2027-03-02,DUTY FREE,55.00'

as $ANN /trips/1/settlement            # 32.50 + 108.00 for meals - 42.00 personal - 50.00 advanced
as $ADMIN_TOKEN /trips/1/settle --json '{"balance": 48.50}'
as $ADMIN_TOKEN /charges/unexplained   # the duty free
```

## Routes

An account's role is `employee`, `finance` or `admin`, and an admin can do all that finance does. An *approver* is the traveler's manager or someone in finance. Nobody is approver or finance for their own expenses.

| Route | Who | What it does |
|-|-|-|
| `POST /accounts`, `PUT /accounts/:id` | admin | Saves `name`, `role` and an optional `manager_id` |
| `POST /accounts/:id/token` | admin | Makes a bearer token, and ends the last one |
| `GET /accounts` | finance | Lists the accounts |
| `POST /trips` | anyone | Asks for a trip, with its `purpose` and `terms` |
| `GET /trips`, `GET /trips/:id` | traveler, approver | Filters by `employee_id` and `status`: `requested`, `rejected`, `approved`, `settled` or `reopened` |
| `POST /trips/:id/approve`, `…/reject` | approver | Approves with `{}`, or with other `terms`. Approving again amends them |
| `POST /trips/:id/advances` | finance | Records a cash advance of `amount` |
| `POST /trips/:id/reports` | traveler | Files `lines`, `meal_days` or both |
| `GET /reports`, `GET /reports/:id` | traveler, approver | Filters by `trip_id` and `status`: `submitted`, `approved`, `settled`, `rejected` or `withdrawn` |
| `POST /reports/:id/approve`, `…/reject` | approver | Decides on a report |
| `POST /reports/:id/withdraw` | traveler | Takes a report back |
| `POST /charges` | finance | Uploads a CSV file. Charges that it already has are skipped |
| `GET /charges`, `GET /charges/unexplained` | cardholder, finance | Filters by `employee_id` |
| `POST /charges/:id/explain` | finance | Gives a `note` for a charge that no line will claim |
| `GET /lines/:id/candidates` | traveler, finance | Lists the charges that could be for a line |
| `PUT /lines/:id/choice`, `DELETE …` | traveler, finance | Pairs the line with `charge_id`, or undoes that |
| `POST /lines/:id/rule-out` | finance | Says that `charge_id` isn't for this line |
| `GET /trips/:id/settlement` | traveler, approver | Shows the splits, the payments, the `open_items`, and the `balance`, which is positive if the company owes |
| `POST /trips/:id/settle` | finance | Records that the `balance` it names was paid or collected |
| `GET /healthz` | no sign-in | Says whether the server is ready |

- **Categories** with limits are `airfare`, `ground`, `lodging`, `fees` and `other`. A line can also be `meals` or `personal`, which the employee bears.
- **A lodging line's `bill`** has `room`, `room_tax`, `parking` and `internet`, which can be allowed, and `meals`, `minibar`, `laundry`, `leisure` and `other`, which are personal.
- **A line's `status`** is `paired`, `needs_choice`, `awaiting_charge` or `out_of_pocket`. Only the last is reimbursed.
- **Lists** have `items`, and a `next` to pass as `after`. **Errors** have an `error`, and often a `code` and a `field`. Send an `Idempotency-Key` header to make a write safe to retry.

## Card payments that are claimed as own money

A card payment that's claimed as `own_money` is caught only once its charge is uploaded, at the exact amount, and within these dates and names. The line is paired, or held as `needs_choice`, if a charge of its employee and amount:
- is within three days of it, and has a like merchant or is on no other line,
- or is dated up to 365 days before it, has a like merchant, and is on no other line,
- or is on another line that has a like merchant and is within three days of it,
- or was on such a line by finance's choice, when that line's report was rejected or withdrawn.

Anything else is reimbursed. A held line waits until someone chooses a charge for it, or finance rules out each charge that holds it. If another line releases it by taking the charge, it isn't paid until that line's report is approved, even on another trip.

## Limits
- **A made-up line can release a held one.** Finance doesn't confirm a traveler's choice of a charge under another name. So a made-up line can take a charge and release the line that it held, and its approver is the only check on that. While its report is undecided, it can also keep a settled trip from reopening.
- **The amount of room tax isn't judged,** since the service can't know the right rate. The approver and the lodging limit are the only checks on it.
- **New terms may take a budget below its advances,** as when a trip is cut short. The settlement collects the excess.
- **An admin is trusted, and may make anyone's token,** and so act as them. When an admin is demoted, the tokens that they made have to be replaced by hand.
- **An employee can have 5,000 lines of one amount,** over all trips. A report that would pass that gets 409 `over_quota`. NOTES.md has the other sizes.

## What's proved, and what isn't

### Proved
These hold for every call that returns, of the lines, charges and terms that it's given.

Matching
- A line is paired automatically exactly when it and a charge fit each other better than anything else does, leaving out what people have paired. The same merchant beats a similar one, then the nearer day wins, and nothing else breaks a tie. No charge is given to two lines.
- An `own_money` line with no pair is `needs_choice` if a charge that hasn't been ruled out meets one of the four conditions above, and otherwise it's `out_of_pocket`.
- A `company_card` line with no pair is `needs_choice` if such a charge of its amount is within three days and on no line, whatever its name. Otherwise it's `awaiting_charge`, and it's never `out_of_pocket`.
- A line's candidates are exactly the charges that NOTES.md lists. So a traveler is never offered a free charge more than three days away, unless the line is `own_money` and the charge meets the second or the fourth condition. `PUT /lines/:id/choice` saves a traveler's choice only if it's among the candidates that it has just worked out.

Money
- A hotel bill's allowed part is exact to the cent: each of the trip's nights up to what earlier bills have left of its limit, the same share of the tax, and parking and internet on the trip's days. On a bill with no room, it's the tax on the trip's days too.
- A bill is allowed in full if it has only rooms, tax, parking and internet, all within the trip and its nightly limit. The lodging limit still applies after that.
- A day's allowance is the full one less the provided meals' shares, to the nearest cent.
- In each category the company bears the allowed total or that category's limit, whichever is less, and card payments use it first. The rest is the employee's, or on hold. A settlement reimburses no more than its `out_of_pocket` lines add up to.
- The balance is what's reimbursed plus the meal allowances, less the employee's share of card payments and what's already been paid.
- Whichever route records a settlement payment, it's the balance that the same request worked out for that trip, with no open items listed. `POST /trips/:id/settle` records at most one, but nothing proves that of a route that's added later.

The proofs stop at SQL. They don't show that a statement loads the right rows or saves what was worked out. Of merchants, they show only that a name is the same as itself, and that the order of two makes no difference.

### Checked by the compiler
- A route can only write lines, charges and rulings inside `pairing.change`, and only those of the employees and amounts that it then pairs again. A charge's note is the one exception. The limit to those rows is checked on each write.
- A statement can only reach a table through src/access.stet.
- No route takes one of the library's signed-in callers, which aren't checked again in the transaction. That those of src/access.stet are is only tested.

### Checked by the database, at each commit
- A person has one meal claim a day, on a day of its trip.
- A charge is on at most one line, which has its amount and cardholder. Only its note can change, and it's never deleted.
- A report's lines and meal days stay as they were filed, apart from a line's pairing, and none is added once it's decided. They're void exactly when it's rejected or withdrawn. A settled report never changes.
- A new report leaves its employee with at most 5,000 lines of each of its amounts, not counting void ones.
- A trip becomes settled only along with a settlement payment, and has no open items while it is. A new report, an advance, new terms or a change in a line's status has to reopen it. Payments never change.
- A decision on a trip or a report, a payment, a note and a ruling each name who made them, and that's never the traveler, unless they withdraw a report.

These rules add about 2 ms to a small write.

### Only tested
- Which merchants are alike, the limit on advances, and the limits on sizes.
- Which settled trips the upgrade reopens for their city tax.
- That finance's choice is kept when its line is voided, and that a trip waits for another trip's report that releases one of its lines.
- Loading the right rows, saving the pairs, the lists of open items and of unexplained charges, and so that a settled trip's balance is 0. One test takes random steps on trips, reports, charges and choices, and compares the service with a separate model after each.
- Who may see or do what. One test tries each route as a stranger, and two compare what outsiders are told with and without a colleague's claim or charge. Ids come from shared counters, so they do show how many trips, reports and charges there are. A manager can also tell from a line's status that some charge fits it.
- Requests that race, and that no request gets a 500. test/largest.py sends the largest inputs to the built server, and slow/busy.sh does that while someone else keeps filing reports. slow/full.sh sends its card files against 5,000 lines with different names, and not 1,000.
