# Trip expense settlement

This is an HTTP service that works out who owes whom after a business trip. An employee gets a trip approved and files their expenses, and finance uploads the company card's charges. The service matches the two, so that what the card paid for isn't also paid back to the employee. It splits hotel bills into allowed and personal parts, and takes provided meals off the daily allowance. The result is a settlement for each trip, and a list of the card charges that nobody has explained.

## Settling a trip

You need Stet, Postgres 14 or later, and curl 7.82 or later. In bash, from the project's top, this starts a server of the example's own, and waits until it's ready. It gets a new, empty database and a free port each time, and none of your settings. So your [development data](#running-on-your-development-data) is left alone, and its server can keep running.

```sh
EXAMPLE=$(mktemp -d)
ADMIN=$(openssl rand -hex 16)
stet build --dev -o "$EXAMPLE/main"
env -i PATH="$PATH" HOME="$HOME" DATA="$EXAMPLE/data" PORT=0 ADMIN_TOKEN=$ADMIN \
  kit/bin/with-database "$EXAMPLE/main" > "$EXAMPLE/ready" &
SERVER=$!
until [ -s "$EXAMPLE/ready" ] || ! kill -0 $SERVER; do sleep 1; done
API=$(sed 's/ready /127.0.0.1:/' "$EXAMPLE/ready")
```

Then, in the same shell, this takes one trip from its request to its settlement. Ann travels, and the admin acts as both her approver and finance.

```sh
as() { token=$1 path=$2; shift 2; curl -s "$API$path" -H "Authorization: Bearer $token" "$@"; echo; }

as $ADMIN /accounts --json '{"name": "Ann", "role": "employee"}'
ANN=$(as $ADMIN /accounts/2/token -X POST | cut -d'"' -f4)

as $ANN /trips --json '{"purpose": "Berlin fair", "terms": {
  "first_day": "2027-03-01", "last_day": "2027-03-02", "limits": {"ground": 100, "lodging": 200},
  "nightly_room_limit": 150, "daily_meal_allowance": 60}}'
as $ADMIN /trips/1/approve --json '{}'
as $ADMIN /trips/1/advances --json '{"amount": 50}'

as $ANN /trips/1/reports --json '{
  "lines": [
    {"category": "ground", "day": "2027-03-01", "merchant": "Taxi Berlin", "amount": 32.50, "paid_with": "own_money"},
    {"category": "lodging", "day": "2027-03-02", "merchant": "Hotel Adlon", "amount": 192, "paid_with": "company_card",
     "bill": [{"day": "2027-03-01", "kind": "room", "amount": 180}, {"day": "2027-03-01", "kind": "minibar", "amount": 12}]}],
  "meal_days": [{"day": "2027-03-01"}, {"day": "2027-03-02", "provided": ["breakfast"]}]}'
as $ADMIN /reports/1/approve -X POST

as $ADMIN /charges -H 'Content-Type: text/csv' --data-binary 'reference,employee_id,day,merchant,amount
T-1001,2,2027-03-03,ADLON BERLIN 0042,192.00
T-1002,2,2027-03-02,DUTY FREE,55.00'

as $ANN /trips/1/settlement            # 32.50 + 108.00 for meals - 42.00 personal - 50.00 advanced
as $ADMIN /trips/1/settle --json '{"balance": 48.50}'
as $ADMIN /charges/unexplained         # the duty free
```

The settlement's `balance` is 48.50, which the company owes Ann. Her hotel bill was matched with the card's charge, so it isn't paid back, and she bears the minibar and the 30.00 over her nightly limit. The last call shows the duty free, which no expense explains.

Stop the server with `kill $SERVER; wait $SERVER; rm -r "$EXAMPLE"`. With that folder gone, Stet deletes the example's database when it next starts one.

## The words that it uses

- A *report* is a set of expenses that a traveler files on a trip, and each expense is a *line*. A *cash line* is one that's claimed as `own_money`, and a *card line* is claimed as `company_card`.
- A report and its lines are *void* once it's rejected or withdrawn. They're then left out of matching and of the settlement.
- A *charge* is one row of a card statement. A line and a charge are *paired* when the charge is taken to have paid for the line. The service does that automatically where it's sure.
- People decide the rest. A *choice* pairs a line with one charge. A *ruling* is finance's word that a charge isn't for a line. A *list* is finance's record of all the charges that make up a line, or a trip's private spending.
- A charge is *free* if it's on no line and in no list.
- A charge *holds* a line that has no pair if it may have paid for it. The line then waits for a person.
- A line's *twin* is another line of the same employee, on any trip, that has a like merchant and is at most three days from it. The two may be one expense that's claimed twice.
- To *settle* a trip is to record that its balance was paid or collected. Anything that could change the balance later *reopens* it.

Each line that isn't void has one of four statuses.

| `status` | What it means |
|-|-|
| `paired` | The card paid for it. |
| `needs_choice` | A charge holds it. |
| `awaiting_charge` | It's a card line whose charge hasn't come. |
| `out_of_pocket` | The traveler paid for it. Only these lines are reimbursed. |

## Routes

An account's role is `employee`, `finance` or `admin`, and an admin can do all that finance does. An *approver* is the traveler's manager or someone in finance. Nobody is approver or finance for their own expenses.

| Route | Who | What it does |
|-|-|-|
| `POST /accounts`, `PUT /accounts/:id` | admin | Saves `name`, `role` and an optional `manager_id` |
| `POST /accounts/:id/token` | admin | Makes a bearer token, and ends the last one |
| `GET /accounts` | finance | Lists the accounts |
| `POST /trips` | anyone | Asks for a trip, with its `purpose` and `terms` |
| `GET /trips`, `GET /trips/:id` | traveler, approver | Filters by `employee_id` and `status`: `requested`, `rejected`, `approved`, `settled` or `reopened` |
| `POST /trips/:id/approve`, `…/reject` | approver | Approves with `{}`, or with other `terms`. Approving again amends them |
| `POST /trips/:id/advances` | finance | Records a cash advance of `amount` |
| `POST /trips/:id/reports` | traveler | Files `lines`, `meal_days` or both |
| `GET /reports`, `GET /reports/:id` | traveler, approver | Filters by `trip_id` and `status`: `submitted`, `approved`, `settled`, `rejected` or `withdrawn` |
| `POST /reports/:id/approve`, `…/reject` | approver | Decides on a report |
| `POST /reports/:id/withdraw` | traveler | Takes a report back |
| `POST /charges` | finance | Uploads a CSV file. Charges that it already has are skipped |
| `GET /charges`, `GET /charges/unexplained` | cardholder, finance | Filters by `employee_id` |
| `POST /charges/:id/explain` | finance | Gives a `note` for a charge that no line will claim |
| `GET /lines/:id/candidates` | traveler, finance | Lists the charges that could be for a line |
| `PUT /lines/:id/choice`, `DELETE …` | traveler, finance | Pairs the line with `charge_id`, or undoes that |
| `POST /lines/:id/rule-out` | finance | Says that `charge_id` isn't for this line |
| `PUT /lines/:id/charges` | finance | Lists all of the line's `charge_ids`, in place of its pair or choice. Returns the line |
| `PUT /trips/:id/private-charges` | finance | Lists the `charge_ids` to collect as private spending. Returns the settlement |
| `GET /trips/:id/settlement` | traveler, approver | Shows the splits, the payments, the `open_items`, and the `balance`, which is positive if the company owes |
| `POST /trips/:id/settle` | finance | Records that the `balance` it names was paid or collected |
| `GET /healthz` | no sign-in | Says whether the server is ready |

- **Categories** with limits are `airfare`, `ground`, `lodging`, `fees` and `other`. A line can also be `meals` or `personal`, which the employee bears.
- **A lodging line's `bill`** has `room`, `room_tax`, `parking` and `internet`, which can be allowed, and `meals`, `minibar`, `laundry`, `leisure` and `other`, which are personal.
- **Pages** have `items`, and a `next` to pass as `after`. **Errors** have an `error`, and often a `code` and a `field`. Send an `Idempotency-Key` header to make a write safe to retry.

## How lines and charges are matched

A line is paired automatically with a charge of the same employee and amount, at most three days away, whose merchant's name begins alike. For a hotel, any day of the bill counts as the line's day. Cash lines are matched too, and a charge overrules the claim.

The line and the charge have to be each other's best fit. The same merchant beats a *similar* one, whose name only begins alike, and then the nearer day wins. A tie is left to a person. These pairs are worked out afresh at each change, so a later charge or line can undo one.

### Merchants' names

Names are compared without their case, accents, punctuation, store numbers or words such as "hotel". A vowel sign or other mark never splits a word.

- **Two names *begin alike*** if they're the same, if one is the other cut short to five bytes or more, or if they have the same first word, of three letters or more. So Uber is paired with UBER *TRIP, and Lufthansa with LUFTHAN 2201234.
- **Marks only matter in that test of first words.** A mark or a digit isn't counted as a letter, and a Korean syllable counts as one. A name with nothing but store numbers and words such as "hotel" has no first word for it, so Hotel 41 isn't paired with HOTEL 77.
- **Two merchants are *like* each other** if their names begin alike, or if one's first word, however short, is any whole word of the other. So COURTYARD BY MARRIOTT can hold a Marriott Downtown line, but only a person can pair them.

### Daily fares that the card charges late

A *run* is two or more of an employee's lines with one amount and the same merchant, each at most three days after the one before. It goes as far as it can, over any trips and however the lines were claimed. It leaves out lodging, void lines, and lines with a choice or a list.

Its *delay* is the smallest, from 0 to 3 days, at which each line has a charge of its own, dated exactly that much later. That charge has to have the same merchant, and mustn't be chosen, listed or ruled out for the line. Each line is paired with its charge, even if another is nearer. So fares on March 1, 2 and 3 get the charges of March 2, 3 and 4.

A line with several such charges needs a choice, even if another line of its run gets one of them. No line outside the run is paired with one automatically. All other lines, and any run that has no delay, are then matched among the charges that are left.

### What holds a line

A card line with no pair is held by a free charge of its amount within three days, whatever the merchant.

A cash line with no pair is held by a charge of its employee and amount that meets one of four conditions:
1. It's within three days of the line, and is free or has a like merchant.
2. It's free, and is dated up to 365 days before the line, or before the earliest day of a hotel's line and bill. It needs a like merchant too, unless the line is airfare, lodging, or 100.00 or more.
3. It's on the line's twin. Its own date and merchant then don't matter.
4. It was on a twin by finance's choice or list when that twin became void, wherever it is now.

If the twin has the line's amount, the last two go for each positive charge in its list, whatever that charge's amount. A note on a charge makes no difference to any of them.

A charge that the traveler chose for an unlike merchant's line still counts as free for cash lines, until finance makes that choice itself. For the third condition, it also counts as being on each line that it could be paired with automatically.

Any other cash line is reimbursed, even if it looks just like another. So unless finance lists its charges, a card payment that's claimed as cash is only caught once its charge is uploaded, at the exact amount, and within these dates and names.

A held line waits until someone chooses a charge for it, or finance rules out each charge that holds it. If another line releases it by taking the charge, it isn't paid until that line's report is approved, even on another trip.

A ruling outlasts its report. Once that's void, the charge is never paired automatically with a cash line of the same `day`, amount and merchant. For runs and ties it counts as ruled out, so the line can get another charge. But it still holds that line as any other charge would, so finance has to rule again.

### Tips, split payments, refunds and private spending

Finance settles these by listing up to 100 of the traveler's charges, of any amount, date or merchant. A list replaces the earlier one, and an empty one removes it. Changing it reopens a settled trip.

- **A line with a list** is `paired`, and its `cost` in the settlement is the list's sum. Any other line costs its amount. It's allowed what it would be without the list, or its cost if that's less. So the traveler bears an unclaimed tip, and a refund comes off the personal part first.
- **A trip's private list** shows as `private_charge_ids`. Their sum, `private_total`, comes off the balance and uses no limit.

NOTES.md has the rules that must always hold, and the finer ones that this page leaves out.

## Limits

### Names and holds
- **A smaller expense under another name can still be paid twice.** That's one under 100.00 that isn't airfare or lodging, and whose charge is over three days before it.
- **Unrelated names that begin alike can still be paired,** such as Berlin Taxi and BERLIN DUTY FREE, or バス (bus) and パス (pass). Names that only differ in their vowel signs count as the same merchant.
- **A card payment that's claimed as cash is reimbursed if its charge has a tip, or is over three days late.** The charge stays unexplained, but the settlement doesn't mention it.
- **A made-up line can release a held one,** by taking its charge under a like name, and its approver is the only check on that. While its report is undecided, it can also keep a settled trip from reopening.
- **A charge that paid for nothing can still be paired with a cash line,** even if it was reversed or its note says that it's disputed.
- **Each ruling is for one line and one charge.** So ten cash fares after 40 free charges of that fare need 400.
- **A line that an older build left `out_of_pocket` can still be paid twice.** Today's rules only reach it when a line, a charge or a list of its employee and amount next changes.

### Fares
- **Fares with uneven delays, or with a charge still to come, are matched one by one.** That includes a card that dates Friday's fare on Monday.
- **A new fare whose charge hasn't come unpairs its whole run,** even before it's approved, and that can reach back years. It can reopen a settled trip, which can be settled again once the charge comes.
- **One fare that really was cash spoils a run.** It can get the previous day's charge and go unpaid, while a card fare awaits that charge.
- **A fare with two charges at its run's delay needs a choice,** as when someone rides twice in a day. The rest of its run is still paired.

### Charges and bills
- **A charge of another amount than its line stays unexplained** until finance deals with it, by a list or a note.
- **A wrong charge can't be corrected,** and any file with the right row for its reference is refused. A file that's cut short in its last cell saves such a charge.
- **Someone in finance can upload their own card's charges.**
- **A refund for a room comes off the bill's personal part first,** so the company can end up paying for the minibar.
- **A bill that's paid partly in cash is filed as two lines,** since none of a line with a list is reimbursed.
- **The amount of room tax isn't judged,** since the service can't know the right rate. The approver and the lodging limit are the only checks on it.
- **The same cash bill can be paid on two trips.** Its approvers are the only check on that.

### Trips and accounts
- **Ruling out the charge of a settled card line leaves it awaiting another,** and its report is final. The trip can't be settled again until finance gives the line some charge, even a made-up one.
- **Some mistakes can't be mended.** A void report's lines still count towards its trip's 1,000. Settled meal days can't be moved or freed, even if the trip never took place.
- **New terms may take a budget below its advances,** as when a trip is cut short. The settlement collects the excess.
- **An admin is trusted, and may make anyone's token,** and so act as them. When an admin is demoted, the tokens that they made have to be replaced by hand.

### Sizes
- **A trip can have 1,000 lines, and an employee 5,000 of one amount** over all trips. A report that would pass either gets 409 `over_quota`. NOTES.md has the other sizes.
- **There's no further cap on lines or charges.** So an employee who has very many can slow a card file. One that moves 250,000 pairs takes 12 to 13 s on four idle cores, and one that needs over 30 s has to be split.
- **A large write may get 503 under load.** Nothing of it is saved then, and it can be sent again.

## What's proved, and what isn't

### Proved
The proofs cover the calculations of pairs and settlements, whenever they give an answer. They leave three gaps, which are only tested:
- **What goes in and out.** That's loading the right rows, passing them on correctly, with people's choices, lists and rulings, and saving the answers.
- **Which merchants are the same or alike.** That includes which names begin alike. The rules below take it as given. It's only proved that a name is the same as itself, and that the order of two names makes no difference.
- **Which lines make a run, and what its delay is.**

So it isn't proved that a card payment is never also reimbursed, but only that the [four conditions](#what-holds-a-line) catch the ones that they describe.

#### Matching
- No charge is given to two lines, or taken from a choice or a list. A line with a choice or a list gets no other charge.
- An automatic pair has equal amounts and names that begin alike, is at most three days apart, and hasn't been ruled out. Nor has it been for a void line of the same day, amount and merchant, if the line is `own_money`. Below, "ruled out" covers that too for pairs, but not for holds.
- If a line's run has a delay, the line gets the charge of its amount and merchant at that delay, leaving out any that's chosen, listed or ruled out for it. It gets none if there are several, or if that charge is also another line's only one.
- Any other line is paired exactly when it and one of the remaining charges are each other's best fit. The same merchant beats a similar one, then the nearer day wins, and nothing else breaks a tie. It never gets a charge that a run could use at its delay.
- An `own_money` line with no pair is `needs_choice` if a charge meets one of the four conditions, and hasn't been ruled out for it. Otherwise it's `out_of_pocket`. That includes what a charge holds once the traveler has chosen it for an unlike merchant's line.
- A `company_card` line with no pair is `needs_choice` if a free charge of its amount, under any name, is within three days and hasn't been ruled out for it. Otherwise it's `awaiting_charge`.
- A line's candidates are exactly the charges that NOTES.md describes, and `PUT /lines/:id/choice` lets a traveler choose only among them. A free charge that's over three days away is a candidate only for an `own_money` line, by the second or the fourth condition.

#### Money
- A hotel room is allowed for each of the trip's nights, up to what the trip's earlier bills have left of the nightly limit. Room tax is allowed in the same proportion as the bill's rooms, to the nearest cent. Parking and internet are allowed on the trip's days, and so is tax on a bill with no room. Nothing else on a bill is.
- A bill is allowed in full if it has only rooms, tax, parking and internet, all within the trip and its nightly limit. Its cost and the lodging limit still cap it after that.
- A day's allowance is the full one less the provided meals' shares, to the nearest cent.
- A line is allowed no more than its cost, and otherwise what it would be without a list. The rest of its cost is personal. A hotel bill that costs 0.00 uses none of the nightly limit.
- In each category the company bears the allowed total or the limit, whichever is less, and card payments use the limit first. The employee bears the rest. A held line counts for neither until it's decided.
- A settlement reimburses no more than its `out_of_pocket` lines add up to.
- The balance is what's reimbursed plus the meal allowances, less the employee's share of card payments, the private total and what's already been paid.
- Once the balance is paid, the trip has cost the company just its share plus the meal allowances. That counts the card's lines, the private total and all payments. It leaves out charges that are on no line and in no list.
- One check on a list is that all of its charges are the traveler's, and that their sum is from zero to the largest amount. That check is proved right, but it's only tested that both routes make it.
- A settlement payment is always the trip's balance as that request worked it out, and is never recorded while open items are listed. Finding the open items is only tested. One call of `POST /trips/:id/settle` records at most one payment.

### Checked by the compiler
- A route can only write lines, charges, lists and rulings inside `pairing.change`, and only those of the employees and amounts that it then pairs again. A charge's note is the one exception. The limit to those rows is checked on each write.
- A statement can only reach a table through src/access.stet.
- No route takes one of the library's signed-in callers, which aren't checked again in the transaction. That those of src/access.stet are is only tested.

### Checked by the database, at each commit
- A person has at most one meal claim a day, on a day of its trip.
- A charge is in at most one pair or list, of its own cardholder, and a pair has equal amounts. Only its note can change, and it's never deleted.
- A line is `paired` exactly if it has one charge or a list, and it never has both. Its list is void when it is, and is then kept.
- A report's lines and meal days stay as they were filed, apart from a line's pairing, and none is added once it's decided. They're void exactly when it's rejected or withdrawn. A settled report never changes.
- A new report leaves its employee with at most 5,000 lines of each of its amounts, not counting void ones.
- A trip becomes settled only along with a settlement payment, and has no open items while it is. A new report, an advance, new terms, a change to one of its lists or a change in a line's status has to reopen it. Payments never change.
- A decision on a trip or a report, a payment, a note, a list and a ruling each name who made them, and that's never the traveler, unless they withdraw a report.

These rules add a few milliseconds to a small write. Those that read a line's status or charge are hand-written triggers, which are fast enough for a card file that moves many pairs.

### Only tested
The following have tests, but no proof.
- Which merchants are alike, the limit on advances, and the limits on sizes. Names are drawn from known words in four scripts.
- That a charge holds each line that it held before the traveler chose it for an unlike merchant's line. Random lines are compared before and after such choices.
- Which lines make a run, what its delay is, and that the pairs don't depend on the order in which lines and charges arrived. Random fares are shuffled, and compared with a separate model.
- Which settled trips the upgrade reopens for their city tax, and that it leaves stored lines alone.
- A list's other refusals, that a line's cost is its list's sum, and that the same list again changes nothing.
- That finance's choices and rulings are kept when their line is voided, and that a trip waits for another trip's report that releases one of its lines.
- Loading the right rows, saving the pairs, the lists of open items and of unexplained charges, and so that a settled trip's balance is 0. One test takes random steps on trips, reports, charges and choices, and compares the service with a separate model after each.
- Who may see or do what. One test tries each route as a stranger, and two compare what outsiders are told with and without a colleague's claim or charge. Ids come from shared counters, so they do show how many trips, reports and charges there are. A manager can also tell from a line's status that some charge fits it.
- Requests that race, and that no request gets a 500.
- That src/tables.sql has the tables and rules that the migrations leave.
- That this page's example gives its answers each time, and leaves the development data alone. test/readme.py runs the commands as they're shown.
- The largest inputs, which test/largest.py sends to the built server. `slow/largest.sh` has three more modes of it. In `busy`, someone else keeps filing reports, and a large write that gets 503 has to have saved nothing, and is sent again until it's saved once. In `full`, card files meet 5,000 lines with different names, and 1,000 lines get the longest list. In `fares`, a card file for 500 cardholders with long runs is timed.

## Working on it

`stet test` runs the tests, and `stet prove` the proofs. A change has to pass `stet prove --thorough` and `stet test --thorough --scripts`. `slow/largest.sh` runs the load tests that are too slow for that. The top of src/main.stet says where things are and what keeps each rule, and src/tables.sql shows the database as it is today.

### Running on your development data

This starts the service on the checkout's development data, which is kept between runs:

```sh
export ADMIN_TOKEN=$(openssl rand -hex 16)
stet run &
DEV=$!
```

Once it prints `ready`, it serves http://127.0.0.1:8080, and `ADMIN_TOKEN` signs in as the admin. Stop the server with `kill $DEV; wait $DEV`.

It says which folder has the data, and removing that folder starts afresh. If `DATABASE_URL` is set, in your shell or in .env, it uses that database instead.

## Deploying and upgrading

`stet release` writes a program to out/, which needs `ADMIN_TOKEN`, and uses the Postgres that `DATABASE_URL` names. `HOST` and `PORT` set its address, and `HOSTS` the names that it answers to.

Stop any older build before you start this one on its database, because it would go on matching by its own rules. One from before lists would also ignore them, and could settle a trip without its lists or its city tax. Such a build won't start again after the upgrade.

The first start brings the database up to date:
- It rewrites the table of lines if that lacks the columns `is_live` and `has_list`, and fails if it sees the table in use.
- It reopens each trip that was settled while tax on a bill with no room was personal, if a report that isn't void has such a tax that's now allowed. That's so even if the lodging limit leaves nothing more to pay.
- It changes no line's status or pair. Those stay as an older build left them, until a line, a charge or a list of their employee and amount next changes.
