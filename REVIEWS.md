# Reviews

## 2027-01-07, of commit 3540723

Two bugs were found. Days are in March 2027, and trips and reports are approved, unless given.

### What was tried
All of it was against the built server, on Postgres.
- 300 random histories of 45 steps, mixing runs, hotels, choices, rulings, lists, private spending, withdrawals and settling. After each step, every line and the unexplained list were compared with a new model written from NOTES.md, and each settled trip's money was added up. Nothing differed.
- Odd card files and reports: a byte order mark, CRLF, quotes, NUL, a file cut inside a quote, repeated columns and keys, misspelled fields, the first and last dates, and merchants in several scripts. Only the merchants went wrong (bug 1).
- Fifteen routes with no token, and as a colleague, the traveler and the manager. Repeats with an `Idempotency-Key`. Races for one meal day, card file, charge and settlement. Killing the server during an upload, which saved nothing. None went wrong.
- Card files for many employees with long runs of fares (bug 2).

### Bugs

**1. Unrelated merchants are paired, so a cash expense goes unpaid and a charge drops off the unexplained list.**

File an `own_money` ground line of 20.00 on March 1, and upload a charge of 20.00 on March 3, with any of these names:

| The line | The charge | What they share |
|-|-|-|
| `टैक्सी` (taxi) | `मेट्रो` (metro) | no word |
| `दिल्ली मेट्रो` (Delhi Metro) | `दुबई ड्यूटी फ्री` (Dubai Duty Free) | no word |
| `バスタ新宿` (a bus terminal) | `パチンコ マルハン` (a pachinko hall) | no word |
| `ドトール` (Doutor) | `ドン・キホーテ` (Don Quijote) | no word |
| `Berlin Taxi` | `ROSSMANN 0042 BERLIN` | the town |
| `Hotel Berlin` | `DUTY FREE BERLIN` | the town |
| `S-Bahn Berlin` | `S.OLIVER` | one letter |
| `La Poste` | `LA PERLA` | an article |

- Right answer: the line is `needs_choice` and the charge stays unexplained, as with `U-Bahn` and `TOYS R US`. NOTES.md says that an automatic pair needs a like merchant, and that no charge drops off the list without a reason. merchants.tests says that a shared town isn't enough.
- What it did: each line was `paired`, nothing was unexplained, and the trip settled at 0.00 with no open item. The traveler lost the 20.00, and nobody was asked about the charge.

**2. A card file of 500 rows gets 503 on an idle server, when its cardholders have long runs of fares.**

Give each of 500 employees a settled trip with 500 `company_card` fares (BVG, 3.50, each Monday to Friday, so about two years), and a charge on the day after each. Each then files the next weekday's fare on a new trip. Upload one file with those 500 fares' charges.

- Right answer: 200, within seconds. The file is a twentieth of the largest, and each employee has a tenth of the 5,000 lines that are allowed. NOTES.md gives the largest card file several seconds, and README.md only warns of 503 under load.
- What it did: on 4 cores with no other requests, five of six tries got 503, "it may have been done, so check before you try again", after 31 s. The other passed in 29.9 s. Where it was checked, a 503 had saved nothing.
- For comparison, the same rows as five files of 100 took 7 s each. A like file of 500 that came before its fares were filed took 4.5 s.

### Gaps for the owner to decide
Each was seen, and follows from README.md or NOTES.md.
1. **A traveler can release their own held line with no approver.** README.md's limit speaks of a made-up line that its approver checks, but a real, settled line does it too. A settled trip has a card line, Sixt, 400.00 on February 3, paired with its charge. LUFTHANSA, 400.00 on February 4, holds an `own_money` Lufthansa line of 400.00 on March 10. The traveler chooses the LUFTHANSA charge for the Sixt line. The first trip stays `settled`, and the second pays 400.00 for a flight that the card paid for. The only sign is that SIXT is now unexplained. Should a traveler be able to change a pair after its report is approved?
2. **A card payment that's claimed as cash is reimbursed if its charge has a tip, or is four days late.** An `own_money` Uber line of 30.00 on March 1 settled at 30.00, both with UBER 33.00 on March 1 and with UBER 30.00 on March 5. The charge stays unexplained, but the settlement doesn't mention it.
3. **One new fare unpairs its whole run until its charge comes, even before its report is approved.** Weekends don't end a run, so that can reach back years. In bug 2, one fare left 100 of an employee's old charges unexplained. A settled trip is reopened, and finance has to settle it again.
4. **A card that dates Friday's fare on Monday gets no help from runs.** Lines on 1 to 5, with charges on 2, 3, 4, 5 and 8, leave the first line awaiting a charge that has already come, as before the ticket.
5. **One fare that really was cash spoils a run.** With card lines on 1, 2 and 3, an `own_money` line on 4, and charges on 2, 3 and 4, the cash line is `paired` and isn't reimbursed. The first line is `awaiting_charge`.
6. **Someone who rides twice a day gets no automatic pairs.** Lines on 1, 1, 2 and 2, with charges on 2, 2, 3 and 3, are all `needs_choice`. This is the open question in NOTES.md.
7. **Only the approver checks these.** A room of 150.00 with 300.00 of room tax was allowed in full, at a nightly limit of 150. The same cash hotel bill on two overlapping trips was paid on both.

## 2027-01-07, a second review, of commit 3976aef

One more bug was found. The code is the same as in the review above, so its bugs and gaps are still open. Days are in March 2027, and trips and reports are approved, unless given.

### What was tried
All of it was against the built server, on Postgres, and mostly with two copies sharing the database.
- Names of one merchant as a traveler and a card statement would each write it, on charges made weeks ahead (bug 1).
- Mending mistakes: filing a report again, a wrong charge, a refund, a trip that's called off, and a card file cut short outside a quote. These gave most of the gaps.
- 100 employees with overlapping trips, each with four callers at once taking 100 random steps in all. They included hotel bills, meal days, advances, amended terms and lists. The database's connections were cut 19 times, and each 503 was retried with its `Idempotency-Key`. Each payment was recorded once, no charge or meal day counted twice, and each final balance agreed with a new model. Nothing got a 500.
- A company of 1,000 employees, grown to over a million lines and a million charges. A month's card file of 10,000 rows took under 4 s, and a page of unexplained charges at most 0.5 s.
- Upgrading from the first build (4cdd9f6), which reopened the trip that was owed city tax and left another settled. The old build then refused to start.
- A change of manager, a demotion between a request and its retry, page cursors on the other copy, odd amounts, dates, ids and references, and the longest names. None went wrong.

### Bugs

**1. A flight or a hotel that the card paid for ahead is reimbursed too, if the statement adds a ticket number or a town to its name.**

Upload a charge of 412.37 on February 8, and file an `own_money` line of 412.37 on March 1, with any of these names:

| The line | The charge | What the statement adds |
|-|-|-|
| `KLM` | `KLM0742134567890` | a ticket number, with no space |
| `United Airlines` | `UNITED0162345678901` | the same |
| `Lufthansa` | `LUFTHAN2201234567890` | the same, to a name that's cut short |
| `Lufthansa` | `LUFTHAN 220123 FRANKFURT` | a town, to a name that's cut short |
| `Hotel 41` | `HOTEL 41 LONDON` | a town, to the whole name |
| `Hotels.com` | `HOTELS.COM LONDON` | the same |

- Right answer: the line is `needs_choice`, as it is with `KLM 0742134567890` or `LUFTHAN 2201234567890`. SPEC.md says that a card payment is never also reimbursed, and README.md that a like merchant's free charge holds a line for 365 days. merchants.tests says that store numbers don't matter, and that a name that's cut short is similar.
- What it did: each line was `out_of_pocket`, and the trip settled with no open item, paying 412.37 while that very charge was on the unexplained list. With the charge on March 1 instead, each line was held, but wasn't paired.
- This is the reverse of bug 1 above, where unrelated names are alike. A fix for either should be tried on both tables.

### Gaps for the owner to decide
Each was seen, and follows from README.md or NOTES.md.
1. **Filing a report again sheds finance's ruling, with no warning.** Finance rules out UBER *TRIP, 30.00 on March 2, for an `own_money` Uber line of 30.00 on March 1. The manager rejects the report for a mistake in another line, and it's filed again. The Uber line is now `paired` with that charge, nothing is unexplained, and the trip settles without the 30.00. Finance's choices and lists are remembered in such a case. Should its rulings be?
2. **A trip can be left with no honest way to settle it.** A settled trip has a card line of 30.00. Its charge turns out to be someone else's, so finance rules it out, as NOTES.md says to. The line then awaits a charge that will never come, and its settled report can't be withdrawn or rejected. A later cash expense of 250.00 on that trip got 409 `open_items`, until a made-up charge of 0.00 was uploaded and listed for the line.
3. **A wrong charge blocks the right one for good.** A card file that was cut short in its last cell saved SIXT at 19.00 and not 192.00, with 200. The whole file then got 409 `reference_taken`, as any file with that row will. An `own_money` Sixt line of 192.00 was reimbursed. Should finance be able to correct a charge?
4. **Someone in finance can upload their own card's charges,** though README.md says that nobody is finance for their own expenses. One uploaded their SIXT charge at 4.00, and was paid 400.00 for it as cash. The real row then got 409.
5. **A refund for a room makes the company pay for the minibar.** A card bill has two nights at 150.00 and 100.00 of minibar, so the traveler owes 100.00. The hotel refunds one night, and finance lists that. The traveler now owes 0.00, and the company bears 250.00 for one night.
6. **A charge that didn't pay for anything still takes a cash line.** With SIXT at 200.00 and its reversal on the same day, an `own_money` Sixt line of 200.00 was `paired`, and the trip settled at 0.00. So was an Uber line, with a charge whose note was "fraud, disputed". Should such a line need a choice?
7. **A statement's other spelling or name clears a charge that was made ahead.** As in bug 1, 412.37 was paid twice for `Hotel Müller` with `HOTEL MUELLER`, and for `Deutsche Bahn` with `DB VERTRIEB GMBH`. No rule for names can catch them all. Should a settlement show the unexplained charges that have a reimbursed line's amount?
8. **A line from the first build can still be paid twice.** A flight that was filed there as `own_money`, with its charge three weeks ahead, stayed `out_of_pocket` through the upgrade. This build then settled 412.37 for it.
9. **Rulings multiply.** Ten cash fares, after 40 earlier card fares that each had a note, needed 400 rulings before the trip could settle at 35.00.
10. **Some mistakes can't be mended.** A withdrawn report of 501 lines can't be filed again on its trip (409 `over_quota`). Once a trip's meal days are settled, it can't be moved to other dates, and no other trip can claim those days, even if it never took place.
