# Reviews

## 2027-01-07, of commit 3540723

Two bugs were found. Days are in March 2027, and trips and reports are approved, unless given.

### What was tried
All of it was against the built server, on Postgres.
- 300 random histories of 45 steps, mixing runs, hotels, choices, rulings, lists, private spending, withdrawals and settling. After each step, every line and the unexplained list were compared with a new model written from NOTES.md, and each settled trip's money was added up. Nothing differed.
- Odd card files and reports: a byte order mark, CRLF, quotes, NUL, a file cut inside a quote, repeated columns and keys, misspelled fields, the first and last dates, and merchants in several scripts. Only the merchants went wrong (bug 1).
- Fifteen routes with no token, and as a colleague, the traveler and the manager. Repeats with an `Idempotency-Key`. Races for one meal day, card file, charge and settlement. Killing the server during an upload, which saved nothing. None went wrong.
- Card files for many employees with long runs of fares (bug 2).

### Bugs

**1. Unrelated merchants are paired, so a cash expense goes unpaid and a charge drops off the unexplained list.**

File an `own_money` ground line of 20.00 on March 1, and upload a charge of 20.00 on March 3, with any of these names:

| The line | The charge | What they share |
|-|-|-|
| `टैक्सी` (taxi) | `मेट्रो` (metro) | no word |
| `दिल्ली मेट्रो` (Delhi Metro) | `दुबई ड्यूटी फ्री` (Dubai Duty Free) | no word |
| `バスタ新宿` (a bus terminal) | `パチンコ マルハン` (a pachinko hall) | no word |
| `ドトール` (Doutor) | `ドン・キホーテ` (Don Quijote) | no word |
| `Berlin Taxi` | `ROSSMANN 0042 BERLIN` | the town |
| `Hotel Berlin` | `DUTY FREE BERLIN` | the town |
| `S-Bahn Berlin` | `S.OLIVER` | one letter |
| `La Poste` | `LA PERLA` | an article |

- Right answer: the line is `needs_choice` and the charge stays unexplained, as with `U-Bahn` and `TOYS R US`. NOTES.md says that an automatic pair needs a like merchant, and that no charge drops off the list without a reason. merchants.tests says that a shared town isn't enough.
- What it did: each line was `paired`, nothing was unexplained, and the trip settled at 0.00 with no open item. The traveler lost the 20.00, and nobody was asked about the charge.

**2. A card file of 500 rows gets 503 on an idle server, when its cardholders have long runs of fares.**

Give each of 500 employees a settled trip with 500 `company_card` fares (BVG, 3.50, each Monday to Friday, so about two years), and a charge on the day after each. Each then files the next weekday's fare on a new trip. Upload one file with those 500 fares' charges.

- Right answer: 200, within seconds. The file is a twentieth of the largest, and each employee has a tenth of the 5,000 lines that are allowed. NOTES.md gives the largest card file several seconds, and README.md only warns of 503 under load.
- What it did: on 4 cores with no other requests, five of six tries got 503, "it may have been done, so check before you try again", after 31 s. The other passed in 29.9 s. Where it was checked, a 503 had saved nothing.
- For comparison, the same rows as five files of 100 took 7 s each. A like file of 500 that came before its fares were filed took 4.5 s.

### Gaps for the owner to decide
Each was seen, and follows from README.md or NOTES.md.
1. **A traveler can release their own held line with no approver.** README.md's limit speaks of a made-up line that its approver checks, but a real, settled line does it too. A settled trip has a card line, Sixt, 400.00 on February 3, paired with its charge. LUFTHANSA, 400.00 on February 4, holds an `own_money` Lufthansa line of 400.00 on March 10. The traveler chooses the LUFTHANSA charge for the Sixt line. The first trip stays `settled`, and the second pays 400.00 for a flight that the card paid for. The only sign is that SIXT is now unexplained. Should a traveler be able to change a pair after its report is approved?
2. **A card payment that's claimed as cash is reimbursed if its charge has a tip, or is four days late.** An `own_money` Uber line of 30.00 on March 1 settled at 30.00, both with UBER 33.00 on March 1 and with UBER 30.00 on March 5. The charge stays unexplained, but the settlement doesn't mention it.
3. **One new fare unpairs its whole run until its charge comes, even before its report is approved.** Weekends don't end a run, so that can reach back years. In bug 2, one fare left 100 of an employee's old charges unexplained. A settled trip is reopened, and finance has to settle it again.
4. **A card that dates Friday's fare on Monday gets no help from runs.** Lines on 1 to 5, with charges on 2, 3, 4, 5 and 8, leave the first line awaiting a charge that has already come, as before the ticket.
5. **One fare that really was cash spoils a run.** With card lines on 1, 2 and 3, an `own_money` line on 4, and charges on 2, 3 and 4, the cash line is `paired` and isn't reimbursed. The first line is `awaiting_charge`.
6. **Someone who rides twice a day gets no automatic pairs.** Lines on 1, 1, 2 and 2, with charges on 2, 2, 3 and 3, are all `needs_choice`. This is the open question in NOTES.md.
7. **Only the approver checks these.** A room of 150.00 with 300.00 of room tax was allowed in full, at a nightly limit of 150. The same cash hotel bill on two overlapping trips was paid on both.
