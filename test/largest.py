#!/usr/bin/env python3
"""Sends the built server the largest inputs that its limits allow, and restarts it.

The card file that pairs the most lines is sent while someone else files reports. With --busy, as in
slow/busy.sh, so is everything else. With --full, as in slow/full.sh, the lines that all have
different names fill five trips and not one, which is the limit for one amount, and every line of a
trip gets the longest list. With --fares, as in slow/fares.sh, it only sends the card file for
cardholders with long runs of fares, but for 500 of them and not 20.

Under --busy a scene's write may get 503. It then has to have saved nothing, and is sent again.
"""
import json
import os
import subprocess
import sys
import threading
import time
import urllib.error
import urllib.request
from concurrent.futures import ThreadPoolExecutor
from datetime import date, timedelta

ADMIN = "the-admin-token-for-this-script"
MOST = 1_000_000_000
NAMED_LINES = 5000 if "--full" in sys.argv else 1000
LISTED_LINES = 1000 if "--full" in sys.argv else 50
COMMUTERS = 500 if "--fares" in sys.argv else 20
this_thread = threading.local()  # `trips` has the trips of its latest employee.


def send(token, method, path, body):
    is_csv = isinstance(body, str)
    data = None if body is None else (body if is_csv else json.dumps(body)).encode()
    headers = {
        "authorization": f"Bearer {token}",
        "content-type": "text/csv" if is_csv else "application/json",
    }
    request = urllib.request.Request(os.environ["URL"] + path, data, headers, method=method)
    started = time.monotonic()
    try:
        reply = urllib.request.urlopen(request, timeout=60)
    except urllib.error.HTTPError as error:
        reply = error
    text = reply.read()
    seconds = time.monotonic() - started
    if seconds > 0.3:
        print(f"{method} {path}: {seconds:.1f} s")
    return reply.status, text


def call(token, method, path, body=None, status=200):
    is_scene = threading.current_thread() is not threading.main_thread()
    look = stored_by(path, body) if "--busy" in sys.argv and is_scene and method != "GET" else None
    before = look and look()
    got, text = send(token, method, path, body)

    deadline = time.monotonic() + 180
    while look and got == 503 and time.monotonic() < deadline:
        assert look() == before, f"{method} {path} got 503, but saved something"
        print(f"{method} {path}: 503, so it's sent again")
        time.sleep(5)
        got, text = send(token, method, path, body)

    assert got == status, (method, path, got, text[:300])
    reply = json.loads(text)
    if look and got < 300:
        must_be_saved_once(path, body, reply, before, look())
    return reply


def stored_by(path, body):
    """Returns a function that reads what a large write would change, or None for any other."""
    if path == "/charges":
        holders = sorted({row.split(",")[1] for row in body.splitlines()[1:]})
        return lambda: [each["reference"] for who in holders for each in charges_of(who)]
    if path.endswith(("/reports", "/withdraw", "/private-charges")) or path.startswith("/lines/"):
        return lambda: {
            trip: (
                [report["id"] for report in every(f"/reports?trip_id={trip.split('/')[-1]}")],
                call(ADMIN, "GET", f"{trip}/settlement"),
            )
            for trip in this_thread.trips
        }
    return None


def must_be_saved_once(path, body, reply, before, after):
    """Any other write sets a state, which its scene reads back."""
    if path == "/charges":
        sent = {row.split(",")[0] for row in body.splitlines()[1:]}
        assert sorted(after) == sorted(sent.union(before))
    elif path.endswith("/reports"):
        trip = path.removesuffix("/reports")
        (old_reports, old), (reports, new) = before[trip], after[trip]
        assert reports == old_reports + [reply["id"]]
        for claims in ["lines", "meal_days"]:
            assert len(new[claims]) == len(old[claims]) + len(body.get(claims, []))


def every(path):
    items, after = [], ""
    while True:
        page = call(ADMIN, "GET", path + after)
        items += page["items"]
        if not page.get("next"):
            return items
        after = f"&after={page['next']}"


def charges_of(who):
    return every(f"/charges?employee_id={who}")


def start():
    server = subprocess.Popen([os.environ["PROGRAM"]], env={**os.environ, "ADMIN_TOKEN": ADMIN})
    for _ in range(300):
        try:
            urllib.request.urlopen(os.environ["URL"] + "/healthz", timeout=5)
            return server
        except OSError:
            time.sleep(0.1)
    server.kill()
    raise SystemExit("the server didn't start")


def new_trip():
    """Returns a new employee's id and token, and the path of their approved trip."""
    who = call(ADMIN, "POST", "/accounts", {"name": "ann", "role": "employee"}, 201)["id"]
    token = call(ADMIN, "POST", f"/accounts/{who}/token", status=201)["token"]
    this_thread.trips = []
    return who, token, another_trip(token)


def another_trip(token):
    terms = {
        "first_day": "1900-01-01",
        "last_day": "9999-12-31",
        "limits": {"ground": MOST, "lodging": MOST},
        "nightly_room_limit": MOST,
        "daily_meal_allowance": MOST,
    }
    trip = call(token, "POST", "/trips", {"purpose": "x" * 500, "terms": terms}, 201)["id"]
    call(ADMIN, "POST", f"/trips/{trip}/approve", {})
    this_thread.trips.append(f"/trips/{trip}")
    return f"/trips/{trip}"


def file_over_trips(token, trip, lines):
    """Files 1,000 lines on this trip, and the rest on new ones. Returns the first report."""
    trips = [trip] + [another_trip(token) for _ in range(len(lines) // 1000 - 1)]
    return [
        call(token, "POST", f"{each}/reports", {"lines": lines[n * 1000:][:1000]}, 201)
        for n, each in enumerate(trips)
    ][0]


def while_others_file(scene):
    """Returns what the scene does. Everyone else's requests have to succeed the first time."""
    ride = {"category": "ground", "day": "2027-03-01", "merchant": "Cab", "paid_with": "own_money"}
    with ThreadPoolExecutor() as pool:
        outcome = pool.submit(scene)
        while not outcome.done():
            _, token, trip = new_trip()
            call(token, "POST", f"{trip}/reports", {"lines": [{**ride, "amount": 7}]}, 201)
            time.sleep(0.1)
        return outcome.result()


def long_names(count):
    return [f"Shop{n:05}x " + " ".join(f"w{n}x{k}" for k in range(18)) for n in range(count)]


def card_file(who, prefix, merchants, day="2027-03-01"):
    rows = [f"{prefix}{n},{who},{day},{name},30\n" for n, name in enumerate(merchants)]
    return "reference,employee_id,day,merchant,amount\n" + "".join(rows)


def every_charge_is_near_every_line():
    who, token, trip = new_trip()
    names = long_names(10_001)
    ride = {"category": "ground", "day": "2027-03-01", "amount": 30, "paid_with": "own_money"}
    report = file_over_trips(token, trip, [{**ride, "merchant": name} for name in names[:NAMED_LINES]])

    call(ADMIN, "POST", "/charges", card_file(who, "a", names), 413)
    assert call(ADMIN, "POST", "/charges", card_file(who, "a", names[:-1]))["added"] == 10_000
    assert call(ADMIN, "POST", "/charges", card_file(who, "a", names[:-1]))["added"] == 0
    assert all(line["payer"] == "card" for line in call(token, "GET", f"{trip}/settlement")["lines"])
    assert call(token, "GET", "/charges/unexplained")["items"][0]["reference"] == f"a{NAMED_LINES}"

    line = f"/lines/{report['lines'][0]['id']}"
    charge = call(token, "GET", f"{line}/candidates")["items"][1]["id"]
    call(token, "PUT", f"{line}/choice", {"charge_id": charge})
    most = [each["id"] for each in call(token, "GET", "/charges")["items"]]
    assert len(call(ADMIN, "PUT", f"{line}/charges", {"charge_ids": most})["charge_ids"]) == 100
    call(token, "POST", f"/reports/{report['id']}/withdraw")
    assert call(token, "GET", "/charges/unexplained")["items"][0]["reference"] == "a0"


def every_charge_is_ahead_of_every_line():
    """Only the last charge is like any line, so each line is compared with every charge."""
    who, token, trip = new_trip()
    names = long_names(10_000 + NAMED_LINES)
    ride = {"category": "ground", "day": "2027-03-01", "amount": 30, "paid_with": "own_money"}
    lines = [{**ride, "merchant": name} for name in [names[9_999]] + names[9_999:-2]]
    report = file_over_trips(token, trip, lines)
    first, twin = (line["id"] for line in report["lines"][:2])

    def held():
        return call(token, "GET", f"{trip}/settlement")["open_items"]["lines_needing_choice"]

    call(ADMIN, "POST", "/charges", card_file(who, "b", names[:10_000], "2027-02-08"))
    assert held() == [first, twin]
    [charge] = call(token, "GET", f"/lines/{first}/candidates")["items"]
    call(token, "PUT", f"/lines/{first}/choice", {"charge_id": charge["id"]})
    assert held() == [twin]
    call(ADMIN, "POST", f"/lines/{twin}/rule-out", {"charge_id": charge["id"]})
    assert held() == []
    call(token, "DELETE", f"/lines/{first}/choice")
    assert held() == [first]


def every_charge_ties_for_every_line():
    who, token, trip = new_trip()
    ticket = {"category": "ground", "day": "2027-03-01", "merchant": "BVG", "amount": 3.5}
    lines = [{**ticket, "paid_with": "own_money"}] * 5000
    file_over_trips(token, trip, lines)
    refused = call(token, "POST", f"{another_trip(token)}/reports", {"lines": lines[:1]}, 409)
    assert refused["code"] == "over_quota"

    rows = "".join(f"e{n},{who},2027-03-01,BVG,3.50\n" for n in range(10_000))
    assert call(ADMIN, "POST", "/charges", card_file(who, "e", []) + rows)["added"] == 10_000
    assert len(call(token, "GET", f"{trip}/settlement")["open_items"]["lines_needing_choice"]) == 1000


def every_line_was_ruled_on_and_has_a_twin():
    """One ruling is kept for all of the lines, and the traveler takes a charge that fits them all."""
    who, token, trip = new_trip()
    ticket = {"category": "ground", "day": "2027-03-01", "merchant": "BVG", "amount": 3.5}
    cash = {**ticket, "paid_with": "own_money"}
    rows = "".join(f"h{n},{who},2027-03-04,BVG,3.50\n" for n in range(10_000))
    call(ADMIN, "POST", "/charges", card_file(who, "h", []) + rows)
    ruled_out, taken = (charge["id"] for charge in call(token, "GET", "/charges")["items"][:2])

    void = call(token, "POST", f"{another_trip(token)}/reports", {"lines": [cash]}, 201)
    call(ADMIN, "POST", f"/lines/{void['lines'][0]['id']}/rule-out", {"charge_id": ruled_out})
    call(token, "POST", f"/reports/{void['id']}/withdraw")

    odd, early = {**cash, "merchant": "Sixt"}, {**cash, "day": "2027-02-26"}
    report = file_over_trips(token, trip, [odd, early] + [cash] * 4998)
    first, second = (line["id"] for line in report["lines"][:2])
    call(token, "PUT", f"/lines/{first}/choice", {"charge_id": taken})
    assert [each["id"] for each in call(token, "GET", f"/lines/{second}/candidates")["items"]] == [taken]
    assert len(call(token, "GET", f"{trip}/settlement")["open_items"]["lines_needing_choice"]) == 999


def longest_run():
    """Two late charges each shorten the delay, which moves every line to another line's charge."""
    who, token, trip = new_trip()
    days = [str(date(2000, 1, 1) + timedelta(n)) for n in range(10_003)]
    ride = {"category": "ground", "merchant": long_names(1)[0], "amount": 30, "paid_with": "own_money"}
    file_over_trips(token, trip, [{**ride, "day": day} for day in days[:5000]])

    for delay, new_days in [(3, days[3:]), (2, days[2:3]), (0, days[:2])]:
        rows = "".join(f"{day},{who},{day},{ride['merchant']},30\n" for day in new_days)
        assert call(ADMIN, "POST", "/charges", card_file(who, "", []) + rows)["added"] == len(new_days)
        assert call(token, "GET", "/charges/unexplained")["items"][0]["day"] == days[5000 + delay]

    settlement = call(token, "GET", f"{trip}/settlement")
    assert all(line["payer"] == "card" for line in settlement["lines"])


def every_cardholder_has_a_long_run():
    """Each has just filed one more fare, so its charge moves all the pairs of a run of 500."""
    days = [date(2027, 3, 1) - timedelta(n) for n in range(700, -1, -1)]
    *settled_days, new_day = [day for day in days if day.weekday() < 5]
    fare = {"category": "ground", "merchant": "BVG", "amount": 3.5, "paid_with": "company_card"}

    def file_approved(token, trip, days):
        lines = [{**fare, "day": str(day)} for day in days]
        report = call(token, "POST", f"{trip}/reports", {"lines": lines}, 201)["id"]
        call(ADMIN, "POST", f"/reports/{report}/approve")
        return report

    def rows(who, days):
        return "".join(f"g{who}-{day},{who},{day + timedelta(1)},BVG,3.50\n" for day in days)

    reports = {}
    for _ in range(COMMUTERS):
        who, token, trip = new_trip()
        call(ADMIN, "POST", "/charges", card_file(who, "g", []) + rows(who, settled_days))
        settled = file_approved(token, trip, settled_days)
        call(ADMIN, "POST", f"{trip}/settle", {"balance": 0}, 201)
        reports[who] = [settled, file_approved(token, another_trip(token), [new_day])]

    body = card_file(who, "g", []) + "".join(rows(who, [new_day]) for who in reports)
    started = time.monotonic()
    assert call(ADMIN, "POST", "/charges", body)["added"] == COMMUTERS
    assert time.monotonic() - started < 15

    for who, ids in reports.items():
        charged_for = {charge["id"]: charge["reference"] for charge in charges_of(who)}
        lines = [line for each in ids for line in call(ADMIN, "GET", f"/reports/{each}")["lines"]]
        assert len(lines) == 501
        assert all(charged_for[line["charge_id"]] == f"g{who}-{line['day']}" for line in lines)
        assert call(ADMIN, "GET", f"/charges/unexplained?employee_id={who}")["items"] == []


def every_amount_is_different():
    """Each change is limited to its own employees and amounts, and here there are most of them."""
    who, token, trip = new_trip()
    ride = {"category": "ground", "day": "2027-03-01", "merchant": "Cab", "paid_with": "own_money"}
    lines = [{**ride, "amount": n + 1} for n in range(1000)]
    report = call(token, "POST", f"{trip}/reports", {"lines": lines}, 201)

    rows = "".join(f"c{n},{who},2027-03-01,CAB,{n + 1}\n" for n in range(10_000))
    assert call(ADMIN, "POST", "/charges", card_file(who, "c", []) + rows)["added"] == 10_000
    assert call(token, "GET", "/charges/unexplained")["items"][0]["reference"] == "c1000"
    call(token, "POST", f"/reports/{report['id']}/withdraw")
    assert call(token, "GET", "/charges/unexplained")["items"][0]["reference"] == "c0"


def every_charge_has_a_line():
    ride = {"category": "ground", "day": "2027-03-01", "merchant": "Cab"}
    lines = [{**ride, "paid_with": "company_card", "amount": n + 1} for n in range(1000)]
    rows = ""
    for _ in range(10):
        who, token, trip = new_trip()
        call(token, "POST", f"{trip}/reports", {"lines": lines}, 201)
        rows += "".join(f"d{who}-{n},{who},2027-03-01,CAB,{n + 1}\n" for n in range(1000))

    body = card_file(who, "d", []) + rows
    assert while_others_file(lambda: call(ADMIN, "POST", "/charges", body))["added"] == 10_000
    assert call(token, "GET", "/charges/unexplained")["items"] == []


def longest_lists():
    """Each listed charge has an amount of its own, and holds a cash twin of its line."""
    who, token, trip = new_trip()
    twins_trip = another_trip(token)
    ride = {"category": "ground", "day": "2027-03-01", "merchant": "Cab"}
    lines = [{**ride, "paid_with": "company_card", "amount": n + 1} for n in range(1000)]
    report = call(token, "POST", f"{trip}/reports", {"lines": lines}, 201)
    twins = [{**line, "paid_with": "own_money"} for line in lines]
    call(token, "POST", f"{twins_trip}/reports", {"lines": twins}, 201)

    amounts = range(2000, 2000 + 100 * (LISTED_LINES + 1))
    for at in range(0, len(amounts), 10_000):
        rows = "".join(f"f{n},{who},2027-03-01,CAB,{n}\n" for n in amounts[at:][:10_000])
        call(ADMIN, "POST", "/charges", card_file(who, "f", []) + rows)

    ids = [charge["id"] for charge in charges_of(who)]
    for n, line in enumerate(report["lines"][:LISTED_LINES]):
        call(ADMIN, "PUT", f"/lines/{line['id']}/charges", {"charge_ids": ids[n * 100:][:100]})
    settlement = call(ADMIN, "PUT", f"{trip}/private-charges", {"charge_ids": ids[-100:]})
    costs = [line["cost"] for line in settlement["lines"][:LISTED_LINES]]
    assert sum(costs) + settlement["private_total"] == sum(amounts)
    assert call(token, "GET", "/charges/unexplained")["items"] == []

    call(token, "POST", f"/reports/{report['id']}/withdraw")
    assert call(token, "GET", "/charges/unexplained")["items"][0]["reference"] == "f2000"
    held = call(token, "GET", f"{twins_trip}/settlement")["open_items"]["lines_needing_choice"]
    assert len(held) == LISTED_LINES


def longest_bills_and_largest_amounts():
    who, token, trip = new_trip()
    bill = [{"day": f"{2000 + n}-03-01", "kind": "room", "amount": MOST // 500} for n in range(500)]
    stay = {"category": "lodging", "day": "2027-03-01", "merchant": "Adlon", "amount": MOST}
    lines = [{**stay, "paid_with": "own_money", "bill": bill}] * 25
    for n in range(40):
        days = [{"day": f"{2000 + n * 100 + k // 12}-{1 + k % 12:02}-01"} for k in range(366)]
        report = call(token, "POST", f"{trip}/reports", {"lines": lines, "meal_days": days}, 201)
        call(ADMIN, "POST", f"/reports/{report['id']}/approve")

    call(ADMIN, "POST", f"{trip}/advances", {"amount": MOST}, 201)
    balance = call(token, "GET", f"{trip}/settlement")["balance"]
    assert balance == 40 * 366 * MOST
    call(ADMIN, "POST", f"{trip}/settle", {"balance": balance}, 201)
    return token, trip


def run(scene):
    return while_others_file(scene) if "--busy" in sys.argv else scene()


server = start()
try:
    every_cardholder_has_a_long_run()
    if "--fares" in sys.argv:
        sys.exit()
    run(every_charge_is_near_every_line)
    run(every_charge_is_ahead_of_every_line)
    run(every_charge_ties_for_every_line)
    run(every_line_was_ruled_on_and_has_a_twin)
    run(longest_run)
    run(every_amount_is_different)
    every_charge_has_a_line()
    run(longest_lists)
    token, trip = run(longest_bills_and_largest_amounts)
    server.kill()
    server.wait()
    server = start()
    settlement = call(token, "GET", f"{trip}/settlement")
    assert (settlement["status"], settlement["balance"]) == ("settled", 0)
finally:
    server.kill()
    server.wait()
