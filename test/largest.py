#!/usr/bin/env python3
"""Sends the built server the largest inputs that its limits allow, and restarts it.

Usage: largest.py [MODE], with one of the MODES at the end of this file. The gate runs `quick`, and
slow/largest.sh runs the others.
"""
import sys
import time
from concurrent.futures import ThreadPoolExecutor
from dataclasses import dataclass
from datetime import date, timedelta

from client import ADMIN, MOST, Client, RetryingClient, Server


@dataclass
class Sizes:
    """The defaults are less than the largest, to keep the gate quick."""
    named_lines: int = 1000  # the lines of one amount that all have different names
    listed_lines: int = 50  # the lines of one trip that get the longest list
    commuters: int = 20  # the cardholders with a long run of fares


def while_others_file(scene):
    """Returns what the scene does. Everyone else's requests have to succeed the first time."""
    api = Client()
    ride = {"category": "ground", "day": "2027-03-01", "merchant": "Cab", "paid_with": "own_money"}
    with ThreadPoolExecutor() as pool:
        outcome = pool.submit(scene)
        while not outcome.done():
            _, token, trip = api.new_trip()
            api.call(token, "POST", f"{trip}/reports", {"lines": [{**ride, "amount": 7}]}, 201)
            time.sleep(0.1)
        return outcome.result()


def long_names(count):
    return [f"Shop{n:05}x " + " ".join(f"w{n}x{k}" for k in range(18)) for n in range(count)]


def rows_named(who, prefix, merchants, day="2027-03-01"):
    return [(f"{prefix}{n}", who, day, name, 30) for n, name in enumerate(merchants)]


# Scenes


def every_charge_is_near_every_line(api, named_lines):
    who, token, trip = api.new_trip()
    names = long_names(10_001)
    ride = {"category": "ground", "day": "2027-03-01", "amount": 30, "paid_with": "own_money"}
    lines = [{**ride, "merchant": name} for name in names[:named_lines]]
    report = api.file_over_trips(token, trip, lines)

    api.upload(rows_named(who, "a", names), 413)
    assert api.upload(rows_named(who, "a", names[:-1]))["added"] == 10_000
    assert api.upload(rows_named(who, "a", names[:-1]))["added"] == 0
    settlement = api.call(token, "GET", f"{trip}/settlement")
    assert all(line["payer"] == "card" for line in settlement["lines"])
    assert api.call(token, "GET", "/charges/unexplained")["items"][0]["reference"] == f"a{named_lines}"

    line = f"/lines/{report['lines'][0]['id']}"
    charge = api.call(token, "GET", f"{line}/candidates")["items"][1]["id"]
    api.call(token, "PUT", f"{line}/choice", {"charge_id": charge})
    most = [each["id"] for each in api.call(token, "GET", "/charges")["items"]]
    assert len(api.call(ADMIN, "PUT", f"{line}/charges", {"charge_ids": most})["charge_ids"]) == 100
    api.call(token, "POST", f"/reports/{report['id']}/withdraw")
    assert api.call(token, "GET", "/charges/unexplained")["items"][0]["reference"] == "a0"


def every_charge_is_ahead_of_every_line(api, named_lines):
    """Only the last charge is like any line, so each line is compared with every charge."""
    who, token, trip = api.new_trip()
    names = long_names(10_000 + named_lines)
    ride = {"category": "ground", "day": "2027-03-01", "amount": 30, "paid_with": "own_money"}
    lines = [{**ride, "merchant": name} for name in [names[9_999]] + names[9_999:-2]]
    report = api.file_over_trips(token, trip, lines)
    first, twin = (line["id"] for line in report["lines"][:2])

    api.upload(rows_named(who, "b", names[:10_000], "2027-02-08"))
    assert api.held_lines(token, trip) == [first, twin]
    [charge] = api.call(token, "GET", f"/lines/{first}/candidates")["items"]
    api.call(token, "PUT", f"/lines/{first}/choice", {"charge_id": charge["id"]})
    assert api.held_lines(token, trip) == [twin]
    api.call(ADMIN, "POST", f"/lines/{twin}/rule-out", {"charge_id": charge["id"]})
    assert api.held_lines(token, trip) == []
    api.call(token, "DELETE", f"/lines/{first}/choice")
    assert api.held_lines(token, trip) == [first]


def every_charge_ties_for_every_line(api):
    who, token, trip = api.new_trip()
    ticket = {"category": "ground", "day": "2027-03-01", "merchant": "BVG", "amount": 3.5}
    lines = [{**ticket, "paid_with": "own_money"}] * 5000
    api.file_over_trips(token, trip, lines)
    refused = api.call(token, "POST", f"{api.another_trip(token)}/reports", {"lines": lines[:1]}, 409)
    assert refused["code"] == "over_quota"

    rows = [(f"e{n}", who, "2027-03-01", "BVG", "3.50") for n in range(10_000)]
    assert api.upload(rows)["added"] == 10_000
    assert len(api.held_lines(token, trip)) == 1000


def every_line_was_ruled_on_and_has_a_twin(api):
    """One ruling is kept for all of the lines, and the traveler takes a charge that fits them all."""
    who, token, trip = api.new_trip()
    ticket = {"category": "ground", "day": "2027-03-01", "merchant": "BVG", "amount": 3.5}
    cash = {**ticket, "paid_with": "own_money"}
    rows = [(f"h{n}", who, "2027-03-04", "BVG", "3.50") for n in range(10_000)]
    api.upload(rows)
    ruled_out, taken = (charge["id"] for charge in api.call(token, "GET", "/charges")["items"][:2])

    void = api.call(token, "POST", f"{api.another_trip(token)}/reports", {"lines": [cash]}, 201)
    api.call(ADMIN, "POST", f"/lines/{void['lines'][0]['id']}/rule-out", {"charge_id": ruled_out})
    api.call(token, "POST", f"/reports/{void['id']}/withdraw")

    odd, early = {**cash, "merchant": "Sixt"}, {**cash, "day": "2027-02-26"}
    report = api.file_over_trips(token, trip, [odd, early] + [cash] * 4998)
    first, second = (line["id"] for line in report["lines"][:2])
    api.call(token, "PUT", f"/lines/{first}/choice", {"charge_id": taken})
    [candidate] = api.call(token, "GET", f"/lines/{second}/candidates")["items"]
    assert candidate["id"] == taken
    assert len(api.held_lines(token, trip)) == 999


def longest_run(api):
    """Two late charges each shorten the delay, which moves every line to another line's charge."""
    who, token, trip = api.new_trip()
    days = [str(date(2000, 1, 1) + timedelta(n)) for n in range(10_003)]
    ride = {"category": "ground", "merchant": long_names(1)[0], "amount": 30, "paid_with": "own_money"}
    api.file_over_trips(token, trip, [{**ride, "day": day} for day in days[:5000]])

    for delay, new_days in [(3, days[3:]), (2, days[2:3]), (0, days[:2])]:
        rows = [(day, who, day, ride["merchant"], 30) for day in new_days]
        assert api.upload(rows)["added"] == len(new_days)
        assert api.call(token, "GET", "/charges/unexplained")["items"][0]["day"] == days[5000 + delay]

    settlement = api.call(token, "GET", f"{trip}/settlement")
    assert all(line["payer"] == "card" for line in settlement["lines"])


def every_cardholder_has_a_long_run(api, commuters):
    """Each has just filed one more fare, so its charge moves all the pairs of a run of 500."""
    days = [date(2027, 3, 1) - timedelta(n) for n in range(700, -1, -1)]
    *settled_days, new_day = [day for day in days if day.weekday() < 5]
    fare = {"category": "ground", "merchant": "BVG", "amount": 3.5, "paid_with": "company_card"}

    def file_approved(token, trip, days):
        lines = [{**fare, "day": str(day)} for day in days]
        report = api.call(token, "POST", f"{trip}/reports", {"lines": lines}, 201)["id"]
        api.call(ADMIN, "POST", f"/reports/{report}/approve")
        return report

    def rows(who, days):
        return [(f"g{who}-{day}", who, day + timedelta(1), "BVG", "3.50") for day in days]

    reports = {}
    for _ in range(commuters):
        who, token, trip = api.new_trip()
        api.upload(rows(who, settled_days))
        settled = file_approved(token, trip, settled_days)
        api.call(ADMIN, "POST", f"{trip}/settle", {"balance": 0}, 201)
        reports[who] = [settled, file_approved(token, api.another_trip(token), [new_day])]

    latest = [row for who in reports for row in rows(who, [new_day])]
    started = time.monotonic()
    assert api.upload(latest)["added"] == commuters
    assert time.monotonic() - started < 15

    for who, ids in reports.items():
        charged_for = {charge["id"]: charge["reference"] for charge in api.charges_of(who)}
        lines = [line for each in ids for line in api.call(ADMIN, "GET", f"/reports/{each}")["lines"]]
        assert len(lines) == 501
        assert all(charged_for[line["charge_id"]] == f"g{who}-{line['day']}" for line in lines)
        assert api.call(ADMIN, "GET", f"/charges/unexplained?employee_id={who}")["items"] == []


def every_amount_is_different(api):
    """Each change is limited to its own employees and amounts, and here there are most of them."""
    who, token, trip = api.new_trip()
    ride = {"category": "ground", "day": "2027-03-01", "merchant": "Cab", "paid_with": "own_money"}
    lines = [{**ride, "amount": n + 1} for n in range(1000)]
    report = api.call(token, "POST", f"{trip}/reports", {"lines": lines}, 201)

    rows = [(f"c{n}", who, "2027-03-01", "CAB", n + 1) for n in range(10_000)]
    assert api.upload(rows)["added"] == 10_000
    assert api.call(token, "GET", "/charges/unexplained")["items"][0]["reference"] == "c1000"
    api.call(token, "POST", f"/reports/{report['id']}/withdraw")
    assert api.call(token, "GET", "/charges/unexplained")["items"][0]["reference"] == "c0"


def every_charge_has_a_line(api, uploader):
    """This card file pairs the most lines, and is always sent while someone else files reports."""
    ride = {"category": "ground", "day": "2027-03-01", "merchant": "Cab"}
    lines = [{**ride, "paid_with": "company_card", "amount": n + 1} for n in range(1000)]
    rows = []
    for _ in range(10):
        who, token, trip = api.new_trip()
        api.call(token, "POST", f"{trip}/reports", {"lines": lines}, 201)
        rows += [(f"d{who}-{n}", who, "2027-03-01", "CAB", n + 1) for n in range(1000)]

    assert while_others_file(lambda: uploader.upload(rows))["added"] == 10_000
    assert api.call(token, "GET", "/charges/unexplained")["items"] == []


def longest_lists(api, listed_lines):
    """Each listed charge has an amount of its own, and holds a cash twin of its line."""
    who, token, trip = api.new_trip()
    twins_trip = api.another_trip(token)
    ride = {"category": "ground", "day": "2027-03-01", "merchant": "Cab"}
    lines = [{**ride, "paid_with": "company_card", "amount": n + 1} for n in range(1000)]
    report = api.call(token, "POST", f"{trip}/reports", {"lines": lines}, 201)
    twins = [{**line, "paid_with": "own_money"} for line in lines]
    api.call(token, "POST", f"{twins_trip}/reports", {"lines": twins}, 201)

    amounts = range(2000, 2000 + 100 * (listed_lines + 1))
    for at in range(0, len(amounts), 10_000):
        rows = [(f"f{n}", who, "2027-03-01", "CAB", n) for n in amounts[at:][:10_000]]
        api.upload(rows)

    ids = [charge["id"] for charge in api.charges_of(who)]
    for n, line in enumerate(report["lines"][:listed_lines]):
        api.call(ADMIN, "PUT", f"/lines/{line['id']}/charges", {"charge_ids": ids[n * 100:][:100]})
    settlement = api.call(ADMIN, "PUT", f"{trip}/private-charges", {"charge_ids": ids[-100:]})
    costs = [line["cost"] for line in settlement["lines"][:listed_lines]]
    assert sum(costs) + settlement["private_total"] == sum(amounts)
    assert api.call(token, "GET", "/charges/unexplained")["items"] == []

    api.call(token, "POST", f"/reports/{report['id']}/withdraw")
    assert api.call(token, "GET", "/charges/unexplained")["items"][0]["reference"] == "f2000"
    assert len(api.held_lines(token, twins_trip)) == listed_lines


def longest_bills_and_largest_amounts(api):
    who, token, trip = api.new_trip()
    bill = [{"day": f"{2000 + n}-03-01", "kind": "room", "amount": MOST // 500} for n in range(500)]
    stay = {"category": "lodging", "day": "2027-03-01", "merchant": "Adlon", "amount": MOST}
    lines = [{**stay, "paid_with": "own_money", "bill": bill}] * 25
    for n in range(40):
        days = [{"day": f"{2000 + n * 100 + k // 12}-{1 + k % 12:02}-01"} for k in range(366)]
        report = api.call(token, "POST", f"{trip}/reports", {"lines": lines, "meal_days": days}, 201)
        api.call(ADMIN, "POST", f"/reports/{report['id']}/approve")

    api.call(ADMIN, "POST", f"{trip}/advances", {"amount": MOST}, 201)
    balance = api.call(token, "GET", f"{trip}/settlement")["balance"]
    assert balance == 40 * 366 * MOST
    api.call(ADMIN, "POST", f"{trip}/settle", {"balance": balance}, 201)
    return token, trip


# Modes


def play_all(server, sizes, api, play):
    """`play` is given each scene that a mode may disturb, and those use `api`."""
    every_cardholder_has_a_long_run(Client(), sizes.commuters)
    play(lambda: every_charge_is_near_every_line(api, sizes.named_lines))
    play(lambda: every_charge_is_ahead_of_every_line(api, sizes.named_lines))
    play(lambda: every_charge_ties_for_every_line(api))
    play(lambda: every_line_was_ruled_on_and_has_a_twin(api))
    play(lambda: longest_run(api))
    play(lambda: every_amount_is_different(api))
    every_charge_has_a_line(Client(), uploader=api)
    play(lambda: longest_lists(api, sizes.listed_lines))
    token, trip = play(lambda: longest_bills_and_largest_amounts(api))

    server.kill()
    server.start()
    settlement = api.call(token, "GET", f"{trip}/settlement")
    assert (settlement["status"], settlement["balance"]) == ("settled", 0)


def alone(scene):
    return scene()


def quick(server):
    play_all(server, Sizes(), Client(), alone)


def busy(server):
    """Someone else keeps filing reports, so a large write may have to be sent again."""
    play_all(server, Sizes(), RetryingClient(), while_others_file)


def full(server):
    """An employee has the most lines of one amount, and each line of a trip has the longest list."""
    play_all(server, Sizes(named_lines=5000, listed_lines=1000), Client(), alone)


def fares(_server):
    """One card file moves 250,000 pairs within 15 s. That's meant for four idle cores."""
    every_cardholder_has_a_long_run(Client(), commuters=500)


MODES = {"quick": quick, "busy": busy, "full": full, "fares": fares}


def main(name="quick"):
    mode = MODES.get(name) or sys.exit(f"the modes are {', '.join(MODES)}")
    with Server() as server:
        mode(server)


if __name__ == "__main__":
    main(*sys.argv[1:])
