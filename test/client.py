"""Starts the built server and talks to it, for the scripts beside it."""
import json
import os
import subprocess
import time
import urllib.error
import urllib.request

ADMIN = "the-admin-token-for-this-script"
MOST = 1_000_000_000


class Server:
    """Runs $PROGRAM for as long as a `with` block does."""

    def __enter__(self):
        self.start()
        return self

    def __exit__(self, *_):
        self.kill()

    def start(self):
        environment = {**os.environ, "ADMIN_TOKEN": ADMIN}
        self.process = subprocess.Popen([os.environ["PROGRAM"]], env=environment)
        for _ in range(300):
            try:
                urllib.request.urlopen(os.environ["URL"] + "/healthz", timeout=5)
                return
            except OSError:
                time.sleep(0.1)
        self.kill()
        raise SystemExit("the server didn't start")

    def kill(self):
        self.process.kill()
        self.process.wait()


def send(token, method, path, body):
    is_csv = isinstance(body, str)
    data = None if body is None else (body if is_csv else json.dumps(body)).encode()
    headers = {
        "authorization": f"Bearer {token}",
        "content-type": "text/csv" if is_csv else "application/json",
    }
    request = urllib.request.Request(os.environ["URL"] + path, data, headers, method=method)
    started = time.monotonic()
    try:
        reply = urllib.request.urlopen(request, timeout=60)
    except urllib.error.HTTPError as error:
        reply = error
    text = reply.read()
    seconds = time.monotonic() - started
    if seconds > 0.3:
        print(f"{method} {path}: {seconds:.1f} s")
    return reply.status, text


class Client:
    """Each of its requests has to get the expected status the first time."""

    def __init__(self):
        self.trips = []  # the paths of its latest employee's trips

    def call(self, token, method, path, body=None, status=200):
        got, text = send(token, method, path, body)
        assert got == status, (method, path, got, text[:300])
        return json.loads(text)

    def every(self, path):
        items, after = [], ""
        while True:
            page = self.call(ADMIN, "GET", path + after)
            items += page["items"]
            if not page.get("next"):
                return items
            after = f"&after={page['next']}"

    def charges_of(self, who):
        return self.every(f"/charges?employee_id={who}")

    def held_lines(self, token, trip):
        return self.call(token, "GET", f"{trip}/settlement")["open_items"]["lines_needing_choice"]

    def upload(self, rows, status=200):
        """Sends a card file with these rows."""
        header = ("reference", "employee_id", "day", "merchant", "amount")
        body = "".join(",".join(map(str, row)) + "\n" for row in [header, *rows])
        return self.call(ADMIN, "POST", "/charges", body, status)

    def new_trip(self):
        """Returns a new employee's id and token, and the path of their approved trip."""
        who = self.call(ADMIN, "POST", "/accounts", {"name": "ann", "role": "employee"}, 201)["id"]
        token = self.call(ADMIN, "POST", f"/accounts/{who}/token", status=201)["token"]
        self.trips = []
        return who, token, self.another_trip(token)

    def another_trip(self, token):
        terms = {
            "first_day": "1900-01-01",
            "last_day": "9999-12-31",
            "limits": {"ground": MOST, "lodging": MOST},
            "nightly_room_limit": MOST,
            "daily_meal_allowance": MOST,
        }
        trip = self.call(token, "POST", "/trips", {"purpose": "x" * 500, "terms": terms}, 201)["id"]
        self.call(ADMIN, "POST", f"/trips/{trip}/approve", {})
        self.trips.append(f"/trips/{trip}")
        return f"/trips/{trip}"

    def file_over_trips(self, token, trip, lines):
        """Files 1,000 lines on this trip, and the rest on new ones. Returns the first report."""
        trips = [trip] + [self.another_trip(token) for _ in range(len(lines) // 1000 - 1)]
        return [
            self.call(token, "POST", f"{each}/reports", {"lines": lines[n * 1000:][:1000]}, 201)
            for n, each in enumerate(trips)
        ][0]


class RetryingClient(Client):
    """Its large writes may get 503. One that does has to have saved nothing, and is sent again."""

    def call(self, token, method, path, body=None, status=200):
        look = None if method == "GET" else self.stored_by(path, body)
        if not look:
            return super().call(token, method, path, body, status)

        before = look()
        got, text = send(token, method, path, body)
        deadline = time.monotonic() + 180
        while got == 503 and time.monotonic() < deadline:
            assert look() == before, f"{method} {path} got 503, but saved something"
            print(f"{method} {path}: 503, so it's sent again")
            time.sleep(5)
            got, text = send(token, method, path, body)

        assert got == status, (method, path, got, text[:300])
        reply = json.loads(text)
        if got < 300:
            must_be_saved_once(path, body, reply, before, look())
        return reply

    def stored_by(self, path, body):
        """Returns a function that reads what a large write would change, or None for any other."""
        if path == "/charges":
            holders = sorted({row.split(",")[1] for row in body.splitlines()[1:]})
            return lambda: [each["reference"] for who in holders for each in self.charges_of(who)]
        if path.endswith(("/reports", "/withdraw", "/private-charges")) or path.startswith("/lines/"):
            return lambda: {
                trip: (
                    [report["id"] for report in self.every(f"/reports?trip_id={trip.split('/')[-1]}")],
                    self.call(ADMIN, "GET", f"{trip}/settlement"),
                )
                for trip in self.trips
            }
        return None


def must_be_saved_once(path, body, reply, before, after):
    """Any other write sets a state, which its scene reads back."""
    if path == "/charges":
        sent = {row.split(",")[0] for row in body.splitlines()[1:]}
        assert sorted(after) == sorted(sent.union(before))
    elif path.endswith("/reports"):
        trip = path.removesuffix("/reports")
        (old_reports, old), (reports, new) = before[trip], after[trip]
        assert reports == old_reports + [reply["id"]]
        for claims in ["lines", "meal_days"]:
            assert len(new[claims]) == len(old[claims]) + len(body.get(claims, []))
