#!/usr/bin/env python3
"""Follows README.md's example in a copy of the project, with the commands that it shows."""
import json
import os
import re
import shutil
import signal
import subprocess
import sys
import tempfile
from contextlib import contextmanager
from pathlib import Path

from client import Client

PROJECT = Path(__file__).resolve().parent.parent


def commands_under(heading):
    """Returns a section's blocks of commands, and then the command that it says stops the server."""
    section = (PROJECT / "README.md").read_text().split(f"# {heading}\n")[1].split("\n##")[0]
    blocks = re.findall(r"```sh\n(.*?)```", section, re.DOTALL)
    return *blocks, re.search(r"Stop the server with `(.*?)`", section)[1]


START_EXAMPLE, CALLS, STOP_EXAMPLE = commands_under("Settling a trip")
START_DEVELOPMENT, STOP_DEVELOPMENT = commands_under("Running on your development data")


class Shell:
    """A reader's shell. What it has started ends with its `with` block."""

    def __init__(self, checkout):
        # The settings that a script gets would change which database `stet run` uses.
        environment = {"PATH": os.environ["PATH"], "HOME": os.environ["HOME"], "TMPDIR": checkout.parent}
        with open(checkout.parent / "log", "a") as log:
            self.bash = subprocess.Popen(
                ["bash"], cwd=checkout, env=environment, text=True, start_new_session=True,
                stdin=subprocess.PIPE, stdout=subprocess.PIPE, stderr=log,
            )

    def __enter__(self):
        return self

    def __exit__(self, *_):
        os.killpg(self.bash.pid, signal.SIGTERM)
        self.bash.communicate()

    def run(self, commands):
        """Returns the lines that they print, without a server's word that it's ready."""
        print(commands, "echo END", sep="\n", file=self.bash.stdin, flush=True)
        lines = []
        for line in self.bash.stdout:
            if line == "END\n":
                return lines
            if not line.startswith("ready "):
                lines.append(line.rstrip("\n"))
        raise AssertionError(f"these commands ended the shell: {commands}")


@contextmanager
def new_checkout():
    """It has no development data, and what it gets is removed afterwards."""
    with tempfile.TemporaryDirectory() as folder:
        checkout = Path(folder) / "checkout"
        for part in ["src", "saved", "kit"]:
            shutil.copytree(PROJECT / part, checkout / part)
        shutil.copy(PROJECT / "package.stet", checkout)
        try:
            yield checkout
        finally:
            log = (checkout.parent / "log").read_text()
            print(log)
            for database in re.findall(r"with a new, empty database in (/.*)\.$", log, re.MULTILINE):
                shutil.rmtree(database, ignore_errors=True)


def start_development(shell):
    """Returns the admin's token."""
    shell.run(f"export PORT={os.environ['PORT']}\n{START_DEVELOPMENT}")
    shell.run(f"until curl -sf -o /dev/null {os.environ['URL']}/healthz || ! kill -0 $DEV; do sleep 0.2; done")
    return shell.run("echo $ADMIN_TOKEN")[0]


def follow_example(shell):
    shell.run(START_EXAMPLE)
    must_be_as_described(shell.run(CALLS))
    shell.run(STOP_EXAMPLE)
    assert shell.run("curl -s $API/healthz || echo stopped") == ["stopped"]


def must_be_as_described(lines):
    errors = [line for line in lines if not line or '"error":' in line]
    assert not errors, errors
    ann, trip, _, _, _, _, upload, settlement, settled, unexplained = map(json.loads, lines)
    assert (ann["id"], trip["id"]) == (2, 1), (ann, trip)
    assert (upload["added"], upload["already_known"]) == (2, 0), upload
    assert settlement["balance"] == 48.50, settlement
    assert (settled["kind"], settled["amount"]) == ("settlement", 48.50), settled
    assert [(each["merchant"], each["amount"]) for each in unexplained["items"]] == [("DUTY FREE", 55)]


def settle_bobs_trip(admin):
    """Returns Bob's token."""
    call = Client().call
    assert call(admin, "POST", "/accounts", {"name": "Bob", "role": "employee"}, 201)["id"] == 2
    bob = call(admin, "POST", "/accounts/2/token", status=201)["token"]
    terms = {"first_day": "2027-03-01", "last_day": "2027-03-02", "limits": {"ground": 100}}
    terms |= {"nightly_room_limit": 0, "daily_meal_allowance": 0}
    assert call(bob, "POST", "/trips", {"purpose": "Bonn", "terms": terms}, 201)["id"] == 1
    call(admin, "POST", "/trips/1/approve", {})
    call(admin, "POST", "/trips/1/advances", {"amount": 20}, 201)
    call(admin, "POST", "/trips/1/settle", {"balance": -20}, 201)
    return bob


def must_have_just_bobs_trip(admin, bob):
    call = Client().call
    settlement = call(bob, "GET", "/trips/1/settlement")
    assert (settlement["status"], settlement["balance"]) == ("settled", 0), settlement
    assert [payment["amount"] for payment in settlement["payments"]] == [20, -20], settlement
    assert [each["name"] for each in call(admin, "GET", "/accounts")["items"][1:]] == ["Bob"]
    assert [each["id"] for each in call(admin, "GET", "/trips")["items"]] == [1]
    assert call(admin, "GET", "/reports")["items"] == []
    assert call(admin, "GET", "/charges")["items"] == []


def the_example_can_be_followed_again():
    with new_checkout() as checkout, Shell(checkout) as shell:
        follow_example(shell)
        follow_example(shell)


def the_example_leaves_the_development_data_alone():
    with new_checkout() as checkout, Shell(checkout) as shell:
        bob = settle_bobs_trip(start_development(shell))
        shell.run(STOP_DEVELOPMENT)
        follow_example(shell)
        must_have_just_bobs_trip(start_development(shell), bob)


def nothing_that_came_before_matters():
    """Wherever the development data is, and whichever servers are still running, the example gives
    its answers, and the development server goes on as it was."""
    url, spare_port = os.environ["DATABASE_URL"], int(os.environ["PORT"]) + 1
    setups = [
        ("the checkout's", ""),
        ("the checkout's", f"export DATA=data SQL_PORT={spare_port}"),
        ("the reader's", f"export DATABASE_URL='{url}'"),
        ("the reader's", f"echo 'DATABASE_URL={url}' > .env"),
    ]
    bobs = {}
    with new_checkout() as checkout:
        for database, setup in setups:
            with Shell(checkout) as shell:
                shell.run(setup)
                admin = start_development(shell)
                if database not in bobs:
                    bobs[database] = settle_bobs_trip(admin)

                follow_example(shell)
                assert shell.run("echo $ADMIN_TOKEN") == [admin]
                must_have_just_bobs_trip(admin, bobs[database])
                shell.run(STOP_DEVELOPMENT)

                # This example's server is left running.
                shell.run(START_EXAMPLE)
                must_be_as_described(shell.run(CALLS))
                follow_example(shell)
                must_have_just_bobs_trip(start_development(shell), bobs[database])
                shell.run(STOP_DEVELOPMENT)


if __name__ == "__main__":
    # If a command never ends, or this script is stopped, it still stops its servers.
    for each in [signal.SIGALRM, signal.SIGTERM]:
        signal.signal(each, lambda *_: sys.exit("stopped before the commands had ended"))
    signal.alarm(480)
    the_example_can_be_followed_again()
    the_example_leaves_the_development_data_alone()
    nothing_that_came_before_matters()
