#!/usr/bin/env python3
"""Fills the built server with a large cemetery's graves, and checks the register and the diary."""
import datetime
import http.client
import json
import os
import subprocess
import tempfile
import time
from concurrent.futures import ThreadPoolExecutor

GRAVES = 10_000
CLERKS = 8
ROUND = 50 * CLERKS  # Graves that are this far apart have their funerals at the same time.
NEXT_WEEK = datetime.date.today() + datetime.timedelta(days=7)
PORT = int(os.environ["PORT"])
ADMIN = {"email": "admin@example.com", "password": "a-long-password"}


class Clerk:
    def __init__(self, cookie=""):
        self.connection = http.client.HTTPConnection("127.0.0.1", PORT, timeout=60)
        self.cookie = cookie

    def call(self, export, **arguments):
        headers = {"content-type": "application/json", "cookie": self.cookie}
        self.connection.request("POST", f"/_calls/{export}", json.dumps(arguments), headers)
        reply = self.connection.getresponse()
        body = reply.read()
        assert reply.status == 200, (export, reply.status, body)
        if cookies := reply.headers.get_all("set-cookie"):
            self.cookie = "; ".join(cookie.split(";")[0] for cookie in cookies)
        return json.loads(body)


def signed_in():
    """Waits for the server to start, and returns the admin's cookie."""
    for _ in range(300):
        try:
            clerk = Clerk()
            clerk.call("account/sign_in", **ADMIN)
            return clerk.cookie
        except ConnectionRefusedError:
            time.sleep(0.1)
    raise TimeoutError("the server didn't start")


def register_share(cookie, first):
    clerk = Clerk(cookie)
    for number in range(first, GRAVES, CLERKS):
        capacity = {"levels": 6, "urn_places": 12}
        details = {"reference": f"A {number}", "family": f"Family{number}x", "location": ""}
        grave_id = clerk.call("graves/register", details={**details, "capacity": capacity})
        if number % 2 == 0:
            book(clerk, grave_id, number)


def book(clerk, grave_id, number):
    """Books level 5, which leaves four levels free. Only one clerk's funerals share each hour."""
    day, hour = divmod(number % ROUND // 2, 24)
    date, at = str(NEXT_WEEK + datetime.timedelta(days=day)), f"{hour:02}:00"
    shown = clerk.call("diary/overlaps_at", id=grave_id, start=[date, at])
    assert [other["reference"] for other in shown] == [f"A {n}" for n in range(number % ROUND, number, ROUND)]
    funeral = {"name": f"Joe {number}", "date": date, "time": at, "note": "", "accepts_closing": True}
    entered = {**funeral, "place": {"kind": "coffin", "number": 5}, "shown_overlaps": shown, "accepts_overlaps": True}
    clerk.call("funerals/book", id=grave_id, revision=1, promise_id=None, entered=entered)


def check_register():
    cookie = signed_in()
    with ThreadPoolExecutor(CLERKS) as pool:
        list(pool.map(lambda first: register_share(cookie, first), range(CLERKS)))

    clerk, began = Clerk(cookie), time.monotonic()
    listing = clerk.call("register/list", query={"sort": "-reference"})
    print(f"Listing {GRAVES} graves took {time.monotonic() - began:.2f} s.")
    assert listing["page"]["rows"][0]["reference"] == f"A {GRAVES - 1}"
    assert listing["totals"]["free_levels"] == (6 + 4) * GRAVES // 2

    found = clerk.call("register/list", query={"search": "family4321x"})
    assert [row["reference"] for row in found["page"]["rows"]] == ["A 4321"]

    began = time.monotonic()
    found = clerk.call("register/list", query={"search": "a 1", "sort": "-reference"})
    print(f"A search with {found['page']['total']} matches took {time.monotonic() - began:.2f} s.")
    assert [row["reference"] for row in found["page"]["rows"][:2]] == ["A 1", "A 9991"]
    assert clerk.call("register/list", query={"search": "joe"})["page"]["total"] == GRAVES // 2

    began = time.monotonic()
    diary = clerk.call("diary/list", query={})
    print(f"The diary of {diary['total']} funerals took {time.monotonic() - began:.2f} s.")
    assert diary["total"] == GRAVES // 2
    assert [row["reference"] for row in diary["rows"][:4]] == [f"A {i * ROUND}" for i in range(4)]
    assert all(row["overlaps"] for row in diary["rows"])
    assert clerk.call("diary/list", query={"page": GRAVES})["rows"][-1]["reference"] == f"A {GRAVES - 2}"


with tempfile.TemporaryDirectory() as folder:
    settings = {"DATA": f"{folder}/data", "ADMIN_EMAIL": ADMIN["email"], "ADMIN_PASSWORD": ADMIN["password"]}
    server = subprocess.Popen(
        [os.environ["PROGRAM"]], env={**os.environ, **settings}, stdout=subprocess.DEVNULL, stderr=subprocess.DEVNULL
    )
    try:
        check_register()
    finally:
        server.terminate()
        server.wait()
