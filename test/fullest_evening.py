#!/usr/bin/env python3
"""Fills the longest list that an evening can hold, on the built server, and reads it back.

That's twelve hours, one minute for the bride, and 719 guests who each ask for the largest of five
sizes, so every one of them is stepped down four times. It then sends the longest text that a
request can hold.
"""
import datetime
import json
import os
import re
import subprocess
import tempfile
import time
import urllib.error
import urllib.request
import uuid

GUESTS = 719
LONGEST_TEXT = "é" * 900_000  # Accents are the slowest to compare, and a body is at most 2 MB.
SIZES = ["tiny", "small", "medium", "large", "grand"]
MAILED_CODE = r"mail: +(\w{4}-\w{4}-\w{4})\n"


class Person:
    def __init__(self, name, log):
        self.browser = urllib.request.build_opener(urllib.request.HTTPCookieProcessor())
        account = dict(name=name, email=f"{name}@example.com", password=str(uuid.uuid4()))
        already_logged = len(log.read())
        self.call("account/join", **account)
        self.call("account/join", code=log.wait_for(MAILED_CODE, already_logged)[1], **account)

    def call(self, export, **arguments):
        request = urllib.request.Request(
            f"{os.environ['URL']}/_calls/{export}",
            json.dumps(arguments, ensure_ascii=False).encode(),
            {"content-type": "application/json", "idempotency-key": str(uuid.uuid4())},
        )
        with self.browser.open(request, timeout=30) as reply:
            return json.load(reply)


class Log:
    def __init__(self, path):
        self.path = path

    def read(self):
        with open(self.path) as file:
            return file.read()

    def wait_for(self, pattern, start=0):
        for _ in range(300):
            if found := re.search(pattern, self.read()[start:]):
                return found
            time.sleep(0.1)
        raise TimeoutError(f"the server never printed {pattern}:\n{self.read()}")


def longest_setup():
    date = datetime.date.today() + datetime.timedelta(days=7)
    return {
        "party": {"bride": "Salma"},
        "evening": {"date": str(date), "starts": "12:00", "ends": "00:00", "zone_name": "UTC"},
        "bride_minutes": 1,
        "sizes": [
            {"size": size, "is_offered": True, "name": size, "minutes": rank + 1}
            for rank, size in enumerate(SIZES)
        ],
    }


def fill_the_evening(log):
    host, guest = Person("hind", log), Person("amal", log)
    night = host.call("nights/create", setup=longest_setup())
    code = host.call("guests/list", id=night)["invitation_code"]
    guest.call("invitations/accept", id=night, code=code)
    for number in range(1, GUESTS):
        host.call("hosting/add_by_name", id=night, name=f"Guest {number}", size="grand")
    guest.call("turns/reserve", id=night, size="grand")

    began = time.monotonic()
    turn = guest.call("nights/page", id=night)["own"]["turn"]
    print(f"the last guest's page took {time.monotonic() - began:.3f} s")
    assert (turn["place"], turn["span"]["starts"]) == (GUESTS, "23:59:00"), turn
    assert turn["henna"]["design"]["size"] == "tiny", turn

    try:
        host.call("hosting/add_by_name", id=night, name="One too many", size="tiny")
    except urllib.error.HTTPError as refusal:
        assert "The evening is full" in json.load(refusal)["message"]
    else:
        raise AssertionError("a guest was added to a full evening")


def seconds_for(person, export, arguments):
    """The best of three tries, whether the call is accepted or refused."""
    tries = []
    for _ in range(3):
        began = time.monotonic()
        try:
            person.call(export, **arguments)
        except urllib.error.HTTPError as refusal:
            assert refusal.code < 500, (export, refusal.code)
        tries.append(time.monotonic() - began)
    return min(tries)


def with_one_long_text(value):
    """Yields a copy of the value for each text inside it, with that one as long as can be."""
    if isinstance(value, str):
        yield LONGEST_TEXT
    elif isinstance(value, dict):
        for key, part in value.items():
            yield from ({**value, key: long} for long in with_one_long_text(part))
    elif isinstance(value, list):
        yield from ([long] + value[1:] for long in with_one_long_text(value[0]))


def send_the_longest_text(log):
    host = Person("rim", log)
    night = host.call("nights/create", setup=longest_setup())
    # Looking up an id does little but read the request, so this allows for a slow machine.
    allowed = 0.1 + 10 * seconds_for(host, "nights/one", {"id": LONGEST_TEXT})
    for export, arguments in {
        "nights/zones_matching": {"words": "casa"},
        "nights/create": {"setup": longest_setup()},
        "invitations/open": {"id": night, "code": "a guess"},
        "invitations/accept": {"id": night, "code": "a guess"},
        "guests/name_artist": {"id": night, "guest_id": "nobody"},
        "guests/remove": {"id": night, "guest_id": "nobody"},
        "hosting/add_by_name": {"id": night, "name": "Zhor", "size": "tiny"},
    }.items():
        for long_arguments in with_one_long_text(arguments):
            took = seconds_for(host, export, long_arguments)
            assert took < allowed, f"{export} took {took:.2f} s, and {allowed:.2f} s is allowed"


with tempfile.TemporaryDirectory() as folder, open(f"{folder}/log", "w") as output:
    settings = {**os.environ, "DATA": f"{folder}/data", "SMTP": "log"}
    server = subprocess.Popen([os.environ["PROGRAM"]], env=settings, stdout=output, stderr=output)
    try:
        log = Log(output.name)
        log.wait_for(r"ready \d+")
        fill_the_evening(log)
        send_the_longest_text(log)
    finally:
        server.terminate()
        server.wait()
