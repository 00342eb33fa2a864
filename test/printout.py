#!/usr/bin/env python3
"""Prints the host's order in Chromium, and checks that every sheet has some writing on it.

A scene can apply the print styles, but it can't split the page into sheets.
"""
import base64
import contextlib
import datetime
import itertools
import json
import os
import re
import shutil
import subprocess
import sys
import tempfile
import time
import zlib

from built_server import Person, running

GUESTS = 60

# In inches. Where the list ends depends on the fonts and the printer, so this tries many heights.
HEIGHTS = [tenths / 10 for tenths in range(90, 130)]


class Tab:
    """Speaks the DevTools protocol, over the pipes that Chromium is started with."""

    def __init__(self, chromium):
        self.chromium, self.ids, self.unread, self.session = chromium, itertools.count(1), b"", {}
        target = self.call("Target.createTarget", url="about:blank")
        self.session = self.call("Target.attachToTarget", flatten=True, **target)

    def call(self, method, **params):
        request = {"id": next(self.ids), "method": method, "params": params, **self.session}
        self.chromium.stdin.write(json.dumps(request).encode() + b"\0")
        self.chromium.stdin.flush()
        while True:
            while b"\0" not in self.unread:
                self.unread += self.chromium.stdout.read1() or sys.exit("Chromium has stopped")
            message, self.unread = self.unread.split(b"\0", 1)
            if (reply := json.loads(message)).get("id") == request["id"]:
                return reply["result"]

    def wait_for(self, condition):
        for _ in range(600):
            if self.call("Runtime.evaluate", expression=condition)["result"].get("value"):
                return
            time.sleep(0.05)
        raise TimeoutError(condition)

    def printed(self, height):
        reply = self.call("Page.printToPDF", paperHeight=height)
        return base64.b64decode(reply["data"])


@contextlib.contextmanager
def tab_of(person):
    with tempfile.TemporaryDirectory(ignore_cleanup_errors=True) as profile:
        flags = f"--headless --no-sandbox --remote-debugging-pipe --user-data-dir={profile}"
        command = ["sh", "-c", f"exec chromium {flags} 3<&0 4>&1 >/dev/null 2>&1"]
        with subprocess.Popen(command, stdin=subprocess.PIPE, stdout=subprocess.PIPE) as chromium:
            try:
                tab = Tab(chromium)
                for cookie in person.cookies.cookiejar:
                    tab.call(
                        "Network.setCookie",
                        url=os.environ["URL"],
                        name=cookie.name,
                        value=cookie.value,
                    )
                yield tab
            finally:
                chromium.terminate()


def blank_sheets(pdf):
    """The numbers of the sheets that draw no text."""
    sheets = re.findall(rb"/Type /Page\n.*?/Contents (\d+) 0 R", pdf, re.S)
    assert sheets
    blank = []
    for number, contents in enumerate(sheets, 1):
        found = re.search(rb"\n%b 0 obj\n(.*?)stream\n(.*?)\nendstream" % contents, pdf, re.S)
        drawing = zlib.decompress(found[2]) if b"FlateDecode" in found[1] else found[2]
        if b"BT\n" not in drawing:
            blank.append(number)
    return blank


def night_of(host, guests):
    date = datetime.date.today() + datetime.timedelta(days=7)
    setup = {
        "party": {"bride": "Salma"},
        "evening": {"date": str(date), "starts": "12:00", "ends": "00:00", "zone_name": "UTC"},
        "bride_minutes": 60,
        "sizes": [{"size": "small", "is_offered": True, "name": "Small motif", "minutes": 10}],
    }
    night = host.call("nights/create", setup=setup)
    for number in range(1, guests + 1):
        host.call("hosting/add_by_name", id=night, name=f"Guest {number}", size="small")
    return night


if not shutil.which("chromium"):
    with open(os.environ["SKIP_FILE"], "w") as reason:
        reason.write("Chromium isn't installed.")
    sys.exit()

with running() as log, tab_of(host := Person("hind", log)) as tab:
    tab.call("Page.navigate", url=f"{os.environ['URL']}/nights/{night_of(host, GUESTS)}")
    tab.wait_for(f"document.querySelectorAll('.who').length == {GUESTS + 1}")
    for height in HEIGHTS:
        blank = blank_sheets(tab.printed(height))
        assert not blank, f"on paper {height} inches high, these sheets are blank: {blank}"
