"""Starts the built server for a script, and calls it as the page would."""
import contextlib
import json
import os
import re
import subprocess
import tempfile
import time
import urllib.request
import uuid

MAILED_CODE = r"mail: +(\w{4}-\w{4}-\w{4})\n"


class Person:
    def __init__(self, name, log):
        self.cookies = urllib.request.HTTPCookieProcessor()
        self.browser = urllib.request.build_opener(self.cookies)
        account = dict(name=name, email=f"{name}@example.com", password=str(uuid.uuid4()))
        already_logged = len(log.read())
        self.call("account/join", **account)
        self.call("account/join", code=log.wait_for(MAILED_CODE, already_logged)[1], **account)

    def call(self, export, **arguments):
        request = urllib.request.Request(
            f"{os.environ['URL']}/_calls/{export}",
            json.dumps(arguments, ensure_ascii=False).encode(),
            {"content-type": "application/json", "idempotency-key": str(uuid.uuid4())},
        )
        with self.browser.open(request, timeout=30) as reply:
            return json.load(reply)


class Log:
    def __init__(self, path):
        self.path = path

    def read(self):
        with open(self.path) as file:
            return file.read()

    def wait_for(self, pattern, start=0):
        for _ in range(300):
            if found := re.search(pattern, self.read()[start:]):
                return found
            time.sleep(0.1)
        raise TimeoutError(f"the server never printed {pattern}:\n{self.read()}")


@contextlib.contextmanager
def running():
    """Gives the server's log, once it's ready."""
    with tempfile.TemporaryDirectory() as folder, open(f"{folder}/log", "w") as output:
        settings = {**os.environ, "DATA": f"{folder}/data", "SMTP": "log"}
        server = subprocess.Popen(os.environ["PROGRAM"], env=settings, stdout=output, stderr=output)
        try:
            log = Log(output.name)
            log.wait_for(r"ready \d+")
            yield log
        finally:
            server.terminate()
            server.wait()
