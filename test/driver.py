"""Starts and calls the built server, for the scripts in this folder."""
import http.client
import json
import os
import subprocess
import time

MAX_BOXES = 1_000
MAX_ITEMS = 10_000
MAX_ITEMS_PER_BOX = 200
PASSWORD = "a long password"


class Server:
    """Runs the server for the length of a `with` block, and checks that it then stops cleanly."""

    def __enter__(self):
        self.start()
        return self

    def __exit__(self, failure, *_):
        try:
            if failure is None:
                self.process.terminate()
                assert self.process.wait(30) == 0
        finally:
            self.process.kill()

    def start(self):
        env = dict(os.environ, SPECIALIST_NAME="cora", SPECIALIST_PASSWORD=PASSWORD)
        self.process = subprocess.Popen([os.environ["PROGRAM"]], env=env, stdout=subprocess.PIPE)
        assert self.process.stdout.readline(), "the server didn't start"

    def kill_and_restart(self):
        self.process.kill()
        self.process.wait()
        self.start()


def call(token, method, path, body=None, status=200):
    headers = {"Content-Type": "application/json"}
    if token:
        headers["Authorization"] = f"Bearer {token}"
    connection = http.client.HTTPConnection("127.0.0.1", int(os.environ["PORT"]), timeout=60)
    sent = None if body is None else json.dumps(body)
    began = time.monotonic()
    connection.request(method, path, sent, headers)
    reply = connection.getresponse()
    text = reply.read()
    connection.close()
    if status != 201 and method != "PATCH":
        print(f"{time.monotonic() - began:.2f} s, {len(text)} bytes: {method} {path}")
    assert reply.status == status, (method, path, reply.status, text[:300])
    return json.loads(text) if text else None


def longest(text, size):
    """Pads a text with a capital letter that takes four bytes."""
    return text.rjust(size, "\U00010400")


def largest_box(consignment, number, size):
    """Each item is a kind of its own, and half are in sets. The box has the highest value."""
    items = [
        {
            "description": longest("", 200),
            "kind": longest(f"{number} {at}", 40),
            "quantity": 10_000,
            "unit_value": 0.001 if at % 2 else (200_000_000 // size - 1) / 1_000,
            "set": None if at % 2 else longest(f"{number // 2} {at}", 40),
        }
        for at in range(size)
    ]
    recipient = longest("", 200)
    return {"recipient": recipient, "currency": "XXX", "consignment": consignment, "items": items}
