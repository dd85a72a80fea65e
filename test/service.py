"""Starts the built server and calls it, for the scripts in this folder.

It has no #! line, so it isn't run as a script itself.
"""
import http.client
import json
import os
import subprocess

OPERATOR = "a-token-for-the-operator-in-tests"


class Server:
    """The built program, which is killed at the end of a `with` block. `log` is its stderr."""

    def __init__(self, log=subprocess.DEVNULL):
        self.log = log

    def __enter__(self):
        self.start()
        return self

    def __exit__(self, *_):
        self.kill()

    def start(self):
        settings = {**os.environ, "OPERATOR_TOKENS": f"olga:{OPERATOR}"}
        self.process = subprocess.Popen(
            [os.environ["PROGRAM"]], env=settings, stdout=subprocess.PIPE, stderr=self.log
        )
        assert self.process.stdout.readline(), "the server didn't start"

    def kill(self):
        self.process.kill()
        self.process.wait()


def connect(timeout=150):
    return http.client.HTTPConnection("127.0.0.1", int(os.environ["PORT"]), timeout=timeout)


def call(token, method, path, body=None, status=200, key=None, over=None):
    """Returns the JSON of a reply that has to have this status.

    `key` is an idempotency key, and `over` is a connection to use and leave open.
    """
    headers = {"authorization": f"Bearer {token}", "content-type": "application/json"}
    if key is not None:
        headers["idempotency-key"] = key

    connection = over or connect()
    connection.request(method, path, None if body is None else json.dumps(body), headers)
    response = connection.getresponse()
    text = response.read()
    if over is None:
        connection.close()
    assert response.status == status, (method, path, response.status, text[:300])
    return json.loads(text) if text else None


def new_brand():
    """Returns the tokens of its manager and its app."""
    call(OPERATOR, "POST", "/brands", {"id": "north", "name": "North"}, 201)
    return [
        call(OPERATOR, "POST", "/brands/north/keys", {"role": role, "label": role}, 201)["token"]
        for role in ["manager", "app"]
    ]
