#!/usr/bin/env python3
"""Opens the feed more often than the store keeps idempotency keys for one caller, with a key each."""
import http.client
import json
import os
import subprocess
from concurrent.futures import ThreadPoolExecutor

VISITS = 101_000
CONNECTIONS = 50
OPERATOR = "a-token-for-the-operator-in-tests"


def connect():
    return http.client.HTTPConnection("127.0.0.1", int(os.environ["PORT"]), timeout=60)


def call(connection, token, method, path, key, body=None):
    headers = {"authorization": f"Bearer {token}", "idempotency-key": key}
    connection.request(method, path, None if body is None else json.dumps(body), headers)
    response = connection.getresponse()
    text = response.read()
    assert response.status in (200, 201), (method, path, response.status, text)
    return json.loads(text)


def keep_visiting(app, reader):
    connection = connect()
    call(connection, app, "PUT", f"/readers/{reader}", f"new-{reader}", {"segments": []})
    ids = {
        call(connection, app, "POST", f"/readers/{reader}/visits", f"{reader}-{number}")["id"]
        for number in range(VISITS // CONNECTIONS)
    }
    assert len(ids) == 1


def main():
    settings = {**os.environ, "OPERATOR_TOKENS": f"olga:{OPERATOR}"}
    server = subprocess.Popen(
        [os.environ["PROGRAM"]], env=settings, stdout=subprocess.PIPE, stderr=subprocess.DEVNULL
    )
    try:
        assert server.stdout.readline(), "the server didn't start"
        call(connect(), OPERATOR, "POST", "/brands", "brand", {"id": "north", "name": "North"})
        key = {"role": "app", "label": "Backend"}
        app = call(connect(), OPERATOR, "POST", "/brands/north/keys", "key", key)["token"]
        with ThreadPoolExecutor(CONNECTIONS) as pool:
            list(pool.map(lambda reader: keep_visiting(app, reader), range(CONNECTIONS)))

        opt_outs = {"everything": True, "partners": [], "categories": []}
        call(connect(), app, "PUT", "/readers/0/opt-outs", "opt-out", opt_outs)
    finally:
        server.kill()


main()
