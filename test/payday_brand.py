#!/usr/bin/env python3
"""Posts 60 one-day offers to a brand whose readers mostly come on payday, and awaits its review."""
import http.client
import json
import os
import subprocess
import time
from datetime import datetime, timedelta, timezone

OPERATOR = "a-token-for-the-operator-in-tests"
TODAY = datetime.now(timezone.utc).date()


def call(token, method, path, body=None, status=201):
    connection = http.client.HTTPConnection("127.0.0.1", int(os.environ["PORT"]), timeout=150)
    headers = {"authorization": f"Bearer {token}", "content-type": "application/json"}
    connection.request(method, path, None if body is None else json.dumps(body), headers)
    response = connection.getresponse()
    text = response.read()
    connection.close()
    assert response.status == status, (method, path, response.status, text[:300])
    return json.loads(text) if text else None


def day(number):
    return str(TODAY + timedelta(days=number))


def import_readers(app, name, count, days, segments=()):
    visits = [{"at": f"{day(number)}T09:00:00Z", "pages": 1} for number in days]
    for first in range(0, count, 1_000):
        ids = [f"{name}-{number}" for number in range(first, min(first + 1_000, count))]
        readers = [{"id": id, "segments": segments, "visits": visits} for id in ids]
        call(app, "POST", "/reader-imports", {"readers": readers}, 204)


def promise(manager, category, number, showings=100, audience={}):
    terms = {
        "partner": "acme",
        "category": category,
        "audience": audience,
        "starts": day(number),
        "ends": day(number),
        "showings": showings,
        "max_per_reader": 1,
        "max_per_reader_per_day": 1,
    }
    return call(manager, "POST", "/offers", {"title": category, "terms": terms})["id"]


def await_review(manager, app, offer):
    """Only a warning shows that a review has finished, so this swaps an offer for one that gets one."""
    call(manager, "POST", f"/offers/{offer}/withdrawal", status=200)
    import_readers(app, "daily", 1, range(-28, 0), ["club"])
    doomed = promise(manager, "club", 26, 1, {"all_of": ["club"]})
    import_readers(app, "daily", 1, range(-28, 0))
    call(manager, "POST", f"/offers/{offer}/withdrawal", status=200)  # This asks for a review.

    for _ in range(600):
        warnings = call(manager, "GET", "/warnings", status=200)["warnings"]
        if warnings:
            assert [warning["offer"] for warning in warnings] == [doomed]
            return
        time.sleep(0.1)
    assert False, "no review finished"


def main():
    settings = {**os.environ, "OPERATOR_TOKENS": f"olga:{OPERATOR}"}
    server = subprocess.Popen(
        [os.environ["PROGRAM"]], env=settings, stdout=subprocess.PIPE, stderr=subprocess.DEVNULL
    )
    try:
        assert server.stdout.readline(), "the server didn't start"
        call(OPERATOR, "POST", "/brands", {"id": "north", "name": "North"})
        manager, app = (
            call(OPERATOR, "POST", "/brands/north/keys", {"role": role, "label": role})["token"]
            for role in ["manager", "app"]
        )
        import_readers(app, "daily", 1_000, range(-28, 0))
        import_readers(app, "payday", 180_000, [-31, -3])

        promise(manager, "first", 25)
        for number in range(59):
            last = promise(manager, f"round-{number // 24}", 1 + number % 24)
        await_review(manager, app, last)
    finally:
        server.kill()


main()
