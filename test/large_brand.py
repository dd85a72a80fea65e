#!/usr/bin/env python3
"""Runs the built server with a large brand, all the offers it may have, changes and a crash.

READERS sets the size of the brand. It prints how long each part took.
"""
import os
import random
import sys
import time
from concurrent.futures import ThreadPoolExecutor
from datetime import datetime, timedelta, timezone

from service import Server, call, new_brand

READERS = int(os.environ.get("READERS", 5_000))
OFFERS = 60
SEGMENTS = [f"segment-{number}" for number in range(40)]
NOW = datetime.now(timezone.utc)
PAST_DAYS = [(NOW - timedelta(days=ago)).isoformat(timespec="seconds") for ago in range(1, 29)]
rng = random.Random(1)


def timed(name, work):
    began = time.monotonic()
    result = work()
    print(f"{name}: {time.monotonic() - began:.2f} s", flush=True)
    return result


def import_readers(app):
    for first in range(0, READERS, 1_000):
        readers = [
            {
                "id": f"reader-{number}",
                "segments": rng.sample(SEGMENTS, 8),
                "visits": [
                    {"at": at, "pages": rng.randint(1, 3)}
                    for at in rng.sample(PAST_DAYS, rng.choice([1, 2, 4, 8, 28]))
                ],
            }
            for number in range(first, min(first + 1_000, READERS))
        ]
        call(app, "POST", "/reader-imports", {"readers": readers}, 204)


def offer(number, showings):
    terms = {
        "partner": f"partner-{number}",
        "category": f"category-{number % 10}",
        "audience": {"any_of": SEGMENTS[number % 30:][: number % 6]},
        "starts": str((NOW + timedelta(minutes=30, days=number // 20)).date()),
        "ends": str((NOW + timedelta(days=180 - number)).date()),
        "showings": showings,
        "max_per_reader": 1 + number % 20,
        "max_per_reader_per_day": 1 + number % 2,
    }
    return {"title": "t" * 200, "body": "b" * 5_000, "terms": terms}


def visit(app, number):
    """Loads a first page twice, and returns the ids of its offers."""
    feed = f"/readers/reader-{number}/visits"
    page = f"{feed}/{call(app, 'POST', feed)['id']}/pages/1"
    items = call(app, "PUT", page)["items"]
    assert call(app, "PUT", page)["items"] == items
    offers = [item for item in items if item["type"] == "offer"]
    assert len({item["category"] for item in offers}) == len(offers) <= 2
    return [item["id"] for item in offers]


def fill_brand(manager, app):
    """Returns the ids of the offers that each reader was shown, by the reader's number."""
    timed(f"importing {READERS} readers", lambda: import_readers(app))
    for _ in range(10):
        call(manager, "POST", "/posts", {"title": "t" * 200, "body": "b" * 5_000}, 201)

    def promise(number, showings, status):
        return call(manager, "POST", "/offers", offer(number, showings), status)

    timed("the other offers", lambda: [promise(n, READERS // 10, 201) for n in range(OFFERS - 1)])
    room = timed("refusing the last", lambda: promise(OFFERS - 1, 10**9, 409))["room"]
    print(f"room for {room} showings")
    timed("accepting the last", lambda: promise(OFFERS - 1, room * 9 // 10, 201))
    assert promise(OFFERS, 1, 409)["error"] == "over_quota"

    with ThreadPoolExecutor(16) as pool:
        pages = timed("1,000 visits", lambda: list(pool.map(lambda n: visit(app, n), range(1_000))))
    return dict(enumerate(pages))


def beside_pages(app, shown, name, work):
    """Loads pages for as long as the work takes, and notes each reader's first in `shown`."""
    waits = []
    with ThreadPoolExecutor(1) as pool:
        result = pool.submit(timed, name, work)
        while not result.done():
            began = time.monotonic()
            number = len(waits) % READERS
            shown.setdefault(number, visit(app, number))
            waits.append(time.monotonic() - began)

    print(f"  the slowest of {len(waits)} visits meanwhile: {max(waits, default=0):.2f} s")
    return result.result()


def mend_offer(manager, app, shown):
    """Narrows an offer to a club that most then leave, takes both remedies, and fills its record."""
    offers = call(manager, "GET", "/offers?limit=200")["offers"]
    id = next(each["id"] for each in offers if each["terms"]["partner"] == f"partner-{OFFERS - 1}")

    def amend(changes, status=200):
        return call(manager, "POST", f"/offers/{id}/amendments", changes, status)

    def remedies():
        return call(manager, "GET", f"/offers/{id}/remedies")

    def import_club(count, segments):
        visits = [{"at": at, "pages": 1} for at in PAST_DAYS]
        members = [f"reader-{number}" for number in range(READERS - count, READERS)]
        readers = [{"id": member, "segments": segments, "visits": visits} for member in members]
        call(app, "POST", "/reader-imports", {"readers": readers}, 204)

    names = [f"{number:064}" for number in range(400)]
    import_club(20, names[:200])
    narrowed = {
        "audience": {"all_of": names[:200], "any_of": names[:200], "none_of": names[200:]},
        "ends": str((NOW + timedelta(days=9)).date()),
        "max_per_reader": 1_000,
    }
    promise = amend({**narrowed, "showings": 10**9}, 409)["room"] * 9 // 10
    beside_pages(app, shown, "amending", lambda: amend({**narrowed, "showings": promise}))

    # The one who's left needs months more, which takes many steps to find.
    import_club(19, [])
    found = beside_pages(app, shown, "finding remedies", remedies)
    assert found["showings"] < promise and found["ends"] > str((NOW + timedelta(days=90)).date())
    amend({"ends": found["ends"]})
    largest = remedies()["showings"]
    assert amend({"showings": largest + 1}, 409)["room"] == largest >= promise

    for showings in range(promise - 1, promise - 99, -1):
        amend({"showings": showings})
    assert amend({"showings": promise}, 409)["error"] == "over_quota"
    record = timed("reading a full record", lambda: call(manager, "GET", f"/offers/{id}/amendments"))
    assert len(record["amendments"]) == 100


def undo_withdrawal(manager, app, shown):
    """Withdraws and reinstates an offer that hasn't started, so that no page changes meanwhile."""
    offers = call(manager, "GET", "/offers?limit=200")["offers"]
    was = next(each for each in offers if each["terms"]["partner"] == f"partner-{OFFERS - 2}")
    path = f"/offers/{was['id']}"
    assert call(manager, "POST", f"{path}/withdrawal")["status"] == "withdrawn"
    reinstate = lambda: call(manager, "POST", f"{path}/reinstatement")
    assert beside_pages(app, shown, "reinstating", reinstate) == was


def main():
    with Server(log=sys.stderr) as server:
        manager, app = new_brand()
        shown = fill_brand(manager, app)
        mend_offer(manager, app, shown)
        undo_withdrawal(manager, app, shown)
        shown = [id for page in shown.values() for id in page]
        print(f"{len(shown)} showings")
        os.system(f"grep -E 'VmHWM|VmRSS' /proc/{server.process.pid}/status")

        server.kill()
        timed("restarting", server.start)
        offers = call(manager, "GET", "/offers?limit=200")["offers"]
        assert len(offers) == OFFERS
        assert all(each["delivered"] == shown.count(each["id"]) for each in offers)

        server.process.terminate()
        assert server.process.wait(60) == 0


main()
