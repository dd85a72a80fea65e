#!/usr/bin/env python3
"""Posts 60 one-day offers to a brand whose readers mostly come on payday, and awaits its review."""
import time
from datetime import datetime, timedelta, timezone

from service import Server, call, new_brand

TODAY = datetime.now(timezone.utc).date()


def day(number):
    return str(TODAY + timedelta(days=number))


def import_readers(app, name, count, days, segments=()):
    visits = [{"at": f"{day(number)}T09:00:00Z", "pages": 1} for number in days]
    for first in range(0, count, 1_000):
        ids = [f"{name}-{number}" for number in range(first, min(first + 1_000, count))]
        readers = [{"id": id, "segments": segments, "visits": visits} for id in ids]
        call(app, "POST", "/reader-imports", {"readers": readers}, 204)


def promise(manager, category, number, showings=100, audience={}):
    terms = {
        "partner": "acme",
        "category": category,
        "audience": audience,
        "starts": day(number),
        "ends": day(number),
        "showings": showings,
        "max_per_reader": 1,
        "max_per_reader_per_day": 1,
    }
    return call(manager, "POST", "/offers", {"title": category, "terms": terms}, 201)["id"]


def await_review(manager, app, offer):
    """Only a warning shows that a review has finished, so this swaps an offer for one that gets one."""
    call(manager, "POST", f"/offers/{offer}/withdrawal")
    import_readers(app, "daily", 1, range(-28, 0), ["club"])
    doomed = promise(manager, "club", 26, 1, {"all_of": ["club"]})
    import_readers(app, "daily", 1, range(-28, 0))
    call(manager, "POST", f"/offers/{offer}/withdrawal")  # This asks for a review.

    for _ in range(600):
        warnings = call(manager, "GET", "/warnings")["warnings"]
        if warnings:
            assert [warning["offer"] for warning in warnings] == [doomed]
            return
        time.sleep(0.1)
    assert False, "no review finished"


def main():
    with Server():
        manager, app = new_brand()
        import_readers(app, "daily", 1_000, range(-28, 0))
        import_readers(app, "payday", 180_000, [-31, -3])

        promise(manager, "first", 25)
        for number in range(59):
            last = promise(manager, f"round-{number // 24}", 1 + number % 24)
        await_review(manager, app, last)


main()
