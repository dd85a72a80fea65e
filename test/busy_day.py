#!/usr/bin/env python3
"""Opens the feed more often than the store keeps idempotency keys for one caller, with a key each."""
from concurrent.futures import ThreadPoolExecutor

from service import Server, call, connect, new_brand

VISITS = 101_000
CONNECTIONS = 50


def keep_visiting(app, reader):
    connection = connect(timeout=60)
    path = f"/readers/{reader}"
    call(app, "PUT", path, {"segments": []}, key=f"new-{reader}", over=connection)
    ids = {
        call(app, "POST", f"{path}/visits", key=f"{reader}-{number}", over=connection)["id"]
        for number in range(VISITS // CONNECTIONS)
    }
    assert len(ids) == 1


def main():
    with Server():
        _, app = new_brand()
        with ThreadPoolExecutor(CONNECTIONS) as pool:
            list(pool.map(lambda reader: keep_visiting(app, reader), range(CONNECTIONS)))

        opt_outs = {"everything": True, "partners": [], "categories": []}
        call(app, "PUT", "/readers/0/opt-outs", opt_outs, key="opt-out")


main()
