#!/usr/bin/env python3
"""Lists the outstanding instructions of a mission that has its full 100,000."""
import time
from concurrent.futures import ThreadPoolExecutor

from server import Server


def in_parallel(work, items):
    with ThreadPoolExecutor(32) as pool:
        results = list(pool.map(work, items))
    server.drop_connections()  # This thread's connection may have been closed meanwhile.
    return results


def outstanding(token, limit, label):
    """The ids on all of the pages, each of which is full unless it's the last."""
    ids, cursor, slowest = [], "", 0
    while cursor is not None:
        began = time.monotonic()
        page = server.call("GET", f"{instructions}?outstanding=true&limit={limit}&from={cursor}", token)
        slowest = max(slowest, time.monotonic() - began)
        ids += [summary["id"] for summary in page["instructions"]]
        cursor = page["next"]
        assert cursor is None or len(page["instructions"]) == limit
    print(f"{label}: {len(ids)} outstanding, slowest page {slowest * 1000:.0f} ms")
    return ids


with Server() as server:
    dana, ann = server.join("dana"), server.join("ann")
    mission = "/missions/" + server.call("POST", "/missions", dana, {"name": "Polar"})["id"]
    instructions = mission + "/instructions"
    server.call("POST", mission + "/spacecraft", dana, {"name": "Aurora"})
    server.call("PUT", mission + "/crew/ann", dana, {"role": "operator"})

    def post(_):
        return server.call("POST", instructions, dana, {"text": "reboot Aurora", "recipients": ["ann"]})["id"]

    def agree(id):
        assert server.call("POST", f"{instructions}/{id}/readbacks", ann, {"text": "reboot Aurora"})["status"] == "agreed"

    def expect_lists(expected, limit):
        assert outstanding(dana, limit, "director") == expected
        assert outstanding(ann, limit, "operator") == expected

    newest_first = sorted(in_parallel(post, range(100_000)), reverse=True)
    expect_lists(newest_first, 100)
    in_parallel(agree, newest_first)
    expect_lists([], 100)

    buried = [newest_first[at] for at in [0, 50_000, 99_999]]
    for id in buried:
        server.call("POST", f"{instructions}/{id}/changes", dana, {"cancel": [1]})
    expect_lists(buried, 2)

    server.kill()
    server.start()
    expect_lists(buried, 2)
