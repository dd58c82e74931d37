#!/usr/bin/env python3
"""Lists the outstanding instructions of a mission that has its full 100,000."""
import http.client
import json
import os
import subprocess
import threading
import time
from concurrent.futures import ThreadPoolExecutor

JOIN_CODE = "polar-night-shift-42"
local = threading.local()


def start():
    env = os.environ | {"JOIN_CODE": JOIN_CODE}
    server = subprocess.Popen([os.environ["PROGRAM"]], env=env, stdout=subprocess.PIPE, stderr=subprocess.DEVNULL)
    assert server.stdout.readline(), "the server didn't start"
    return server


def call(method, path, token=None, body=None):
    if not hasattr(local, "connection"):
        local.connection = http.client.HTTPConnection("127.0.0.1", int(os.environ["PORT"]), timeout=60)
    headers = {"content-type": "application/json"} | ({"authorization": "Bearer " + token} if token else {})
    local.connection.request(method, path, None if body is None else json.dumps(body).encode(), headers)
    reply = local.connection.getresponse()
    text = reply.read()
    assert reply.status < 300, (reply.status, text)
    return json.loads(text)


def in_parallel(work, items):
    with ThreadPoolExecutor(32) as pool:
        results = list(pool.map(work, items))
    vars(local).clear()  # This thread's connection may have been closed meanwhile.
    return results


def outstanding(token, limit, label):
    """The ids on all of the pages, each of which is full unless it's the last."""
    ids, cursor, slowest = [], "", 0
    while cursor is not None:
        began = time.monotonic()
        page = call("GET", f"{instructions}?outstanding=true&limit={limit}&from={cursor}", token)
        slowest = max(slowest, time.monotonic() - began)
        ids += [summary["id"] for summary in page["instructions"]]
        cursor = page["next"]
        assert cursor is None or len(page["instructions"]) == limit
    print(f"{label}: {len(ids)} outstanding, slowest page {slowest * 1000:.0f} ms")
    return ids


server = start()
try:
    dana, ann = [
        call("POST", "/join", body={"name": name, "password": "a long password", "code": JOIN_CODE})["token"]
        for name in ["dana", "ann"]
    ]
    mission = "/missions/" + call("POST", "/missions", dana, {"name": "Polar"})["id"]
    instructions = mission + "/instructions"
    call("POST", mission + "/spacecraft", dana, {"name": "Aurora"})
    call("PUT", mission + "/crew/ann", dana, {"role": "operator"})

    def post(_):
        return call("POST", instructions, dana, {"text": "reboot Aurora", "recipients": ["ann"]})["id"]

    def agree(id):
        assert call("POST", f"{instructions}/{id}/readbacks", ann, {"text": "reboot Aurora"})["status"] == "agreed"

    def expect_lists(expected, limit):
        assert outstanding(dana, limit, "director") == expected
        assert outstanding(ann, limit, "operator") == expected

    newest_first = sorted(in_parallel(post, range(100_000)), reverse=True)
    expect_lists(newest_first, 100)
    in_parallel(agree, newest_first)
    expect_lists([], 100)

    buried = [newest_first[at] for at in [0, 50_000, 99_999]]
    for id in buried:
        call("POST", f"{instructions}/{id}/changes", dana, {"cancel": [1]})
    expect_lists(buried, 2)

    server.kill()
    server.wait()
    vars(local).clear()
    server = start()
    expect_lists(buried, 2)
finally:
    server.kill()
