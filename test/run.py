#!/usr/bin/env python3
"""Runs the largest requests that the limits allow through the built server, and kills it."""
import itertools
import json
import os
import subprocess
import time
import urllib.error
import urllib.request

ACTIONS = ["uplink", "downlink"]
UNITS = ["W", "Hz", "MB", "bps"]
JOIN_CODE = "polar-night-shift-42"


def start(**settings):
    env = {name: value for name, value in os.environ.items() if name != "JOIN_CODE"} | settings
    server = subprocess.Popen([os.environ["PROGRAM"]], env=env, stdout=subprocess.PIPE, stderr=subprocess.DEVNULL)
    assert server.stdout.readline(), "the server didn't start"
    return server


def call(method, path, token=None, body=None, label=None):
    headers = {"content-type": "application/json"}
    if token:
        headers["authorization"] = "Bearer " + token
    data = None if body is None else json.dumps(body).encode()
    request = urllib.request.Request(os.environ["URL"] + path, data, headers, method=method)
    began = time.monotonic()
    with urllib.request.build_opener(urllib.request.ProxyHandler({})).open(request, timeout=60) as reply:
        text = reply.read()
    if label:
        print(f"{label}: {(time.monotonic() - began) * 1000:.0f} ms, {len(text)} bytes")
    return json.loads(text)


def refusal(*request):
    """The status and code that a request is refused with."""
    try:
        call(*request)
    except urllib.error.HTTPError as error:
        return error.code, json.load(error)["error"]


def join(name):
    return call("POST", "/join", body={"name": name, "password": "a long password", "code": JOIN_CODE})["token"]


def clauses(details):
    """Fifty clauses, each with those details."""
    pairs = itertools.product(ACTIONS, range(25))
    return [f"{action} S{number} {details}" for action, number in pairs]


def details(number, prepositions):
    return " ".join(f"{word} {number}{unit}" for word in prepositions for unit in UNITS)


# A code that isn't UTF-8 is measured in its own bytes, and not in those of its escapes.
short = {**os.environb, b"JOIN_CODE": b"\xff" * 15}
assert subprocess.run([os.environ["PROGRAM"]], env=short, capture_output=True, timeout=20).returncode == 2

server = start(JOIN_CODE=JOIN_CODE)
try:
    dana = join("dana")
    mission = "/missions/" + call("POST", "/missions", dana, {"name": "Polar"})["id"]
    for number in range(1000):
        aliases = [f"S{number}-{alias}".ljust(40, "x") for alias in range(10)]
        call("POST", mission + "/spacecraft", dana, {"name": f"S{number}", "aliases": aliases})

    names = [f"operator{number}" for number in range(100)]
    operators = [join(name) for name in names]
    for name in names:
        call("PUT", f"{mission}/crew/{name}", dana, {"role": "operator"})
    assert len(call("GET", mission, dana, label="mission")["spacecraft"]) == 1000

    told = clauses(details(1, ["by", "to", "by at most"]))
    body = {"text": ";".join(told).ljust(8000), "recipients": names}
    posted = call("POST", mission + "/instructions", dana, body, "longest instruction")
    path = f"{mission}/instructions/{posted['id']}"

    def read_back(token, text, label=None):
        assert len(text) <= 32000
        return call("POST", path + "/readbacks", token, {"text": text}, label)

    eli = join("eli")
    call("PUT", f"{mission}/crew/eli", dana, {"role": "operator"})
    assert refusal("GET", path, eli) == (404, "not_found")
    assert refusal("POST", path + "/readbacks", eli, {"text": told[0]}) == (404, "not_found")

    ann = operators[0]
    assert read_back(ann, "i " * 16000, "most words")["status"] == "unrecognized"
    assert read_back(ann, "i;" * 16000, "most clauses")["status"] == "unrecognized"
    for token in operators:
        assert read_back(token, "\x01" * 32000)["status"] == "unrecognized"
    assert len(call("GET", path, dana, label="largest board")["recipients"]) == 100
    wrong = ";".join(clauses(details(2, ["to at most", "by at least", "to at least", "by more than", "to less than"])))
    for token in operators:
        answer = read_back(token, wrong, "most findings" if token == ann else None)
        assert len(answer["readback"]["findings"]) == 1000
    assert read_back(ann, ";".join(reversed(told)).ljust(32000), "passing")["status"] == "agreed"
    call("PUT", path + "/clauses/50", dana, {"text": "reboot S999"}, "amendment")
    assert read_back(ann, "S999 restart")["status"] == "agreed"
    assert refusal("POST", path + "/readbacks", ann, {"text": "i;" * 16000}) == (422, "unrecognized")
    cut_short = read_back(ann, "1;" * 16000, "too many clauses")
    assert {finding["kind"] for finding in cut_short["readback"]["findings"]} == {"unrecognized"}
    assert len(cut_short["unconfirmed_clauses"]) == 50

    # The largest changes: a full body of texts, every clause reworded, added or cancelled.
    def change(path, body, label):
        return call("POST", path + "/changes", dana, body, label)

    def rewordings(texts):
        return [{"clause": number, "text": text} for number, text in enumerate(texts, 1)]

    assert refusal("POST", path + "/changes", dana, {"amend": rewordings(["i " * 1980] * 50)}) == (422, "unrecognized")
    assert refusal("POST", path + "/changes", dana, {"cancel": list(range(30000))}) == (404, "not_found")
    change(path, {"amend": rewordings(text.ljust(3900) for text in reversed(told))}, "most amendments")
    grown = call("POST", mission + "/instructions", dana, {"text": told[0], "recipients": names})
    grown = change(f"{mission}/instructions/{grown['id']}", {"add": ";".join(told[1:]).ljust(8000)}, "most additions")
    assert len(grown["clauses"]) == 50
    assert change(path, {"cancel": list(range(1, 51))}, "most cancellations")["is_cancelled"]
    assert read_back(ann, ";".join("scrub " + text for text in told), "all cancelled")["status"] == "agreed"

    board = call("GET", path, dana, label="board")
    listed = call("GET", mission + "/instructions", dana, label="list")
    assert call("GET", mission + "/instructions?outstanding=true", dana, label="outstanding list") == listed

    server.kill()
    server.wait()
    server = start()
    assert call("GET", path, dana) == board, "the board changed in a crash"

    # It was restarted without JOIN_CODE.
    gus = {"name": "gus", "password": "a long password"}
    for code in [{"code": JOIN_CODE}, {"code": ""}, {}]:
        assert refusal("POST", "/join", None, gus | code) == (403, "bad_code")
    assert call("POST", "/login", body=gus | {"name": "dana"})["token"]

    server.terminate()
    assert server.wait(10) == 0, "the server didn't stop cleanly"
finally:
    server.kill()
