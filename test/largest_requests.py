#!/usr/bin/env python3
"""Runs the largest requests that the limits allow through the built server, and kills it."""
import itertools

from server import Server


def clauses(number, prepositions):
    """Fifty clauses, each with four quantities of that number for each preposition."""
    details = " ".join(f"{word} {number}{unit}" for word in prepositions for unit in ["W", "Hz", "MB", "bps"])
    pairs = itertools.product(["uplink", "downlink"], range(25))
    return [f"{action} S{spacecraft} {details}" for action, spacecraft in pairs]


TOLD = clauses(1, ["by", "to", "by at most"])
WRONG = clauses(2, ["to at most", "by at least", "to at least", "by more than", "to less than"])
RECIPIENTS = [f"operator{number}" for number in range(100)]


def found_largest_mission():
    mission = "/missions/" + server.call("POST", "/missions", dana, {"name": "Polar"})["id"]
    for number in range(1000):
        aliases = [f"S{number}-{alias}".ljust(40, "x") for alias in range(10)]
        server.call("POST", mission + "/spacecraft", dana, {"name": f"S{number}", "aliases": aliases})
    return mission


def enlist(name):
    token = server.join(name)
    server.call("PUT", f"{mission}/crew/{name}", dana, {"role": "operator"})
    return token


def post(text, label=None):
    """Returns the new instruction's path."""
    posted = server.call("POST", mission + "/instructions", dana, {"text": text, "recipients": RECIPIENTS}, label)
    return f"{mission}/instructions/{posted['id']}"


def read_back(token, path, text, label=None):
    assert len(text) <= 32000
    return server.call("POST", path + "/readbacks", token, {"text": text}, label)


def change(path, body, label):
    return server.call("POST", path + "/changes", dana, body, label)


def rewordings(texts):
    return {"amend": [{"clause": number, "text": text} for number, text in enumerate(texts, 1)]}


def check_hidden_from_others(path):
    eli = enlist("eli")
    assert server.refusal("GET", path, eli) == (404, "not_found")
    assert server.refusal("POST", path + "/readbacks", eli, {"text": TOLD[0]}) == (404, "not_found")


def check_failed_readbacks(path):
    assert read_back(ann, path, "i " * 16000, "most words")["status"] == "unrecognized"
    assert read_back(ann, path, "i;" * 16000, "most clauses")["status"] == "unrecognized"
    for token in operators:
        assert read_back(token, path, "\x01" * 32000)["status"] == "unrecognized"
    assert len(server.call("GET", path, dana, label="largest board")["recipients"]) == 100
    for token in operators:
        answer = read_back(token, path, ";".join(WRONG), "most findings" if token == ann else None)
        assert len(answer["readback"]["findings"]) == 1000


def check_agreement_won_and_lost(path):
    assert read_back(ann, path, ";".join(reversed(TOLD)).ljust(32000), "passing")["status"] == "agreed"
    server.call("PUT", path + "/clauses/50", dana, {"text": "reboot S999"}, "amendment")
    assert read_back(ann, path, "S999 restart")["status"] == "agreed"
    assert server.refusal("POST", path + "/readbacks", ann, {"text": "i;" * 16000}) == (422, "unrecognized")
    cut_short = read_back(ann, path, "1;" * 16000, "too many clauses")
    assert {finding["kind"] for finding in cut_short["readback"]["findings"]} == {"unrecognized"}
    assert len(cut_short["unconfirmed_clauses"]) == 50


def check_changes(path):
    """A full body of texts, and every clause reworded, added or cancelled."""
    assert server.refusal("POST", path + "/changes", dana, rewordings(["i " * 1980] * 50)) == (422, "unrecognized")
    assert server.refusal("POST", path + "/changes", dana, {"cancel": list(range(30000))}) == (404, "not_found")
    change(path, rewordings(text.ljust(3900) for text in reversed(TOLD)), "most amendments")
    grown = change(post(TOLD[0]), {"add": ";".join(TOLD[1:]).ljust(8000)}, "most additions")
    assert len(grown["clauses"]) == 50
    assert change(path, {"cancel": list(range(1, 51))}, "most cancellations")["is_cancelled"]
    assert read_back(ann, path, ";".join("scrub " + text for text in TOLD), "all cancelled")["status"] == "agreed"


def check_lists():
    assert len(server.call("GET", mission, dana, label="mission")["spacecraft"]) == 1000
    listed = server.call("GET", mission + "/instructions", dana, label="list")
    assert server.call("GET", mission + "/instructions?outstanding=true", dana, label="outstanding list") == listed


def check_crash_and_clean_stop(path):
    board = server.call("GET", path, dana, label="board")
    server.kill()
    server.start()
    assert server.call("GET", path, dana) == board, "the board changed in a crash"
    server.process.terminate()
    assert server.process.wait(10) == 0, "the server didn't stop cleanly"


with Server() as server:
    dana = server.join("dana")
    mission = found_largest_mission()
    operators = [enlist(name) for name in RECIPIENTS]
    ann = operators[0]
    longest = post(";".join(TOLD).ljust(8000), "longest instruction")

    # Each of these leaves the instruction as the next one needs it.
    check_hidden_from_others(longest)
    check_failed_readbacks(longest)
    check_agreement_won_and_lost(longest)
    check_changes(longest)
    check_lists()
    check_crash_and_clean_stop(longest)
