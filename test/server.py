"""How the scripts in this folder start the built server, call it and join it."""
import http.client
import json
import os
import subprocess
import threading
import time

JOIN_CODE = "polar-night-shift-42"


class Refused(Exception):
    """A reply that isn't a success. Its arguments are its status and its error code."""


def credentials(name):
    return {"name": name, "password": "a long password"}


class Server:
    """The built server, which runs for as long as a `with` block does."""

    def __enter__(self):
        self.start()
        return self

    def __exit__(self, *_):
        self.kill()

    def start(self, join_code=JOIN_CODE):
        env = {name: value for name, value in os.environ.items() if name != "JOIN_CODE"}
        if join_code is not None:
            env["JOIN_CODE"] = join_code
        self.process = subprocess.Popen([os.environ["PROGRAM"]], env=env, stdout=subprocess.PIPE, stderr=subprocess.DEVNULL)
        assert self.process.stdout.readline(), "the server didn't start"
        self.drop_connections()

    def kill(self):
        self.process.kill()
        self.process.wait()

    def drop_connections(self):
        """Each thread keeps its own connection open until this is called."""
        self.local = threading.local()

    def call(self, method, path, token=None, body=None, label=None):
        """Returns the reply's JSON. With a label, it also prints the reply's time and size."""
        if not hasattr(self.local, "connection"):
            self.local.connection = http.client.HTTPConnection("127.0.0.1", int(os.environ["PORT"]), timeout=60)
        headers = {"content-type": "application/json"} | ({"authorization": "Bearer " + token} if token else {})
        data = None if body is None else json.dumps(body).encode()
        began = time.monotonic()
        self.local.connection.request(method, path, data, headers)
        reply = self.local.connection.getresponse()
        text = reply.read()
        if label:
            print(f"{label}: {(time.monotonic() - began) * 1000:.0f} ms, {len(text)} bytes")
        if reply.status >= 300:
            raise Refused(reply.status, json.loads(text)["error"])
        return json.loads(text)

    def refusal(self, *request):
        """The status and code that a request is refused with."""
        try:
            self.call(*request)
        except Refused as refused:
            return refused.args

    def join(self, name):
        """Returns the new member's token."""
        return self.call("POST", "/join", body=credentials(name) | {"code": JOIN_CODE})["token"]
