"""Starts and calls the built server, for the other scripts in this folder."""
import contextlib
import http.client
import json
import os
import subprocess
import sys
import tempfile
import threading
import time


class Server:
    """Any number of threads may call it, and each has its own connection."""

    def __init__(self, program, port, folder):
        self.program, self.port, self.folder = program, port, folder
        self.headers = {"content-type": "application/json"}
        self.start()

    def start(self):
        self.per_thread = threading.local()
        self.process = subprocess.Popen(
            [self.program], cwd=self.folder, env={**os.environ, "PORT": str(self.port)},
            stdout=subprocess.PIPE, stderr=subprocess.DEVNULL)
        assert self.process.stdout.readline(), f"the server didn't start on port {self.port}"

    def kill(self):
        self.process.kill()
        self.process.wait()

    def call(self, method, path, body=None, status=200):
        if not hasattr(self.per_thread, "connection"):
            self.per_thread.connection = http.client.HTTPConnection("127.0.0.1", self.port)
        connection = self.per_thread.connection
        connection.request(method, path, body and json.dumps(body), self.headers)
        response = connection.getresponse()
        reply = response.read()
        assert response.status == status, f"{method} {path} got {response.status}, not {status}: {reply[:200]}"
        return json.loads(reply) if reply else None

    def timed(self, name, *request, **expected):
        began = time.monotonic()
        reply = self.call(*request, **expected)
        print(f"{(time.monotonic() - began) * 1000:7.1f} ms  {name}", flush=True)
        return reply

    def peak_memory(self):
        with open(f"/proc/{self.process.pid}/status") as status:
            return next(row.split(maxsplit=1)[1].strip() for row in status if row.startswith("VmHWM"))


@contextlib.contextmanager
def running(default_port):
    """Runs the script's PROGRAM [PORT] on an empty folder, with Sam signed in."""
    if len(sys.argv) not in (2, 3):
        sys.exit(f"Usage: {sys.argv[0]} PROGRAM [PORT]")
    port = int(sys.argv[2]) if len(sys.argv) > 2 else default_port
    with tempfile.TemporaryDirectory() as folder:
        server = Server(os.path.abspath(sys.argv[1]), port, folder)
        try:
            token = server.call("POST", "/join", {"name": "sam", "password": "a long password"})["token"]
            server.headers["authorization"] = f"Bearer {token}"
            yield server
        finally:
            server.kill()
