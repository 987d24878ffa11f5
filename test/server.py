"""Starts, asks and kills the built server, for the scripts here and in slow/."""
import collections
import datetime
import json
import os
import pathlib
import shutil
import socket
import subprocess

PORT = int(os.environ["PORT"])
EXAMPLE = pathlib.Path(__file__).resolve().parent.parent / "example"
EXAMPLE_SITE = json.loads((EXAMPLE / "site.json").read_text())
TOKEN_PREFIX = "demo-token-for-"  # as in the example's callers file
RAISED = "ok height=100 slats=0 control=wind by=mast"


def callers_file(roles, listed_name=lambda name: name):
    return "".join(f"{listed_name(name)} {role} {TOKEN_PREFIX}{name}\n" for name, role in roles.items())


def end_of(reply):
    """The `until` that a reply ends with, in seconds since 1970."""
    return datetime.datetime.strptime(reply.split(" until=")[1], "%Y-%m-%dT%H:%M:%S%z").timestamp()


class Server:
    """Its settings can be changed between starts. A `with` starts it with no data, and kills it at the end."""

    def __init__(self, site, callers, *, pipes_callers=False, port=PORT, data="data", environment=()):
        self.site = site
        self.callers = callers
        self.pipes_callers = pipes_callers
        self.port = port
        self.data = data
        self.environment = dict(environment)
        self.numbers = collections.Counter()
        self.process = None

    def __enter__(self):
        shutil.rmtree(self.data, ignore_errors=True)
        try:
            self.start()
        except BaseException:
            self.kill()
            raise
        return self

    def __exit__(self, *_):
        self.kill()

    def _launch(self, stderr=None):
        pathlib.Path("site.json").write_text(json.dumps(self.site))
        pipe, writer = os.pipe() if self.pipes_callers else (None, "callers")
        with open(writer, "w", encoding="utf-8") as file:
            file.write(self.callers)

        arguments = ["--listen", f"127.0.0.1:{self.port}", "--site", "site.json", "--data", self.data]
        self.process = subprocess.Popen(
            [os.environ["PROGRAM"], *arguments, "--callers", f"/dev/fd/{pipe}" if pipe else "callers"],
            pass_fds=[pipe] if pipe else [],
            env={**os.environ, **self.environment},
            stdout=subprocess.PIPE,
            stderr=stderr,
            text=True,
        )
        if pipe:
            os.close(pipe)

    def start(self):
        self._launch()
        assert self.process.stdout.readline().startswith("listening"), "the server didn't start"

    def restart(self):
        self.kill()
        self.start()

    def expect_refused_start(self, reason="", exit_code=2):
        """The server has to exit without listening, and log the reason but no token. Returns its log."""
        self.kill()
        self._launch(stderr=subprocess.PIPE)
        try:
            output, log = self.process.communicate(timeout=60)
        finally:
            self.kill()

        assert self.process.returncode == exit_code and output == "", f"the server didn't refuse: {output}{log}"
        assert reason in log and "demo-token" not in log, log
        return log

    def kill(self):
        if self.process:
            self.process.kill()
            self.process.wait()

    def expect_clean_stop(self):
        self.process.terminate()
        assert self.process.wait(30) == 0, "the server didn't stop cleanly"

    def connect(self):
        client = socket.socket(type=socket.SOCK_DGRAM)
        client.settimeout(30)
        client.connect(("127.0.0.1", self.port))
        return client

    def ask_with_token(self, token, number, request):
        """Sends the request once, and returns the reply without its number."""
        with self.connect() as client:
            client.send(f"{number} {token} {request}".encode())
            reply = client.recv(2048).decode()

        assert reply.startswith(f"{number} ") and reply.endswith("\n"), f"{request} gave {reply}"
        return reply[len(f"{number} ") : -1]

    def ask(self, caller, request, number=None):
        """With no number, this counts up from 1 for each caller."""
        if number is None:
            self.numbers[caller] += 1
            number = self.numbers[caller]
        return self.ask_with_token(TOKEN_PREFIX + caller, number, request)

    def expect(self, caller, request, expected, number=None):
        reply = self.ask(caller, request, number)
        assert reply == expected, f"{caller}'s {request} gave {reply}"
