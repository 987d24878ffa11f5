"""What the scripts share that run the built server on copies of the example's 3-west."""
import json
import os
import pathlib
import shutil
import socket
import subprocess

PORT = int(os.environ["PORT"])
SITE = json.loads((pathlib.Path(__file__).resolve().parent.parent / "example/site.json").read_text())
SCHEDULES = [f"timer{index}" for index in range(100)]
STAFF = [f"worker{index}" for index in range(100)]
VANES = [f"vane{index}" for index in range(99)]
CLEANERS = [f"cleaner{index}" for index in range(99)]
ROLES = dict(lobby=0, timer=1, ann=2, mast=3, cleo=4)
for role, names in enumerate((SCHEDULES, STAFF, VANES, CLEANERS), start=1):
    ROLES.update(dict.fromkeys(names, role))


class Server:
    """Begins with no data, and is killed at the end of its `with`."""

    def __init__(self, memory=None, windows=5000, name_size=0):
        shutil.rmtree("data", ignore_errors=True)
        self.memory = memory
        self.numbers = dict.fromkeys(ROLES, 0)
        self.confirmed = f"ok blinds={windows} locked=0"
        site = {**SITE, "windows": {f"w{index}": SITE["windows"]["3-west"] for index in range(windows)}}
        pathlib.Path("site.json").write_text(json.dumps(site))
        self.list_callers(name_size)

    def __enter__(self):
        self.start()
        return self

    def __exit__(self, *_):
        self.kill()

    def list_callers(self, name_size):
        with open("callers", "w") as file:
            for name, role in ROLES.items():
                file.write(f"{name.ljust(name_size, '.')} {role} token-of-the-caller-{name}\n")

    def launch(self, stderr=None):
        arguments = ["--listen", f"127.0.0.1:{PORT}", "--site", "site.json", "--callers", "callers"]
        environment = {**os.environ, "STET_MEMORY": self.memory} if self.memory else None
        self.process = subprocess.Popen(
            [os.environ["PROGRAM"], *arguments], stdout=subprocess.PIPE, stderr=stderr, env=environment, text=True
        )

    def start(self):
        self.launch()
        assert self.process.stdout.readline().startswith("listening"), "the server didn't start"

    def kill(self):
        self.process.kill()
        self.process.wait()

    def restart(self):
        self.kill()
        self.start()

    def ask(self, caller, request):
        """Sends the request once, with the caller's next number."""
        self.numbers[caller] += 1
        with socket.socket(type=socket.SOCK_DGRAM) as client:
            client.settimeout(30)
            post(client, caller, self.numbers[caller], request)
            return client.recv(2048).decode().split(" ", 1)[1].rstrip("\n")

    def expect(self, caller, request, expected):
        reply = self.ask(caller, request)
        assert reply == expected, f"{caller}'s {request} gave {reply}"

    def has_room_for(self, caller, request):
        reply = self.ask(caller, request)
        assert reply.startswith("ok ") or reply == "err try_again", f"{caller}'s {request} gave {reply}"
        return reply != "err try_again"

    def expect_alarm_is_carried_out(self):
        self.expect("mast", "alarm *", self.confirmed)
        self.expect("mast", "withdraw *", self.confirmed)


def post(client, caller, number, request):
    client.sendto(f"{number} token-of-the-caller-{caller} {request}".encode(), ("127.0.0.1", PORT))
