"""A server with many callers, on copies of the example's 3-west."""
from server import EXAMPLE_SITE, Server, callers_file

SCHEDULES = [f"timer{index}" for index in range(100)]
STAFF = [f"worker{index}" for index in range(100)]
VANES = [f"vane{index}" for index in range(99)]
CLEANERS = [f"cleaner{index}" for index in range(99)]
ROLES = dict(lobby=0, timer=1, ann=2, mast=3, cleo=4)
for role, names in enumerate((SCHEDULES, STAFF, VANES, CLEANERS), start=1):
    ROLES.update(dict.fromkeys(names, role))


def callers_with_names_of(size):
    return callers_file(ROLES, lambda name: name.ljust(size, "."))


class BigServer(Server):
    def __init__(self, memory=None, windows=5000, name_size=0):
        copies = {f"w{index}": EXAMPLE_SITE["windows"]["3-west"] for index in range(windows)}
        super().__init__({**EXAMPLE_SITE, "windows": copies}, callers_with_names_of(name_size))
        self.confirmed = f"ok blinds={windows} locked=0"
        if memory:
            self.limit_memory(memory)

    def limit_memory(self, memory):
        """This takes effect at the next start."""
        self.environment["STET_MEMORY"] = memory

    def has_memory_for(self, caller, request):
        reply = self.ask(caller, request)
        assert reply.startswith("ok ") or reply == "err try_again", f"{caller}'s {request} gave {reply}"
        return reply != "err try_again"

    def expect_alarm_is_carried_out(self):
        self.expect("mast", "alarm *", self.confirmed)
        self.expect("mast", "withdraw *", self.confirmed)
