"""What the scripts here share. They run the built server on a real database."""
import http.client
import json
import os
import subprocess
import time

PORT = int(os.environ["PORT"])
PASSWORD = "the admin's password"
MAX_TRACE_BYTES = 1 << 30

# It comes after every run, whenever a script is run, and so does the night before it. So by default
# both sides of its comparison have all the totals to load, and not just one.
FAR_NIGHT = "2999-01-01"


def send(method, path, body=None, headers={}):
    connection = http.client.HTTPConnection("127.0.0.1", PORT, timeout=300)
    connection.request(method, path, body, headers)
    response = connection.getresponse()
    return response.status, json.loads(response.read() or "null")


def wait_for(test, seconds=300):
    deadline = time.monotonic() + seconds
    while not test():
        assert time.monotonic() < deadline, "waited too long"
        time.sleep(0.1)


def is_listening():
    try:
        http.client.HTTPConnection("127.0.0.1", PORT).connect()
        return True
    except ConnectionRefusedError:
        return False


class Server:
    def __enter__(self):
        self.start()
        return self

    def __exit__(self, *_):
        self.kill()

    def start(self):
        settings = {**os.environ, "ADMIN_NAME": "admin", "ADMIN_PASSWORD": PASSWORD}
        self.process = subprocess.Popen([os.environ["PROGRAM"]], env=settings, stderr=open("server.log", "a"))
        wait_for(is_listening, 60)

    def kill(self):
        self.process.kill()
        self.process.wait()

    def cpu_seconds(self):
        with open(f"/proc/{self.process.pid}/stat") as stat:
            user, system = stat.read().rpartition(")")[2].split()[11:13]
        return (int(user) + int(system)) / os.sysconf("SC_CLK_TCK")

    def peak_bytes(self):
        with open(f"/proc/{self.process.pid}/status") as status:
            return next(int(line.split()[1]) << 10 for line in status if line.startswith("VmHWM:"))


class Project:
    """A new project with these groups, and a runner's key. `groups` has the groups' paths."""

    def __init__(self, definitions):
        self.token = ""
        self.path = ""
        self.token = self.call("POST", "/login", {"name": "admin", "password": PASSWORD})["token"]
        self.path = "/projects/" + self.call("POST", "/projects", {"name": "cpu"})["id"]
        self.key = self.call("POST", "/keys", {"label": "farm", "password": PASSWORD})["key"]
        self.groups = [f"/groups/{self.call('POST', '/groups', each)['id']}" for each in definitions]

    def try_call(self, method, path, body=None):
        headers = {"content-type": "application/json"}
        if self.token:
            headers["authorization"] = "Bearer " + self.token
        text = body and json.dumps(body, separators=(",", ":"))
        return send(method, self.path + path, text, headers)

    def call(self, method, path, body=None):
        status, reply = self.try_call(method, path, body)
        assert status < 300, (path, status, reply)
        return reply

    def upload(self, name, pieces):
        part = '--edge\r\ncontent-disposition: form-data; name='
        head = f'{part}"name"\r\n\r\n{name}\r\n{part}"trace"; filename="t.vcd"\r\n\r\n'

        def form():
            yield head.encode()
            yield from pieces
            yield b"\r\n--edge--\r\n"

        headers = {"authorization": "Bearer " + self.key, "content-type": "multipart/form-data; boundary=edge"}
        status, reply = send("POST", self.path + "/runs", form(), headers)
        assert status == 202, (status, reply)
        return reply["id"]

    def upload_runs(self, count, changes):
        for number in range(count):
            self.upload(f"run {number}", [HEADER, changes])

    def has_queued_runs(self):
        return bool(self.call("GET", "/runs?status=queued&limit=1")["items"])

    def wait_for_runs(self):
        wait_for(lambda: not self.has_queued_runs())

    def seconds_to_get(self, path):
        start = time.monotonic()
        self.call("GET", path)
        return time.monotonic() - start

    def totals(self, query=""):
        """Each group's figures for all its runs, from the project's comparison."""
        return [each["after"] for each in self.call("GET", f"/comparison?night={FAR_NIGHT}{query}")["groups"]]

    def runs_and_samples(self):
        return [(each["runs"], each["samples"]) for each in self.totals()]


def group(name, bin_counts, rules=()):
    """Its signals are s0, s1 and so on, and each of their bins holds the value that it's named for."""
    signals = [
        {"name": f"s{at}", "bins": [{"name": str(n), "ranges": [{"low": n, "high": n}]} for n in range(count)]}
        for at, count in enumerate(bin_counts)
    ]
    return {"name": name, "clock": "clk", "signals": signals, "cross_rules": list(rules)}


def plain_group(name):
    return group(name, [4] * 4)


def plain_groups(count):
    return [plain_group(f"g{number}") for number in range(count)]


def condition(signal, ranges, for_edges=1):
    return {"signal": signal, "ranges": [{"low": low, "high": high} for low, high in ranges], "for_edges": for_edges}


def edge_counts(reply):
    return reply["samples"], reply["skipped"], reply["undecided"]


HEADER = (
    "$var wire 1 c clk $end\n"
    + "".join(f"$var wire 8 {at} s{at} $end\n" for at in range(5))
    + "$enddefinitions $end\n"
).encode()


def cycles(count, prefix=""):
    """In cycle n, s0 to s4 hold n's five decimal digits. Each time begins with `prefix`."""
    return "".join(
        f"#{prefix}{n:05}0\n0c\n"
        + "".join(f"b{int(digit):b} {at}\n" for at, digit in enumerate(f"{n:05}"))
        + f"#{prefix}{n:05}5\n1c\n"
        for n in range(count)
    ).encode()


def plain_cycles(count):
    """Each cycle gives a value to each signal of a plain group. Every 256 hit all its cross bins."""
    values = ["".join(f"b{n >> 2 * at & 3:b} {at}\n" for at in range(4)) for n in range(256)]
    return "".join(f"#{n}0\n0c\n{values[n % 256]}#{n}5\n1c\n" for n in range(count)).encode()


def start_long_and_short_runs():
    """Returns a project whose 12 long runs are being evaluated, and one that has just sent 24 short ones."""
    busy, other = Project(plain_groups(500)), Project(plain_groups(500))
    busy.upload_runs(12, plain_cycles(600_000))
    time.sleep(3)
    other.upload_runs(24, plain_cycles(10))
    return busy, other
