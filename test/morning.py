#!/usr/bin/env python3
# Runs the built program through a congregation's morning, over a real socket and on the real clock.
# Every call is due at once, a third of the drivers never answer, and the worker is killed partway.
# In each of the other cars, the first passenger declines, goes missing, is skipped or confirms.
# Some drivers and passengers bring a guest.
import collections
import datetime
import http.server
import json
import os
import subprocess
import threading
import time

CARS = int(os.environ.get("CARS", "90"))
LINES = 4
SEATS = 4

# Pick a zone in which it's now between 04:00 and 05:00.
now = datetime.datetime.now(datetime.timezone.utc)
offset = (4 - now.hour + 12) % 24 - 12

declining, missing, skipped = (
    {3 * car + 1 for car in range(CARS) if car % 3 != 0 and car % 4 == kind} for kind in range(3)
)
hosts = set(range(0, 3 * CARS, 5))
today = (now + datetime.timedelta(hours=offset)).date()


def member(number):
    return {
        "name": f"member {number}", "phone": f"+1{number}", "place": f"street {number % 50}",
        "prep_minutes": 180, "earliest": "03:00", "max_attempts": 1,
        "if_missing": "skip" if number in skipped else "stop",
        "guest_dates": [str(today)] if number in hosts else [],
    }


with open("roster.json", "w") as file:
    json.dump({
        "time_zone": f"Etc/GMT{-offset:+d}", "arrive_by": "06:00", "lines": LINES,
        "roads": [{"between": [f"street {n}", "church"], "minutes": 1 + n % 2} for n in range(50)],
        "members": [member(number) for number in range(3 * CARS)],
        "carpools": [
            {"driver": f"member {3 * car}", "seats": SEATS,
             "passengers": [f"member {3 * car + 1}", f"member {3 * car + 2}"]}
            for car in range(CARS)
        ],
    }, file)

silent = {f"+1{3 * car}" for car in range(0, CARS, 3)}
answers = {phone: "unanswered" for phone in silent | {f"+1{n}" for n in missing | skipped}}
answers.update({f"+1{n}": "declined" for n in declining})
calls, texts, ends, busiest = {}, {}, {}, 0
lock = threading.Lock()
partway = threading.Event()


class PhoneService(http.server.BaseHTTPRequestHandler):
    def do_POST(self):
        request = json.loads(self.rfile.read(int(self.headers["Content-Length"])))
        if self.path == "/texts":
            texts[request["to"]] = request["body"]
            return self.reply({})

        global busiest
        with lock:
            if request["id"] not in calls:
                started = time.monotonic()
                calls[request["id"]] = request["to"]
                ends[request["id"]] = started + 0.05
                busiest = max(busiest, sum(end > started for end in ends.values()))
            if len(calls) >= 2 * CARS:
                partway.set()
        time.sleep(max(ends[request["id"]] - time.monotonic(), 0))
        self.reply({"status": answers.get(request["to"], "confirmed")})

    def reply(self, value):
        body = json.dumps(value).encode()
        try:
            self.send_response(200)
            self.send_header("Content-Length", str(len(body)))
            self.end_headers()
            self.wfile.write(body)
        except ConnectionError:
            pass  # The worker has been killed.

    def log_message(self, *_):
        pass


http.server.ThreadingHTTPServer.request_queue_size = 128
server = http.server.ThreadingHTTPServer(("127.0.0.1", int(os.environ["PORT"])), PhoneService)
threading.Thread(target=server.serve_forever, daemon=True).start()

command = [os.environ["PROGRAM"], "run", "roster.json", "--state", "state", "--once"]
settings = {**os.environ, "PHONE_URL": f"http://127.0.0.1:{server.server_port}", "PHONE_TOKEN": "placeholder"}
first = subprocess.Popen(command, env=settings, stdout=subprocess.DEVNULL)
try:
    assert partway.wait(120), "the first run got nowhere"
finally:
    first.kill()
    first.wait()
second = subprocess.run(command, env=settings, capture_output=True, text=True, timeout=240)

assert second.returncode == 1, second.stderr
awake, coming = 3 * CARS - len(answers), 3 * CARS - len(declining)
assert f"{awake} of {coming} confirmed, {len(declining)} not coming\n" in second.stdout, second.stdout
assert "no ride" not in second.stdout and "wasn't told" not in second.stdout, second.stdout
assert sorted(calls.values()) == sorted(f"+1{number}" for number in range(3 * CARS))
assert 2 <= busiest <= LINES, busiest

# Each stranded passenger's last text names a driver who confirmed, and who was told of them.
added = collections.defaultdict(set)
for car in range(0, CARS, 3):
    for passenger in (3 * car + 1, 3 * car + 2):
        driver = texts[f"+1{passenger}"].split(": member ")[1].split(" will pick you up")[0]
        stop = f"member {passenger}{' and a guest' if passenger in hosts else ''} at"
        assert f"+1{driver}" not in silent and stop in texts[f"+1{driver}"]
        added[int(driver)].add(passenger)
for driver, moved in added.items():
    aboard = ({driver + 1, driver + 2} - declining - skipped) | moved
    assert len(aboard) + len(hosts & (aboard | {driver})) <= SEATS, (driver, aboard)

# Each driver's last text says who isn't coming or hasn't confirmed.
for number in declining | skipped:
    assert "marked as not coming" in texts[f"+1{number}"]
    assert texts[f"+1{number - 1}"].endswith(f". Not coming: member {number}.")
for number in missing:
    assert texts[f"+1{number - 1}"].endswith(f". Not confirmed: member {number} (+1{number}).")
