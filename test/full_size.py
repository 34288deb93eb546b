#!/usr/bin/env python3
# Fills the built server to its limits, works it with many handhelds at once, and checks that it
# comes back the same after a kill and after a shutdown. The test runner sets PROGRAM and PORT.
import os
import socket
import subprocess
import time
from concurrent.futures import ThreadPoolExecutor

PORT = int(os.environ["PORT"])
TOKEN = os.urandom(16).hex()
SETTERS, HATCHERS, CAPACITY = 25, 475, 2_000
DAY = 24 * 60
NOW = int(time.time()) // 60


def start_server():
    server = subprocess.Popen(
        [os.environ["PROGRAM"], "--listen", f"127.0.0.1:{PORT}", "--data", "data"],
        env={**os.environ, "STAFF": f"ann:{TOKEN}"},
        stdout=subprocess.PIPE,
        stderr=open("server.log", "a"),
    )
    assert server.stdout.readline().startswith(b"listening"), open("server.log").read()
    return server


class Handheld:
    def __init__(self):
        self.stream = socket.create_connection(("127.0.0.1", PORT), 120).makefile("rw")
        assert self.ask(f"HELLO {TOKEN}") == "OK ann"

    def read(self):
        return self.stream.readline().rstrip("\n")

    def ask(self, request):
        self.stream.write(request + "\n")
        self.stream.flush()
        return self.read()

    def listing(self, request):
        return [self.read() for _ in range(int(self.ask(request).split()[1]))]


def ask_together(requests, handhelds=100):
    def work(share):
        handheld = Handheld()
        return [handheld.ask(request) for request in share]

    with ThreadPoolExecutor(handhelds) as pool:
        shares = pool.map(work, [requests[i::handhelds] for i in range(handhelds)])
        return [reply for share in shares for reply in share]


def tray_name(number):
    return f"tray-{number:027}"


def minutes_ago(age):
    return time.strftime("%Y-%m-%dT%H:%M:00Z", time.gmtime((NOW - age) * 60))


# The first setter's trays are all past their lockdown. The others' are due to be turned.
def setting(number):
    setter = number // CAPACITY
    age = 18 * DAY + number if setter == 0 else 61 + number % (17 * DAY)
    return f"SET {tray_name(number)} lot-{setter} hen 10000 {minutes_ago(age)} s{setter}"


def whole_floor():
    handheld = Handheld()
    machines = handheld.listing("MACHINES")
    return machines, [handheld.listing(f"MACHINE {row.split()[0]}") for row in machines]


def fill():
    assert set(ask_together([f"SETTER s{i} {CAPACITY}" for i in range(SETTERS)])) == {"OK"}
    assert set(ask_together([setting(i) for i in range(SETTERS * CAPACITY)])) == {"OK"}
    assert Handheld().ask(setting(CAPACITY).replace("tray-", "more-")) == "ERR over_quota"

    watcher = Handheld()
    assert watcher.ask("WATCH") == "OK"
    alerts = {watcher.read().split()[2] for _ in range(CAPACITY)}
    assert alerts == {f"tray={tray_name(i)}" for i in range(CAPACITY)}

    assert set(ask_together([f"HATCHER h{i} 4" for i in range(HATCHERS)])) == {"OK"}
    assert watcher.ask("WATCH") == "OK"
    left = {watcher.read().split()[2] for _ in range(CAPACITY - 4 * HATCHERS)}
    assert watcher.ask("HATCHER more 1") == "ERR over_quota"  # No more alerts came first.
    rows = watcher.listing("MACHINE s0")
    assert left == {f"tray={row.split()[0]}" for row in rows if "stranded" in row}


def hand_out_tasks():
    turns = [reply.split() for reply in ask_together(["NEXT turn"] * 30) if reply != "OK none"]
    assert sorted(task[2] for task in turns) == sorted(f"setter=s{i}" for i in range(1, SETTERS))
    assert all(task[3].count(",") == CAPACITY - 1 for task in turns)

    for kind in ["move", "candle"]:
        replies = ask_together([f"NEXT {kind} 60"] * 100)
        assert all(reply.startswith(f"OK {kind} ") for reply in replies)
        assert len({reply.split()[2] for reply in replies}) == 100


# These trays are all between their second candling and their lockdown.
def report_candlings(day):
    first = 15 * DAY
    return ask_together([f"CANDLED {tray_name(i)} {day} 1" for i in range(first, first + 200)])


# Hatches one tray in each of 100 hatchers, which displaces the rest, and cleans half of them.
def turn_hatchers_around():
    handheld = Handheld()
    lots = {
        f"h{i}": [row.split()[0] for row in handheld.listing(f"MACHINE h{i}")] for i in range(100)
    }
    assert set(ask_together([f"MOVED {lot[0]} {name}" for name, lot in lots.items()])) == {"OK"}
    assert set(ask_together([f"HATCHED {lot[0]} 1" for lot in lots.values()])) == {"OK"}
    dirty = {row for row in handheld.listing("MACHINES") if row.endswith(" dirty")}
    assert dirty == {f"{name} hatcher 0/4 dirty" for name in lots}

    # Before the hatches, 100 trays were stranded. Now the 300 that were displaced are too.
    watcher = Handheld()
    assert watcher.ask("WATCH") == "OK"
    stranded = {row.split()[0] for row in handheld.listing("MACHINE s0") if "stranded" in row}
    assert len(stranded) == 400
    assert {watcher.read().split()[2] for _ in stranded} == {f"tray={name}" for name in stranded}

    tasks = [reply.split()[2] for reply in ask_together(["NEXT clean 60"] * 100)]
    assert sorted(tasks) == sorted(f"hatcher={name}" for name in lots)
    assert set(ask_together([f"CLEANED h{i}" for i in range(50)])) == {"OK"}


# Of the trays that are stranded, 100 go back to incubation and the rest get one earlier lockdown.
def correct_trays():
    rows = Handheld().listing("MACHINE s0")
    stranded = [row.split()[0] for row in rows if "stranded" in row]
    ducks, hens = stranded[:100], stranded[100:]
    requests = [f"CORRECT {name} duck {minutes_ago(19 * DAY)}" for name in ducks]
    requests += [f"CORRECT {name} hen {minutes_ago(30 * DAY)}" for name in hens]
    assert hens and set(ask_together(requests)) == {"OK"}
    turn = Handheld().ask("NEXT turn")
    assert turn.startswith(f"OK turn setter=s0 trays={','.join(sorted(ducks))} ")
    return hens


def check_corrections(hens):
    watcher = Handheld()
    assert watcher.ask("WATCH") == "OK"
    alerts = {tuple(watcher.read().split()[2::3]) for _ in hens}
    assert alerts == {(f"tray={name}", f"lockdown={minutes_ago(12 * DAY)}") for name in hens}
    assert watcher.ask("TRAY none") == "ERR no_such_tray"  # No more alerts came first.


# Moves one tray into each of those hatchers, and corrects its species. Returns the trays.
def move_in_as(species, hatchers):
    handheld = Handheld()
    trays = [handheld.listing(f"MACHINE {name}")[0].split()[0] for name in hatchers]
    times = [handheld.ask(f"TRAY {tray}").split()[4].removeprefix("set=") for tray in trays]
    assert set(ask_together([f"MOVED {t} {name}" for t, name in zip(trays, hatchers)])) == {"OK"}
    corrections = [f"CORRECT {tray} {species} {at}" for tray, at in zip(trays, times)]
    assert set(ask_together(corrections)) == {"OK"}
    return trays


# Lists them by their longest overdue trays, which is the order of their moves.
def hatchers_with_orders():
    rows = sorted(Handheld().listing("MACHINE s0"), reverse=True)
    return list(dict.fromkeys(row.split()[3] for row in rows if " ordered " in row))


def take_ducks_back(hatchers):
    ducks = move_in_as("duck", hatchers)
    assert set(ask_together([f"MOVED {name} s0" for name in ducks])) == {"OK"}
    return ducks


# Quail that were set as long ago as these hens have hatched.
def keep_moves_from_chicks(with_chicks, next_in_line):
    move_in_as("quail", with_chicks)
    sent_to = {reply.split()[4].removeprefix("to=") for reply in ask_together(["NEXT move"] * 100)}
    assert next_in_line in sent_to and sent_to.isdisjoint(with_chicks)


server = start_server()
try:
    fill()
    hand_out_tasks()
    assert set(report_candlings(7) + report_candlings(14)) == {"OK"}
    turn_hatchers_around()
    hens = correct_trays()
    check_corrections(hens)
    hatchers = hatchers_with_orders()
    keep_moves_from_chicks(hatchers[:100], hatchers[100])
    ducks = take_ducks_back(hatchers[-100:])
    before = whole_floor()
    for stop, exit_code in [(subprocess.Popen.kill, -9), (subprocess.Popen.terminate, 0)]:
        stop(server)
        assert server.wait(60) == exit_code
        server = start_server()
        assert whole_floor() == before
        check_corrections(hens)
        assert Handheld().ask("NEXT turn") == "OK none"
        assert Handheld().ask("NEXT clean") == "OK none"
        assert set(report_candlings(7) + report_candlings(14)) == {"ERR nothing_due"}
        assert set(ask_together([f"CANDLED {name} 7 1" for name in ducks])) == {"ERR nothing_due"}
finally:
    server.kill()
    server.wait()
