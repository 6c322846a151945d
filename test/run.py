#!/usr/bin/env python3
# Runs the built server, for what a simulation can't show: real sockets, a real kill, size, file
# modes, and running short of memory or connections.
# Each check that main calls has a data folder of its own, so none depends on another.
# The test runner sets PROGRAM and PORT. For a longer run, pass a number of parts for each brake.
import os
import resource
import socket
import subprocess
import sys
import time
from concurrent.futures import ThreadPoolExecutor
from pathlib import Path

PORT = int(os.environ["PORT"])
BRAKES = 100
PARTS_PER_BRAKE = int(sys.argv[1]) if len(sys.argv) > 1 else 12
BENDS = 5
SMALL = 32  # A memory limit that fills quickly, in megabytes.
LONGEST = "L" * 64
WIDEST, WIDEST_BEND = "W" * 64, 2**32 - 1  # A program of one bend, which makes the longest lines.

# Each part number's rows, as bend, orientation, target_angle and tolerance.
PROGRAMS = {
    "PANEL": [f"{bend},up/0,90,0.5" for bend in range(1, BENDS + 1)],
    "PLATE": [f"{bend},up/0,91,0.5" for bend in range(1, BENDS + 1)],
    "CLIP": ["1,up/0,45,0.5"],
    WIDEST: [f"{WIDEST_BEND},down/359,,"],
    # These four have the same bends, and as many as a program can.
    LONGEST: [f"{bend},up/0,," for bend in range(1, 1001)],
    "JUDGED": [f"{bend},up/0,360,360" for bend in range(1, 1001)],
    "ALL-MET": [f"{bend},up/0,-360,0" for bend in range(1, 1001)],
    "LAST-MISSED": [f"{bend},up/0,-360,0" for bend in range(1, 1000)] + ["1000,up/0,0,0"],
}

processes = []


def write_programs():
    with open("programs.csv", "w") as file:
        file.write("part_number,step,total_steps,bend,orientation,target_angle,tolerance\n")
        for part_number, rows in PROGRAMS.items():
            for step, row in enumerate(rows, 1):
                file.write(f"{part_number},{step},{len(rows)},{row}\n")


class Server:
    # Starts the server on this data folder, and waits until it listens or exits.
    def __init__(self, folder, megabytes=None, port=PORT, programs="programs.csv", **options):
        self.folder, self.megabytes = folder, megabytes
        command = [os.environ["PROGRAM"], "--listen", f"127.0.0.1:{port}", "--programs", programs,
                   "--data", folder]
        env = {**os.environ, "STET_MEMORY": f"{megabytes}M"} if megabytes else None
        self.process = subprocess.Popen(command, stdout=subprocess.PIPE, env=env, **options)
        processes.append(self.process)
        self.is_listening = bool(self.process.stdout.readline())  # That's all that it prints.

    def exit_code(self):
        return self.process.wait(30)

    def kill(self):
        self.process.kill()
        self.process.wait()

    def stop(self):
        self.process.terminate()
        assert self.exit_code() == 0, "the server didn't stop cleanly"


# Restarts the server under the same limit after a kill, and then after a stop. It calls `check`
# after each start, and returns the last server, which is still running.
def restart_both_ways(server, check, while_down=lambda: None):
    for end in [Server.kill, Server.stop]:
        end(server)
        while_down()
        server = Server(server.folder, server.megabytes)
        check()
    return server


class Client:
    def __init__(self, timeout=60):
        self.socket = socket.create_connection(("127.0.0.1", PORT), timeout=timeout)
        self.replies = self.socket.makefile()

    def ask(self, request):
        self.socket.sendall(request.encode() + b"\n")
        return self.read_line()

    def read_line(self):
        line = self.replies.readline()
        if not line.endswith("\n"):
            raise ConnectionError("no reply")
        return line[:-1]

    def expect(self, request, wanted):
        reply = self.ask(request)
        assert reply == wanted, f"{request} gave {reply}, and not {wanted}"

    def listing(self, request):
        return self.lines_after(self.ask(request))

    def lines_after(self, heading):
        return [self.read_line() for _ in range(int(heading.split()[1]))]

    # Sends the requests in batches, without waiting for each reply.
    def expect_all(self, exchanges):
        for at in range(0, len(exchanges), 200):
            batch = exchanges[at:at + 200]
            self.socket.sendall("".join(f"{request}\n" for request, _ in batch).encode())
            for request, wanted in batch:
                reply = self.read_line()
                assert reply == wanted, f"{request} gave {reply}, and not {wanted}"

    # Sends one request at a time until the memory is full, which closes the connection. Returns how
    # many were answered before that.
    def expect_until_full(self, exchanges):
        for answered, (request, wanted) in enumerate(exchanges):
            reply = self.ask(request)
            if reply == "ERR try_again":
                return answered
            assert reply == wanted, f"{request} gave {reply}, and not {wanted}"
        raise AssertionError("the memory didn't fill")

    def expect_listing(self, request, wanted):
        self.expect(request, wanted)
        return self.lines_after(wanted)


def progress(count, total):
    return f"{count}/{total} " + ("finished" if count == total else f"next {count + 1} up/0")


def held(count, total, latest_fault):
    return progress(count, total).removesuffix(" finished") + f" held {latest_fault}"


# Each part gets one wrong stroke, then all of its bends, and then a release.
def brake_script(brake):
    for part in range(PARTS_PER_BRAKE):
        serial = f"s{brake}-{part}"
        yield f"ADD {serial} WO-1 PANEL", f"OK {progress(0, BENDS)}"
        yield (f"STROKE {serial}-0 {serial} 1 90 down/0",
               f"REJECTED {serial}-0 wrong_orientation {held(0, BENDS, 1)}")
        for bend in range(1, BENDS + 1):
            yield (f"STROKE {serial}-{bend} {serial} {bend} 90 up/0",
                   f"ACCEPTED {serial}-{bend} {held(bend, BENDS, 1)}")
        yield f"RELEASE {serial} 1", f"OK {progress(BENDS, BENDS)}"


def run_brake(brake, answered):
    client = None
    for request, wanted in brake_script(brake):
        deadline = time.monotonic() + 60
        while True:
            try:
                client = client or Client()
                client.expect(request, wanted)
                break
            except ConnectionError:
                assert time.monotonic() < deadline, "the server didn't come back"
                client = None
                time.sleep(0.1)
        answered.append(request)


def check_totals():
    parts = BRAKES * PARTS_PER_BRAKE
    office = Client()
    serials, rejects = set(), set()
    for skip in range(0, parts, 1000):
        heading = f"OK {min(1000, parts - skip)} of {parts}"
        stages = f"waiting=0 started=0 finished={parts} scrapped=0 held=0"
        serials.update(office.expect_listing(f"ORDER WO-1 {skip}", f"{heading} {stages}"))
        rejects.update(office.expect_listing(f"REJECTS {skip}", heading))
    assert len(serials) == parts and len(rejects) == parts
    office.expect("HOLDS", "OK 0 of 0")


def check_data_is_private(folder):
    paths = [Path(folder), *Path(folder).iterdir()]
    assert len(paths) > 1, "nothing was saved"
    for path in paths:
        assert path.stat().st_mode & 0o077 == 0, f"other users have access to {path}"


def run_brakes_through_a_kill():
    server, answered = Server("brakes"), []
    half = BRAKES * PARTS_PER_BRAKE * (BENDS + 3) // 2
    with ThreadPoolExecutor(BRAKES) as pool:
        brakes = [pool.submit(run_brake, brake, answered) for brake in range(BRAKES)]
        while len(answered) < half and not all(brake.done() for brake in brakes):
            time.sleep(0.005)
        server.kill()
        server = Server("brakes")
        for brake in brakes:
            brake.result()
    check_totals()
    server.stop()

    server = Server("brakes")
    check_totals()
    server.stop()
    check_data_is_private("brakes")


# Each stroke's angle fills its line, and then it's resent with that angle rounded.
def bend_the_longest_program(client, serial):
    assert len(client.expect_listing(f"PROGRAM {LONGEST}", "OK 1000")) == 1000
    client.expect(f"ADD {serial} {LONGEST} {LONGEST}", f"OK {progress(0, 1000)}")
    for bend in range(1, 1001):
        stroke = f"{bend:064}"
        accepted = f"ACCEPTED {stroke} {progress(bend, 1000)}"
        report = f"STROKE {stroke} {serial} {bend}"
        client.expect(f"{report} -360.004".ljust(1024 - len(" up/0"), "9") + " up/0", accepted)
        client.expect(f"{report} -360.00 up/0".ljust(1024), accepted)


def miss_every_target(client, serial):
    assert client.expect_listing("PROGRAM JUDGED", "OK 1000")[-1] == "1000 up/0 360.00 360.00"
    client.expect(f"ADD {serial} WO-2 JUDGED", f"OK {progress(0, 1000)}")
    client.expect_all([(f"STROKE m{bend} {serial} {bend} -360 up/0",
                        f"ACCEPTED m{bend} {held(bend, 1000, bend)}") for bend in range(1, 1001)])
    client.expect(f"RELEASE {serial} 999", "OK 1000/1000 held 1000")
    last = client.expect_listing(f"FAULTS {serial}", "OK 1000 of 1000")[-1]
    assert last.endswith(" 1000 m1000 1000 -360.00 up/0 out_of_tolerance open 360.00 360.00"), last


# Both parts have every bend made to -360. REPROGRAM compares each with the new program's.
def bend_and_reprogram_the_longest_programs():
    server, client = Server("longest"), Client()
    finished, missed = "F" * 64, "missed"
    bend_the_longest_program(client, finished)
    miss_every_target(client, missed)

    client.expect(f"REPROGRAM {missed} PANEL", "ERR cannot_reprogram")
    client.expect(f"REPROGRAM {missed} {LONGEST}", "OK 1000/1000 held 1000")
    client.expect(f"REPROGRAM {finished} JUDGED", "ERR cannot_reprogram")
    client.expect(f"REPROGRAM {finished} LAST-MISSED", "ERR cannot_reprogram")
    client.expect(f"REPROGRAM {finished} ALL-MET", "OK 1000/1000 finished")
    assert client.listing("HOLDS") == [f"{missed} WO-2 {LONGEST} 1000/1000 held 1000"]
    server.stop()

    server = Server("longest")
    Client().expect(f"STATUS {finished}", "OK 1000/1000 finished")
    server.stop()


# A web page can make a browser post to a local port.
def ignore_a_posted_scrap():
    server = Server("posted")
    Client().expect("ADD s1 WO-1 CLIP", f"OK {progress(0, 1)}")
    try:
        reply = Client().ask("POST / HTTP/1.1\r\nHost: a\r\n\r\nSCRAP s1")
    except ConnectionError:
        reply = None
    assert reply is None, f"a browser got {reply}"
    server.stop()

    # By now, whatever the browser's lines did has been saved.
    server = Server("posted")
    Client().expect("STATUS s1", f"OK {progress(0, 1)}")
    server.stop()


def refuse_a_second_server():
    server = Server("shared")
    assert Server("shared", port=PORT + 1).exit_code() == 3, "a second server should exit with 3"
    server.stop()


def refuse_a_cut_file():
    def saved():
        files = Path("cut").iterdir()
        return {file: (file.stat().st_mtime_ns, file.read_bytes()) for file in files}

    server = Server("cut")
    Client().expect(f"ADD s1 WO-1 {LONGEST}", f"OK {progress(0, 1000)}")
    server.stop()

    before, whole = saved(), Path("programs.csv").read_text()
    Path("cut.csv").write_text(whole[:whole.index(f"{LONGEST},1000,")])
    server = Server("cut", programs="cut.csv", stderr=subprocess.PIPE, text=True)
    assert server.exit_code() == 2, "a program that lacks its last row should stop the start"
    assert LONGEST in server.process.stderr.read(), "the message doesn't name the part number"
    assert saved() == before, "the data folder was changed"


# The brakes' parts are held in no fixed order, between the first hold and the last.
def hold_many_parts():
    parts = 100_000
    line = f"WO-1 PANEL {held(1, BENDS, 1)}"

    def hold(serials):
        Client().expect_all([exchange for serial in serials for exchange in [
            (f"ADD {serial} WO-1 PANEL", f"OK {progress(0, BENDS)}"),
            (f"STROKE {serial} {serial} 1 91 up/0", f"ACCEPTED {serial} {held(1, BENDS, 1)}"),
        ]])

    def reprogram(serials):
        progress_now = f"OK {held(1, BENDS, 1)}"
        Client().expect_all([(f"REPROGRAM {serial} PLATE", progress_now) for serial in serials])

    def release(serials):
        released = f"OK {progress(1, BENDS)}"
        Client().expect_all([(f"RELEASE {serial} 1", released) for serial in serials])

    # A page takes about a millisecond.
    def all_holds():
        office, began = Client(), time.monotonic()
        lines = [line for skip in range(0, parts, 1000)
                 for line in office.expect_listing(f"HOLDS {skip}", f"OK 1000 of {parts}")]
        assert time.monotonic() - began < 10, "HOLDS is slow"
        return lines

    server = Server("held")
    shares = [[f"p{part}" for part in range(brake, parts - 2, BRAKES)] for brake in range(BRAKES)]
    hold(["first"])
    with ThreadPoolExecutor(BRAKES) as pool:
        list(pool.map(hold, shares))
    hold(["last"])
    holds = all_holds()
    assert len(set(holds)) == parts and (holds[0], holds[-1]) == (f"first {line}", f"last {line}")

    with ThreadPoolExecutor(BRAKES) as pool:
        list(pool.map(reprogram, shares))
    holds[1:-1] = [hold.replace("PANEL", "PLATE") for hold in holds[1:-1]]
    assert all_holds() == holds, "REPROGRAM should change only the holds' part numbers"

    def check_holds():
        assert all_holds() == holds, "a restart changed the holds"

    server = restart_both_ways(server, check_holds)
    with ThreadPoolExecutor(BRAKES) as pool:
        list(pool.map(release, shares))
    assert Client().listing("HOLDS") == [holds[0], holds[-1]]
    server.stop()


# Each part has its own copy of its program, so the longest one fills the memory quickly.
def run_short_of_memory():
    server = Server("small", SMALL)
    added = Client().expect_until_full(
        (f"ADD p{part} WO-1 {LONGEST}", f"OK {progress(0, 1000)}") for part in range(10_000))
    assert added > 500, f"only {added} parts fit"

    # Only what would add data is refused. The memory in use wavers by about one such part, so a
    # few strokes may still fit.
    Client().expect_until_full(
        (f"STROKE k{stroke} unknown 1 90 up/0", f"REJECTED k{stroke} unknown_serial")
        for stroke in range(1_000))

    client = Client()
    client.expect("SCRAP p1", "OK 0/1000 scrapped")
    stages = f"OK 0 of {added} waiting={added - 1} started=0 finished=0 scrapped=1 held=0"
    client.expect(f"ORDER WO-1 {added}", stages)
    restart_both_ways(server, lambda: Client().expect(f"ORDER WO-1 {added}", stages)).stop()


# A longer program takes more memory, though no part is added.
def reprogram_until_short_of_memory():
    parts = 2_000
    server, client = Server("reprogrammed", SMALL), Client()
    client.expect_all([(f"ADD p{part} WO-1 PANEL", f"OK {progress(0, BENDS)}")
                       for part in range(parts)])
    changed = client.expect_until_full(
        (f"REPROGRAM p{part} JUDGED", f"OK {progress(0, 1000)}") for part in range(parts))
    assert changed > 200, f"only {changed} parts took the longer program"

    statuses = [(f"STATUS p{part}", f"OK {progress(0, 1000 if part < changed else BENDS)}")
                for part in range(parts)]
    Client().expect_all(statuses)
    restart_both_ways(server, lambda: Client().expect_all(statuses)).stop()


# Rejected strokes are small, so they leave the server with less memory to spare than parts do.
def list_while_short_of_memory():
    def report_until_full(brake):
        ids = [f"{brake}-{stroke:040}" for stroke in range(10_000)]
        Client().expect_until_full(
            (f"STROKE {id} s{stroke} 1 90 up/0", f"REJECTED {id} unknown_serial")
            for stroke, id in enumerate(ids))

    # The first page of each listing is as long as a page can be.
    server, client = Server("rejected", SMALL), Client()
    names = [f"{part:064}" for part in range(1000)]
    for name in names:
        client.expect(f"ADD {name} {LONGEST} {WIDEST}", f"OK 0/1 next {WIDEST_BEND} down/359")
        client.ask(f"STROKE {name} {name} {WIDEST_BEND} -359.99 down/358")

    for name in names[1:]:
        client.ask(f"STROKE x{name[1:]} {names[0]} {WIDEST_BEND} -359.99 down/358")
    client.expect("ADD doubtful WO-1 PANEL", f"OK {progress(0, BENDS)}")
    client.expect("STROKE off doubtful 1 91 up/0", f"ACCEPTED off {held(1, BENDS, 1)}")

    requests = ["REJECTS", f"ORDER {LONGEST}", f"PROGRAM {LONGEST}", f"FAULTS {names[0]}", "HOLDS"]
    pages = [client.listing(request) for request in requests]
    assert [len(page) for page in pages] == [1000] * 5
    with ThreadPoolExecutor(20) as pool:
        list(pool.map(report_until_full, range(20)))

    # While a snapshot is being written, there may be no room for ORDER's page.
    def check_listings():
        for request, page in zip(requests, pages):
            deadline = time.monotonic() + (20 if request.startswith("ORDER") else 0)
            while True:
                try:
                    assert Client().listing(request) == page, f"{request} gave another page"
                    break
                except ConnectionError:
                    assert time.monotonic() < deadline, f"a full server doesn't answer {request}"
                    time.sleep(0.1)

    def check_listings_and_release():
        check_listings()
        Client().expect("STATUS doubtful", f"OK {progress(1, BENDS)}")

    check_listings()
    Client().expect("RELEASE doubtful 1", f"OK {progress(1, BENDS)}")
    restart_both_ways(server, check_listings_and_release).stop()


# Returns the serials that were confirmed as finished.
def finish_clips_until_full(brake):
    serials = [f"c{brake}-{part}" for part in range(10_000)]
    answered = Client().expect_until_full(exchange for serial in serials for exchange in [
        (f"ADD {serial} WO-1 CLIP", f"OK {progress(0, 1)}"),
        (f"STROKE {serial} {serial} 1 45 up/0", f"ACCEPTED {serial} {progress(1, 1)}"),
    ])
    return serials[:answered // 2]


def answer_or_ask_for_memory(folder, megabytes, serial):
    with open("log", "w") as log:
        server = Server(folder, megabytes, stderr=log)
    if server.is_listening:
        Client(timeout=5).expect(f"STATUS {serial}", f"OK {progress(1, 1)}")
        server.kill()
    else:
        assert server.exit_code() != 0, f"it didn't start with {megabytes} MB, but exited with 0"
        assert "needs more memory" in Path("log").read_text(), Path("log").read_text()


def restart_with_less_memory():
    server = Server("clips", SMALL)
    with ThreadPoolExecutor(BRAKES) as pool:
        finished = sum(pool.map(finish_clips_until_full, range(BRAKES)), [])

    def try_each_smaller_limit():
        for megabytes in range(SMALL - 1, 15, -1):  # The runtime takes no limit under 16 MB.
            answer_or_ask_for_memory("clips", megabytes, finished[0])

    statuses = [(f"STATUS {serial}", f"OK {progress(1, 1)}") for serial in finished]
    restart_both_ways(server, lambda: Client().expect_all(statuses), try_each_smaller_limit).stop()


# Controllers that lose power leave their connections open. Here there are more of those than the
# server has file descriptors, so the last ones get in only if it closes idle ones.
def run_short_of_connections():
    files = 128
    server = Server(
        "crowded", preexec_fn=lambda: resource.setrlimit(resource.RLIMIT_NOFILE, (files, files)))
    Client().expect("ADD s1 WO-1 CLIP", f"OK {progress(0, 1)}")
    deadline = time.monotonic() + 45
    silent = []
    while len(silent) <= files:
        assert time.monotonic() < deadline, f"{len(silent)} idle connections keep a brake out"
        try:
            client = Client()
            client.expect("STATUS s1", f"OK {progress(0, 1)}")
            silent.append(client)
        except ConnectionError:
            time.sleep(0.5)
    server.stop()


def main():
    os.umask(0o022)  # A stricter one would keep the data private with no help from the server.
    write_programs()
    run_brakes_through_a_kill()
    bend_and_reprogram_the_longest_programs()
    ignore_a_posted_scrap()
    refuse_a_second_server()
    refuse_a_cut_file()
    hold_many_parts()
    run_short_of_memory()
    reprogram_until_short_of_memory()
    list_while_short_of_memory()
    restart_with_less_memory()
    run_short_of_connections()


try:
    main()
finally:
    for process in processes:
        process.kill()
