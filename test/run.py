#!/usr/bin/env python3
# Runs the built keeper, $PROGRAM, against the demo's building, with real sockets, time and signals.
import concurrent.futures
import json
import os
import pathlib
import signal
import subprocess
import sys
import time

demo = pathlib.Path(__file__).resolve().parent.parent / "demo"
sys.dont_write_bytecode = True
sys.path.insert(0, str(demo))
from building import Building, demo_building, serve

program = os.environ["PROGRAM"]
keepers = []


def demo_site(port):
    return json.loads((demo / "site.json").read_text("utf-8").replace(":8700", f":{port}"))


def start_keeper(site, state):
    pathlib.Path(f"{state}.json").write_text(json.dumps(site))
    keepers.append(subprocess.Popen([program, "run", "--site", f"{state}.json", "--state", state]))
    return keepers[-1]


def command(*words):
    return subprocess.run([program, *words], check=True, capture_output=True, encoding="utf-8").stdout


def wait_for(seconds, test):
    deadline = time.monotonic() + seconds
    while not test():
        assert time.monotonic() < deadline, "it didn't happen in time"
        time.sleep(0.1)


def dry_pump(port):
    building = demo_building()
    serve(building, port)
    keeper = start_keeper(demo_site(port), "small")
    wait_for(90, lambda: len(building.starts) == 2)
    assert building.starts == [("P1", "Jatobá"), ("P2", "Jatobá")], building.starts
    assert "1. Dry running at P1" in command("status", "--state", "small")

    keeper.kill()
    keeper.wait()
    wait_for(4, lambda: not building.is_running())

    # P1 has run more than P2 by now, so take P2 away to see that only the fault keeps P1 out.
    site = demo_site(port)
    del site["pumps"][1]
    keeper = start_keeper(site, "small")
    time.sleep(5)
    assert len(building.starts) == 2, building.starts
    command("clear", "1", "--state", "small")
    wait_for(20, building.is_running)

    keeper.terminate()
    assert keeper.wait(30) == -signal.SIGTERM
    assert not building.is_running()


def many_towers(port):
    names = [f"T{i}" for i in range(200)]
    building = Building({name: 700.0 for name in names} | {"T137": 300.0}, {"P1": 12000, "P2": 12000})
    serve(building, port)
    site = demo_site(port)
    site["timing"] = {"poll_seconds": 3, "stale_seconds": 15, "check_seconds": 60}
    site["tanks"] = [
        site["tanks"][0] | {"name": name, "sensor": f"http://127.0.0.1:{port}/levels/{i}", "full_litres": 2000}
        for i, name in enumerate(names)
    ]
    start_keeper(site, "large")
    wait_for(60, building.is_running)
    assert building.starts == [("P1", "T137")], building.starts
    wait_for(10, lambda: "hours, if the street" in command("status", "--state", "large"))

    def for_each_tank(verb, *options):
        with concurrent.futures.ThreadPoolExecutor(8) as managers:
            list(managers.map(lambda name: command(verb, "tank", name, "--state", "large", *options), names))

    for_each_tank("hold", "--site", "large.json")
    assert command("status", "--state", "large").count("Held: tank") == len(names)
    wait_for(15, lambda: "as every tank is held" in command("status", "--state", "large"))
    assert not building.is_running()

    # Only a top-up fills a tank that's over its low mark.
    with building.lock:
        building.tanks.update({name: 1900.0 for name in names} | {"T42": 900.0})
    for_each_tank("release")
    command("top-up", "--state", "large")
    wait_for(30, building.is_running)
    assert building.starts[-1][1] == "T42", building.starts

    # A folder that has gone isn't one without holds.
    os.rename("large", "moved")
    wait_for(15, lambda: not building.is_running())


def many_pumps(port):
    names = [f"N{i}" for i in range(200)]
    serve(Building(dict.fromkeys(demo_building().tanks, 9000.0), dict.fromkeys(names, 12000)), port)
    site = demo_site(port)
    site["pumps"] = [site["pumps"][0] | {"name": name} for name in names]
    os.mkdir("worn")
    pathlib.Path("worn/ledger.json").write_text(json.dumps({"run_times": dict.fromkeys(names, 7_200_000_000)}))
    start_keeper(site, "worn")

    def replace(name):
        assert command("replace", "pump", name, "--site", "worn.json", "--state", "worn") == f"Replaced pump {name}.\n"

    def hours_run():
        rows = [line.split() for line in command("status", "--state", "worn").splitlines() if line]
        return [row[1] for row in rows if row[0] in names]

    with concurrent.futures.ThreadPoolExecutor(8) as managers:
        list(managers.map(replace, names[1:]))
    wait_for(15, lambda: hours_run() == ["2000.0"] + ["0.0"] * 199)


try:
    with concurrent.futures.ThreadPoolExecutor() as pool:
        port = int(os.environ["PORT"])
        for story in [pool.submit(dry_pump, port), pool.submit(many_towers, port + 1), pool.submit(many_pumps, port + 2)]:
            story.result()
finally:
    for keeper in keepers:
        keeper.kill()
