#!/usr/bin/env python3
"""Kills the controller a dozen times in a filter of 101 layers and 202 colors, sets its top layer
by hand, and then works out what the true lenses reflect. It also times a search that can't succeed,
which is the slowest kind, and then saves those lenses by measuring them.
"""
import json
import math
import os
import subprocess
import time

PROGRAM = os.environ["PROGRAM"]
INDEX = {"H": 2.1, "L": 1.46}


def coat(*arguments):
    return subprocess.run([PROGRAM, *arguments], capture_output=True, text=True, timeout=300)


def percent(films, wavelength):
    electric, magnetic = 1, 1.52
    for material, nm in films:
        index = INDEX[material]
        phase = 2 * math.pi * index * nm / wavelength
        cos, sin = math.cos(phase), math.sin(phase)
        electric, magnetic = (
            cos * electric + 1j * sin * magnetic / index,
            cos * magnetic + 1j * sin * electric * index,
        )
    return 100 * abs((electric - magnetic) / (electric + magnetic)) ** 2


def edge_filter(seconds):
    """Reflects blue and passes red, with a tolerance just wider than its own ripple."""
    films = [("HL"[at % 2], 450 / 4 / INDEX["HL"[at % 2]]) for at in range(101)]
    for at in (0, 100):
        films[at] = ("H", films[at][1] / 2)
    ripple = max(percent(films, wavelength) for wavelength in range(560, 861, 2))
    return {
        "glass_index": 1.52,
        "materials": {name: {"index": INDEX[name], "nm_per_second": 1} for name in INDEX},
        "layers": [{"material": material, "nm": round(nm, 3)} for material, nm in films],
        "tolerance": [
            {"from_nm": 425, "to_nm": 475, "step_nm": 1, "min_percent": 99.9},
            {"from_nm": 560, "to_nm": 860, "step_nm": 2, "max_percent": ripple + 0.5},
        ],
        "readings": {"shortest_seconds": seconds, "longest_seconds": seconds},
    }


def last_event(run):
    with open(f"{run}/journal") as journal:
        last_whole_line = journal.read().rsplit("\n", 2)[-2]
    return json.loads(last_whole_line[9:]).get("event", {})


def kill_in_exposure(run, layer):
    """Kills controllers until one dies in an exposure of this layer, or of a later one."""
    while last_event(run).get("exposure", {}).get("layer", 0) < layer:
        command = [PROGRAM, "run", run, "--chamber", f"{run}-bench"]
        controller = subprocess.Popen(command, stdout=subprocess.DEVNULL)
        try:
            while last_event(run).get("exposure", {}).get("layer", 0) < layer:
                assert controller.poll() is None, coat("status", run).stdout
                time.sleep(0.002)
        finally:
            controller.kill()
            controller.wait()


def with_run(run, recipe, speed, story):
    with open(f"{run}.json", "w") as file:
        json.dump(recipe, file)
    assert coat("new", run, f"{run}.json").returncode == 0
    chamber = subprocess.Popen([PROGRAM, "chamber", f"{run}-bench", "--speed", str(speed)])
    try:
        started = time.monotonic()
        story(run, recipe)
        print(f"{run}: {time.monotonic() - started:.1f} s")
    finally:
        chamber.terminate()
        chamber.wait()


def rescued_again_and_again(run, recipe):
    for layer in range(4, 64, 5):
        kill_in_exposure(run, layer)
        assert coat("rescue", run).returncode == 0

    rescued_nm = last_event(run)["rescue"]["remaining"][-1]
    assert coat("set", run, "101", "1000000").returncode == 0
    result = coat("set", run, "101", f"{rescued_nm:.3f}")
    assert result.stdout.endswith("by revision 14.\n"), result.stdout
    assert coat("run", run, "--chamber", f"{run}-bench").returncode == 0
    assert coat("history", run).stdout.count("rescued by revision") == 12
    assert true_coats(run)[-1]["nm"] == rescued_nm
    check_lenses(run, recipe)


def true_coats(run):
    with open(f"{run}-bench/lenses.json") as file:
        return json.load(file)["coats"]


def check_lenses(run, recipe):
    assert "out of tolerance" not in coat("status", run).stdout
    coats = true_coats(run)
    numbers = [each["layer"] for each in coats]
    assert numbers == sorted(set(numbers))
    films = [(each["material"], each["nm"]) for each in coats]
    for band in recipe["tolerance"]:
        for wavelength in range(band["from_nm"], band["to_nm"] + 1, band["step_nm"]):
            reflected = round(percent(films, wavelength), 9)
            assert band.get("min_percent", 0) <= reflected <= band.get("max_percent", 100)


def stripped(run, recipe):
    kill_in_exposure(run, 50)
    result = coat("rescue", run)
    assert result.returncode == 1 and "Strip the lenses" in result.stdout, result.stdout

    layer = len(coat("history", run).stdout.split(" finished at "))
    nm = sum(each["nm"] for each in true_coats(run) if each["layer"] == layer)
    assert coat("measure", run, str(layer), "0", f"{nm + 0.5:.3f}").returncode == 0
    assert coat("withdraw", run, "1").returncode == 0
    result = coat("measure", run, str(layer), f"{max(nm - 0.25, 0):.3f}", f"{nm + 0.25:.3f}")
    assert result.stdout.startswith("measurement 2: "), result.stderr
    assert coat("run", run, "--chamber", f"{run}-bench").returncode == 0
    check_lenses(run, recipe)


with_run("rescued", edge_filter(seconds=2), 2000, rescued_again_and_again)
with_run("stripped", edge_filter(seconds=100), 1000, stripped)
