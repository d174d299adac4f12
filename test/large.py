#!/usr/bin/env python3
"""Runs the built program, $PROGRAM, on routes far larger than any real one."""
import json
import os
import resource
import subprocess
from datetime import datetime, timedelta

MONDAY = datetime(2027, 5, 3)


def at(days, hours=0, minutes=0):
    return f"{MONDAY + timedelta(days=days, hours=hours, minutes=minutes):%Y-%m-%d %H:%M}"


def finished(command, via, *options, ready=at(0)):
    quay = {"name": "Quay", "max_length": 40}
    with open("route.json", "w") as file:
        json.dump({"from": quay, "via": via, "to": quay}, file)
    skipper = ["--length", "40", "--limit", "480", "--ready", ready]
    arguments = [os.environ["PROGRAM"], command, "route.json", *skipper, *options]
    return subprocess.run(arguments, capture_output=True, text=True, timeout=120)


def run(*arguments, **options):
    done = finished(*arguments, **options)
    done.check_returncode()
    return done.stdout.splitlines()


def refusal(via):
    done = finished("plan", via)
    assert done.returncode == 1, done.returncode
    return done.stderr


def lock(closures=()):
    return {"type": "lock", "name": "Lock", "minutes": 20, "hours": ["07:00-19:00"],
            "closures": list(closures)}


# 40,000 legs of an hour, at eight a day from 06:20.
leg = [{"type": "reach", "minutes": 40}, lock(), {"type": "mooring", "name": "M", "max_length": 40}]
long_route = (leg * 40_000)[:-1]
lines = run("plan", long_route)
assert lines[0] == f"Earliest arrival: {at(4_999, 14, 20)}", lines[0]
assert lines[1] == f"Latest departure with that arrival: {at(0, 11)}", lines[1]
assert len(run("windows", long_route, "--days", "7")) == 40_000 * 8

# A lock that's closed during its hours on each of 10,000 days, which are listed last first.
closed_lock = [lock({"from": at(day, 7), "until": at(day, 19)} for day in reversed(range(10_000)))]
lines = run("plan", closed_lock)
assert lines[0] == f"Earliest arrival: {at(10_000, 7, 20)}", lines[0]
lines = run("windows", closed_lock, "--days", "10001")
assert lines[1:] == [f"  {at(10_000, 7)} to {at(10_000, 18, 40)}"], lines

# The long route again, for a crew that has used up its first day, with every lock closing for good.
leg[1] = lock([{"from": at(5_000, 14, 20)}])
long_route = (leg * 40_000)[:-1]
lines = run("plan", long_route, "--worked", "480", ready=at(0, 6))
assert lines[0] == f"Earliest arrival: {at(5_000, 14, 20)}", lines[0]
assert lines[1] == f"Latest departure with that arrival: {at(1, 11)}", lines[1]
lines = run("windows", long_route, "--days", "7", "--worked", "480", ready=at(0, 6))
assert len(lines) == 40_000 * 7, len(lines)

# A lock with 10,000 closures that have no end, of which the earliest is listed last.
closing_lock = [lock({"from": at(day, 12)} for day in reversed(range(10_000)))]
lines = run("windows", closing_lock, "--days", "10001")
assert lines[1:] == [f"  {at(0, 7)} to {at(0, 11, 40)}"], lines


def landed(count, **limits):
    """Legs of an hour, each to a lock's landing but the last."""
    landing = {"type": "mooring", "name": "Landing", "max_length": 40, **limits}
    return ([{"type": "reach", "minutes": 40}, lock(), landing] * count)[:-1]


# One stretch of 1,000 locks. The barge may lie for a day, which is all that it needs.
stretch = landed(1_000, max_stay=1440)
lines = run("plan", stretch)
assert lines[0] == f"Earliest arrival: {at(124, 14, 20)}", lines[0]
assert lines[1] == f"Latest departure with that arrival: {at(0, 11)}", lines[1]
assert len(run("windows", stretch, "--days", "7")) == 1_000 * 8

# With its last lock closed for years, the barge holds back at the start and at every landing. No
# leg can be sailed on the first day, since each takes at most 25 hours with its stay.
stretch[-1] = lock([{"from": at(0), "until": at(3_000)}])
lines = run("plan", stretch)
assert lines[0] == f"Earliest arrival: {at(3_000, 7, 20)}", lines[0]
assert run("windows", stretch).count("  no safe departure") == 1_000

# With no nights at the landings, only the last eight legs fit in a day.
stretch = landed(1_000, overnight=False)
assert "mooring limits" in refusal(stretch)
assert run("windows", stretch).count("  no safe departure") == 992

# The last two locks can never be passed together, though the barge may lie for a year elsewhere.
short_stay = {"type": "mooring", "name": "Short", "max_length": 40, "max_stay": 30}
stretch = landed(1_000, max_stay=525_600) + [short_stay, {**lock(), "hours": ["20:00-21:00"]}]
assert "mooring limits" in refusal(stretch)
assert run("windows", stretch).count("  no safe departure") == 1_000

# 40,000 locks in stretches of two legs.
pair = landed(2, overnight=False) + [{"type": "mooring", "name": "M", "max_length": 40}]
lines = run("plan", (pair * 20_000)[:-1])
assert lines[0] == f"Earliest arrival: {at(4_999, 14, 20)}", lines[0]
assert len(run("windows", (pair * 20_000)[:-1], "--days", "7")) == 40_000 * 8

# Planning again on 40,000 legs, from the second mooring and from the last but one.
here = {"type": "mooring", "name": "Here", "max_length": 40}
long_route = landed(40_000)
lines = run("plan", [lock([{"from": at(0)}]), here] + long_route, "--from", "Here")
assert lines[0] == f"Earliest arrival: {at(4_999, 14, 20)}", lines[0]
assert lines[1] == f"Latest departure with that arrival: {at(0, 11)}", lines[1]
lines = run("windows", long_route + [here, lock()], "--from", "Here")
assert lines == ["Here to Quay (20 min)", f"  {at(0, 7)} to {at(0, 18, 40)}"], lines

# And from a landing at the start of a stretch of 1,000 locks, whose limit cuts short the wait.
stretch = [lock(), {**here, "max_stay": 480}] + landed(1_000, max_stay=1440)
lines = run("plan", stretch, "--from", "Here")
assert lines[0] == f"Earliest arrival: {at(124, 14, 20)}", lines[0]
assert lines[1] == f"Latest departure with that arrival: {at(0, 8)}", lines[1]
lines = run("windows", stretch, "--days", "7", "--from", "Here")
assert lines[1:3] == [f"  {at(0, 6, 20)} to {at(0, 8)}", "Landing to Landing (60 min)"], lines[1:3]
assert len(lines) == 2 + 999 * 8, len(lines)


def promptly(command, via):
    """Expects an answer in a second of the processor's time, or in three on a slow machine."""
    before = resource.getrusage(resource.RUSAGE_CHILDREN).ru_utime
    done = finished(command, via, ready=at(0, 7))
    seconds = resource.getrusage(resource.RUSAGE_CHILDREN).ru_utime - before
    assert seconds < 3, f"{command} took {seconds:.0f} s"
    return done.returncode, done.stdout.splitlines(), done.stderr


def mooring(name, **limits):
    return {"type": "mooring", "name": name, "max_length": 40, **limits}


def two_flights(**limits):
    """They take too long for one day, and only the quay between them allows a night."""
    step = [{"type": "reach", "minutes": 5}, {**lock(), "minutes": 10}]
    flight = ((step + [mooring("Landing", overnight=False)]) * 30)[:-1]
    return flight + [mooring("Between", **limits)] + flight


# The quay closes until the year 9999, after the barge has left it.
far_off = "9999-12-31 00:00"
closing = two_flights(closures=[{"from": at(1, 8), "until": far_off}])
for command in "plan", "windows":
    for_good = two_flights(closures=[{"from": at(1, 8)}])
    assert promptly(command, closing) == promptly(command, for_good)
code, lines, _ = promptly("plan", closing)
assert code == 0 and lines[0] == f"Earliest arrival: {at(1, 14, 25)}", lines[0]
assert lines[1] == f"Latest departure with that arrival: {at(0, 11, 30)}", lines[1]


def frequent_bridge(closures=()):
    hours = [f"{at(0, 0, opens)[-5:]}-{at(0, 0, opens + 5)[-5:]}" for opens in range(0, 1440, 10)]
    bridge = {"type": "bridge", "name": "Bridge", "minutes": 5, "hours": hours}
    return [{"type": "reach", "minutes": 2}, {**bridge, "closures": list(closures)}]


def two_bridges(**limits):
    """They open every ten minutes, and the barge has to wait at the pontoon between them."""
    return frequent_bridge() + [mooring("Between", **limits)] + frequent_bridge()


def locks(count):
    return [{"type": "reach", "minutes": 40}, lock(), mooring("Landing", max_stay=1440)] * count


# After 1,000 locks, the pontoon closes for good once the barge has passed, or is closed already.
closing = locks(1_000) + two_bridges(closures=[{"from": at(126)}])
code, lines, _ = promptly("plan", closing)
assert code == 0 and lines[0] == f"Earliest arrival: {at(125, 6, 25)}", lines[0]
assert lines[1] == f"Latest departure with that arrival: {at(0, 11)}", lines[1]
assert lines == promptly("plan", locks(1_000) + two_bridges(overnight=False))[1]
assert promptly("windows", closing)[1][1] == f"  {at(0, 7)} to {at(0, 18)}"
code, _, error = promptly("plan", locks(1_000) + two_bridges(closures=[{"from": at(0)}]))
assert code == 1 and "mooring limits" in error, error


def three_bridges(**limits):
    """The barge may lie as long as it likes before them, and has to wait at one of two pontoons."""
    quay = mooring("Long Quay", closures=[{"from": far_off}])
    return [quay] + two_bridges(**limits) + [mooring("Between", **limits)] + frequent_bridge()


def bridges_with_works(**limits):
    works = [{"from": at(day, 10), "until": at(day, 12)} for day in range(0, 700, 7)]
    return frequent_bridge(works) + [mooring("Between", **limits)] + frequent_bridge()


# Wherever a few legs need a mooring, and whenever that closes and for however long, the answer is
# prompt. The barge is past before it closes, or waits until it reopens, or is refused.
reopens = 2_000_000
for needy in two_flights, two_bridges, three_bridges, bridges_with_works:
    for before, after in (0, 0), (0, 1_000), (500, 500), (1_000, 0):
        def route(closure):
            return locks(before) + needy(closures=[closure]) + locks(after + 1)[2:]

        in_time = promptly("plan", route({"from": far_off}))[1][0]
        for end in {}, {"until": at(reopens)}:
            closing = route({"from": at(before // 8 + 3), **end})
            closed = route({"from": at(0), **end})
            assert promptly("plan", closing)[1][0] == in_time
            code, lines, _ = promptly("plan", closed)
            if end:
                assert at(reopens) < lines[0][-16:] < at(reopens + after // 8 + 3), lines[0]
            else:
                assert code == 1, code
            assert promptly("windows", closing)[0] == promptly("windows", closed)[0] == 0
