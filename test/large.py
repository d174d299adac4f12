#!/usr/bin/env python3
"""Runs the built program, $PROGRAM, on routes far larger than any real one.

Each function whose name starts with check_ is a check, and builds all that it needs.
"""
import json
import os
import resource
import subprocess
from datetime import datetime, timedelta

MONDAY = datetime(2027, 5, 3)
FAR_OFF = "9999-12-31 00:00"
NO_WINDOW = "  no safe departure"


def at(days, hours=0, minutes=0):
    return f"{MONDAY + timedelta(days=days, hours=hours, minutes=minutes):%Y-%m-%d %H:%M}"


# Running the program


def run(command, via, *options, ready=at(0), exit_code=0, seconds=120):
    """Expects that exit code within so many seconds of the processor's time, and returns the lines
    that are printed, or the message of a refusal."""
    quay = {"name": "Quay", "max_length": 40}
    with open("route.json", "w") as file:
        json.dump({"from": quay, "via": via, "to": quay}, file)
    skipper = ["--length", "40", "--limit", "480", "--ready", ready]
    arguments = [os.environ["PROGRAM"], command, "route.json", *skipper, *options]

    before = resource.getrusage(resource.RUSAGE_CHILDREN).ru_utime
    done = subprocess.run(arguments, capture_output=True, text=True, timeout=120)
    taken = resource.getrusage(resource.RUSAGE_CHILDREN).ru_utime - before
    assert taken < seconds, f"{command} took {taken:.0f} s"
    assert done.returncode == exit_code, (done.returncode, done.stderr)
    if exit_code != 0:
        return done.stderr
    assert done.stderr == "", done.stderr
    return done.stdout.splitlines()


def expect_times(lines, arrival, latest_departure=None):
    assert lines[0] == f"Earliest arrival: {arrival}", lines[0]
    if latest_departure:
        assert lines[1] == f"Latest departure with that arrival: {latest_departure}", lines[1]


def window(first, last):
    return f"  {first} to {last}"


# Places, and runs of them


def reach(minutes):
    return {"type": "reach", "minutes": minutes}


def mooring(name, **limits):
    return {"type": "mooring", "name": name, "max_length": 40, **limits}


def lock(minutes=20, hours="07:00-19:00", closures=()):
    return {"type": "lock", "name": "Lock", "minutes": minutes, "hours": [hours],
            "closures": list(closures)}


def frequent_bridge(closures=()):
    """It opens for five minutes in every ten."""
    hours = [f"{at(0, 0, opens)[-5:]}-{at(0, 0, opens + 5)[-5:]}" for opens in range(0, 1440, 10)]
    return {"type": "bridge", "name": "Bridge", "minutes": 5, "hours": hours,
            "closures": list(closures)}


def legs(count, landing=mooring("Landing"), gate=lock()):
    """Legs of an hour, each through the gate to the landing. Eight are sailed in a day, from 06:20.
    Leave off the last place for them to end where the route does."""
    return [reach(40), gate, landing] * count


DAY_LANDING = mooring("Landing", max_stay=1440)
NO_NIGHT_LANDING = mooring("Landing", overnight=False)


# Long routes, and many closures


def check_40_000_locks():
    via = legs(40_000)[:-1]
    expect_times(run("plan", via), at(4_999, 14, 20), at(0, 11))
    assert len(run("windows", via, "--days", "7")) == 40_000 * 8


def check_40_000_locks_that_close_for_good_with_a_tired_crew():
    via = legs(40_000, gate=lock(closures=[{"from": at(5_000, 14, 20)}]))[:-1]
    expect_times(run("plan", via, "--worked", "480", ready=at(0, 6)), at(5_000, 14, 20), at(1, 11))
    lines = run("windows", via, "--days", "7", "--worked", "480", ready=at(0, 6))
    assert len(lines) == 40_000 * 7, len(lines)


def check_a_lock_closed_on_10_000_days_that_are_listed_last_first():
    days = reversed(range(10_000))
    via = [lock(closures=({"from": at(day, 7), "until": at(day, 19)} for day in days))]
    expect_times(run("plan", via), at(10_000, 7, 20))
    lines = run("windows", via, "--days", "10001")
    assert lines[1:] == [window(at(10_000, 7), at(10_000, 18, 40))], lines


def check_10_000_closures_with_no_end_of_which_the_earliest_is_last():
    via = [lock(closures=({"from": at(day, 12)} for day in reversed(range(10_000))))]
    lines = run("windows", via, "--days", "10001")
    assert lines[1:] == [window(at(0, 7), at(0, 11, 40))], lines


# Long stretches


def check_a_stretch_of_1_000_locks_whose_landings_allow_all_that_is_needed():
    via = legs(1_000, DAY_LANDING)[:-1]
    expect_times(run("plan", via), at(124, 14, 20), at(0, 11))
    assert len(run("windows", via, "--days", "7")) == 1_000 * 8


def check_a_stretch_whose_last_lock_is_closed_for_years():
    """The barge holds back at the start and at every landing. No leg can be sailed on the first
    day, since each takes at most 25 hours with its stay."""
    closed = lock(closures=[{"from": at(0), "until": at(3_000)}])
    via = legs(999, DAY_LANDING) + [reach(40), closed]
    expect_times(run("plan", via), at(3_000, 7, 20))
    assert run("windows", via).count(NO_WINDOW) == 1_000


def check_a_stretch_that_allows_no_night():
    """Only the last eight legs fit in a day."""
    via = legs(1_000, NO_NIGHT_LANDING)[:-1]
    assert "mooring limits" in run("plan", via, exit_code=1)
    assert run("windows", via).count(NO_WINDOW) == 992


def check_a_stretch_whose_last_two_locks_can_never_be_passed_together():
    """The barge may lie for a year anywhere but between them."""
    via = legs(1_000, mooring("Landing", max_stay=525_600))[:-1]
    via += [mooring("Short", max_stay=30), lock(hours="20:00-21:00")]
    assert "mooring limits" in run("plan", via, exit_code=1)
    assert run("windows", via).count(NO_WINDOW) == 1_000


def check_40_000_locks_in_stretches_of_two_legs():
    via = ((legs(1, NO_NIGHT_LANDING) + legs(1)) * 20_000)[:-1]
    expect_times(run("plan", via), at(4_999, 14, 20))
    assert len(run("windows", via, "--days", "7")) == 40_000 * 8


# Planning again


def check_planning_again_with_40_000_locks_ahead():
    via = [lock(closures=[{"from": at(0)}]), mooring("Here")] + legs(40_000)[:-1]
    expect_times(run("plan", via, "--from", "Here"), at(4_999, 14, 20), at(0, 11))


def check_windows_with_40_000_locks_behind():
    via = legs(40_000)[:-1] + [mooring("Here"), lock()]
    lines = run("windows", via, "--from", "Here")
    assert lines == ["Here to Quay (20 min)", window(at(0, 7), at(0, 18, 40))], lines


def check_a_longest_stay_cuts_short_the_wait_before_a_stretch_of_1_000_locks():
    via = [lock(), mooring("Here", max_stay=480)] + legs(1_000, DAY_LANDING)[:-1]
    expect_times(run("plan", via, "--from", "Here"), at(124, 14, 20), at(0, 8))
    lines = run("windows", via, "--days", "7", "--from", "Here")
    assert lines[1:3] == [window(at(0, 6, 20), at(0, 8)), "Landing to Landing (60 min)"], lines[1:3]
    assert len(lines) == 2 + 999 * 8, len(lines)


# Long closures of a mooring that the barge needs

# These have to answer in a second, or in three on a slow machine.
PROMPTLY = {"ready": at(0, 7), "seconds": 3}


def two_flights(**limits):
    """They take too long for one day, and only the quay between them allows a night."""
    flight = ([reach(5), lock(minutes=10), NO_NIGHT_LANDING] * 30)[:-1]
    return flight + [mooring("Between", **limits)] + flight


def two_bridges(works=(), **limits):
    """The barge has to wait at the pontoon between them."""
    pontoon = mooring("Between", **limits)
    return [reach(2), frequent_bridge(works), pontoon, reach(2), frequent_bridge()]


def three_bridges(**limits):
    """The barge may lie as long as it likes before them, and has to wait at one of two pontoons."""
    quay = mooring("Long Quay", closures=[{"from": FAR_OFF}])
    return [quay, *two_bridges(**limits), mooring("Between", **limits), reach(2), frequent_bridge()]


def bridges_with_works(**limits):
    works = [{"from": at(day, 10), "until": at(day, 12)} for day in range(0, 700, 7)]
    return two_bridges(works, **limits)


def check_a_quay_that_closes_until_9999_after_the_barge_has_left():
    dated = two_flights(closures=[{"from": at(1, 8), "until": FAR_OFF}])
    for_good = two_flights(closures=[{"from": at(1, 8)}])
    for command in "plan", "windows":
        assert run(command, dated, **PROMPTLY) == run(command, for_good, **PROMPTLY)
    expect_times(run("plan", dated, **PROMPTLY), at(1, 14, 25), at(0, 11, 30))


def check_a_pontoon_after_1_000_locks_that_closes_once_the_barge_has_passed():
    via = legs(1_000, DAY_LANDING) + two_bridges(closures=[{"from": at(126)}])
    never_closed = legs(1_000, DAY_LANDING) + two_bridges(overnight=False)
    lines = run("plan", via, **PROMPTLY)
    expect_times(lines, at(125, 6, 25), at(0, 11))
    assert lines == run("plan", never_closed, **PROMPTLY)
    assert run("windows", via, **PROMPTLY)[1] == window(at(0, 7), at(0, 18))


def check_a_pontoon_after_1_000_locks_that_is_closed_for_good():
    via = legs(1_000, DAY_LANDING) + two_bridges(closures=[{"from": at(0)}])
    assert "mooring limits" in run("plan", via, exit_code=1, **PROMPTLY)


def check_a_closure_of_any_length_anywhere_on_the_route():
    for needy in two_flights, two_bridges, three_bridges, bridges_with_works:
        for before, after in (0, 0), (0, 1_000), (500, 500), (1_000, 0):
            expect_prompt_answers(needy, before, after)


def expect_prompt_answers(needy, before, after):
    """The `needy` legs need a mooring, and have that many locks before and after them. The barge is
    past before it closes, or waits until it reopens, or is refused."""
    def route(closure):
        ahead = [DAY_LANDING] + legs(after, DAY_LANDING)
        return legs(before, DAY_LANDING) + needy(closures=[closure]) + ahead

    reopens = 2_000_000
    in_time = run("plan", route({"from": FAR_OFF}), **PROMPTLY)[0]
    for end in {}, {"until": at(reopens)}:
        closing = route({"from": at(before // 8 + 3), **end})
        closed = route({"from": at(0), **end})
        assert run("plan", closing, **PROMPTLY)[0] == in_time
        if end:
            arrival = run("plan", closed, **PROMPTLY)[0][-16:]
            assert at(reopens) < arrival < at(reopens + after // 8 + 3), arrival
        else:
            run("plan", closed, exit_code=1, **PROMPTLY)
        run("windows", closing, **PROMPTLY)
        run("windows", closed, **PROMPTLY)


if __name__ == "__main__":
    for name, check in list(globals().items()):
        if name.startswith("check_"):
            print(name, flush=True)
            check()
