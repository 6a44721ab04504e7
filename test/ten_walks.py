#!/usr/bin/env python3
"""Times the built server on a line with ten yearly walks of 50,000 readings each.

No two walks share a chainage. Each only adds stations, as in data from before max_step_m, so the
eleventh replaces half a million readings at once, and its withdrawal brings them all back.
"""
import json
import time

from service import MAX_READINGS, Server, call, post, send_survey

YEARS = 10
PAGE = 100_000
times = []


def timed(name, action):
    began = time.monotonic()
    result = action()
    seconds = time.monotonic() - began
    print(f"{name}: {seconds:.2f} s")
    times.append(seconds)

    # The first upload, to an empty line, takes 0.2 s on a usual machine, and so tells a slow one.
    assert seconds <= max(2, 10 * times[0]), name
    return result


def walk(year, centimetres, off_mv, max_step_m):
    rows = "".join(f"{at / 100},-1200,{off_mv}\n" for at in centimetres)
    reply = timed(f"upload for {year}", lambda: send_survey(
        "north", "chainage_m,on_mv,off_mv\n" + rows,
        surveyed_on=f"{year}-06-01", max_step_m=max_step_m))
    assert reply["replaced_dig_count"] == reply["replaced_count"]  # No walk replaces a pass.
    return reply["replaced_count"], reply["outranked_count"]


def every_metre(first):
    return range(first, first + 100 * MAX_READINGS, 100)


def page(route, name):
    return json.loads(timed(route, lambda: call(f"/pipelines/north/{route}")))[name]


with Server():
    post("/pipelines", 201, {"id": "north", "name": "North"})
    for year in range(YEARS):
        assert walk(2010 + year, every_metre(1 + year), -700, 0) == (0, 0)

    # This ends short of the others' last readings, which stay on the dig list.
    assert walk(2020, every_metre(0), -900, 5) == (YEARS * (MAX_READINGS - 1), 0)
    assert len(page("profile", "stations")) == MAX_READINGS + YEARS
    assert len(page("work-list", "stations")) == YEARS
    replaced_by = [it["replaced_by"] for it in page("archive", "readings")]
    assert replaced_by == [None if i % 11 == 0 else 11 for i in range(PAGE)]
    assert len(page("archive?survey=1", "readings")) == MAX_READINGS

    assert walk(2009, every_metre(50), -700, 5) == (0, MAX_READINGS - 1)
    why = {"reason": "The wrong line."}
    timed("withdrawal", lambda: post("/pipelines/north/surveys/11/withdraw", 200, why))
    surveys = [it["survey"] for it in page("work-list?action=dig", "stations")]
    assert surveys == [12 if i % 11 == 10 else i % 11 + 1 for i in range(PAGE)]
