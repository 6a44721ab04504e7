#!/usr/bin/env python3
"""Sends the built server the largest files that it allows, kills it, and reads everything back."""
import csv
import io
import json
from decimal import ROUND_HALF_UP, Decimal

from service import MAX_READINGS, Server, call, post, send_survey

SURVEYS = 4
STATIONS = SURVEYS * MAX_READINGS


# The usual remark brings the largest file close to the largest body.
def upload(chainages, off_mv_at, status=201, remark="x" * 300, pipeline="north",
           heading="remark", key=None):
    rows = "".join(f"{at},-1200,{off_mv_at(at)},{remark}\n" for at in chainages)
    return send_survey(pipeline, f"chainage_m,on_mv,off_mv,{heading}\n{rows}", status, key)


def all_pages(route, name):
    items, cursor = [], ""
    while cursor is not None:
        page = json.loads(call(f"/pipelines/north/{route}?cursor={cursor}"))
        items += page[name]
        cursor = page["next"]
    return items


def sheet(route):
    return list(csv.DictReader(io.StringIO(call(f"/pipelines/north/{route}"))))


# Uploads the rows, and returns how many were rounded and what the archive has of them.
def round_trip(rows):
    reply = send_survey("south", "chainage_m,on_mv,off_mv\n" + "\n".join(rows))
    page = json.loads(call(f"/pipelines/south/archive?survey={reply['number']}"), parse_float=str)
    archived = [[it["chainage_m"], it["on_mv"], it["off_mv"]] for it in page["readings"]]
    return reply["rounded_count"], archived


def off_mv_at(chainage):
    return -849.99 if chainage % 7 == 0 else -850


with Server() as server:
    post("/pipelines", 201, {"id": "north", "name": "North"})
    for first in range(0, STATIONS, MAX_READINGS):
        upload(reversed(range(first, first + MAX_READINGS)), off_mv_at)
    upload(range(MAX_READINGS + 1), off_mv_at, status=413)
    upload(range(0, STATIONS, SURVEYS), lambda _: -1000)
    post(f"/pipelines/north/surveys/{SURVEYS + 1}/withdraw", 200, {"reason": "The wrong line."})

    # One cell may fill the body, with any of the characters that mean something in CSV.
    post("/pipelines", 201, {"id": "south", "name": "South"})
    for filler, status in [("\n", 400), ("\r\n", 400), (",", 201), ('""', 201), (",\n", 400)]:
        remark = '"' + filler * (16_000_000 // len(filler)) + '"'
        upload([0], off_mv_at, status, remark, pipeline="south")

    # So may an unquoted one, with quotes or with bytes that aren't UTF-8, and so may blank lines.
    for filler in ['"', "\udcff", '\udcff"', "\n"]:
        upload([0], off_mv_at, 201, '12"' + filler * (16_000_000 // len(filler)), pipeline="south")

    # So may the names of the ignored columns, whether there's one or as many as can be.
    for count, filler, shown in [(1, '\udcff"', '\ufffd"'), (197, "\x01\x02", "\x01\x02")]:
        heading = ",".join([filler * (8_000_000 // count)] * count)
        reply = upload([0], off_mv_at, 201, "," * (count - 1), "south", heading)
        assert reply["ignored_columns"] == [shown * 50] * count

    # So may the decimal places, of one number or of two that differ only in the last of them.
    zeros = "0" * 8_000_000
    for row, rounded_count, archived in [
        (f"1.{zeros}{zeros},-1100,-900", 0, ["1.00", "-1100.00", "-900.00"]),
        (f"1,-1100,-849.{'9' * 16_000_000}", 1, ["1.00", "-1100.00", "-849.99"]),
        (f"1,-880.{zeros}1,-900.{zeros}2", 1, ["1.00", "-880.00", "-900.01"]),
    ]:
        assert round_trip([row]) == (rounded_count, [archived])

    # Every number in the longest file may need rounding. Python's decimals say what to expect.
    rows = [[f"{at * 0.762 - 9_000:.100f}", f"{-1_200 - at / 7:.100f}", f"{-900 - at / 200:.100f}"]
            for at in range(MAX_READINGS)]
    nearest = [[str(Decimal(cell).quantize(Decimal("0.01"), ROUND_HALF_UP)) for cell in row]
               for row in rows]
    changed = sum(list(map(Decimal, a)) != list(map(Decimal, b)) for a, b in zip(rows, nearest))
    assert round_trip(map(",".join, rows)) == (changed, nearest)

    # The largest file may be in volts, or be sent under a key that's near the limit on headers.
    in_volts = "".join(f"{at},-1.104,-0.912,{'x' * 300}\n" for at in range(MAX_READINGS))
    refusal = send_survey("north", "chainage_m,on_mv,off_mv,remark\n" + in_volts, 400)
    assert "look like volts" in refusal["message"]
    keyed = {"pipeline": "south", "key": "k" * 30_000}
    upload(range(MAX_READINGS), off_mv_at, **keyed)

    server.kill_and_restart()

    # The second of these differs only in its last row.
    assert upload(range(MAX_READINGS), off_mv_at, 409, **keyed)["error"] == "already_done"
    last_moved = [*range(MAX_READINGS - 1), MAX_READINGS]
    assert upload(last_moved, off_mv_at, 409, **keyed)["error"] == "key_reused"

    verdicts = [(at, "failed" if at % 7 == 0 else "passed") for at in range(STATIONS)]
    digs = [(at, "failed") for at in range(0, STATIONS, 7)]
    for stations, expected in [
        (all_pages("profile", "stations"), verdicts),
        (sheet("verdicts.csv"), verdicts),
        (all_pages("work-list", "stations"), digs),
        (sheet("work-list.csv?action=dig"), digs),
    ]:
        assert [(float(it["chainage_m"]), it["verdict"]) for it in stations] == expected
    assert len(all_pages("archive", "readings")) == STATIONS + MAX_READINGS

    server.stop()
