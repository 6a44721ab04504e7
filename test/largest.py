#!/usr/bin/env python3
"""Sends the built server the largest files that it allows, kills it, and reads everything back."""
import csv
import gzip
import io
import json
import os
import subprocess
import urllib.error
import urllib.request

MAX_READINGS = 50_000
SURVEYS = 4
STATIONS = SURVEYS * MAX_READINGS
ADMIN = {"name": "chief", "password": "a long password"}

opener = urllib.request.build_opener(urllib.request.ProxyHandler({}))
headers = {"accept-encoding": "gzip"}


def start():
    settings = dict(os.environ, ADMIN_NAME=ADMIN["name"], ADMIN_PASSWORD=ADMIN["password"])
    server = subprocess.Popen([os.environ["PROGRAM"]], env=settings, stdout=subprocess.PIPE)
    assert server.stdout.readline().startswith(b"ready")
    return server


def call(path, status=200, body=None, content_type="application/json"):
    request = urllib.request.Request(
        os.environ["URL"] + path, body, {**headers, "content-type": content_type})
    try:
        reply = opener.open(request, timeout=60)
    except urllib.error.HTTPError as refusal:
        reply = refusal
    content = reply.read()
    assert reply.status == status, (path, reply.status, content[:200])
    is_packed = reply.headers["content-encoding"] == "gzip"
    return (gzip.decompress(content) if is_packed else content).decode("utf-8-sig")


def post(path, status, value):
    return json.loads(call(path, status, json.dumps(value).encode()))


# The usual remark brings the largest file close to the largest body.
def upload(chainages, off_mv_at, status=201, remark="x" * 300, pipeline="north",
           heading="remark"):
    fields = {"surveyed_on": "2026-06-01", "cycle_on_ms": 800, "cycle_off_ms": 200,
              "measured_on_ms": 801, "measured_off_ms": 199}
    rows = "".join(f"{at},-1200,{off_mv_at(at)},{remark}\n" for at in chainages)
    part = '--cut\r\nContent-Disposition: form-data; name="{}"{}\r\n\r\n{}\r\n'.format
    form = "".join(part(name, "", value) for name, value in fields.items())
    form += part("readings", '; filename="day.csv"', f"chainage_m,on_mv,off_mv,{heading}\n{rows}")
    body = (form + "--cut--\r\n").encode(errors="surrogateescape")
    return json.loads(
        call(f"/pipelines/{pipeline}/surveys", status, body, "multipart/form-data; boundary=cut"))


def all_pages(route, name):
    items, cursor = [], ""
    while cursor is not None:
        page = json.loads(call(f"/pipelines/north/{route}?cursor={cursor}"))
        items += page[name]
        cursor = page["next"]
    return items


def sheet(route):
    return list(csv.DictReader(io.StringIO(call(f"/pipelines/north/{route}"))))


def off_mv_at(chainage):
    return -849.99 if chainage % 7 == 0 else -850


server = start()
try:
    headers["authorization"] = "Bearer " + post("/login", 200, ADMIN)["token"]
    post("/pipelines", 201, {"id": "north", "name": "North"})
    for first in range(0, STATIONS, MAX_READINGS):
        upload(reversed(range(first, first + MAX_READINGS)), off_mv_at)
    upload(range(MAX_READINGS + 1), off_mv_at, status=413)
    upload(range(0, STATIONS, SURVEYS), lambda _: -1000)
    post(f"/pipelines/north/surveys/{SURVEYS + 1}/withdraw", 200, {"reason": "The wrong line."})

    # One cell may fill the body, with any of the characters that mean something in CSV.
    post("/pipelines", 201, {"id": "south", "name": "South"})
    for filler, status in [("\n", 400), ("\r\n", 400), (",", 201), ('""', 201), (",\n", 400)]:
        remark = '"' + filler * (16_000_000 // len(filler)) + '"'
        upload([0], off_mv_at, status, remark, pipeline="south")

    # So may an unquoted one, with quotes or with bytes that aren't UTF-8, and so may blank lines.
    for filler in ['"', "\udcff", '\udcff"', "\n"]:
        upload([0], off_mv_at, 201, '12"' + filler * (16_000_000 // len(filler)), pipeline="south")

    # So may the names of the ignored columns, whether there's one or as many as can be.
    for count, filler, shown in [(1, '\udcff"', '\ufffd"'), (197, "\x01\x02", "\x01\x02")]:
        heading = ",".join([filler * (8_000_000 // count)] * count)
        reply = upload([0], off_mv_at, 201, "," * (count - 1), "south", heading)
        assert reply["ignored_columns"] == [shown * 50] * count

    server.kill()
    server.wait()
    server = start()

    verdicts = [(at, "failed" if at % 7 == 0 else "passed") for at in range(STATIONS)]
    digs = [(at, "failed") for at in range(0, STATIONS, 7)]
    for stations, expected in [
        (all_pages("profile", "stations"), verdicts),
        (sheet("verdicts.csv"), verdicts),
        (all_pages("work-list", "stations"), digs),
        (sheet("work-list.csv?action=dig"), digs),
    ]:
        assert [(float(it["chainage_m"]), it["verdict"]) for it in stations] == expected
    assert len(all_pages("archive", "readings")) == STATIONS + MAX_READINGS

    server.terminate()
    assert server.wait(timeout=20) == 0
finally:
    server.kill()
