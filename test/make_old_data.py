"""Has a build write a data folder, and packs it in old_data/ with the lists that it serves.

Usage: python3 test/make_old_data.py PROGRAM NAME. upgrade.py says when to.
"""
import json
import os
import pathlib
import sys
import tarfile
import tempfile

from service import Server, call, post, send_survey

ROUTES = ["surveys", "profile", "work-list", "verdicts.csv", "work-list.csv", "archive"]
LISTS = ["/engineers", "/pipelines"] + [f"/pipelines/north/{route}" for route in ROUTES]


# This puts a row in each table, and gives each verdict and each of the archive's marks.
def fill():
    header = "chainage_m,on_mv,off_mv,depolarized_mv\n"
    post("/pipelines", 201, {"id": "north", "name": "North"})
    send_survey("north", header + "0,-1100,-800,-750\n2,-1100,-700,\n4,-9999,-9999,\n", key="k1")
    send_survey("north", header + "1,-1100,-900,\n3,-1100,-750,-600\n")
    send_survey("north", header + "20,-1100,-900,\n", measured_on_ms="", measured_off_ms="")
    send_survey("north", header + "0,-1100,-900,\n")
    post("/pipelines/north/surveys/4/withdraw", 200, {"reason": "The wrong line."})


# An archive shouldn't name the account that made it.
def anonymous(entry):
    entry.uid, entry.gid, entry.uname, entry.gname = 0, 0, "", ""
    return entry


program, name = sys.argv[1:]
target = pathlib.Path(__file__).resolve().with_name("old_data") / f"{name}.tar.gz"
port = os.environ.get("PORT", "8080")
os.environ.update(PROGRAM=os.path.abspath(program), PORT=port, URL=f"http://127.0.0.1:{port}")

with tempfile.TemporaryDirectory() as folder:
    os.chdir(folder)
    with Server() as server:
        fill()
        lists = {path: call(path) for path in LISTS}
        server.stop()

    pathlib.Path("lists.json").write_text(json.dumps(lists, indent=1))
    with tarfile.open(target, "x:gz") as archive:
        for file in [*sorted(pathlib.Path("data").iterdir()), "lists.json"]:
            archive.add(file, filter=anonymous)
