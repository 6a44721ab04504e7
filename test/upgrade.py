#!/usr/bin/env python3
"""Starts the built server on the data folders that earlier releases wrote.

Each archive in old_data/ has such a folder, and a lists.json with each list as that release served
it. Today's server has to serve the same, byte for byte, but for the fields that were added since.
The folder's own function then checks what its release couldn't do.

Before a change to what's stored, add the next folder:

1. Build the last commit before the change, with `stet build -o tmp/old`.
2. Have `fill` in make_old_data.py send whatever the change could misread.
3. Run `python3 test/make_old_data.py tmp/old before-NAME`, and commit the archive that it writes.
4. Give the folder a function here, and a line in FOLDERS.

Never write an old folder again, since it stands for data that someone still has.
"""
import json
import os
import pathlib
import re
import tarfile

from service import Server, call, send_survey

OLD_DATA = pathlib.Path(__file__).with_name("old_data")


def listed(route, name, field):
    return [item[field] for item in json.loads(call(f"/pipelines/north/{route}"))[name]]


def check_max_step(server):
    """The build of commit 2499fc7 wrote this folder. It was sent a survey of 2026-03-01 that fails
    at 2 m, and one of 2026-06-01 that passes at 1 m and 3 m."""
    assert listed("surveys", "surveys", "max_step_m") == [0, 0]
    assert listed("work-list?action=dig", "stations", "chainage_m") == [2]

    file = "chainage_m,on_mv,off_mv\n1,-1100,-900\n3,-1100,-900\n"
    reply = send_survey("north", file, surveyed_on="2026-06-01")
    assert (reply["replaced_count"], reply["outranked_count"]) == (3, 0)

    server.kill_and_restart()
    assert listed("surveys", "surveys", "max_step_m") == [0, 0, 5]
    assert listed("work-list?action=dig", "stations", "chainage_m") == []
    assert listed("archive", "readings", "replaced_by") == [3, None, 3, 3, None]


def check_upload_keys(server):
    """The build of commit 2839c94 wrote this folder. It was sent an upload under the key k1, a
    survey in volts, one that was then withdrawn, and a station whose rounding cost it a pass."""
    file = "chainage_m,on_mv,off_mv\n20,-1104,-912\n22.5,-1050,-701\n"
    assert send_survey("north", file, key="k1")["replaced_dig_count"] == 2

    server.kill_and_restart()
    assert send_survey("north", file, 409, key="k1")["error"] == "already_done"


# Each folder's own check, and the fields that its release's lists didn't have.
FOLDERS = {
    "before-max-step": (check_max_step, ["max_step_m", "replaced_by"]),
    "before-upload-keys": (check_upload_keys, []),
}


def unpack(name):
    os.makedirs(f"{name}/data", 0o700)
    with tarfile.open(OLD_DATA / f"{name}.tar.gz") as archive:
        for file in archive:
            pathlib.Path(name, file.name).write_bytes(archive.extractfile(file).read())


def without(fields, reply):
    for field in fields:
        reply = re.sub(f',"{field}":[^,}}]*', "", reply)
    return reply


for archive_path in sorted(OLD_DATA.glob("*.tar.gz")):
    assert archive_path.name.removesuffix(".tar.gz") in FOLDERS, archive_path.name

for name, (check, new_fields) in FOLDERS.items():
    unpack(name)
    with Server(f"{name}/data") as server:
        for path, served in json.loads(pathlib.Path(name, "lists.json").read_text()).items():
            assert without(new_fields, call(path)) == served, (name, path)
        check(server)
