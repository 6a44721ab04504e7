#!/usr/bin/env python3
"""Starts the built server on a data folder that was written before it kept uploads' keys.

It has an upload under the key k1, a survey in volts, a withdrawn one, and a station whose rounding
cost it a polarization pass. lists.json has each list as the release that wrote the data served it.
"""
import json
import pathlib

from service import Server, call, send_survey, unpack

unpack("data-before-upload-keys.tar.gz")
with Server() as server:
    for path, served in json.loads(pathlib.Path("lists.json").read_text()).items():
        assert call(path) == served, path

    file = "chainage_m,on_mv,off_mv\n20,-1104,-912\n22.5,-1050,-701\n"
    assert send_survey("north", file, key="k1")["replaced_dig_count"] == 2

    server.kill_and_restart()
    assert send_survey("north", file, 409, key="k1")["error"] == "already_done"
