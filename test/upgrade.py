#!/usr/bin/env python3
"""Starts the built server on a data folder that was written before surveys had a max_step_m.

Its pipeline has a survey of 2026-03-01 that fails at 2 m, and one of 2026-06-01 that passes at 1 m
and 3 m.
"""
import json

from service import Server, call, send_survey, unpack


def listed(route, name, field):
    return [item[field] for item in json.loads(call(f"/pipelines/north/{route}"))[name]]


unpack("data-before-max-step.tar.gz")
with Server() as server:
    assert listed("surveys", "surveys", "max_step_m") == [0, 0]
    assert listed("work-list?action=dig", "stations", "chainage_m") == [2]

    file = "chainage_m,on_mv,off_mv\n1,-1100,-900\n3,-1100,-900\n"
    reply = send_survey("north", file, surveyed_on="2026-06-01")
    assert (reply["replaced_count"], reply["outranked_count"]) == (3, 0)

    server.kill_and_restart()
    assert listed("surveys", "surveys", "max_step_m") == [0, 0, 5]
    assert listed("work-list?action=dig", "stations", "chainage_m") == []
    assert listed("archive", "readings", "replaced_by") == [3, None, 3, 3, None]
