"""Starts the built server, and calls it, for the scripts in this folder."""
import gzip
import json
import os
import subprocess
import urllib.error
import urllib.request

MAX_READINGS = 50_000
ADMIN = {"name": "chief", "password": "chief password"}

opener = urllib.request.build_opener(urllib.request.ProxyHandler({}))
headers = {"accept-encoding": "gzip"}


class Server:
    """Runs PROGRAM on a data folder for the length of a `with`, and signs in as the admin."""

    def __init__(self, data="data"):
        self.settings = dict(
            os.environ, DATA=data, ADMIN_NAME=ADMIN["name"], ADMIN_PASSWORD=ADMIN["password"])

    def __enter__(self):
        try:
            self.start()
            headers.pop("authorization", None)
            headers["authorization"] = "Bearer " + post("/login", 200, ADMIN)["token"]
        except BaseException:
            self.kill()
            raise
        return self

    def __exit__(self, *_):
        self.kill()

    def start(self):
        self.process = subprocess.Popen(
            [os.environ["PROGRAM"]], env=self.settings, stdout=subprocess.PIPE)
        assert self.process.stdout.readline().startswith(b"ready")

    def kill(self):
        self.process.kill()
        self.process.wait()

    def kill_and_restart(self):
        self.kill()
        self.start()

    def stop(self):
        self.process.terminate()
        assert self.process.wait(timeout=20) == 0


def call(path, status=200, body=None, content_type="application/json", key=None):
    request = urllib.request.Request(
        os.environ["URL"] + path, body, {**headers, "content-type": content_type})
    if key:
        request.add_header("idempotency-key", key)
    try:
        reply = opener.open(request, timeout=60)
    except urllib.error.HTTPError as refusal:
        reply = refusal
    content = reply.read()
    assert reply.status == status, (path, reply.status, content[:200])
    is_packed = reply.headers["content-encoding"] == "gzip"
    return (gzip.decompress(content) if is_packed else content).decode("utf-8-sig")


def post(path, status, value):
    return json.loads(call(path, status, json.dumps(value).encode()))


def send_survey(pipeline, file, status=201, key=None, **settings):
    fields = {"surveyed_on": "2026-06-01", "cycle_on_ms": 800, "cycle_off_ms": 200,
              "measured_on_ms": 801, "measured_off_ms": 199, **settings}
    part = '--cut\r\nContent-Disposition: form-data; name="{}"{}\r\n\r\n{}\r\n'.format
    form = "".join(part(name, "", value) for name, value in fields.items())
    form += part("readings", '; filename="day.csv"', file)
    body = (form + "--cut--\r\n").encode(errors="surrogateescape")
    content_type = "multipart/form-data; boundary=cut"
    return json.loads(call(f"/pipelines/{pipeline}/surveys", status, body, content_type, key))
