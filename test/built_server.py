"""What the scripts share: the built server, and its database."""
import contextlib
import json
import os
import subprocess
import time
import urllib.request

TOKEN = "a token for the scripts' tests"

# `stet test` sets both of these. The scripts in slow/ are run without it.
PROGRAM = os.environ.get("PROGRAM", "tmp/main")
URL = os.environ.get("URL", f"http://127.0.0.1:{os.environ.get('PORT', 8080)}")


def sql(statements):
    command = ["psql", "-XAtq", "-v", "ON_ERROR_STOP=1", os.environ["DATABASE_URL"]]
    return subprocess.run(command, input=statements, text=True, check=True, stdout=subprocess.PIPE).stdout


def get(path):
    return send(path, None)


def post(path, body):
    return send(path, json.dumps(body).encode())


def send(path, data):
    headers = {"Authorization": f"Bearer {TOKEN}", "Content-Type": "application/json"}
    request = urllib.request.Request(URL + path, data, headers)
    began = time.monotonic()
    with urllib.request.urlopen(request, timeout=150) as reply:
        body = reply.read()
    print(f"{time.monotonic() - began:5.1f} s {len(body):9} bytes  {path}", flush=True)
    return json.loads(body)


def wait_until_up():
    for _ in range(600):
        try:
            return get("/products")
        except OSError:
            time.sleep(0.1)
    raise SystemExit("the server didn't start")


@contextlib.contextmanager
def running():
    server = subprocess.Popen([PROGRAM], env={**os.environ, "ADMIN_TOKEN": TOKEN})
    try:
        wait_until_up()
        yield server
    finally:
        server.terminate()
        server.wait()
