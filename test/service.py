# Starts the built program for the scripts in this folder, and calls it.
import contextlib, http.client, json, os, subprocess, threading, time
from decimal import Decimal

TOKEN = "a token that only these scripts use"
local = threading.local()


def send(method, path, body=None):
    """Returns the status and the JSON of a reply, with its amounts exact."""
    if not hasattr(local, "connection"):
        local.connection = http.client.HTTPConnection("127.0.0.1", int(os.environ["PORT"]))
    headers = {"authorization": "Bearer " + TOKEN, "content-type": "application/json"}
    # A float prints as the digits that it was made from, up to 15 of them.
    text = None if body is None else json.dumps(body, default=float)
    local.connection.request(method, path, text, headers)
    reply = local.connection.getresponse()
    return reply.status, json.loads(reply.read() or "null", parse_float=Decimal)


def call(method, path, body=None):
    status, reply = send(method, path, body)
    assert status < 300, (method, path, status, reply)
    return reply


def close(pool, preview, call=call):
    agreed = {name: preview[name] for name in ("value", "released_profit", "fingerprint")}
    return call("POST", f"/pools/{pool}/years/{preview['year']}/close", agreed)


def sql(statements):
    subprocess.run(["psql", "-q", os.environ["DATABASE_URL"], "-c", statements], check=True)


@contextlib.contextmanager
def running():
    with open("server.log", "w") as log:
        environment = {**os.environ, "ADMIN_TOKEN": TOKEN}
        server = subprocess.Popen([os.environ["PROGRAM"]], env=environment, stderr=log)
    try:
        for _ in range(600):
            assert server.poll() is None, open("server.log").read()
            try:
                call("GET", "/pools")
                break
            except ConnectionError:
                del local.connection
                time.sleep(0.1)
        yield server
    finally:
        server.terminate()
        server.wait()
