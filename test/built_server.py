"""Starts the built server and calls it, for the scripts in this folder."""
import contextlib
import http.client
import json
import os
import subprocess
import time
import uuid

PORT = int(os.environ["PORT"])
connection = None  # to the server that's running


@contextlib.contextmanager
def running(log=None, **settings):
    global connection
    server = subprocess.Popen([os.environ["PROGRAM"]], env=os.environ | settings, stderr=log)
    try:
        with contextlib.closing(connect()) as connection:
            yield
    finally:
        server.terminate()
        server.wait()


def connect():
    for _ in range(300):
        try:
            attempt = http.client.HTTPConnection("127.0.0.1", PORT, timeout=60)
            attempt.connect()
            return attempt
        except ConnectionRefusedError:
            time.sleep(0.1)
    raise SystemExit("the server didn't start")


def call(headers, path, **arguments):
    key = {"idempotency-key": uuid.uuid4().hex}
    connection.request("POST", f"/_calls/{path}", json.dumps(arguments), headers | key)
    reply = connection.getresponse()
    body = reply.read()
    assert reply.status == 200, (path, reply.status, body)
    if cookie := reply.getheader("set-cookie"):
        headers["cookie"] = cookie.split(";")[0]
    return json.loads(body)


def signed_in(name, password="a-password"):
    """Returns the headers that `call` takes."""
    headers = {"content-type": "application/json", "origin": f"http://127.0.0.1:{PORT}"}
    call(headers, "account/sign_in", email=f"{name}@example.com", password=password)
    return headers
