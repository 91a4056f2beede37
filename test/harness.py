# Starts copies of the built server, and calls them. The program's path is in PROGRAM, a free port is
# in PORT, and an empty database is in DATABASE_URL.
import http.client
import json
import os
import socket
import subprocess
import time
from fractions import Fraction

PORTS = [int(os.environ["PORT"]), int(os.environ["PORT"]) + 1]
servers = []


def start(port):
    settings = {"PORT": str(port), "ADMIN_NAME": "admin", "ADMIN_PASSWORD": "the password of admin"}
    server = subprocess.Popen([os.environ["PROGRAM"]], env={**os.environ, **settings})
    servers.append(server)
    while server.poll() is None:
        try:
            return socket.create_connection(("127.0.0.1", port)).close()
        except ConnectionRefusedError:
            time.sleep(0.05)
    raise AssertionError("the server didn't start")


def stop_all():
    while servers:
        server = servers.pop()
        server.kill()
        server.wait()


def call(token, method, path, body=None, status=200, copy=0):
    """Returns the reply's JSON with its numbers exact, or else its text."""
    headers = {"Content-Type": "application/json"}
    if token:
        headers["Authorization"] = f"Bearer {token}"
    connection = http.client.HTTPConnection("127.0.0.1", PORTS[copy], timeout=60)
    connection.request(method, path, None if body is None else json.dumps(body, default=float), headers)
    response = connection.getresponse()
    text = response.read().decode()
    connection.close()
    assert response.status in (status if isinstance(status, list) else [status]), (method, path, response.status, text)
    return json.loads(text, parse_float=Fraction) if text.startswith("{") else text


def log_in(name):
    return call(None, "POST", "/login", {"name": name, "password": f"the password of {name}"})["token"]


def joined(admin, name, role):
    code = call(admin, "POST", "/accounts", {"name": name, "role": role}, 201)["code"]
    call(None, "POST", "/join", {"code": code, "password": f"the password of {name}"})
    return log_in(name)
