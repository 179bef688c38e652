"""What the scripts share: starting the built server, and calling it."""
import json
import os
import subprocess
import time
import urllib.error
import urllib.request

ADMIN = "a-token-that-is-only-for-this-test"
server = None


def call(method, path, body=None, token=ADMIN, status=200, idempotency_key=None):
    """Returns the reply's JSON, or its status if none is expected."""
    data = None if body is None else json.dumps(body, separators=(",", ":")).encode()
    headers = {"authorization": f"Bearer {token}", "content-type": "application/json"}
    if idempotency_key:
        headers["idempotency-key"] = idempotency_key
    request = urllib.request.Request(os.environ["URL"] + path, data, headers, method=method)
    began = time.monotonic()
    try:
        response = urllib.request.urlopen(request, timeout=60)
    except urllib.error.HTTPError as refusal:
        response = refusal
    text = response.read()
    if time.monotonic() - began > 0.1:
        print(f"{method} {path[:40]}: {time.monotonic() - began:.2f} s, {len(text)} bytes")
    if status is None:
        return response.status
    assert response.status == status, (method, path, response.status, text[:300])
    return json.loads(text) if text else None


def start():
    global server
    environment = dict(os.environ, ADMIN_TOKENS=f"ada:{ADMIN}")
    server = subprocess.Popen([os.environ["PROGRAM"]], env=environment, stdout=subprocess.PIPE)
    assert server.stdout.readline(), "the server didn't start"


def kill():
    server.kill()
    server.wait()


def stop():
    """Returns the server's exit code."""
    server.terminate()
    return server.wait(20)


def restart():
    """Kills the server and starts it again, which also refills each host's allowance."""
    kill()
    start()


def every(path, field):
    items, cursor = [], ""
    while cursor is not None:
        page = call("GET", f"{path}&limit=200&from={cursor}")
        items += page[field]
        cursor = page.get("next")
    return items


def add_host(name, roles, team="shop"):
    call("PUT", f"/hosts/{name}", {"site": "oslo", "roles": roles, "team": team}, status=201)
    return call("POST", "/keys", {"holder": name, "grant": {"agent": name}}, status=201)["key"]


def check_in(host, key, actual, corrections=()):
    report = {"actual": actual, "applied": [correction["id"] for correction in corrections]}
    return call("POST", f"/hosts/{host}/check-ins", report, key)
