"""What the scripts share: running the built server, calling it, and the steps that many take."""
import json
import os
import subprocess
import time
import urllib.error
import urllib.request
from concurrent.futures import ThreadPoolExecutor
from contextlib import contextmanager

ADMIN = "a-token-that-is-only-for-this-test"
server = None


def call(method, path, body=None, token=ADMIN, status=200, idempotency_key=None):
    """Returns the reply's JSON, or its status if none is expected."""
    data = None if body is None else json.dumps(body, separators=(",", ":")).encode()
    headers = {"authorization": f"Bearer {token}", "content-type": "application/json"}
    if idempotency_key:
        headers["idempotency-key"] = idempotency_key
    request = urllib.request.Request(os.environ["URL"] + path, data, headers, method=method)
    began = time.monotonic()
    try:
        response = urllib.request.urlopen(request, timeout=60)
    except urllib.error.HTTPError as refusal:
        response = refusal
    text = response.read()
    if time.monotonic() - began > 0.1:
        print(f"{method} {path[:40]}: {time.monotonic() - began:.2f} s, {len(text)} bytes")
    if status is None:
        return response.status
    assert response.status == status, (method, path, response.status, text[:300])
    return json.loads(text) if text else None


def start():
    global server
    environment = dict(os.environ, ADMIN_TOKENS=f"ada:{ADMIN}")
    server = subprocess.Popen([os.environ["PROGRAM"]], env=environment, stdout=subprocess.PIPE)
    assert server.stdout.readline(), "the server didn't start"


def kill():
    server.kill()
    server.wait()


def restart():
    """Kills the server and starts it again, which also refills each host's allowance."""
    kill()
    start()


@contextmanager
def running_server(memory=None):
    """The server has to stop cleanly once the block is done, and is killed if that fails."""
    if memory:
        os.environ["STET_MEMORY"] = memory
    start()
    try:
        yield
        server.terminate()
        assert server.wait(20) == 0
    finally:
        kill()


def in_parallel(action, items, at_once=8):
    with ThreadPoolExecutor(at_once) as pool:
        return list(pool.map(action, items))


def pages(get_page):
    """Yields each page of a list. `get_page` is given each cursor in turn."""
    cursor = ""
    while cursor is not None:
        page = get_page(cursor)
        yield page
        cursor = page.get("next")


def each_listed(path, field):
    for page in pages(lambda cursor: call("GET", f"{path}&limit=200&from={cursor}")):
        yield from page[field]


def every(path, field):
    return list(each_listed(path, field))


def days_ahead(days):
    return time.strftime("%Y-%m-%dT%H:%M:%SZ", time.gmtime(time.time() + days * 86_400))


def write_layers(layers, settings_of, statuses=(200, 201)):
    """`settings_of` is given each layer's position."""
    for n, layer in enumerate(layers):
        status = call("PUT", f"/layers/{layer}", {"settings": settings_of(n)}, status=None)
        assert status in statuses, (layer, status)


def replace_layer(layer, prefix, value):
    """Has the layer set just 1,000 settings, whose names have this prefix, and returns those names."""
    names = [f"{prefix}{i}" for i in range(1000)]
    write_layers([layer], lambda _: dict.fromkeys(names, {"set": value}))
    return names


def issue_key(holder, grant):
    return call("POST", "/keys", {"holder": holder, "grant": grant}, status=201)["key"]


def register(name, roles=(), site="oslo", team="shop"):
    call("PUT", f"/hosts/{name}", {"site": site, "roles": roles, "team": team}, status=201)


def add_host(name, roles=(), site="oslo", team="shop"):
    """Registers the host, and returns its agent's key."""
    register(name, roles, site, team)
    return issue_key(name, {"agent": name})


def check_in(host, key, actual, corrections=()):
    report = {"actual": actual, "applied": [correction["id"] for correction in corrections]}
    return call("POST", f"/hosts/{host}/check-ins", report, key)


def undo(host, key, actual, times, answer=None):
    """Has the host apply its corrections and go back to `actual`, this many times. It first checks
    in for them, unless it already has an `answer`. Returns the last answer."""
    answer = answer or check_in(host, key, actual)
    for _ in range(times):
        answer = check_in(host, key, actual, answer["corrections"])
    return answer
