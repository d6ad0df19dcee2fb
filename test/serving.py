"""What the scripts share: running the built server, calling it as the leader, and writing its rows."""
import contextlib
import json
import os
import subprocess
import time
import urllib.error
import urllib.request

TOKEN = "the leader's token for this script"
slowest = {}


def call(method, path, body=None, status=200):
    data = None if body is None else json.dumps(body, ensure_ascii=False).encode()
    headers = {"authorization": f"Bearer {TOKEN}", "content-type": "application/json"}
    request = urllib.request.Request(os.environ["URL"] + path, data, headers, method=method)
    started = time.monotonic()
    try:
        reply = urllib.request.urlopen(request, timeout=60)
    except urllib.error.HTTPError as refusal:
        reply = refusal
    content = reply.read()
    route = method + " " + "".join(char for char in path if not char.isdigit())
    slowest[route] = max(slowest.get(route, 0), time.monotonic() - started)
    assert reply.status == status, (method, path, reply.status, content[:300])
    return json.loads(content) if content else None


def correct(verse_id, season, topics, status=204):
    tags = {"length": "long", "season": season, "topics": topics}
    return call("PUT", f"/verses/{verse_id}/tags", tags, status)


def run_sql(statement):
    """Runs a statement as another program would. It needs psql."""
    subprocess.run(["psql", "-Xq", os.environ["DATABASE_URL"], "-c", statement], check=True)


def wait_for_server():
    for _ in range(300):
        try:
            return call("GET", "/members")
        except OSError:
            time.sleep(0.1)
    raise SystemExit("the server didn't start")


@contextlib.contextmanager
def server():
    """Runs the server, and at the end prints the longest that each route took."""
    settings = {**os.environ, "LEADER_TOKEN": TOKEN}
    process = subprocess.Popen([os.environ["PROGRAM"]], env=settings, stderr=open("log", "w"))
    try:
        wait_for_server()
        yield
    except Exception:
        print(*open("log").readlines()[-10:])
        raise
    finally:
        process.terminate()
        process.wait()
        for route, seconds in slowest.items():
            print(f"{seconds:6.3f}s {route}")
