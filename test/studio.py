"""What the scripts in test/ and slow/ share: the built server, its callers and the largest car.

It needs what a script in test/ gets: PROGRAM, PORT, URL and DATABASE_URL. It has no #! line, so it
isn't run as a test itself.
"""
import itertools
import json
import os
import subprocess
import time
import urllib.error
import urllib.request

ADMIN = "the-admin-token-for-this-script"
POSITIONS = [f"{n:02}".ljust(40, "p") for n in range(50)]
JOINS = list(itertools.combinations(POSITIONS, 2))[:200]
HTTP = urllib.request.build_opener(urllib.request.ProxyHandler({}))


def call(token, path, body=None, status=None, escaped=True):
    """An escaped character takes up to 12 bytes, so that's the longest that a body can be."""
    data = None if body is None else json.dumps(body, ensure_ascii=escaped).encode()
    headers = {"authorization": f"Bearer {token}", "content-type": "application/json"}
    try:
        reply = HTTP.open(urllib.request.Request(os.environ["URL"] + path, data, headers), timeout=60)
    except urllib.error.HTTPError as refusal:
        reply = refusal
    text = reply.read()
    assert reply.status == (status or (200 if body is None else 201)), (path, reply.status, text[:300])
    return json.loads(text) if text.startswith(b"{") else None


def wait_for_server():
    for _ in range(300):
        try:
            return call(ADMIN, "/accounts")
        except urllib.error.URLError:
            time.sleep(0.1)
    raise SystemExit("the server didn't start")


def hire(role):
    account = call(ADMIN, "/accounts", {"name": longest(role), "role": role})
    return call(ADMIN, f"/accounts/{account['id']}/token", {})["token"]


def longest(start, size=100):
    return start.ljust(size, "🚗")


def finish_name(at, surface):
    return longest(f"finish {surface} " if at is None else f"finish {surface} of {at} ")


def largest_proposal(rival):
    """Every rival has the same 20 finish names, each for a color of its own."""
    finishes = [
        {"name": finish_name(None, n), "color": f"#{rival:03}{n:03}", "texture": longest("")}
        for n in range(20)
    ]
    surfaces = [
        {"name": longest(str(n)), "material": longest(""), "finish": finish_name(None, n)}
        for n in range(20)
    ]
    parts = [
        {"position": position, "name": longest(""), "model": longest("", 500), "surfaces": surfaces}
        for position in POSITIONS
    ]
    return {"title": longest(""), "finishes": finishes, "parts": parts}


def open_project(director):
    joins = [{"first": first, "second": second} for first, second in JOINS]
    return call(director, "/projects", {"name": longest(""), "required": POSITIONS, "joins": joins})["id"]


def use_from(proposal_id, name, lender):
    return {"proposal_id": proposal_id, "name": name, "action": {"use_from": lender}}


def borrowing(base, lenders):
    """A combination that's the base, with each of these finishes' names borrowed from its lender."""
    choices = [use_from(base, name, lender) for name, lender in lenders.items()]
    return {"title": "Borrowed", "based_on": base, "finish_choices": choices}


def run_sql(statements):
    subprocess.run(["psql", "-q", os.environ["DATABASE_URL"], "-c", statements], check=True)


def with_server(scene):
    with open("server.log", "w") as log:
        settings = {**os.environ, "ADMIN_TOKEN": ADMIN}
        server = subprocess.Popen([os.environ["PROGRAM"]], env=settings, stdout=log, stderr=log)
    try:
        wait_for_server()
        scene(hire("director"), hire("designer"), hire("engineer"))
    except BaseException:
        print("".join(open("server.log").readlines()[-30:]))
        raise
    finally:
        server.terminate()
        server.wait()
