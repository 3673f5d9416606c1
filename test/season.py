#!/usr/bin/env python3
"""Runs a large season through the built server, with twelve tables drawing at once.

1,000 costumes with 20 trims each make a ledger of over 20,000 entries. The first trim is 100 costumes
short, so the tables race for the last of it. The totals have to be exact, and to survive a kill.
Every trim's amount is changed at the start, and the last 100 counts are corrected. Half of the
tables do all their work in one batch, which stays open over a kill and is then closed. Then 100
draws of a trim that has run out are corrected down and up again, which has to leave its report alone.
Last, no request that a leader could send may tie the server up or flood that ledger.
"""
import json
import os
import subprocess
import tempfile
import time
import urllib.error
import urllib.request
from concurrent.futures import ThreadPoolExecutor

COPIES, TRIMS, TABLES, EACH, CORRECTED = 1000, 20, 12, 3, 100
BATCHES, BATCH_SIZE = TABLES // 2, COPIES // TABLES
URL = os.environ["URL"]
ADMIN = {"email": "admin@example.com", "password": "a-long-test-password"}
browser = urllib.request.build_opener(
    urllib.request.ProxyHandler({}), urllib.request.HTTPCookieProcessor()
)


def call(name, **arguments):
    headers = {"content-type": "application/json", "origin": URL}
    request = urllib.request.Request(f"{URL}/_calls/{name}", json.dumps(arguments).encode(), headers)
    with browser.open(request, timeout=60) as reply:
        return json.load(reply)


def start(data):
    settings = {"DATA": data, "ADMIN_EMAIL": ADMIN["email"], "ADMIN_PASSWORD": ADMIN["password"]}
    server = subprocess.Popen(
        [os.environ["PROGRAM"]], env={**os.environ, **settings}, stderr=subprocess.DEVNULL
    )
    for _ in range(600):
        try:
            browser.open(f"{URL}/healthz").close()
            return server
        except OSError:
            time.sleep(0.1)
    server.kill()
    raise SystemExit("the server didn't start")


def add_trim(number):
    details = {"name": f"Trim {number}", "kind": "stones", "color": "gold", "per_costume": EACH}
    supply = EACH * (COPIES - 100 if number == 0 else COPIES)
    return call("trims/add", details=details, unit="pieces", quantity=supply)


def make_costume(table_id, trim_ids):
    lines = [{"trim_id": trim_id, "quantity": EACH} for trim_id in trim_ids]
    try:
        call("recording/draw", table_id=table_id, lines=lines)
    except urllib.error.HTTPError as refusal:
        assert json.load(refusal)["message"] == "The store has run out of Trim 0."
        call("recording/draw", table_id=table_id, lines=lines[1:])
    call("recording/finish", table_id=table_id, costumes=1)


def play_season():
    call("account/sign_in", **ADMIN)
    call("costume/describe", change={"was": None, "now": {"name": "Firebird", "copies": COPIES}})
    leader_ids = [call("people/list")[0]["id"]]
    trim_ids = [add_trim(number) for number in range(TRIMS)]
    table_ids = [
        call("worktables/add", details={"name": f"Table {number}", "leader_ids": leader_ids})
        for number in range(TABLES)
    ]
    for row in call("trims/list"):
        change = {"was": row["details"], "now": {**row["details"], "per_costume": EACH + 1}}
        call("trims/update", id=row["trim"]["id"], change=change)
    for table_id in table_ids[-BATCHES:]:
        assert call("batches/start_if_clear", table_id=table_id, size=BATCH_SIZE)
    with ThreadPoolExecutor(TABLES) as pool:
        list(pool.map(lambda n: make_costume(table_ids[n % TABLES], trim_ids), range(COPIES)))
    for row in call("ledger/list", query={"filter": "kind:finish", "page_size": CORRECTED})["rows"]:
        call("ledger/correct", id=row["id"], costumes=1)


def timed(name, **arguments):
    started = time.monotonic()
    result = call(name, **arguments)
    print(f"{name} took {1000 * (time.monotonic() - started):.0f} ms")
    return result


def check_open_batches():
    overview = timed("overview/everything")
    assert overview["finished"] == COPIES and overview["under_way"] == 0
    standing = overview["trims"][1]["standing"]
    batch = {"kept": EACH * BATCH_SIZE, "finished": BATCH_SIZE, "to_go": 0}
    assert standing["batches"] == [batch] * BATCHES
    assert standing["measured"] == COPIES - BATCHES * BATCH_SIZE
    assert standing["measured_use"] == EACH * standing["measured"]
    assert timed("overview/of_table", id=overview["tables"][-1]["id"])["trims"][1]["batch"] == batch


def close_batches():
    for table in call("worktables/list")[-BATCHES:]:
        call("batches/close", table_id=table["id"], id=table["batch"]["id"])


def check_no_batch_can_start():
    """The server looks for every trim on the table before it finds that no costume is left."""
    table_id = call("worktables/list")[0]["id"]
    assert [row["on_table"] for row in timed("overview/of_table", id=table_id)["trims"]] == [0] * TRIMS
    started = time.monotonic()
    try:
        call("batches/start_if_clear", table_id=table_id, size=1)
    except urllib.error.HTTPError as refusal:
        assert json.load(refusal)["message"] == "Every costume is already finished."
    else:
        raise SystemExit("a batch wasn't refused")
    print(f"batches/start_if_clear took {1000 * (time.monotonic() - started):.0f} ms")


def correct_draws():
    trim_id = call("trims/list")[0]["trim"]["id"]
    report = call("trim_report/one", id=trim_id)
    query = {"filter": f"kind:draw,trim:{trim_id}", "page_size": CORRECTED}
    for page, quantity in [(2, 1), (1, EACH)]:
        for row in call("ledger/list", query={**query, "page": page})["rows"]:
            call("ledger/correct_slip", id=row["id"], quantity=quantity)
        assert call("trims/list")[0]["in_store"] == CORRECTED * (EACH - quantity)
    assert call("trim_report/one", id=trim_id) == report


def check_totals():
    overview = timed("overview/everything")
    assert overview["finished"] == COPIES
    assert [row["standing"]["in_store"] for row in overview["trims"]] == [0] * TRIMS
    report = timed("trim_report/one", id=overview["trims"][0]["trim"]["id"])
    assert sum(table["used"] for table in report["tables"]) == EACH * (COPIES - 100)
    assert report["standing"]["measured"] == COPIES
    assert report["standing"]["measured_use"] == EACH * (COPIES - 100)
    entries = TRIMS + COPIES * (TRIMS + 1) - 100 + 3 * CORRECTED
    assert timed("ledger/list", query={})["total"] == entries
    assert timed("ledger/list", query={"search": "first supply"})["total"] == TRIMS


def outsize_requests(count):
    """Gives each call in which a leader chooses how much to send, with about `count` items."""
    name = call("account/my_name")
    words = sorted({name[i:j] for j in range(len(name) + 1) for i in range(j)}, key=len)
    yield "ledger/list", {"query": {"search": " ".join(words[:count])}}
    yield "ledger/list", {"query": {"search": "a" * count}}
    yield "ledger/list", {"query": {"filter": ",".join(f"kind:{n}" for n in range(count))}}
    yield "ledger/list", {"query": {"page_size": count}}

    table_id, trim_id = call("worktables/list")[0]["id"], call("trims/list")[1]["trim"]["id"]
    call("recording/deliver", trim_id=trim_id, quantity=count, note="")
    slip = {"table_id": table_id, "lines": [{"trim_id": trim_id, "quantity": 1}] * count}
    yield "recording/draw", slip
    yield "recording/hand_back", slip


def check_outsize_requests():
    # Every part of this name is then a search word that matches every entry.
    name = "".join(f"{n:02}" for n in range(50))
    call("account/rename", change={"was": "Admin", "now": name})
    faults = []
    for count in [20, 60, 600, 6000, 25_000, 100_000]:
        for route, arguments in outsize_requests(count):
            entries, started = call("ledger/list", query={})["total"], time.monotonic()
            try:
                call(route, **arguments)
            except (urllib.error.URLError, ConnectionError):
                pass  # It may be refused, so long as that's quick.
            seconds = time.monotonic() - started
            added = call("ledger/list", query={})["total"] - entries
            if seconds > 5 or added > TRIMS:
                faults.append(f"{route} with {count}: {seconds:.0f} s, {added} entries")
    assert not faults, "\n".join(faults)


with tempfile.TemporaryDirectory() as folder:
    for steps in [
        [play_season, check_open_batches],
        [check_open_batches, close_batches, correct_draws, check_totals],
        [check_totals, check_no_batch_can_start, check_outsize_requests],
    ]:
        server = start(f"{folder}/data")
        try:
            for step in steps:
                step()
        finally:
            server.kill()
            server.wait()
