#!/usr/bin/env python3
"""Fills the built server to its limits, and checks its answers before and after a restart."""
import datetime
import json
import os
import subprocess
import time
import urllib.error
import urllib.request

SUPPLIES, STOPS, SHOWS, PER_SHOW = 60, 100, 40, 100_000
RESERVE, PACK_SIZE = 1_000_000, 100_000
URL = os.environ["URL"]
LOGIN = {"email": "manager@example.com", "password": "a-long-password"}
browser = urllib.request.build_opener(urllib.request.HTTPCookieProcessor())


def start():
    settings = {"ADMIN_EMAIL": LOGIN["email"], "ADMIN_PASSWORD": LOGIN["password"]}
    server = subprocess.Popen([os.environ["PROGRAM"]], env=os.environ | settings)
    for _ in range(300):
        try:
            browser.open(f"{URL}/healthz", timeout=5)
            return server
        except OSError:
            time.sleep(0.1)
    server.kill()
    raise SystemExit("The server didn't start.")


def call(path, **arguments):
    headers = {"Content-Type": "application/json", "Origin": URL}
    request = urllib.request.Request(f"{URL}/_calls/{path}", json.dumps(arguments).encode(), headers)
    return json.loads(browser.open(request, timeout=30).read() or "null")


def expect_full(path, details):
    try:
        call(path, details=details)
    except urllib.error.HTTPError as refusal:
        assert b"is full" in refusal.read()
    else:
        raise SystemExit(f"{path} went over its limit.")


def supply(number):
    return {"name": f"Supply {number}", "unit": "gram", "per_show": PER_SHOW, "keeper_ids": []}


def stop(number, sells):
    date = str(datetime.date(2020, 3, 1) + datetime.timedelta(days=number))
    shows = [{"id": i, "title": "s" * 60, "date": date, "starts": "19:30"} for i in range(SHOWS)]
    return {"town": f"Town {number}", "note": "n" * 500, "sells": sells, "shows": shows}


def fill():
    """Only the first and last towns sell anything, and the first show has been played."""
    ids = [call("supplies/add", details=supply(number)) for number in range(SUPPLIES)]
    stop_ids = [
        call("stops/add", details=stop(number, ids if number in (0, STOPS - 1) else []))
        for number in range(STOPS)
    ]
    expect_full("supplies/add", supply(SUPPLIES))
    expect_full("stops/add", stop(STOPS, []))
    for id in ids:
        call("records/buy", id=id, amount=1_000_000, unit="gram")
    call("progress/mark_played", show={"stop_id": stop_ids[0], "show_id": 0})


def count_late():
    """Every supply is counted with only the last show to go, and then one is marked and undone."""
    stops = call("stops/list")
    over = {"stop_id": stops[-1]["id"], "show_id": SHOWS - 2}
    for it in call("supplies/list"):
        seen = {"id": it["id"], "seen_version": it["version"], "unit": "gram"}
        call("records/count", amount=5, after_show=over, **seen)
    for path in ("progress/mark_played", "progress/mark_unplayed"):
        call(path, show={"stop_id": stops[0]["id"], "show_id": 1})


def set_packs():
    """Every supply gets the largest reserve and pack."""
    for it in call("supplies/list"):
        seen = call("supplies/to_edit", id=it["id"])
        typed = seen | {"reserve": RESERVE, "pack_size": PACK_SIZE}
        call("supplies/update", id=it["id"], change={"was": seen, "now": typed})


def dip_everywhere():
    """No town sells anything, and there's little more than the two shows that are left need."""
    stops = call("stops/list")
    for it in call("supplies/list"):
        call("records/buy", id=it["id"], amount=2 * PER_SHOW, unit="gram")
        for town in (stops[0], stops[-1]):
            call("stops/set_sold", id=town["id"], supply_id=it["id"], is_sold=False)


def put_off():
    """Every show at one stop is put off, though every supply's count had allowed for it."""
    town = call("stops/list")[STOPS // 2]
    seen = town["details"]
    typed = seen | {"shows": [show | {"starts": "20:00:00"} for show in seen["shows"]]}
    assert call("stops/update", id=town["id"], change={"was": seen, "now": typed}) == typed


def check(first, last, pack_size=1, verdict="buy"):
    """Takes how many packs there are to buy of each supply, in the first town and the last."""
    began = time.monotonic()
    lines = call("shopping/here")["lines"]
    rows = call("chart/road_ahead")["rows"]
    print(f"The list and the chart took {time.monotonic() - began:.2f} s.")
    assert [line["outlook"]["to_buy"] for line in lines] == [first * pack_size] * SUPPLIES
    assert [line["outlook"]["verdict"] for line in lines] == [verdict] * SUPPLIES
    amounts = [[cell["packs"] for cell in row["cells"]] for row in rows]
    assert amounts == [[first] + [0] * (STOPS - 2) + [last]] * SUPPLIES


bought = ((STOPS - 1) * SHOWS * PER_SHOW - 1_000_000, SHOWS * PER_SHOW)
counted = (PER_SHOW - 5, PER_SHOW)
packed = (11, 1, PACK_SIZE)
for change, to_buy in [
    (fill, bought), (None, bought),
    (count_late, counted), (None, counted),
    (set_packs, packed), (None, packed),
    (dip_everywhere, (0, 0, PACK_SIZE, "dips")),
    (put_off, (0, 0, PACK_SIZE, "short")),
]:
    server = start()
    try:
        call("account/sign_in", **LOGIN)
        if change:
            change()
        check(*to_buy)
    finally:
        server.kill()
        server.wait()
