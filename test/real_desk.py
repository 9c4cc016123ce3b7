#!/usr/bin/env python3
"""Runs two copies of the built program on one database: races between them, the largest permit,
piles of refused and withdrawn ones, and transformers with long histories of permits and of revisions."""
import json
import os
import subprocess
import time
import urllib.error
import urllib.request
from concurrent.futures import ThreadPoolExecutor
from datetime import datetime, timedelta, timezone

PORTS = [int(os.environ["PORT"]), int(os.environ["PORT"]) + 1]
HISTORY = 150
REVISIONS = 50_000
LARGEST_PROFILE = [(5, i % 2) for i in range(2016)]
NEXT_YEAR = datetime(datetime.now(timezone.utc).year + 1, 1, 1, tzinfo=timezone.utc)


def call(token, method, path, body=None, copy=0):
    headers = {"content-type": "application/json"}
    if token:
        headers["authorization"] = f"Bearer {token}"
    data = None if body is None else json.dumps(body, separators=(",", ":")).encode()
    request = urllib.request.Request(f"http://127.0.0.1:{PORTS[copy]}{path}", data, headers, method=method)
    try:
        reply = urllib.request.urlopen(request, timeout=60)
    except urllib.error.HTTPError as refusal:
        reply = refusal
    text = reply.read().decode("utf-8-sig")
    return reply.status, json.loads(text) if text.startswith("{") else text


def ok(*args, **options):
    status, body = call(*args, **options)
    assert status < 300, (args[1:3], status, body)
    return body


def wait_until_up(copy):
    for _ in range(600):
        try:
            if call(None, "GET", "/healthz", copy=copy)[0] == 200:
                return
        except OSError:
            pass
        time.sleep(0.1)
    raise SystemExit("the server didn't start")


def log_in(name):
    return ok(None, "POST", "/login", {"name": name, "password": f"{name}'s long password"})["token"]


def hire(admin, name, role):
    code = ok(admin, "POST", "/members", {"name": name, "role": role})["code"]
    ok(None, "POST", "/join", {"code": code, "password": f"{name}'s long password"})
    return log_in(name)


def figures(name, limit=140):
    ratings = {
        "normal_load_percent": 70, "top_oil_rise_c": 55, "hot_spot_rise_c": 25, "loss_ratio": 5,
        "oil_time_constant_minutes": 180, "winding_time_constant_minutes": 5,
    }
    return {"name": name, "hot_spot_limit_c": limit, "yearly_aging_budget_hours": 5000, "ratings": ratings}


class Desk:
    def __init__(self):
        admin = log_in("root")
        self.operator = hire(admin, "olu", "operator")
        self.relief = hire(admin, "oda", "operator")
        self.engineer = hire(admin, "eva", "engineer")
        self.manager = hire(admin, "mia", "asset_manager")

    def register(self, name):
        return ok(self.manager, "POST", "/transformers", figures(name))["id"]

    def ask(self, transformer, start, segments, by=None, **more):
        profile = [{"minutes": minutes, "extra_percent": extra} for minutes, extra in segments]
        body = {"transformer_id": transformer, "starts_at": start.isoformat(), "ambient_c": 30, "profile": profile}
        return ok(by or self.operator, "POST", "/permits", body | more)["id"]


def race_two_copies(desk):
    transformer = desk.register("raced")
    permits = [desk.ask(transformer, NEXT_YEAR, [(102, 40)]) for _ in range(20)]

    def approve(permit):
        status, body = call(desk.engineer, "POST", f"/permits/{permit}/approve", copy=permit % 2)
        return body["status"] if status == 200 else body["code"]

    with ThreadPoolExecutor(20) as pool:
        assert sorted(pool.map(approve, permits)) == ["approved"] * 2 + ["over_limit"] * 18


def race_an_approval_with_its_rivals(desk):
    """One copy approves a permit while the other takes a change that rules it out. Just one wins."""
    for turn in range(60):
        name = f"contested {turn}"
        transformer = desk.register(name)
        permit = desk.ask(transformer, NEXT_YEAR, [(100, 80)])
        rival, success = [
            ((desk.manager, "PUT", f"/transformers/{transformer}", figures(name, limit=120)), 204),
            ((desk.manager, "PUT", f"/transformers/{transformer}/budgets/{NEXT_YEAR.year}", {"hours": 1}), 204),
            ((desk.engineer, "POST", f"/permits/{permit}/refuse", {"reason": "no"}), 200),
        ][turn % 3]
        with ThreadPoolExecutor(2) as pool:
            approval = pool.submit(call, desk.engineer, "POST", f"/permits/{permit}/approve")
            other = pool.submit(call, *rival, copy=1)
        statuses = (approval.result()[0], other.result()[0])
        saved = ok(desk.engineer, "GET", f"/permits/{permit}")["status"]
        assert (statuses, saved) in [((200, 409), "approved"), ((409, success), "refused")], (turn, statuses, saved)


def race_a_replacement_with_a_withdrawal(desk):
    """One copy approves a replacement while the other withdraws the old permit. Just one wins."""
    profile = [(60, 35), (180, 45)]
    for turn in range(40):
        transformer = desk.register(f"moved {turn}")
        old = desk.ask(transformer, NEXT_YEAR, profile)
        ok(desk.engineer, "POST", f"/permits/{old}/approve")
        new = desk.ask(transformer, NEXT_YEAR + timedelta(hours=1), profile, replaces=old)
        with ThreadPoolExecutor(2) as pool:
            approval = pool.submit(call, desk.engineer, "POST", f"/permits/{new}/approve")
            withdrawal = pool.submit(call, desk.operator, "POST", f"/permits/{old}/withdraw", {"reason": "no"}, copy=1)
        was, now = (ok(desk.engineer, "GET", f"/permits/{permit}") for permit in (old, new))
        statuses = (approval.result()[0], withdrawal.result()[0])
        outcome = (statuses, now["status"], was.get("replaced_by"), was.get("withdrawal_reason"))
        assert was["status"] == "withdrawn", (turn, was)
        assert outcome in [((200, 409), "approved", new, None), ((409, 200), "pending", None, "no")], (turn, outcome)


def race_two_handovers(desk):
    """Each copy hands over a permit to a member who has room for one more. Just one wins."""
    transformer = desk.register("crowded")
    for _ in range(99):
        desk.ask(transformer, NEXT_YEAR, [(1, 1)], by=desk.relief)
    permits = [desk.ask(transformer, NEXT_YEAR, [(1, 1)]) for _ in range(2)]

    def hand_over(i):
        status, body = call(desk.operator, "POST", f"/permits/{permits[i]}/hand-over", {"to": "oda"}, copy=i)
        return status, body.get("code"), ok(desk.operator, "GET", f"/permits/{permits[i]}")["requested_by"]

    for turn in range(30):
        with ThreadPoolExecutor(2) as pool:
            outcomes = list(pool.map(hand_over, [0, 1]))
        won = (200, None, "oda")
        assert sorted(outcomes) == [won, (409, "too_many_pending", "olu")], (turn, outcomes)
        ok(desk.relief, "POST", f"/permits/{permits[outcomes.index(won)]}/hand-over", {"to": "olu"})


def race_a_handover_with_an_approval(desk):
    transformer = desk.register("between shifts")
    for turn in range(30):
        permit = desk.ask(transformer, NEXT_YEAR + timedelta(days=turn), [(1, 1)])
        with ThreadPoolExecutor(2) as pool:
            handover = pool.submit(call, desk.operator, "POST", f"/permits/{permit}/hand-over", {"to": "oda"})
            approval = pool.submit(call, desk.engineer, "POST", f"/permits/{permit}/approve", copy=1)
        saved = ok(desk.engineer, "GET", f"/permits/{permit}")
        outcome = (handover.result()[0], handover.result()[1].get("code"), saved["requested_by"])
        assert approval.result()[0] == 200 and saved["status"] == "approved", (turn, saved)
        assert outcome in [(200, None, "oda"), (409, "already_decided", "olu")], (turn, outcome)


def race_two_admins(desk):
    """Each removes the other, through a different copy. The one who's left is the only admin."""
    names = ["root", None]
    tokens = [log_in("root"), None]
    removals = [{"role": "admin", "disabled": True}, {"role": "operator", "disabled": False}]
    for turn in range(8):
        names[1] = f"admin{turn}"
        tokens[1] = hire(tokens[0], names[1], "admin")
        ids = {member["name"]: member["id"] for member in ok(tokens[0], "GET", "/members")["items"]}
        bodies = [removals[turn % 2], removals[turn // 2 % 2]]

        def remove_the_other(i):
            return call(tokens[i], "PUT", f"/members/{ids[names[1 - i]]}", bodies[i], copy=i)[0]

        with ThreadPoolExecutor(2) as pool:
            statuses = list(pool.map(remove_the_other, [0, 1]))
        assert sorted(statuses) == [204, 401], (turn, statuses)
        names[0], tokens[0] = names[statuses.index(204)], tokens[statuses.index(204)]
        members = ok(tokens[0], "GET", "/members")["items"]
        assert [m["name"] for m in members if m["role"] == "admin" and not m["disabled"]] == [names[0]]


def race_a_join_with_a_change_of_role(desk):
    admin = log_in("root")
    for turn in range(8):
        name = f"ned{turn}"
        invited = ok(admin, "POST", "/members", {"name": name, "role": "operator"})
        join = (None, "POST", "/join", {"code": invited["code"], "password": f"{name}'s long password"})
        promote = (admin, "PUT", f"/members/{invited['id']}", {"role": "engineer", "disabled": False})
        with ThreadPoolExecutor(1) as pool:
            joined = pool.submit(call, *join, copy=1)
            time.sleep(turn * 0.005)  # A join hashes the password first.
            ok(*promote)
        if joined.result()[0] != 204:
            ok(*join)
        ned = ok(None, "POST", "/login", {"name": name, "password": f"{name}'s long password"})
        assert ned["role"] == "engineer", (turn, ned["role"])
        ok(*promote)
        assert call(ned["token"], "GET", "/permits")[0] == 401, turn


def largest_permits(desk):
    """Seven days in a body of nearly 64 KiB, as many times as one member may have pending."""
    transformer = desk.register("largest")
    permits = [desk.ask(transformer, NEXT_YEAR, LARGEST_PROFILE) for _ in range(100)]
    review = ok(desk.engineer, "GET", f"/permits/{permits[0]}/review")
    assert len(review["hot_spots_c"]) == 10080 and len(review["overlaps"]) == 99
    assert ok(desk.engineer, "POST", f"/permits/{permits[0]}/approve")["status"] == "approved"
    assert len(ok(desk.engineer, "GET", f"/permits?transformer_id={transformer}&limit=100")["items"]) == 100

    replacement = desk.ask(transformer, NEXT_YEAR + timedelta(days=1), LARGEST_PROFILE, replaces=permits[0])
    review = ok(desk.engineer, "GET", f"/permits/{replacement}/review")
    assert len(review["hot_spots_c"]) == 10080 and len(review["overlaps"]) == 99
    assert ok(desk.engineer, "POST", f"/permits/{replacement}/approve")["status"] == "approved"
    assert ok(desk.operator, "POST", f"/permits/{replacement}/withdraw", {"reason": "é" * 1000})["counted_minutes"] == 0

    last, extra = (desk.ask(transformer, NEXT_YEAR, LARGEST_PROFILE, by=desk.relief) for _ in range(2))
    assert ok(desk.relief, "POST", f"/permits/{last}/hand-over", {"to": "olu"})["requested_by"] == "olu"
    accents = "o" + "\u0301" * 5_400 + "\u0323" * 5_400  # These have to be put in order.
    for name, code in [("olu", "too_many_pending"), ("o" * 65_000, "not_eligible"), (accents, "not_eligible")]:
        assert call(desk.relief, "POST", f"/permits/{extra}/hand-over", {"to": name})[1]["code"] == code


def pile_of_refusals_and_withdrawals(desk):
    """Those permits are kept for ever, and any engineer can add more."""
    transformer = desk.register("pestered")
    refused = desk.ask(transformer, NEXT_YEAR, LARGEST_PROFILE)
    ok(desk.engineer, "POST", f"/permits/{refused}/refuse", {"reason": "no"})
    withdrawn = desk.ask(transformer, NEXT_YEAR, LARGEST_PROFILE)
    ok(desk.engineer, "POST", f"/permits/{withdrawn}/approve")
    ok(desk.operator, "POST", f"/permits/{withdrawn}/withdraw", {"reason": "no"})
    columns = (
        "transformer_id, requested_by, requested_at, start_minute, ambient_c, profile, status, decided_by, reason,"
        " withdrawn_by, withdrawal_reason, counted_minutes"
    )
    copy = (
        f"insert into permit ({columns}) select {columns} from permit, generate_series(1, 1000)"
        f" where id in ({refused}, {withdrawn})"
    )
    subprocess.run(["psql", "--quiet", os.environ["DATABASE_URL"], "--command", copy], check=True)

    permit = desk.ask(transformer, NEXT_YEAR, [(100, 80)])
    assert ok(desk.engineer, "GET", f"/permits/{permit}/review")["overlaps"] == []
    assert ok(desk.engineer, "POST", f"/permits/{permit}/approve")["status"] == "approved"


def long_history(desk):
    transformer = desk.register("veteran")
    for week in range(HISTORY):
        permit = desk.ask(transformer, NEXT_YEAR + timedelta(weeks=week), [(120, 35), (240, 45)])
        began = time.monotonic()
        ok(desk.engineer, "POST", f"/permits/{permit}/approve")
    print(f"approval {HISTORY} took {time.monotonic() - began:.3f} s")

    years = ok(desk.engineer, "GET", f"/permits/{permit}/review")["years"]
    report = ok(desk.manager, "GET", f"/reports/aging/{NEXT_YEAR.year}")
    assert f"{transformer},veteran,{NEXT_YEAR.year},{years[0]['aging_hours']:.3f},5000.000," in report


def many_revisions(desk):
    """A revision in every minute of the last five weeks."""
    transformer = desk.register("restless")
    minute = int(time.time()) // 60
    fill = (
        f"insert into revision select {transformer}, {minute} - ago, 150 + ago % 2, 5000, 70, 55, 25, 5, 180, 5"
        f" from generate_series(1, {REVISIONS}) ago"
    )
    subprocess.run(["psql", "--quiet", os.environ["DATABASE_URL"], "--command", fill], check=True)

    ok(desk.manager, "PUT", f"/transformers/{transformer}", figures("restless", limit=130))
    status, refusal = call(desk.engineer, "POST", f"/permits/{desk.ask(transformer, NEXT_YEAR, [(100, 80)])}/approve")
    assert status == 409 and refusal["failed_step"]["hot_spot_limit_c"] == 130
    assert len(ok(desk.operator, "GET", f"/transformers/{transformer}/revisions")["items"]) == 100


servers = []
try:
    for copy, port in enumerate(PORTS):
        settings = {"PORT": str(port), "ADMIN_NAME": "root", "ADMIN_PASSWORD": "root's long password"}
        servers.append(subprocess.Popen([os.environ["PROGRAM"]], env=os.environ | settings))
        wait_until_up(copy)
    desk = Desk()
    races = [
        race_two_copies, race_an_approval_with_its_rivals, race_a_replacement_with_a_withdrawal,
        race_two_handovers, race_a_handover_with_an_approval, race_a_join_with_a_change_of_role, race_two_admins,
    ]
    for scene in races + [largest_permits, pile_of_refusals_and_withdrawals, long_history, many_revisions]:
        began = time.monotonic()
        scene(desk)
        print(f"{scene.__name__} took {time.monotonic() - began:.1f} s")
finally:
    for server in servers:
        server.terminate()
        server.wait()
