#!/usr/bin/env python3
"""Fills the built server with a large company's data, and checks and times its heaviest calls."""
import http.client
import json
import os
import re
import subprocess
import sys
import tempfile
import time
import uuid
from pathlib import Path

# Each service is at its full size either way. slow/whole_company.sh asks for more of them.
SERVICES, LARGEST_SERVICES = (20, 12) if "--whole" in sys.argv else (4, 3)
CAPABILITIES, TEAMS = 30, 150
ASKED_TEAMS = 1200
EMAIL, PASSWORD = "admin@example.com", uuid.uuid4().hex
NOBODY = {"remaining": [], "silent": []}


class Client:
    def __init__(self):
        self.connection = http.client.HTTPConnection("127.0.0.1", int(os.environ["PORT"]), timeout=30)
        self.cookie = ""

    def wait_for_server(self):
        for _ in range(300):
            try:
                return self.connection.connect()
            except ConnectionRefusedError:
                time.sleep(0.1)

    def post(self, export, **arguments):
        headers = {
            "content-type": "application/json",
            "origin": os.environ["URL"],
            "cookie": self.cookie,
            "idempotency-key": uuid.uuid4().hex,
        }
        self.connection.request("POST", f"/_calls/{export}", json.dumps(arguments), headers)
        reply = self.connection.getresponse()
        self.cookie = reply.getheader("set-cookie", self.cookie).split(";")[0]
        return reply.status, json.loads(reply.read())

    def call(self, export, status=200, **arguments):
        reply_status, result = self.post(export, **arguments)
        assert reply_status == status, (export, reply_status, result)
        return result

    def timed(self, export, **arguments):
        start = time.monotonic()
        result = self.call(export, **arguments)
        print(f"{export}: {(time.monotonic() - start) * 1000:.0f} ms")
        return result


def add_service(client, name, owner, teams):
    """Every team uses five capabilities. One team in three needs the one with no replacement."""
    service = client.call("services/announce", owner_team_id=owner, details={"name": name})
    ids = [
        client.call("capabilities/add", service_id=service, details={"name": f"Capability {n}"})
        for n in range(CAPABILITIES)
    ]
    for n, team in enumerate(teams):
        client.call("registrations/register", service_id=service, team_id=team, uses=ids[n % 3 :: 6])
    for id in ids[1:]:
        client.call("capabilities/record_replacement", service_id=service, id=id, directions={"name": "New"})
    return service


def check_company(client):
    owner, *teams = [client.call("teams/create", name=f"Team {n}") for n in range(TEAMS + 1)]
    services = [add_service(client, f"Service {n}", owner, teams) for n in range(SERVICES)]

    board = client.timed("board/one", id=services[0])
    assert [len(holdup["holds"]) for holdup in board["holdups"]] == [TEAMS // 3]
    overview = client.timed("overview/mine")
    assert [service["waiting_count"] for service in overview["services"]] == [TEAMS // 3] * SERVICES
    refusal = client.timed("shutdown/shut_down", status=400, id=services[0], named=NOBODY)
    assert refusal["message"].endswith(f"{TEAMS - 3} more teams are owed notice."), refusal


def longest_name(start):
    return start.ljust(60, "\N{PACKAGE}")


def add_largest_service(client, name, owner, teams):
    """It has as many capabilities as the server accepts, up to 3,000, and every team uses them all."""
    service = client.call("services/announce", owner_team_id=owner, details={"name": name})
    ids = []
    for n in range(3000):
        status, id = client.post("capabilities/add", service_id=service, details={"name": longest_name(f"{n}")})
        if status != 200:
            break
        ids.append(id)
    assert len(ids) >= 200, len(ids)
    for team in teams:
        client.call("registrations/register", service_id=service, team_id=team, uses=ids)
    return service, ids


def check_bystander(client, bystander):
    """One account fills the server. Someone else, who uses each service, still gets their screens."""
    owner, *teams = [client.call("teams/create", name=longest_name(f"{n}")) for n in range(TEAMS + 1)]
    team = bystander.call("teams/create", name="Bystanders")
    for n in range(LARGEST_SERVICES):
        service, ids = add_largest_service(client, f"Huge {n}", owner, teams)
        bystander.call("registrations/register", service_id=service, team_id=team, uses=ids[:1])
        if n == 0:
            assert len(bystander.timed("board/one", id=service)["teams"]) == TEAMS + 1
    assert len(bystander.timed("overview/mine")["clocks"]) == LARGEST_SERVICES
    check_ticks(client, service, teams[0], ids)
    check_revisions(client, service, ids)


def check_ticks(client, service, team, ids):
    """A team unticks all that it can, ticks it all again, and then saves the same ticks."""
    for changed, is_ticked in [(ids[1:], False), (ids, True), (ids, True)]:
        changes = {id: is_ticked for id in changed}
        client.timed("registrations/change_uses", service_id=service, team_id=team, changes=changes)
    deeds = [line["deed"] for line in client.call("history/page", service_id=service, cursor="")["lines"]]
    assert sum("now uses" in deed for deed in deeds) == 2


def check_revisions(client, service, ids):
    """Each change is to something that every team has ticked."""
    assert client.timed("reach/out_of_reach", service_id=service) == []
    was, now = {"name": longest_name("0")}, {"name": longest_name("Renamed"), "description": "\N{PACKAGE}" * 500}
    client.timed("capabilities/update", service_id=service, id=ids[0], change={"was": was, "now": now})
    was = {"name": "Postbox"}
    client.call("capabilities/record_replacement", service_id=service, id=ids[0], directions=was)
    for now in [{"name": "Postbox", "guide": "https://".ljust(2000, "x")}, {"name": longest_name("Courier")}]:
        client.timed("capabilities/correct_replacement", service_id=service, id=ids[0], change={"was": was, "now": now})
        was = now
    seen = client.call("board/one", id=service)["capabilities"][0]
    client.timed("capabilities/withdraw_replacement", seen=seen)


def check_questions(client, bystander):
    """An owner asks every team at once, and some of them answer."""
    owner, *teams = [client.call("teams/create", name=f"Asked {n}") for n in range(ASKED_TEAMS + 1)]
    details = {"name": "Asking", "description": "", "notice_days": 90}
    service = client.call("services/announce", owner_team_id=owner, details=details)
    uses = [client.call("capabilities/add", service_id=service, details={"name": "Send"})]
    client.timed("questions/ask", service_id=service, team_ids=teams)
    client.timed("questions/say_no", service_id=service, team_id=teams[0])
    client.timed("registrations/register", service_id=service, team_id=teams[1], uses=uses)
    client.timed("registrations/unregister", seen={"service_id": service, "team_id": teams[1], "uses": uses})
    longer = dict(details, notice_days=91)
    client.timed("services/update", id=service, change={"was": details, "now": longer})

    board = bystander.timed("board/one", id=service)
    assert len(board["questions"]) == ASKED_TEAMS
    assert bystander.timed("reach/out_of_reach", service_id=service) == []
    assert sum(it["silent_count"] for it in bystander.timed("overview/mine")["services"]) == ASKED_TEAMS - 2
    refusal = client.timed("shutdown/shut_down", status=400, id=service, named=NOBODY)
    assert refusal["message"].endswith(f"{ASKED_TEAMS - 5:,} more teams are owed notice."), refusal
    refusal = client.timed("capabilities/remove", status=400, seen=board["capabilities"][0])
    assert refusal["message"].startswith(f"{ASKED_TEAMS - 2:,} teams have yet to answer"), refusal
    client.timed("teams/disband", status=400, id=teams[-1])
    seen = {"id": service, "details": longer, "capabilities": board["capabilities"], "asked": sorted(teams)}
    refusal = client.timed("services/delete", status=400, seen=seen)
    assert refusal["message"].endswith("to answer, so this service can't be deleted yet."), refusal
    for team in teams[2:]:
        client.call("questions/say_no", service_id=service, team_id=team)
    client.timed("services/delete", seen=seen)
    client.timed("teams/disband", id=teams[-1])


def join(log):
    """The server has no relay, so it prints the code that it would mail."""
    client, person = Client(), {"name": "Bo", "email": "bo@example.com", "password": PASSWORD}
    client.post("account/join", **person)
    for _ in range(300):
        if code := re.search(r'"Your code to join"\n.* (\S+)\n', log.read_text()):
            client.call("account/join", code=code[1], **person)
            return client
        time.sleep(0.1)
    raise AssertionError("no code was printed")


with tempfile.TemporaryDirectory() as folder, open(f"{folder}/log", "w") as log:
    settings = dict(os.environ, DATA=f"{folder}/data", SMTP="log", ADMIN_EMAIL=EMAIL, ADMIN_PASSWORD=PASSWORD)
    with subprocess.Popen([os.environ["PROGRAM"]], env=settings, stdout=log, stderr=log) as server:
        try:
            admin = Client()
            admin.wait_for_server()
            admin.call("account/sign_in", email=EMAIL, password=PASSWORD)
            bystander = join(Path(log.name))
            check_company(admin)
            check_bystander(admin, bystander)
            check_questions(admin, bystander)
        finally:
            server.kill()
