#!/usr/bin/env python3
"""Fills the built server with a large company's data, and checks and times its heaviest calls."""
import http.client
import json
import os
import subprocess
import tempfile
import time
import uuid

SERVICES, CAPABILITIES, TEAMS = 20, 30, 150
EMAIL, PASSWORD = "admin@example.com", uuid.uuid4().hex


class Client:
    def __init__(self):
        self.connection = http.client.HTTPConnection("127.0.0.1", int(os.environ["PORT"]), timeout=30)
        self.cookie = ""

    def wait_for_server(self):
        for _ in range(300):
            try:
                return self.connection.connect()
            except ConnectionRefusedError:
                time.sleep(0.1)

    def call(self, export, status=200, **arguments):
        headers = {
            "content-type": "application/json",
            "origin": os.environ["URL"],
            "cookie": self.cookie,
            "idempotency-key": uuid.uuid4().hex,
        }
        self.connection.request("POST", f"/_calls/{export}", json.dumps(arguments), headers)
        reply = self.connection.getresponse()
        body = reply.read()
        assert reply.status == status, (export, reply.status, body)
        self.cookie = reply.getheader("set-cookie", self.cookie).split(";")[0]
        return json.loads(body)

    def timed(self, export, **arguments):
        start = time.monotonic()
        result = self.call(export, **arguments)
        print(f"{export}: {(time.monotonic() - start) * 1000:.0f} ms")
        return result


def add_service(client, name, owner, teams):
    """Every team uses five capabilities. One team in three needs the one with no replacement."""
    service = client.call("services/announce", owner_team_id=owner, details={"name": name})
    ids = [
        client.call("capabilities/add", service_id=service, details={"name": f"Capability {n}"})
        for n in range(CAPABILITIES)
    ]
    for n, team in enumerate(teams):
        client.call("registrations/register", service_id=service, team_id=team, uses=ids[n % 3 :: 6])
    for id in ids[1:]:
        client.call("capabilities/record_replacement", service_id=service, id=id, directions={"name": "New"})
    return service


def check(client):
    client.wait_for_server()
    client.call("account/sign_in", email=EMAIL, password=PASSWORD)
    owner, *teams = [client.call("teams/create", name=f"Team {n}") for n in range(TEAMS + 1)]
    services = [add_service(client, f"Service {n}", owner, teams) for n in range(SERVICES)]

    board = client.timed("board/one", id=services[0])
    assert [len(holdup["holds"]) for holdup in board["holdups"]] == [TEAMS // 3]
    overview = client.timed("overview/mine")
    assert [service["waiting_count"] for service in overview["services"]] == [TEAMS // 3] * SERVICES
    refusal = client.timed("shutdown/shut_down", status=400, id=services[0], remaining=[])
    assert refusal["message"].endswith(f"{TEAMS - 3} more teams are owed notice."), refusal


with tempfile.TemporaryDirectory() as folder:
    settings = dict(os.environ, DATA=f"{folder}/data", ADMIN_EMAIL=EMAIL, ADMIN_PASSWORD=PASSWORD)
    quiet = subprocess.DEVNULL
    with subprocess.Popen([os.environ["PROGRAM"]], env=settings, stdout=quiet, stderr=quiet) as server:
        try:
            check(Client())
        finally:
            server.kill()
