"""A seller makes offers and posts loads until they're refused. An agent then has to be able to
reprice the route, slow it and disable that seller, each of which undoes all of that in one change.
The largest loads are then weighed, put off and billed, at the highest prices. Last, an admin who
has sent 10,000 invitations is disabled."""
import http.client
import json
import os
import re
import socket
import subprocess
import sys
import tempfile
import time
from concurrent.futures import ThreadPoolExecutor
from pathlib import Path

PASSWORD = "a-long-password"
# Each day from tomorrow to the last that a load may have.
DAYS = [time.strftime("%Y-%m-%d", time.gmtime(time.time() + 86_400 * n)) for n in range(1, 366)]
TOMORROW = DAYS[0]
HEAVY, BULKY = {"weight": "500", "volume": "0.6"}, {"weight": "80", "volume": "3"}
FLOOD = 200_000  # more than one change can undo
THREADS = 8


class Refused(Exception):
    pass


class Client:
    cookie = ""

    def call(self, export, **arguments):
        connection = http.client.HTTPConnection("127.0.0.1", port, timeout=60)
        headers = {
            "content-type": "application/json",
            "cookie": self.cookie,
            "origin": f"http://127.0.0.1:{port}",
        }
        connection.request("POST", f"/_calls/{export}", json.dumps(arguments), headers)
        reply = connection.getresponse()
        body = reply.read().decode()
        connection.close()
        if reply.status == 400:
            raise Refused(body)
        assert reply.status == 200, f"{export}: {reply.status} {body}"
        if cookies := reply.headers.get_all("set-cookie"):
            self.cookie = "; ".join(cookie.split(";")[0] for cookie in cookies)
        return json.loads(body)


def wait_for(attempt):
    for _ in range(300):
        if found := attempt():
            return found
        time.sleep(0.1)
    sys.exit(f"timed out:\n{log.read_text()[-2000:]}")


def is_listening():
    with socket.socket() as probe:
        return probe.connect_ex(("127.0.0.1", port)) == 0


def joined(name):
    seller, email = Client(), f"{name}@example.com"
    seller.call("account/join", name=name, email=email, password=PASSWORD, code=None)
    mail = wait_for(lambda: re.search(rf'(?s)"{email}".*? (\w+-\w+-\w+)\n', log.read_text()))
    seller.call("account/join", name=name, email=email, password=PASSWORD, code=mail[1])
    return seller


def route_at(rate, days=5):
    lane = {"origin": "Shenzhen", "destination": "Chicago", "mode": "air"}
    return {"lane": lane, "tariff": {"rate": rate, "conversion": 167}, "transit_days": days}


def post(seller, route, cargo):
    days = {"first": TOMORROW, "last": DAYS[-1]}
    details = {"goods": "📦" * 80, "route_id": route, "cargo": cargo, "days": days}
    return seller.call("loads/add", details=details)


def until_refused(request):
    """Returns how many of the requests were granted."""

    def run(first):
        granted = 0
        for i in range(first, FLOOD, THREADS):
            try:
                request(i)
            except Refused:
                break
            granted += 1
        return granted

    with ThreadPoolExecutor(THREADS) as pool:
        return sum(pool.map(run, range(THREADS)))


def play():
    agent, bo, mal = Client(), joined("bo"), joined("mal")
    agent.call("account/sign_in", email="admin@example.com", password=PASSWORD)
    route = agent.call("rates/add", details=route_at("4.00"))
    heavy = [post(mal, route, HEAVY) for _ in range(500)]
    bulky = [post(bo, route, BULKY) for _ in range(FLOOD // len(heavy))]
    quotes = [bo.call("partners/ranking", load_id=id)["partners"][0]["quote"] for id in bulky]

    def offer(i):
        id, quote = heavy[i // len(quotes)], quotes[i % len(quotes)]
        mal.call("partners/accept", load_id=id, seen=quote | {"heavy": quote["heavy"] | {"id": id}})

    def expect_no_offers():
        assert {load["progress"] for load in bo.call("loads/mine")} == {"looking"}

    assert until_refused(offer) == 2_000
    agent.call("rates/update", id=route, change={"was": route_at("4.00"), "now": route_at("5.00")})
    expect_no_offers()

    agent.call("rates/update", id=route, change={"was": route_at("5.00"), "now": route_at("4.00")})
    assert until_refused(offer) == 2_000
    agent.call("rates/update", id=route, change={"was": route_at("4.00"), "now": route_at("4.00", 6)})
    expect_no_offers()

    agent.call("rates/update", id=route, change={"was": route_at("4.00", 6), "now": route_at("4.00")})
    assert until_refused(offer) == 2_000
    assert len(heavy) + until_refused(lambda _: post(mal, route, HEAVY)) == 1_000
    assert len(bo.call("partners/ranking", load_id=bulky[0], depth=1_000)["partners"]) == 1_000
    [mal_id] = [person["id"] for person in agent.call("people/list") if person["name"] == "mal"]
    agent.call("people/set_disabled", id=mal_id, is_disabled=True)
    expect_no_offers()
    assert {row["seller"] for row in agent.call("board/list")} == {"bo"}
    weigh_the_largest(agent, joined("ann"), bo)
    disable_a_busy_admin(agent)


def disable_a_busy_admin(admin):
    di = joined("di")
    people = admin.call("people/list")
    [di_id] = [person["id"] for person in people if person["name"] == "di"]
    admin.call("people/set_role", id=di_id, role="admin")

    def invite(i):
        di.call("people/invite", name="📦" * 100, email=f"di{i}@example.com", role="admin")

    with ThreadPoolExecutor(THREADS) as pool:
        list(pool.map(invite, range(10_000)))
    admin.call("people/set_disabled", id=di_id, is_disabled=True)
    assert len(admin.call("people/list")) == len(people)


def weigh_the_largest(agent, ann, bo):
    dearest = route_at("1000") | {"tariff": {"rate": "1000", "conversion": 2_000}}
    route = agent.call("rates/add", details=dearest)
    largest = {"weight": "100000", "volume": "1000"}
    seen = {"heavy": largest, "bulky": largest}

    def weighed():
        heavy, bulky = post(ann, route, HEAVY | {"volume": "0.1"}), post(bo, route, BULKY)
        quote = ann.call("partners/ranking", load_id=heavy)["partners"][0]["quote"]
        ann.call("partners/accept", load_id=heavy, seen=quote)
        bo.call("partners/accept", load_id=bulky, seen=quote)
        booking = {"quote": quote, "heavy_pickup": "", "bulky_pickup": ""}
        number = agent.call("desk/confirm", seen=booking, departs=TOMORROW, instructions="")
        for side, size in seen.items():
            change = {"was": None, "now": size}
            agent.call("weighings/measure", number=number, side=side, change=change)
        return number

    final, refused, called_off = weighed(), weighed(), weighed()
    for day in DAYS[:-14:14]:
        agent.call("weighings/put_off", number=final, seen=day, days=14, reason="📦" * 500)
    assert ann.call("shipments/one", number=final)["departs"] == DAYS[-1]
    for seller in [ann, bo]:
        seller.call("weighings/approve", number=final, seen=seen)
    agent.call("weighings/finalize", number=final, seen=seen)
    bo.call("weighings/refuse", number=refused, seen=seen)
    agent.call("weighings/call_off", number=called_off, reason="📦" * 500)
    assert [row["charge"] for row in agent.call("shipments/list")] == [0, 0, 4_000_000_000]
    assert agent.call("desk/unfinished") == []


with socket.socket() as spare:
    spare.bind(("127.0.0.1", 0))
    port = spare.getsockname()[1]

with tempfile.TemporaryDirectory() as folder:
    log = Path(folder, "log")
    settings = {
        "PORT": str(port),
        "DATA": f"{folder}/data",
        "SMTP": "log",
        "ADMIN_EMAIL": "admin@example.com",
        "ADMIN_PASSWORD": PASSWORD,
    }
    server = subprocess.Popen(
        sys.argv[1], env=os.environ | settings, stdout=log.open("w"), stderr=subprocess.STDOUT
    )
    try:
        wait_for(is_listening)
        play()
    finally:
        server.kill()
        server.wait()
