#!/usr/bin/env python3
"""Regroups, shows and makes final the largest year that's allowed, on the built server, and then
shows its figures beside those of a second one."""
import datetime, email, http.client, json, os, queue, socketserver, subprocess, threading, time, uuid

SIZES, DISTRICTS, GROUPS, GROUPS_EACH = 100, 200, 200, 20
PRICE, COUNT = 10_000_000, 9_999
PORT = int(os.environ["PORT"])
YEAR = datetime.date.today().year + 1
mails = queue.Queue()


class Relay(socketserver.StreamRequestHandler):
    """Takes the engineer's invitation."""

    def handle(self):
        self.wfile.write(b"220 ready\r\n")
        for line in self.rfile:
            if line.startswith(b"QUIT"):
                return
            if line.startswith(b"DATA"):
                self.wfile.write(b"354 go on\r\n")
                message = email.message_from_bytes(b"".join(iter(self.rfile.readline, b".\r\n")))
                mails.put(message.get_payload(decode=True).decode())
            self.wfile.write(b"250 ok\r\n")


class Client:
    cookie = ""

    def call(self, export, status=200, **arguments):
        headers = {
            "content-type": "application/json",
            "cookie": self.cookie,
            "idempotency-key": uuid.uuid4().hex,
        }
        connection = http.client.HTTPConnection("127.0.0.1", PORT, timeout=60)
        connection.request("POST", f"/_calls/{export}", json.dumps(arguments), headers)
        reply = connection.getresponse()
        body = reply.read()
        assert reply.status == status, (export, reply.status, body)
        self.cookie = reply.getheader("set-cookie", self.cookie).split(";")[0]
        return json.loads(body) if body else None

    def in_year(self, export, year=YEAR, **arguments):
        return self.call(export, year=year, **arguments)


def signed_in(name):
    client = Client()
    client.call("account/sign_in", email=f"{name}@example.com", password="a-password")
    return client


def first_sign_in():
    for _ in range(300):
        try:
            return signed_in("admin")
        except ConnectionError:
            time.sleep(0.1)
    raise SystemExit("The server didn't start.")


def longest_name(number):
    return f"{number:03}" + "🌀" * 57


def plan_largest_year(officer):
    """Returns the ids of the districts and of the groups. Each group has 20 districts."""
    officer.in_year("years/start_first", due=f"{YEAR}-12-31")
    for kva in range(1, SIZES + 1):
        rating = {"kva": kva, "mounting": "pole"}
        officer.in_year("sizes/add", rating=rating, supply={"price": PRICE, "stock": 0})
    districts = [officer.in_year("districts/add", name=longest_name(n)) for n in range(DISTRICTS)]
    groups = [officer.in_year("groups/add", name=longest_name(n)) for n in range(GROUPS)]
    for at, district in enumerate(districts):
        for step in range(GROUPS_EACH):
            officer.in_year("groups/regroup", district_id=district, to=groups[(at + step) % GROUPS])
    return districts, groups


def invited_engineer(officer):
    """Returns her client and her id."""
    officer.call("people/invite", name="Ann", email="ann@example.com", role="engineer")
    code = mails.get(timeout=60).splitlines()[0].split("#")[-1]
    Client().call("reset/set_password", code=code, password="a-password")
    [ann_id] = [it["id"] for it in officer.call("people/list") if it["email"] == "ann@example.com"]
    return signed_in("ann"), ann_id


def accept_requests(officer, ann, ann_id, districts, year, count):
    """One engineer is moved to each district in turn."""
    for district in districts:
        officer.call("people/set_district", id=ann_id, district_id=district)
        blank = ann.in_year("worksheet/open", year)["needs"]
        lines = [{**line, "planned": count, "spares": count} for line in blank["lines"]]
        change = {"was": blank, "now": {**blank, "lines": lines}}
        ann.in_year("worksheet/hand_in", year, district_id=district, change=change)
        officer.in_year("review/accept", year, district_id=district, revision=1)


def check_next_year(officer, ann, ann_id, districts):
    year = YEAR + 1
    officer.call("years/start_next", finished=YEAR, due=f"{year}-12-31")
    accept_requests(officer, ann, ann_id, districts, year, COUNT - 1)
    totals = {"planned": SIZES * COUNT, "spares": SIZES * COUNT}
    requests = [ann.in_year("worksheet/open", year)["request"]]
    for reader in officer, ann:
        standings = reader.in_year("requests/list", year)
        assert [it["last_year"] for it in standings] == [totals] * DISTRICTS
        requests.append(reader.in_year("requests/one", year, district_id=districts[0])["request"])
    for request in requests:
        assert request["last_year"] == totals
        spares = [(line["counts"]["spares"], line["last_year"]["spares"]) for line in request["lines"]]
        assert spares == [(COUNT - 1, COUNT)] * SIZES


def added_costs(officer):
    return [group["added_cost"] for group in officer.in_year("groups/board")["groups"]]


def check(officer):
    districts, groups = plan_largest_year(officer)
    ann, ann_id = invited_engineer(officer)
    accept_requests(officer, ann, ann_id, districts, YEAR, COUNT)
    assert added_costs(officer) == [0] * GROUPS

    # The move gives one group a 21st district, so it alone sets every reserve.
    joining = {"district_id": districts[0], "to": groups[100]}
    officer.in_year("groups/regroup", status=400, **joining)
    officer.in_year("groups/regroup", **joining, **{"from": groups[0]})
    added = added_costs(officer)
    assert added == [SIZES * COUNT * PRICE if at == 100 else 0 for at in range(GROUPS)]

    seen = officer.in_year("orders/show", basis="accepted")
    assert seen["order"]["units"] == SIZES * COUNT * (DISTRICTS + 21)
    officer.in_year("orders/make_final", seen=seen["terms"])
    final = officer.in_year("orders/show", basis="accepted")
    assert final["sign_off"] and final["order"] == seen["order"]
    check_next_year(officer, ann, ann_id, districts)


relay = socketserver.ThreadingTCPServer(("127.0.0.1", 0), Relay)
relay.daemon_threads = True
threading.Thread(target=relay.serve_forever, daemon=True).start()
settings = {
    "ADMIN_EMAIL": "admin@example.com",
    "ADMIN_PASSWORD": "a-password",
    "SMTP": f"127.0.0.1:{relay.server_address[1]}",
    "MAIL_FROM": "app@example.com",
    "SITE_URL": "https://app.example",
}
with open("server.log", "w") as log:
    server = subprocess.Popen([os.environ["PROGRAM"]], env={**os.environ, **settings}, stderr=log)
try:
    check(first_sign_in())
finally:
    server.terminate()
    server.wait()
