#!/usr/bin/env python3
# Starts the built server with no data and no mail relay, and takes the largest case that it allows
# from joining to agreement, with as many proposals as it can have. That's on a second try, with the
# points that were carried over from the first.
import json, os, re, subprocess, tempfile, time, urllib.request, uuid
from fractions import Fraction
from pathlib import Path

URL = os.environ["URL"]
POINTS = {"first": [1, 2, 3, 4, 15] * 4, "second": [5] * 20}
WANTS = {"first": "🥖" * 600, "second": "🥨" * 600}


def eventually(attempt):
    for _ in range(600):
        try:
            return attempt()
        except (OSError, IndexError):
            time.sleep(0.1)
    return attempt()


class Person:
    def __init__(self, name, log):
        self.cookie = ""
        codes = lambda: re.findall(r"mail: +(\w{4}-\w{4}-\w{4})", log.read_text())
        sent_before = len(codes())
        account = dict(name=name, email=f"{name}@example.com", password="a long enough phrase")
        self.call("account/join", **account, code=None)
        self.call("account/join", **account, code=eventually(lambda: codes()[sent_before]))

    def call(self, route, **arguments):
        headers = {
            "content-type": "application/json",
            "origin": URL,
            "cookie": self.cookie,
            "idempotency-key": str(uuid.uuid4()),
        }
        request = urllib.request.Request(f"{URL}/_calls/{route}", json.dumps(arguments).encode(), headers)
        with urllib.request.urlopen(request, timeout=60) as reply:
            self.cookie = reply.headers.get("set-cookie", self.cookie).split(";")[0]
            return json.loads(reply.read() or "null")


def swapped(pair):
    return dict(first=pair["second"], second=pair["first"])


def swap_sides_and_back(mia, id):
    for wants in swapped(WANTS), WANTS:
        was = mia.call("cases/one", id=id)["details"]
        mia.call("cases/describe", id=id, change=dict(was=was, now={**was, "sides": swapped(was["sides"])}))
        assert [issue["wording"]["wants"] for issue in mia.call("cases/one", id=id)["issues"]] == [wants] * 20


def send_largest_list(mia):
    note = "🥖" * 600
    sides = {side: dict(name=side.ljust(40, "é"), email=f"{side}@example.com") for side in POINTS}
    id = mia.call("cases/create", details=dict(title="🥐" * 80, background=note, sides=sides))
    for number in range(20):
        wording = dict(title=str(number).ljust(80, "🥯"), wants=WANTS, if_shared=note)
        mia.call("issues/add", id=id, wording=wording)
    swap_sides_and_back(mia, id)
    mia.call("decisions/send", seen=mia.call("cases/one", id=id)["standing"])
    return id


def submit_points(sides, id):
    for side, person in sides.items():
        case = person.call("cases/one", id=id)
        lines = [dict(issue_id=issue["id"], points=n) for issue, n in zip(case["issues"], POINTS[side])]
        person.call("points/submit", seen=case["standing"], lines=lines)


def start_again(mia, id):
    mia.call("decisions/close", seen=mia.call("cases/one", id=id)["standing"])
    new_id = mia.call("decisions/start_again", id=id)
    mia.call("decisions/send", seen=mia.call("cases/one", id=new_id)["standing"])
    return new_id


def propose_largest_terms(people, id):
    for number in range(30):
        person = people[number % 3]
        value = dict(currency="🪙" * 5, amount="999999999.99")
        terms = dict(buy_out=dict(keeper="first", value=value, note=str(number).ljust(600, "🥖")))
        person.call("proposals/add", seen=person.call("cases/one", id=id)["offer"], typed=terms)


def score(settlement, side):
    shares = [Fraction(award["holder"] == side) for award in settlement["awards"]]
    if division := settlement.get("division"):
        position = division["position"]
        shares[position] = abs(shares[position] - Fraction(division["given"], division["parts"]))
    return sum(share * points for share, points in zip(shares, POINTS[side]))


def play(log):
    eventually(lambda: urllib.request.urlopen(f"{URL}/healthz").close())
    mia = Person("mia", log)
    id = send_largest_list(mia)
    sides = {side: Person(side, log) for side in POINTS}
    submit_points(sides, id)
    id = start_again(mia, id)
    for side, person in sides.items():
        case = person.call("cases/one", id=id)
        assert case["my_points"] == POINTS[side] and case["are_points_carried"]
    submit_points(sides, id)
    propose_largest_terms([mia, *sides.values()], id)
    for person in sides.values():
        person.call("answers/accept", seen=person.call("cases/one", id=id)["offer"])

    # The second side starts ahead by 80 to 60, and gives up two issues at 5 to 4, and 2/9 of a third.
    case = mia.call("cases/one", id=id)
    assert case["standing"]["stage"] == "agreed"
    assert all(score(case["settlement"], side) == 68 + Fraction(8, 9) for side in POINTS)
    assert len(case["proposals"]) == 30
    assert case["proposals"][-1]["parts"] == dict(first=222_222_222_22, second=777_777_777_77)


with tempfile.TemporaryDirectory() as folder:
    log = Path(folder, "log")
    settings = {**os.environ, "SMTP": "log"}
    with log.open("w") as output:
        server = subprocess.Popen([os.environ["PROGRAM"]], cwd=folder, env=settings, stdout=output, stderr=output)
    try:
        play(log)
    except Exception:
        print(log.read_text()[-2000:])
        raise
    finally:
        server.terminate()
        server.wait()
