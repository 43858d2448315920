#!/usr/bin/env python3
# Gives the built server a motion with 20 versions and five amendments from every other lab, all of
# the longest text. Then it opens the rest of a day's 20 motions, and retires half of the labs. It
# prints each call's slowest time. LABS sets how many labs there are.
import http.client, json, os, subprocess, time, uuid

labs, port = int(os.environ.get("LABS", 30)), os.environ["PORT"]
admin = {"email": "admin@example.com", "password": "a-long-password"}
headers = {"content-type": "application/json", "origin": f"http://127.0.0.1:{port}"}
slowest = {}


def call(export, **arguments):
    connection = http.client.HTTPConnection("127.0.0.1", port, timeout=60)
    body = json.dumps(arguments, ensure_ascii=False).encode()
    began = time.monotonic()
    connection.request(
        "POST", f"/_calls/{export}", body, {**headers, "idempotency-key": str(uuid.uuid4())}
    )
    reply = connection.getresponse()
    text = reply.read()
    slowest[export] = max(slowest.get(export, 0), time.monotonic() - began)
    assert reply.status == 200, (export, reply.status, text)
    if cookie := reply.getheader("set-cookie"):
        headers["cookie"] = cookie.split(";")[0]
    return json.loads(text)


def sign_in():
    for _ in range(300):
        try:
            return call("account/sign_in", **admin)
        except ConnectionRefusedError:
            time.sleep(0.1)
    raise SystemExit("the server didn't start")


# Each character takes four bytes.
def longest(variant):
    return {"title": "🧲" * 120, "wording": chr(0x1F600 + variant) * 10_000}


# The admin speaks for each lab in turn.
def join(lab_id):
    me = call("people/list")[0]
    call("people/set_lab", id=me["id"], lab_id={"was": me.get("lab_id"), "now": lab_id})


def set_up():
    ids = [call("labs/add", details={"name": f"Lab {at}", "research": ""}) for at in range(labs)]
    shown = call("plans/planning")
    placements = [{"lab_id": id, "usage": "heavy"} for id in ids]
    plan = {"heavy_seats": labs, "light_seats": 0, "labs": placements}
    call("plans/publish", starts=shown["starts"], change={"was": shown["allocation"], "now": plan})
    saved = call("setup/settings")
    call("setup/save", change={"was": saved, "now": {**saved, "discussion_days": 30}})
    return ids


def propose():
    shown = call("proposing/prospect")
    seen = {"proposer": shown["proposer"], "seated": [voter["lab"] for voter in shown["voters"]]}
    call("proposing/open", seen=seen, told=shown["dates"], **longest(1))


def discuss(proposer, others):
    join(proposer)
    propose()
    for base in range(1, 19):
        call("versions/revise", number=1, base=base, content=longest(base + 1))
    for lab_id in others:
        join(lab_id)
        for variant in range(20, 25):
            last = call("amendments/offer", number=1, base=19, content=longest(variant))

    join(proposer)
    assert call("motions/list")[0]["amendments_to_answer"] == last == 5 * len(others)
    call("amendments/answer", number=1, id=last, decision="accept")
    call("comments/add", number=1, text="🧲" * 5_000)
    assert call("motions/one", number=1)["wording"] == longest(24)["wording"]
    assert call("versions/one", number=1, version=20)["previous"] == longest(19)
    assert call("amendments/one", number=1, id=1)["content"] == longest(20)
    assert len(call("versions/list", number=1)) == 20
    standings = [row["standing"] for row in call("amendments/list", number=1)]
    assert standings == ["out_of_date"] * (last - 1) + ["accepted"]


# The first lab to go has proposed the motions, and has the admin in it. Every lab is seated.
def retire(leavers):
    shown = call("plans/planning")
    plan = {**shown["allocation"], "heavy_seats": labs - len(leavers)}
    call("plans/publish", starts=shown["starts"], change={"was": shown["allocation"], "now": plan})
    for lab_id in leavers:
        seen = call("retiring/prospect", id=lab_id)
        assert [motion["number"] for motion in seen["motions"]] == list(range(1, 21))
        assert call("retiring/retire", seen=seen) == "retired"

    assert [row["id"] for row in call("labs/list") if row.get("retired_on")] == leavers
    assert len(call("plans/planning")["allocation"]["labs"]) == labs - len(leavers)
    assert not call("people/list")[0].get("lab_id")
    seats = call("motions/one", number=1)["seats"]
    assert len(seats) == labs
    assert [seat["lab_id"] for seat in seats if seat["is_retired"]] == leavers


settings = {"ADMIN_EMAIL": admin["email"], "ADMIN_PASSWORD": admin["password"], "SMTP": "log"}
with open("server.log", "w") as log:
    server = subprocess.Popen(
        [os.environ["PROGRAM"]], env={**os.environ, **settings}, stdout=log, stderr=log
    )
try:
    sign_in()
    ids = set_up()
    discuss(ids[0], ids[1:])
    for _ in range(19):
        propose()
    retire(ids[: labs // 2])
finally:
    server.terminate()
    server.wait()

for export, seconds in slowest.items():
    print(f"{export}: {seconds * 1000:.1f} ms")
