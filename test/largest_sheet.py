#!/usr/bin/env python3
# Imports the fullest sheet that the limits allow into the built server, and then replaces every
# count. That's 2,000 lines of 44 species, which go to 264 pools.
import datetime, json, os, subprocess, time, urllib.request, uuid

URL = os.environ["URL"]
ADMIN = {"email": "admin@example.com", "password": "a-long-password"}
SPECIES = [f"s{number}" for number in range(44)]
DAYS = [str(datetime.date(2015, 1, 1) + datetime.timedelta(days)) for days in range(1999)]
COUNTS = len(SPECIES) * len(DAYS)
cookie = ""


def call(name, **arguments):
    global cookie
    headers = {"Content-Type": "application/json", "Origin": URL, "Cookie": cookie}
    headers["Idempotency-Key"] = str(uuid.uuid4())
    body = json.dumps(arguments).encode()
    began = time.monotonic()
    with urllib.request.urlopen(urllib.request.Request(f"{URL}/_calls/{name}", body, headers)) as reply:
        cookie = reply.headers.get("Set-Cookie", cookie).split(";")[0]
        answer = reply.read()
    if name.startswith("imports/"):
        print(f"{name}: sent {len(body):,} bytes, got {len(answer):,}, {time.monotonic() - began:.2f} s")
    return json.loads(answer or "null")


def wait_for_server():
    for _ in range(300):
        try:
            return urllib.request.urlopen(f"{URL}/healthz").close()
        except OSError:
            time.sleep(0.1)
    raise SystemExit("the server didn't start")


def import_sheet(figure):
    lines = [",".join(["Date"] + SPECIES)] + [day + f",{figure}" * len(SPECIES) for day in DAYS]
    text = "\n".join(lines).ljust(200_000)
    assert len(lines) == 2000 and len(text) == 200_000
    preview = call("imports/review", text=text, should_replace=True)["ready"]
    call("imports/save", text=text, should_replace=True, seen=preview)
    saved = [count["fish"] for pool in call("reports/all_pools") for count in pool["counts"]]
    assert saved == [figure] * COUNTS
    return preview["pools"]


settings = {"ADMIN_EMAIL": ADMIN["email"], "ADMIN_PASSWORD": ADMIN["password"]}
server = subprocess.Popen([os.environ["PROGRAM"]], env=os.environ | settings)
try:
    wait_for_server()
    call("account/sign_in", **ADMIN)
    for species in SPECIES:
        for first in range(0, len(DAYS), 366):
            season = DAYS[first : first + 366]
            terms = {"species": species, "target": 300, "prize": 100, "zone": "America/Anchorage"}
            call("pools/open", terms=terms | {"first_day": season[0], "last_day": season[-1]})

    assert sum(pool["new_days"] for pool in import_sheet(1)) == COUNTS
    assert sum(len(pool["differences"]) for pool in import_sheet(2)) == COUNTS

    # A header may be nearly all of a sheet.
    wide = "Date" + "," * 195_000 + "\nx" * 1999
    assert call("imports/review", text=wide, should_replace=False)["refused"][1] == 1999
finally:
    server.terminate()
    server.wait()
