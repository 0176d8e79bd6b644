#!/usr/bin/env python3
"""Takes the largest household through a return to its acceptance, on the built server.

The rules read every draft at a submission, so this shows that they still fit in a request. Each call
about a landlord reads every submission, and all 1,200 landlords are asked. A search reads all
1,200 homes.
"""
import json
import os
import re
import subprocess
import time
import urllib.error
import urllib.request
import uuid

URL = os.environ["URL"].rstrip("/")
PASSWORD = "a-long-test-password"
ADULTS, HOMES, YEARS = 12, 100, 10
MONTHS = "january february march april may june july august september october november december".split()
slowest = {}


class Person:
    def __init__(self, email=None):
        self.email, self.cookie = email, ""
        if email:
            self.call("account/sign_in", email=email, password=PASSWORD)

    def call(self, export, **arguments):
        headers = {
            "Content-Type": "application/json",
            "Cookie": self.cookie,
            "Idempotency-Key": str(uuid.uuid4()),
        }
        request = urllib.request.Request(f"{URL}/_calls/{export}", json.dumps(arguments).encode(), headers)
        began = time.monotonic()
        try:
            with urllib.request.urlopen(request, timeout=60) as reply:
                body = reply.read()
                self.cookie = reply.headers.get("Set-Cookie", self.cookie).split(";")[0]
        except urllib.error.HTTPError as refusal:
            raise SystemExit(f"{export}: {refusal.code} {refusal.read().decode()}")
        slowest[export] = max(slowest.get(export, 0), time.monotonic() - began)
        return json.loads(body) if body else None


def eventually(what, find):
    for _ in range(600):
        if found := find():
            return found
        time.sleep(0.1)
    raise SystemExit(f"gave up waiting for {what}")


def is_serving():
    try:
        return urllib.request.urlopen(f"{URL}/healthz", timeout=5).status == 200
    except OSError:
        return False


def invitation_codes():
    with open("log") as log:
        codes = set(re.findall(r"/reset#([\w.-]+)", log.read()))
    return len(codes) == ADULTS and codes


def landlord_codes():
    with open("log") as log:
        codes = set(re.findall(r"/landlord#(\w+)", log.read()))
    return len(codes) == ADULTS * HOMES and sorted(codes)


def home(street, first, last):
    def entered(month):
        return month and {"name": MONTHS[month % 12], "year": month // 12}

    return {
        "street": street.ljust(200, "s"),
        "city": "c" * 200,
        "landlord": "l" * 200,
        "landlord_email": f"owner{first}-{last}@{'d' * 60}.example.com",
        "may_contact": True,
        "tenure": "rented",
        "moved_in": entered(first),
        "moved_out": entered(last),
    }


# One home lasts throughout, and each of the others overlaps it for a month.
def fill_in(adult, id):
    first = adult.call("my_part/get", id=id)["overview"]["period"]["first"]
    adult.call("my_part/add_home", id=id, home=home(adult.email, first, None))
    for month in range(first, first + HOMES - 1):
        adult.call("my_part/add_home", id=id, home=home(adult.email, month, month))
    for home_id, month in enumerate(range(first, first + HOMES - 1), start=2):
        question = {"span": {"first": month, "last": month}, "home_ids": [1, home_id]}
        adult.call("my_part/explain", id=id, question=question, text="e" * 1000)
    adult.call("submitting/finish", id=id, seen=0)


# Half of the landlords answer by their links. She records the rest, but for one that's left waiting.
def check_with_landlords(agent, id, parts):
    homes = {(part["email"], entry["id"]): entry for part in parts for entry in part["entries"][:HOMES]}
    for (email, _), entry in homes.items():
        agent.call("references/ask", id=id, email=email, seen=entry)
    tenancy = {"moved_in": {"name": "may", "year": 1990}, "moved_out": None, "on_time": "always", "rent_again": "yes"}
    answer = {"tenancy": tenancy, "comment": "c" * 1000}
    for code in eventually("the landlords' links", landlord_codes)[::2]:
        assert len(Person().call("landlord/inquiry", code=code)["street"]) == 200
        Person().call("landlord/respond", code=code, answer=answer)
    for email, check in [it for it in checks(agent, id) if it[1]["status"] == "waiting"][:-1]:
        change = {"was": None, "now": answer}
        agent.call("references/record", id=id, email=email, seen=homes[email, check["entry_id"]], change=change)

    # She takes one record back, and makes it again.
    email, check = next(it for it in checks(agent, id) if (it[1]["response"] or {}).get("is_by_phone"))
    recorded = {"entry_id": check["entry_id"], "response": check["response"]}
    agent.call("references/remove_record", id=id, email=email, seen=recorded)
    assert [it["status"] for _, it in checks(agent, id)].count("no_answer") == 1
    agent.call("references/record", id=id, email=email, seen=homes[email, check["entry_id"]], change=change)


def checks(agent, id):
    return [(it["email"], check) for it in agent.call("references/list", id=id) for check in it["checks"]]


# The long searches have 200 words, and every home has them all. Each email has a month such as 24205.
def search_homes(agent, id):
    long_words = " ".join("l" * size for size in range(1, 201))
    long_numbers = " ".join(f"2{'-' * size}4," for size in range(1, 201))
    for search in ["owner", long_words, long_numbers]:
        [found] = agent.call("search/homes", search=search)
        assert (found["id"], found["more"]) == (id, ADULTS * HOMES - 3)
        assert [home["adult"] for home in found["listed"]] == ["Adult 0"] * 3
    assert agent.call("search/homes", search="adult11@ owner")[0]["more"] == HOMES - 3
    assert agent.call("search/homes", search="eee") == []


def play():
    eventually("the server", is_serving)
    agent = Person("admin@example.com")
    invitees = [{"name": f"Adult {i}", "email": f"adult{i}@example.com"} for i in range(ADULTS)]
    id = agent.call("opening/open", terms={"property": "The manor", "years": YEARS}, adults=invitees)
    for code in eventually("the invitations", invitation_codes):
        Person().call("reset/set_password", code=code, password=PASSWORD)
    adults = [Person(invitee["email"]) for invitee in invitees]
    for adult in adults:
        fill_in(adult, id)
    adults[0].call("submitting/submit", id=id)

    parts = agent.call("reviewing/get", id=id)["submitted"]["parts"]
    assert [len(part["entries"]) for part in parts] == [2 * HOMES - 1] * ADULTS
    for adult, part in zip(adults, parts):
        assert part["entries"] == adult.call("my_part/get", id=id)["entries"]

    check_with_landlords(agent, id, parts)
    last, entry = adults[-1], parts[-1]["entries"][-1]
    agent.call("correcting/return_entry", id=id, email=last.email, seen=entry, note="Why both?")
    returned = last.call("my_part/get", id=id)["returned"]
    last.call("correcting/reply", id=id, seen=returned[0], text="For work.")
    last.call("submitting/finish", id=id, seen=0)
    last.call("submitting/submit", id=id)
    review = agent.call("reviewing/get", id=id)
    replies = [it["reply"] for part in review["submitted"]["parts"] for it in part["revisions"]]
    assert replies == ["For work."]
    statuses = [check["status"] for _, check in checks(agent, id)]
    assert (statuses.count("differs"), statuses.count("waiting")) == (ADULTS * HOMES - 1, 1)
    assert agent.call("references/list", id=id)[0]["backed"] == 12 * YEARS
    agent.call("reviewing/accept", seen=review["version"])
    assert last.call("my_part/get", id=id)["overview"]["stage"] == "accepted"
    search_homes(agent, id)


settings = {"ADMIN_EMAIL": "admin@example.com", "ADMIN_PASSWORD": PASSWORD, "SMTP": "log"}
with open("log", "w") as log:
    server = subprocess.Popen([os.environ["PROGRAM"]], env=os.environ | settings, stdout=log, stderr=log)
try:
    play()
finally:
    server.terminate()
    server.wait()
for export, seconds in slowest.items():
    print(f"{export}: at most {seconds * 1000:.0f} ms")
