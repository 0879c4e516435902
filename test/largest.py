#!/usr/bin/env python3
"""Sends the largest and most tangled recipe through each route of the built server, and compares
its trace with one worked out in Python's own fractions."""
import copy
import json
import os
import subprocess
import time
import urllib.request
from fractions import Fraction

CODE = "pepper-and-crayfish"
PRIMES = [n for n in range(50, 200) if all(n % d for d in range(2, n))]
token = ""


def call(path, status, body=None):
    headers = {"content-type": "application/json"}
    if token:
        headers["authorization"] = f"Bearer {token}"
    data = None if body is None else json.dumps(body).encode()
    request = urllib.request.Request(os.environ["URL"] + path, data, headers)
    began = time.monotonic()
    try:
        reply = urllib.request.build_opener(urllib.request.ProxyHandler({})).open(request, timeout=60)
    except urllib.error.HTTPError as refusal:
        reply = refusal
    text = reply.read().decode()
    print(f"{time.monotonic() - began:6.3f} s {len(text):9} chars {reply.status} {path}")
    assert reply.status == status, text[:500]
    return json.loads(text) if text.startswith("{") else text


def number(text):
    return sum(map(Fraction, text.split()))


def largest(tag):
    """100 ingredients, 100 steps and 1000 portions, with the longest ids and texts. Each of the
    first 90 results is split ten ways, by portions that have few factors in common."""
    def key(kind, n):
        return f"{tag}{kind}{n}".rjust(40, "_")

    name = "é" * 100
    ingredients = [
        {"id": key("i", n), "name": name, "amount": "999999937/999999929", "unit": "é" * 20}
        for n in range(100)
    ]
    steps = [
        {"id": key("s", n), "text": "é" * 1000, "makes": name, "served": n >= 90,
         "takes": [{"from": key("i", n), "portion": "1"}]}
        for n in range(100)
    ]
    for n in range(90):
        for pair in range(5):
            prime = PRIMES[(n * 5 + pair) % len(PRIMES)]
            for at, top in enumerate([1, prime - 1]):
                portion = str(Fraction(top, 5 * prime))
                steps[n + 1 + 2 * pair + at]["takes"].append({"from": key("s", n), "portion": portion})
    return {"title": name, "pot": "1", "ingredients": ingredients, "steps": steps}


def check_trace(path, card):
    first = card["ingredients"][0]
    held, expected = {first["id"]: Fraction(1)}, []
    for step in card["steps"]:
        moved = [held[it["from"]] * number(it["portion"]) for it in step["takes"] if it["from"] in held]
        held[step["id"]] = sum(moved)
        expected += moved

    trace = call(f"{path}/trace/{first['id']}?pot=999/1000", 200)
    assert [number(move["share"]) for move in trace["moves"]] == expected
    served = sum(number(dish["amount"]) for dish in trace["served"])
    assert served == number(first["amount"]) * Fraction(999, 1000)


def try_routes():
    global token
    token = call("/join", 201, {"name": "ada", "password": "a long password", "code": CODE})["token"]
    card = largest("a")
    path = "/recipes/" + call("/recipes", 201, {**card, "steps": card["steps"][::-1]})["id"]
    card = call(path, 200)["recipe"]
    assert call(f"{path}/instructions?pot=1000", 200).count("\nStep ") == 100
    check_trace(path, card)

    reworded = copy.deepcopy(card)
    for step in reworded["steps"]:
        step["text"] = "è" * 1000
    call(f"{path}/edits", 200, {"base": 1, "recipe": reworded})

    # Two cooks each replace everything, so their combination is twice the size limit.
    call(f"{path}/edits", 200, {"base": 2, "recipe": largest("b")})
    saved = call(f"{path}/edits", 202, {"base": 2, "recipe": largest("c")})
    assert [problem["kind"] for problem in saved["problems"]] == ["too_large"]
    variation = f"{path}/variations/{saved['id']}"
    assert len(call(f"{variation}?pot=1000", 200)["combined"]["recipe"]["steps"]) == 200
    call(f"{variation}/accept", 409, {})
    call(f"{variation}/accept", 200, {"mended": {"base": 3, "recipe": saved["sent"]["recipe"]}})
    call("/recipes", 200)


server = subprocess.Popen(
    [os.environ["PROGRAM"]], env={**os.environ, "HOUSEHOLD_CODE": CODE}, stdout=subprocess.PIPE
)
try:
    assert server.stdout.readline(), "the server didn't start"
    try_routes()
finally:
    server.terminate()
    server.wait()
