#!/usr/bin/env python3
"""Sends the largest and most tangled recipes through each route of the built server, and compares
their traces and rounded amounts with ones worked out in Python's own fractions."""
import collections
import copy
import itertools
from fractions import Fraction

from built_server import call, join_as_ada, running

PRIMES = [n for n in range(50, 200) if all(n % d for d in range(2, n))]
LARGE_PRIMES = [n for n in range(200, 1000) if all(n % d for d in range(2, n))]


def number(text):
    return sum(map(Fraction, text.split()))


def largest(tag):
    """100 ingredients, 100 steps and 1000 portions, with the longest ids and texts. Each of the
    first 90 results is split ten ways, by portions that have few factors in common."""
    def key(kind, n):
        return f"{tag}{kind}{n}".rjust(40, "_")

    name = "é" * 100
    ingredients = [
        {"id": key("i", n), "name": name, "amount": "999999937/999999929", "unit": "é" * 20}
        for n in range(100)
    ]
    steps = [
        {"id": key("s", n), "text": "é" * 1000, "makes": name, "served": n >= 90,
         "takes": [{"from": key("i", n), "portion": "1"}]}
        for n in range(100)
    ]
    for n in range(90):
        for pair in range(5):
            prime = PRIMES[(n * 5 + pair) % len(PRIMES)]
            for at, top in enumerate([1, prime - 1]):
                portion = str(Fraction(top, 5 * prime))
                steps[n + 1 + 2 * pair + at]["takes"].append({"from": key("s", n), "portion": portion})
    return {"title": name, "pot": "1", "ingredients": ingredients, "steps": steps}


def with_extras(tag, width):
    """As large, with 100 extras too. The first steps each make `width` of them, and the next step
    takes them all. Every portion that's left is a hold with a large prime in it, so that shares
    grow as fast as they can."""
    card = largest(tag)
    primes = itertools.cycle(LARGE_PRIMES)
    extras, passed_on = [], []
    for n, step in enumerate(card["steps"]):
        step["served"] = n == 99
        step["takes"][1:] = [{"from": source, "portion": "1"} for source in passed_on]
        step["also_makes"] = [
            {"id": f"{tag}e{k}".rjust(40, "_"), "makes": "é" * 100, "holds": [],
             "fate": {98: "served", 99: "discarded"}.get(k, "used")}
            for k in range(100)[n * width:(n + 1) * width]
        ]
        extras += [(extra, step["takes"][::-1]) for extra in step["also_makes"]]
        passed_on = [step["id"]] + [it["id"] for it in step["also_makes"] if it["fate"] == "used"]

    room = 1000 - sum(len(step["takes"]) for step in card["steps"])
    holds = [(extra, it) for at in range(width + 2) for extra, takes in extras for it in takes[at:at + 1]]
    assert len(holds) >= room
    for extra, taken in holds[:room]:
        extra["holds"].append({"from": taken["from"]})
    for extra, _ in extras:
        for held in extra["holds"]:
            held["portion"] = f"1/{next(primes)}"
    return card


def check_trace(path, card):
    first = card["ingredients"][0]
    held, expected = collections.Counter({first["id"]: Fraction(1)}), []
    for step in card["steps"]:
        for taken in step["takes"]:
            parts = [
                (extra["id"], number(it["portion"]))
                for extra in step["also_makes"] for it in extra["holds"] if it["from"] == taken["from"]
            ]
            for to, part in [(step["id"], 1 - sum(part for _, part in parts))] + parts:
                moved = held[taken["from"]] * number(taken["portion"]) * part
                if moved:
                    held[to] += moved
                    expected.append((to, moved))

    trace = call(f"{path}/trace/{first['id']}?pot=999/1000", 200)
    assert [(move["to"], number(move["share"])) for move in trace["moves"]] == expected
    ended = sum(number(dish["amount"]) for dish in trace["served"] + trace["discarded"])
    assert ended == number(first["amount"]) * Fraction(999, 1000)


def check_rounding(count, amount):
    """`count` ingredients in grams are each split evenly among as many steps as the limits allow."""
    ways = 1000 // count
    card = largest("r")
    card["ingredients"] = [{**it, "amount": amount, "unit": "g"} for it in card["ingredients"][:count]]
    for n, step in enumerate(card["steps"]):
        taken = card["ingredients"][n * 10 % count:][:10]
        step.update(served=True, takes=[{"from": it["id"], "portion": f"1/{ways}"} for it in taken])

    path = "/recipes/" + call("/recipes", 201, card)["id"]
    for pot in ["1", "1000", "999/1000"]:
        page = call(f"{path}/instructions?pot={pot}", 200)
        printed = [int(line[2:].split(" g ")[0]) for line in page.splitlines() if line.startswith("- ")]
        listed = int(number(amount) * number(pot) + Fraction(1, 2))
        each, spare = divmod(listed, ways)
        assert printed == [listed] * count + [each + (n < spare) for n in range(ways) for _ in range(count)]


def try_routes(make):
    card = make("a")
    path = "/recipes/" + call("/recipes", 201, {**card, "steps": card["steps"][::-1]})["id"]
    card = call(path, 200)["recipe"]
    assert call(f"{path}/instructions?pot=1000", 200).count("\nStep ") == 100
    check_trace(path, card)

    reworded = copy.deepcopy(card)
    for step in reworded["steps"]:
        step["text"] = "è" * 1000
        for extra in step["also_makes"]:
            extra["makes"] = "è" * 100
    call(f"{path}/edits", 200, {"base": 1, "recipe": reworded})

    # Two cooks each replace everything, and under one name. So every ingredient that they removed
    # clashes, as does each that the later cook added, and their combination is twice the size limit.
    call(f"{path}/edits", 200, {"base": 2, "recipe": make("b")})
    saved = call(f"{path}/edits", 202, {"base": 2, "recipe": make("c")})
    assert [problem["kind"] for problem in saved["problems"]] == ["clash"] * 200 + ["too_large"]
    variation = f"{path}/variations/{saved['id']}"
    assert len(call(f"{variation}?pot=1000", 200)["combined"]["recipe"]["steps"]) == 200
    call(f"{variation}/accept", 409, {})
    call(f"{variation}/accept", 200, {"mended": {"base": 3, "recipe": saved["sent"]["recipe"]}})
    call("/recipes", 200)


def check_new_order():
    """One cook turns round two dishes, while another puts 98 tangled steps before the second."""
    card = largest("o")
    first, last = card["steps"][98:]
    dishes = [{**it, "takes": it["takes"][:1]} for it in (first, last)]
    base = {**card, "ingredients": card["ingredients"][98:], "steps": dishes}
    added = card["steps"][:98]
    taken = first["takes"][1:] + last["takes"][1:]
    portions = collections.Counter()
    for it in taken:
        portions[it["from"]] += number(it["portion"])
    takes = last["takes"][:1] + [{"from": source, "portion": str(part)} for source, part in portions.items()]
    longer = {**card, "steps": [dishes[0]] + added + [{**last, "takes": takes}]}

    path = "/recipes/" + call("/recipes", 201, base)["id"]
    call(f"{path}/edits", 200, {"base": 1, "recipe": {**base, "steps": dishes[::-1]}})
    merged = call(f"{path}/edits", 200, {"base": 1, "recipe": longer})["recipe"]["steps"]
    assert [it["id"] for it in merged if it["id"] in (first["id"], last["id"])] == [last["id"], first["id"]]
    assert len(merged) == 100


with running():
    join_as_ada()
    try_routes(largest)
    try_routes(lambda tag: with_extras(tag, width=8))
    try_routes(lambda tag: with_extras(tag, width=50))
    check_new_order()
    # At pot 1, the first two leave half a gram over in every step.
    check_rounding(10, "999999950")
    check_rounding(100, "999999995")
    check_rounding(10, "999999937/99991")
