#!/usr/bin/env python3
"""Starts the built server on data that was saved before steps had extras. In before-extras.zip, Ada
has added a recipe, reworded its first step, and sent a clashing edit that's still waiting."""
import json
import os
import pathlib
import subprocess
import urllib.request
import zipfile

token = ""


def call(path, body=None):
    headers = {"content-type": "application/json"}
    if token:
        headers["authorization"] = f"Bearer {token}"
    data = None if body is None else json.dumps(body).encode()
    request = urllib.request.Request(os.environ["URL"] + path, data, headers)
    reply = urllib.request.build_opener(urllib.request.ProxyHandler({})).open(request, timeout=60)
    text = reply.read().decode()
    return json.loads(text) if text.startswith("{") else text


def try_old_data():
    global token
    token = call("/login", {"name": "ada", "password": "a long password"})["token"]
    path = "/recipes/" + call("/recipes")["recipes"][0]["id"]
    assert call(f"{path}/instructions?revision=1") == (
        "Egusi soup\nPot size: 1\n\nIngredients\n- 500 g beef\n\n"
        "Step 1\n- 500 g beef\nBoil.\nMakes: stock\n\n"
        "Step 2\n- all the stock from step 1\nSimmer.\nServe: soup\n"
    )

    card = call(path)["recipe"]
    assert [step["also_makes"] for step in card["steps"]] == [[], []]
    holds = [{"from": "beef", "portion": "1/6"}]
    bones = {"id": "bones", "makes": "bones", "fate": "discarded", "holds": holds}
    card["steps"][0]["also_makes"] = [bones]
    assert call(f"{path}/edits", {"base": 2, "recipe": card})["revision"] == 3

    # The old variation knows nothing of the bones, and accepting it mustn't remove them.
    [waiting] = call(f"{path}/variations?status=open")["variations"]
    stock = call(f"{path}/variations/{waiting['id']}/accept", {})["recipe"]["steps"][0]
    assert (stock["text"], stock["also_makes"]) == ("Boil hard.", [bones])


zipfile.ZipFile(pathlib.Path(__file__).with_name("before-extras.zip")).extractall()
server = subprocess.Popen(
    [os.environ["PROGRAM"]],
    env={**os.environ, "HOUSEHOLD_CODE": "pepper-and-crayfish"},
    stdout=subprocess.PIPE,
)
try:
    assert server.stdout.readline(), "the server didn't start"
    try_old_data()
finally:
    server.terminate()
    server.wait()
