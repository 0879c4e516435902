#!/usr/bin/env python3
"""Starts the built server on data that was saved before steps had extras. In before-extras.zip, Ada
has added a recipe, reworded its first step, and sent a clashing edit that's still waiting."""
import pathlib
import zipfile

from built_server import call, log_in_as_ada, running


def try_old_data():
    path = "/recipes/" + call("/recipes", 200)["recipes"][0]["id"]
    assert call(f"{path}/instructions?revision=1", 200) == (
        "Egusi soup\nPot size: 1\n\nIngredients\n- 500 g beef\n\n"
        "Step 1\n- 500 g beef\nBoil.\nMakes: stock\n\n"
        "Step 2\n- all the stock from step 1\nSimmer.\nServe: soup\n"
    )

    card = call(path, 200)["recipe"]
    assert [step["also_makes"] for step in card["steps"]] == [[], []]
    holds = [{"from": "beef", "portion": "1/6"}]
    bones = {"id": "bones", "makes": "bones", "fate": "discarded", "holds": holds}
    card["steps"][0]["also_makes"] = [bones]
    assert call(f"{path}/edits", 200, {"base": 2, "recipe": card})["revision"] == 3

    # The old variation knows nothing of the bones, and accepting it mustn't remove them.
    [waiting] = call(f"{path}/variations?status=open", 200)["variations"]
    stock = call(f"{path}/variations/{waiting['id']}/accept", 200, {})["recipe"]["steps"][0]
    assert (stock["text"], stock["also_makes"]) == ("Boil hard.", [bones])


zipfile.ZipFile(pathlib.Path(__file__).with_name("before-extras.zip")).extractall()
with running():
    log_in_as_ada()
    try_old_data()
