#!/usr/bin/env python3
"""Builds the command, runs it on large inputs, and checks each answer from the outside.

An argument multiplies the sizes, for timing by hand.
"""
import json
import os
import random
import subprocess
import sys
import tempfile
import time
from collections import Counter

SCALE = int(sys.argv[1]) if len(sys.argv) > 1 else 1


def technique(name, school, points, requires, manuals=0):
    cost = {"points": points, "manuals": {school: manuals}}
    return {"name": name, "school": school, "cost": cost, "requires": requires}


def tree(techniques, exclusions):
    ids = sorted({each["school"] for each in techniques.values()})
    schools = {id: {"name": id, "excludes": exclusions.get(id, [])} for id in ids}
    return {"schools": schools, "techniques": techniques}


def whole_game():
    """Ten schools of 50 techniques, and players who know parts of three."""
    rng = random.Random(1)
    old, new, mapping = {}, {}, {}
    for school in (f"school{n}" for n in range(10)):
        survivors = []
        for n in range(50):
            id = f"{school}_{n}"
            requires = [f"{school}_{k}" for k in rng.sample(range(n), min(n, 2))]
            old[id] = technique(id, school, rng.randint(1, 9), requires, int(n % 10 == 9))
            if survivors and rng.random() < 0.05:
                mapping[id] = rng.choice([None, rng.choice(survivors)])
                continue
            requires = [other for other in requires if other in new]
            if rng.random() < 0.1:
                new[f"{id}_step"] = technique(f"{id} step", school, rng.randint(5, 30), [])
                requires.append(f"{id}_step")
            points = old[id]["cost"]["points"] + rng.randint(-1, 1)
            new[id] = technique(id, school, points, requires, int(n % 10 == 9))
            survivors.append(id)

    characters = []
    for number in range(2_000 * SCALE):
        schools = [f"school{n}" for n in rng.sample(range(10), 3)]
        ids = [f"{school}_{n}" for school in schools for n in range(rng.randint(10, 50))]
        history = [{"technique": id, "paid": old[id]["cost"]} for id in ids]
        priorities = [{"technique": id} for id in rng.sample(ids, 3)]
        characters.append({"id": f"c{number}", "history": history, "priorities": priorities})

    exclusions = {"school0": ["school1", "school2"], "school3": ["school4"]}
    return tree(old, {}), tree(new, exclusions), mapping, characters


def whole_game_with_offers():
    """Half as many of the same players, who offer a few savings and up to all that they know."""
    rng = random.Random(2)
    old, new, mapping, characters = whole_game()
    characters = characters[::2]
    for character in characters:
        ids = [purchase["technique"] for purchase in character["history"]]
        manuals = {f"school{rng.randrange(10)}": 1}
        character["savings"] = {"points": rng.randint(0, 5), "manuals": manuals}
        character["for_sale"] = rng.sample(ids, rng.choice([0, 3, 10, len(ids)]))
    return old, new, mapping, characters


def whole_game_with_gifts():
    """Half as many of the same players, where every third technique is a gift."""
    old, new, mapping, characters = whole_game()
    return old, new | {"gifts": list(new["techniques"])[::3]}, mapping, characters[::2]


def long_chains():
    """Two long chains that become rivals. The favorite gets a root that nobody can pay for."""
    def chain(school, root):
        ids = [f"{school}{n}" for n in range(500 * SCALE)]
        requires = [root] + [[id] for id in ids]
        return {id: technique(id, school, 1, needs) for id, needs in zip(ids, requires)}

    old = chain("a", []) | chain("b", [])
    new = chain("a", ["root"]) | chain("b", []) | {"root": technique("root", "a", 10**9, [])}
    history = [{"technique": id, "paid": {"points": 1}} for id in old]
    character = {"id": "c", "history": history, "priorities": [{"school": "a"}]}
    return tree(old, {}), tree(new, {"a": ["b"]}), {}, [character]


def chains_for_sale():
    """The same, but the rival chain is for sale, and savings can just pay for the root with it."""
    old, new, mapping, [character] = long_chains()
    for_sale = [id for id in old if id.startswith("b")]
    offer = {"savings": {"points": 10**9 - len(for_sale)}, "for_sale": for_sale}
    return old, new, mapping, [character | offer]


def many_steps():
    """One technique that gets a long chain of new steps, which nobody can pay for."""
    old = {id: technique(id, "a", 1, []) for id in ("jab", "kick")}
    ids = ["jab"] + [f"step{n}" for n in range(20_000 * SCALE)] + ["kick"]
    new = old | {id: technique(id, "a", 1, [before]) for before, id in zip(ids, ids[1:])}
    history = [{"technique": id, "paid": {"points": 1}} for id in old]
    return tree(old, {}), tree(new, {}), {}, [{"id": "c", "history": history}]


def skipped_chain():
    """A player who skipped all but every hundredth of a long chain, and could pay for no step."""
    ids = [f"step{n}" for n in range(20_000 * SCALE)]
    requires = [[]] + [[id] for id in ids]
    old = {id: technique(id, "a", 1, needs, 1) for id, needs in zip(ids, requires)}
    new = {id: technique(id, "a", 10**9, needs, 1) for id, needs in zip(ids, requires)}
    history = [{"technique": id, "paid": old[id]["cost"]} for id in ids[99::100]]
    trees = [tree(techniques, {}) | {"manuals": ["a"]} for techniques in (old, new)]
    return *trees, {}, [{"id": "c", "history": history}]


def gifted_chain():
    """The long chain of new steps is all gifts. One player needs them all, and one needs none."""
    old, new, mapping, [character] = many_steps()
    beginner = {"id": "beginner", "history": character["history"][:1]}
    return old, new | {"gifts": list(new["techniques"])}, mapping, [character, beginner]


def gifted_chain_in_doubt():
    """The player who needs all those gifts has ten more techniques, and can pay for only some."""
    old, new, mapping, [character, _] = gifted_chain()
    for n in range(10):
        id, step = f"form{n}", f"form{n}_step"
        old["techniques"][id] = technique(id, "a", 5, [])
        new["techniques"] |= {id: technique(id, "a", 5, [step]), step: technique(step, "a", 5, [])}
        character["history"].append({"technique": id, "paid": {"points": 5}})
    return old, new, mapping, [character]


def withheld_chain():
    """A chain of gifts, for a player who would have to buy its root."""
    old = {id: technique(id, "a", 1, []) for id in ("jab", "root")}
    ids = [f"gift{n}" for n in range(2_000 * SCALE)]
    new = old | {id: technique(id, "a", 1, [before]) for before, id in zip(["root"] + ids, ids)}
    history = [{"technique": "jab", "paid": {"points": 1}}]
    return tree(old, {}), tree(new, {}) | {"gifts": ids}, {}, [{"id": "c", "history": history}]


def total(prices):
    amounts = Counter()
    for price in prices:
        amounts.update(price.get("manuals", {}), points=price.get("points", 0))
    return +amounts


def check(new, character, answer):
    assert answer["character"] == character["id"]
    known = set()
    for purchase in answer["build"]:
        assert known.issuperset(new["techniques"][purchase["technique"]]["requires"])
        known.add(purchase["technique"])
    schools = {new["techniques"][id]["school"] for id in known}
    assert known and all(schools.isdisjoint(new["schools"][id]["excludes"]) for id in schools)
    taken = answer["from_savings"]
    assert not total([taken]) - total([character.get("savings", {})])
    assert not total([taken]) & total([answer["refund"]])
    paid = total([taken] + [purchase["paid"] for purchase in character["history"]])
    assert paid == total([answer["refund"]] + [purchase["paid"] for purchase in answer["build"]])


def check_gifts(new, mapping, character, answer):
    """No gift is paid for, and none is left out that the build could simply take."""
    learned = {mapping.get(each["technique"], each["technique"]) for each in character["history"]}
    paid = {purchase["technique"]: purchase["paid"] for purchase in answer["build"]}
    schools = {new["techniques"][id]["school"] for id in paid}
    for id in set(new.get("gifts", [])) - learned:
        gift = new["techniques"][id]
        if id in paid:
            assert not total([paid[id]])
        else:
            assert gift["school"] not in schools or not paid.keys() >= set(gift["requires"])


def run(make):
    old, new, mapping, characters = make()
    files = {"old": [old], "new": [new], "mapping": [mapping], "characters": characters}
    for name, values in files.items():
        with open(name, "w") as file:
            file.writelines(json.dumps(value) + "\n" for value in values)

    start = time.monotonic()
    with open("out", "w") as out:
        subprocess.run(["./skill-refunds", *files], stdout=out, check=True)
    print(f"{make.__name__}: {time.monotonic() - start:.2f} s")
    with open("out") as out:
        for character, line in zip(characters, out, strict=True):
            answer = json.loads(line)
            check(new, character, answer)
            check_gifts(new, mapping, character, answer)


with tempfile.TemporaryDirectory() as scratch:
    build = ["stet", "build", "src/skill-refunds/main.stet", "-o", f"{scratch}/skill-refunds"]
    subprocess.run(build, check=True)
    os.chdir(scratch)
    run(whole_game)
    run(whole_game_with_offers)
    run(whole_game_with_gifts)
    run(long_chains)
    run(chains_for_sale)
    run(many_steps)
    run(skipped_chain)
    run(gifted_chain)
    run(gifted_chain_in_doubt)
    run(withheld_chain)
