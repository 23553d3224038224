#!/usr/bin/env python3
"""Runs the built server on real sockets and files, at the largest sizes that it allows.

It starts in an empty folder, with the program's path in PROGRAM and its address in URL.
"""
import json
import math
import os
import random
import subprocess
import time
import urllib.request

BANDS, PAINTS = 40, 16
slowest = {}


def start():
    teacher = {"TEACHER_NAME": "teacher", "TEACHER_PASSWORD": "a long password"}
    server = subprocess.Popen(
        [os.environ["PROGRAM"]], env={**os.environ, **teacher}, stdout=subprocess.PIPE
    )
    assert server.stdout.readline(), "the server didn't start"
    return server


def call(token, method, path, body=None):
    request = urllib.request.Request(os.environ["URL"] + path, method=method)
    if token:
        request.add_header("Authorization", f"Bearer {token}")
    if body is not None:
        request.add_header("Content-Type", "application/json")
        request.data = json.dumps(body).encode()
    began = time.monotonic()
    with urllib.request.urlopen(request, timeout=60) as reply:
        answer = json.loads(reply.read() or "null")
    route = f"{method} {'/'.join(path.split('/')[1::2])}"
    if answer and "need_mg" in answer:
        route += ", with an amount"
    slowest[route] = max(slowest.get(route, 0), time.monotonic() - began)
    return answer


def sign_in(path, name):
    return call(None, "POST", path, {"name": name, "password": "a long password"})["token"]


def largest_palette():
    """A white, and paints that each absorb most in a different part of the spectrum."""
    paints = [{"name": "paint 0", "absorption": [0.005] * BANDS, "scattering": [1.0] * BANDS}]
    for paint in range(1, PAINTS):
        peak = BANDS * paint / PAINTS
        absorption = [0.02 + 4 * math.exp(-(((band - peak) / 4) ** 2)) for band in range(BANDS)]
        scattering = [0.3 + 0.2 * math.sin(paint + band / 9) for band in range(BANDS)]
        paints.append({"name": f"paint {paint}", "absorption": absorption, "scattering": scattering})
    return {"name": "Largest", "bands": [f"band {band}" for band in range(BANDS)], "paints": paints}


def real_color(palette, strengths, weights):
    """Kubelka and Munk's formula, for a student whose paints have these strengths."""
    color = []
    for band in range(BANDS):
        k, s = (
            sum(weights.get(p["name"], 0) * strengths[p["name"]] * p[kind][band] for p in palette["paints"])
            for kind in ("absorption", "scattering")
        )
        color.append(1 + k / s - math.sqrt((k / s) ** 2 + 2 * k / s))
    return color


def coach_to_a_match(teacher, student, palette, strengths, rng, **amount):
    """Follows the advice, and returns the saved recipe."""
    goal = {name: rng.random() for name in rng.sample(sorted(strengths), 5)} | {"paint 0": 3}
    target = {"name": "goal", "color": real_color(palette, strengths, goal)}
    target = call(teacher, "POST", f"/palettes/{palette['id']}/targets", target)
    guess = {name: rng.randint(1, 5) for name in strengths}
    mixture = call(student, "POST", "/mixtures", {"palette": palette["id"], "target": target["id"], "add": guess, **amount})
    path = f"/mixtures/{mixture['id']}"
    for _ in range(12):
        held = {name: paint["in_mixture_mg"] for name, paint in mixture["recipe"]["paints"].items()}
        measured = {"color": real_color(palette, strengths, held)}
        advice = call(student, "POST", f"{path}/measurements", measured)["advice"]
        if advice["action"] == "matched":
            return call(student, "GET", f"/recipes/{mixture['id']}")
        mixture = call(student, "POST", f"{path}/steps", advice["suggestion"]["step"])
    raise AssertionError("the advice didn't lead to a match")


def fill_a_mixture(teacher, student, palette, rng, **amount):
    """Takes every step allowed, with the heaviest dabs, and measurements that make no sense."""
    names = [paint["name"] for paint in palette["paints"]]
    noise = lambda: [rng.random() for _ in range(BANDS)]
    target = call(teacher, "POST", f"/palettes/{palette['id']}/targets", {"name": "noise", "color": noise(), "tolerance": 0.1})
    tubes = {name: {"dabs": 10_000, "dab_mg": 10_000} for name in names}
    tubes[names[1]]["dab_mg"] = 1
    restock = lambda: call(student, "PUT", f"/kits/{palette['id']}", {"spoonful_mg": 100_000, "tubes": tubes})
    restock()
    mixture = call(student, "POST", "/mixtures", {"palette": palette["id"], "target": target["id"], "add": {names[0]: 100}, **amount})
    path = f"/mixtures/{mixture['id']}"
    for step in range(1, 200):
        restock()
        if step <= 64 or step == 199:
            call(student, "POST", f"{path}/measurements", {"color": noise()})
        most = 10_000 if step > 64 else 10
        add = {name: rng.randint(1, most) for name in names}
        mixture = call(student, "POST", f"{path}/steps", {"keep_mg": int(mixture["recipe"]["weight_mg"]) - 7, "add": add})
    call(student, "GET", f"{path}/advice")
    return call(student, "GET", path)


def fill_her_measurements(teacher, student, palette):
    """Measures as many mixtures as her kit keeps. Each one matches, so there's no slow search."""
    ones = {paint["name"]: 1 for paint in palette["paints"]}
    color = real_color(palette, ones, ones)
    target = call(teacher, "POST", f"/palettes/{palette['id']}/targets", {"name": "even", "color": color})
    tubes = dict.fromkeys(ones, {"dabs": 10_000, "dab_mg": 50})
    call(student, "PUT", f"/kits/{palette['id']}", {"spoonful_mg": 1_000, "tubes": tubes})
    for _ in range(260):
        mixture = call(student, "POST", "/mixtures", {"palette": palette["id"], "target": target["id"], "add": ones})
        assert call(student, "POST", f"/mixtures/{mixture['id']}/measurements", {"color": color})["is_matched"]


def take_back_steps(student, palette, longest, rng):
    """Takes back the longest mixture's last steps, measuring it before each undo."""
    kit, path = f"/kits/{palette['id']}", f"/mixtures/{longest['id']}"
    steps = longest["recipe"]["steps"]
    for left in range(199, 195, -1):
        tubes = {name: {"dabs": 0, "dab_mg": dabs["dab_mg"]} for name, dabs in steps[left]["add"].items()}
        call(student, "PUT", kit, {"spoonful_mg": 100_000, "tubes": tubes})
        call(student, "POST", f"{path}/measurements", {"color": [rng.random() for _ in range(BANDS)]})
        assert call(student, "POST", f"{path}/undo")["recipe"]["steps"] == steps[:left]
        for name, tube in call(student, "GET", kit)["tubes"].items():
            assert tube["dabs"] == steps[left]["add"][name]["dabs"] and tube["measurements"] == 60


def measure_with_tiny_coefficients(teacher, student, rng, **amount):
    """Each paint only absorbs or only scatters in each band, and has 5e-324 in place of 0."""
    palette = largest_palette()
    for paint in palette["paints"][1:]:
        for band, absorption in enumerate(paint["absorption"]):
            paint["scattering" if absorption > 0.1 else "absorption"][band] = 5e-324
    palette = call(teacher, "POST", "/palettes", palette)
    names = [paint["name"] for paint in palette["paints"]]
    noise = lambda: [rng.random() for _ in range(BANDS)]
    target = call(teacher, "POST", f"/palettes/{palette['id']}/targets", {"name": "noise", "color": noise(), "tolerance": 0.1})
    tubes = {name: {"dabs": 10_000, "dab_mg": 10_000} for name in names}
    tubes[names[1]]["dab_mg"] = 1
    call(student, "PUT", f"/kits/{palette['id']}", {"spoonful_mg": 1_000, "tubes": tubes})
    mixture = call(student, "POST", "/mixtures", {"palette": palette["id"], "target": target["id"], "add": dict.fromkeys(names, 1), **amount})
    color = noise()
    reply = call(student, "POST", f"/mixtures/{mixture['id']}/measurements", {"color": color})
    assert reply["measurement"]["color"] == color and "suggestion" in reply["advice"]


def measure_with_any_spoonful(teacher, student, palette, rng):
    """The target is within reach but hard to hit, so the search for a full plan runs its course."""
    names = [paint["name"] for paint in palette["paints"]]
    goal = real_color(palette, dict.fromkeys(names, 1), {name: rng.random() for name in names})
    target = {"name": "goal", "color": goal, "tolerance": rng.choice([0.1, 1])}
    target = call(teacher, "POST", f"/palettes/{palette['id']}/targets", target)
    tubes = {name: {"dabs": 10_000, "dab_mg": rng.choice([1, 100, 10_000])} for name in names}
    call(student, "PUT", f"/kits/{palette['id']}", {"spoonful_mg": rng.choice([1, 1, 300, 100_000]), "tubes": tubes})
    guess = {name: rng.randint(1, rng.choice([5, 5_000])) for name in names}
    new = {"palette": palette["id"], "target": target["id"], "add": guess, "need_mg": rng.choice([1, 5_000, 1_000_000])}
    mixture = call(student, "POST", "/mixtures", new)
    held = {name: paint["in_mixture_mg"] for name, paint in mixture["recipe"]["paints"].items()}
    color = real_color(palette, dict.fromkeys(names, 1), held)
    advice = call(student, "POST", f"/mixtures/{mixture['id']}/measurements", {"color": color})["advice"]
    assert advice == call(student, "GET", f"/mixtures/{mixture['id']}/advice")


def measure_where_any_dabs_match(teacher, student, rng, **amount):
    """Each paint is nearly the target's color, so every plan of up to four dabs has to be weighed."""
    palette = largest_palette()
    for paint in palette["paints"]:
        paint["absorption"] = [1 + rng.random() / 10 for _ in range(BANDS)]
        paint["scattering"] = [1.0] * BANDS
    palette = call(teacher, "POST", "/palettes", palette)
    names = [paint["name"] for paint in palette["paints"]]
    target = call(teacher, "POST", f"/palettes/{palette['id']}/targets", {"name": "gray", "color": [0.26] * BANDS, "tolerance": 20})
    tubes = {name: {"dabs": 10_000, "dab_mg": rng.randint(5_000, 10_000)} for name in names}
    tubes[names[0]]["dab_mg"] = 1
    call(student, "PUT", f"/kits/{palette['id']}", {"spoonful_mg": 1, "tubes": tubes})
    mixture = call(student, "POST", "/mixtures", {"palette": palette["id"], "target": target["id"], "add": {names[0]: 2}, **amount})
    advice = call(student, "POST", f"/mixtures/{mixture['id']}/measurements", {"color": [0.9] * BANDS})["advice"]
    assert advice["suggestion"]["is_predicted_to_match"] and advice["alternative"]["is_predicted_to_match"]


def measure_swatches_that_disagree(teacher, student, palette, rng):
    """Each pair of swatches shows other strengths, so weighing them runs its course."""
    names = [paint["name"] for paint in palette["paints"]]
    goal = real_color(palette, dict.fromkeys(names, 1), {name: rng.random() for name in names})
    target = call(teacher, "POST", f"/palettes/{palette['id']}/targets", {"name": "goal", "color": goal, "tolerance": 0.1})
    tubes = {name: {"dabs": 10_000, "dab_mg": 50} for name in names}
    call(student, "PUT", f"/kits/{palette['id']}", {"spoonful_mg": 300, "tubes": tubes})
    for _ in range(31):
        strengths = {name: 4 ** rng.uniform(-1, 1) for name in names}
        guess = {name: rng.randint(1, 20) for name in names}
        for _ in range(2):
            new = {"palette": palette["id"], "target": target["id"], "add": guess, "need_mg": 50_000}
            path = "/mixtures/" + call(student, "POST", "/mixtures", new)["id"]
            call(student, "POST", f"{path}/measurements", {"color": real_color(palette, strengths, guess)})
    call(student, "POST", f"{path}/steps", {"add": guess})
    call(student, "POST", f"{path}/undo")
    call(student, "DELETE", path)
    assert all(tube["measurements"] == 60 for tube in call(student, "GET", f"/kits/{palette['id']}")["tubes"].values())


server = start()
try:
    teacher, ann = sign_in("/login", "teacher"), sign_in("/join", "ann")
    palette = call(teacher, "POST", "/palettes", largest_palette())
    rng = random.Random(1)
    strengths = {paint["name"]: 2 ** rng.uniform(-1, 1) for paint in palette["paints"]}
    tubes = {name: {"dabs": 10_000, "dab_mg": 50} for name in strengths}
    call(ann, "PUT", f"/kits/{palette['id']}", {"spoonful_mg": 1_000, "tubes": tubes})
    recipes = [coach_to_a_match(teacher, ann, palette, strengths, rng) for _ in range(8)]
    for spoonful_mg, need_mg in [(1, 1), (1, 300_000), (1_000, 20_000), (100_000, 100_000)]:
        call(ann, "PUT", f"/kits/{palette['id']}", {"spoonful_mg": spoonful_mg, "tubes": tubes})
        recipes.append(coach_to_a_match(teacher, ann, palette, strengths, rng, need_mg=need_mg))
        assert recipes[-1]["short_mg"] == 0 and recipes[-1]["recipe"]["weight_mg"] >= need_mg
    print("steps to a match:", [len(recipe["recipe"]["steps"]) for recipe in recipes])
    # Without an amount, a measurement does only the first part of this work.
    longest = fill_a_mixture(teacher, ann, palette, rng, need_mg=1_000_000)
    for _ in range(24):
        measure_with_any_spoonful(teacher, ann, palette, rng)

    server.kill()
    server.wait()
    server = start()
    assert call(ann, "GET", "/palettes")["items"] == [palette]
    assert [call(ann, "GET", f"/recipes/{recipe['id']}") for recipe in recipes] == recipes
    assert call(ann, "GET", f"/mixtures/{longest['id']}") == longest
    fill_her_measurements(teacher, ann, palette)
    take_back_steps(ann, palette, longest, rng)
    call(ann, "DELETE", f"/mixtures/{longest['id']}")
    for seed in range(8):
        measure_with_tiny_coefficients(teacher, ann, random.Random(seed))
        measure_with_tiny_coefficients(teacher, ann, random.Random(seed), need_mg=1_000_000)
    measure_where_any_dabs_match(teacher, ann, rng)
    measure_where_any_dabs_match(teacher, ann, rng, need_mg=1)
    measure_swatches_that_disagree(teacher, sign_in("/join", "bo"), palette, rng)
    for route, seconds in slowest.items():
        print(f"{route}: at most {seconds * 1000:.0f} ms")

    server.terminate()
    assert server.wait(timeout=20) == 0, "the server didn't stop cleanly"
finally:
    server.kill()
