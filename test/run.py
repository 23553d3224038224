#!/usr/bin/env python3
"""Runs the built server on real sockets and files, at the largest sizes that it allows.

It starts in an empty folder, with the program's path in PROGRAM and its address in URL.
"""
import json
import math
import os
import random
import subprocess
import time
import urllib.request

BANDS, PAINTS = 40, 16
slowest = {}


def start():
    teacher = {"TEACHER_NAME": "teacher", "TEACHER_PASSWORD": "a long password"}
    server = subprocess.Popen(
        [os.environ["PROGRAM"]], env={**os.environ, **teacher}, stdout=subprocess.PIPE
    )
    assert server.stdout.readline(), "the server didn't start"
    return server


def call(token, method, path, body=None):
    request = urllib.request.Request(os.environ["URL"] + path, method=method)
    if token:
        request.add_header("Authorization", f"Bearer {token}")
    if body is not None:
        request.add_header("Content-Type", "application/json")
        request.data = json.dumps(body).encode()
    began = time.monotonic()
    with urllib.request.urlopen(request, timeout=60) as reply:
        answer = json.loads(reply.read() or "null")
    route = f"{method} {'/'.join(path.split('/')[1::2])}"
    if answer and "need_mg" in answer:
        route += ", with an amount"
    slowest[route] = max(slowest.get(route, 0), time.monotonic() - began)
    return answer


def sign_in(path, name):
    return call(None, "POST", path, {"name": name, "password": "a long password"})["token"]


def largest_palette():
    """A white, and paints that each absorb most in a different part of the spectrum."""
    paints = [{"name": "paint 0", "absorption": [0.005] * BANDS, "scattering": [1.0] * BANDS}]
    for paint in range(1, PAINTS):
        peak = BANDS * paint / PAINTS
        absorption = [0.02 + 4 * math.exp(-(((band - peak) / 4) ** 2)) for band in range(BANDS)]
        scattering = [0.3 + 0.2 * math.sin(paint + band / 9) for band in range(BANDS)]
        paints.append({"name": f"paint {paint}", "absorption": absorption, "scattering": scattering})
    return {"name": "Largest", "bands": [f"band {band}" for band in range(BANDS)], "paints": paints}


def real_color(palette, strengths, weights):
    """Kubelka and Munk's formula, for a student whose paints have these strengths."""
    color = []
    for band in range(BANDS):
        k, s = (
            sum(weights.get(p["name"], 0) * strengths[p["name"]] * p[kind][band] for p in palette["paints"])
            for kind in ("absorption", "scattering")
        )
        color.append(1 + k / s - math.sqrt((k / s) ** 2 + 2 * k / s))
    return color


def noise(rng):
    return [rng.random() for _ in range(BANDS)]


def tubes_of(names, dab_mg):
    """A full tube of each paint."""
    return {name: {"dabs": 10_000, "dab_mg": dab_mg} for name in names}


def heaviest_tubes(names):
    """The heaviest dabs, except that one paint has the lightest."""
    return tubes_of(names, 10_000) | tubes_of([names[1]], 1)


def weights_in(mixture):
    return {name: paint["in_mixture_mg"] for name, paint in mixture["recipe"]["paints"].items()}


class Desk:
    """A student's work with one published palette, for which the teacher sets each target."""

    def __init__(self, teacher, student, palette):
        self.teacher, self.student, self.palette = teacher, student, palette
        self.names = [paint["name"] for paint in palette["paints"]]

    def with_new_palette(self, palette):
        return Desk(self.teacher, self.student, call(self.teacher, "POST", "/palettes", palette))

    def teachers_color(self, weights):
        return real_color(self.palette, dict.fromkeys(self.names, 1), weights)

    def set_target(self, color, tolerance=1):
        target = {"name": "goal", "color": color, "tolerance": tolerance}
        return call(self.teacher, "POST", f"/palettes/{self.palette['id']}/targets", target)

    def put_kit(self, spoonful_mg, tubes):
        kit = {"spoonful_mg": spoonful_mg, "tubes": tubes}
        call(self.student, "PUT", f"/kits/{self.palette['id']}", kit)

    def tubes(self):
        return call(self.student, "GET", f"/kits/{self.palette['id']}")["tubes"]

    def begin(self, target, add, **amount):
        new = {"palette": self.palette["id"], "target": target["id"], "add": add, **amount}
        return call(self.student, "POST", "/mixtures", new)

    def send(self, method, mixture, route="", body=None):
        return call(self.student, method, f"/mixtures/{mixture['id']}{route}", body)

    def step(self, mixture, step):
        return self.send("POST", mixture, "/steps", step)

    def measure(self, mixture, color):
        return self.send("POST", mixture, "/measurements", {"color": color})

    def saved_recipe(self, mixture):
        return call(self.student, "GET", f"/recipes/{mixture['id']}")


def coach_to_a_match(desk, strengths, rng, **amount):
    """Follows the advice, and returns the saved recipe."""
    goal = {name: rng.random() for name in rng.sample(sorted(strengths), 5)} | {"paint 0": 3}
    target = desk.set_target(real_color(desk.palette, strengths, goal))
    mixture = desk.begin(target, {name: rng.randint(1, 5) for name in desk.names}, **amount)
    for _ in range(12):
        advice = desk.measure(mixture, real_color(desk.palette, strengths, weights_in(mixture)))["advice"]
        if advice["action"] == "matched":
            return desk.saved_recipe(mixture)
        mixture = desk.step(mixture, advice["suggestion"]["step"])
    raise AssertionError("the advice didn't lead to a match")


def fill_a_mixture(desk, rng, **amount):
    """Takes every step allowed, with the heaviest dabs, and measurements that make no sense."""
    target = desk.set_target(noise(rng), tolerance=0.1)
    desk.put_kit(100_000, heaviest_tubes(desk.names))
    mixture = desk.begin(target, {desk.names[0]: 100}, **amount)
    for step in range(1, 200):
        desk.put_kit(100_000, heaviest_tubes(desk.names))
        if step <= 64 or step == 199:
            desk.measure(mixture, noise(rng))
        most = 10_000 if step > 64 else 10
        add = {name: rng.randint(1, most) for name in desk.names}
        mixture = desk.step(mixture, {"keep_mg": int(mixture["recipe"]["weight_mg"]) - 7, "add": add})
    desk.send("GET", mixture, "/advice")
    return desk.send("GET", mixture)


def fill_her_measurements(desk):
    """Measures as many mixtures as her kit keeps. Each one matches, so there's no slow search."""
    one_of_each = dict.fromkeys(desk.names, 1)
    color = desk.teachers_color(one_of_each)
    target = desk.set_target(color)
    desk.put_kit(1_000, tubes_of(desk.names, 50))
    for _ in range(260):
        assert desk.measure(desk.begin(target, one_of_each), color)["is_matched"]


def take_back_steps(desk, longest, rng):
    """Takes back the longest mixture's last steps, measuring it before each undo."""
    steps = longest["recipe"]["steps"]
    for left in range(199, 195, -1):
        added = steps[left]["add"]
        desk.put_kit(100_000, {name: {"dabs": 0, "dab_mg": dabs["dab_mg"]} for name, dabs in added.items()})
        desk.measure(longest, noise(rng))
        assert desk.send("POST", longest, "/undo")["recipe"]["steps"] == steps[:left]
        for name, tube in desk.tubes().items():
            assert tube["dabs"] == added[name]["dabs"] and tube["measurements"] == 60


def measure_with_tiny_coefficients(desk, rng, **amount):
    """Each paint only absorbs or only scatters in each band, and has 5e-324 in place of 0."""
    palette = largest_palette()
    for paint in palette["paints"][1:]:
        for band, absorption in enumerate(paint["absorption"]):
            paint["scattering" if absorption > 0.1 else "absorption"][band] = 5e-324
    desk = desk.with_new_palette(palette)
    target = desk.set_target(noise(rng), tolerance=0.1)
    desk.put_kit(1_000, heaviest_tubes(desk.names))
    color = noise(rng)
    reply = desk.measure(desk.begin(target, dict.fromkeys(desk.names, 1), **amount), color)
    assert reply["measurement"]["color"] == color and "suggestion" in reply["advice"]


def measure_with_any_spoonful(desk, rng):
    """The target is within reach but hard to hit, so the search for a full plan runs its course."""
    goal = desk.teachers_color({name: rng.random() for name in desk.names})
    target = desk.set_target(goal, tolerance=rng.choice([0.1, 1]))
    tubes = {name: {"dabs": 10_000, "dab_mg": rng.choice([1, 100, 10_000])} for name in desk.names}
    desk.put_kit(rng.choice([1, 1, 300, 100_000]), tubes)
    guess = {name: rng.randint(1, rng.choice([5, 5_000])) for name in desk.names}
    mixture = desk.begin(target, guess, need_mg=rng.choice([1, 5_000, 1_000_000]))
    advice = desk.measure(mixture, desk.teachers_color(weights_in(mixture)))["advice"]
    assert advice == desk.send("GET", mixture, "/advice")


def measure_where_any_dabs_match(desk, rng, **amount):
    """Each paint is nearly the target's color, so every plan of up to four dabs has to be weighed."""
    palette = largest_palette()
    for paint in palette["paints"]:
        paint["absorption"] = [1 + rng.random() / 10 for _ in range(BANDS)]
        paint["scattering"] = [1.0] * BANDS
    desk = desk.with_new_palette(palette)
    target = desk.set_target([0.26] * BANDS, tolerance=20)
    tubes = {name: {"dabs": 10_000, "dab_mg": rng.randint(5_000, 10_000)} for name in desk.names}
    desk.put_kit(1, tubes | tubes_of([desk.names[0]], 1))
    advice = desk.measure(desk.begin(target, {desk.names[0]: 2}, **amount), [0.9] * BANDS)["advice"]
    assert advice["suggestion"]["is_predicted_to_match"] and advice["alternative"]["is_predicted_to_match"]


def measure_swatches_that_disagree(desk, rng):
    """Each pair of swatches shows other strengths, so weighing them runs its course."""
    goal = desk.teachers_color({name: rng.random() for name in desk.names})
    target = desk.set_target(goal, tolerance=0.1)
    desk.put_kit(300, tubes_of(desk.names, 50))
    for _ in range(31):
        strengths = {name: 4 ** rng.uniform(-1, 1) for name in desk.names}
        guess = {name: rng.randint(1, 20) for name in desk.names}
        for _ in range(2):
            mixture = desk.begin(target, guess, need_mg=50_000)
            desk.measure(mixture, real_color(desk.palette, strengths, guess))
    desk.step(mixture, {"add": guess})
    desk.send("POST", mixture, "/undo")
    desk.send("DELETE", mixture)
    assert all(tube["measurements"] == 60 for tube in desk.tubes().values())


server = start()
try:
    teacher, ann = sign_in("/login", "teacher"), sign_in("/join", "ann")
    palette = call(teacher, "POST", "/palettes", largest_palette())
    desk = Desk(teacher, ann, palette)
    rng = random.Random(1)
    strengths = {name: 2 ** rng.uniform(-1, 1) for name in desk.names}
    desk.put_kit(1_000, tubes_of(desk.names, 50))
    recipes = [coach_to_a_match(desk, strengths, rng) for _ in range(8)]
    for spoonful_mg, need_mg in [(1, 1), (1, 300_000), (1_000, 20_000), (100_000, 100_000)]:
        desk.put_kit(spoonful_mg, tubes_of(desk.names, 50))
        recipes.append(coach_to_a_match(desk, strengths, rng, need_mg=need_mg))
        assert recipes[-1]["short_mg"] == 0 and recipes[-1]["recipe"]["weight_mg"] >= need_mg
    print("steps to a match:", [len(recipe["recipe"]["steps"]) for recipe in recipes])
    # Without an amount, a measurement does only the first part of this work.
    longest = fill_a_mixture(desk, rng, need_mg=1_000_000)
    for _ in range(24):
        measure_with_any_spoonful(desk, rng)

    server.kill()
    server.wait()
    server = start()
    assert call(ann, "GET", "/palettes")["items"] == [palette]
    assert [desk.saved_recipe(recipe) for recipe in recipes] == recipes
    assert desk.send("GET", longest) == longest
    fill_her_measurements(desk)
    take_back_steps(desk, longest, rng)
    desk.send("DELETE", longest)
    for seed in range(8):
        measure_with_tiny_coefficients(desk, random.Random(seed))
        measure_with_tiny_coefficients(desk, random.Random(seed), need_mg=1_000_000)
    measure_where_any_dabs_match(desk, rng)
    measure_where_any_dabs_match(desk, rng, need_mg=1)
    measure_swatches_that_disagree(Desk(teacher, sign_in("/join", "bo"), palette), rng)
    for route, seconds in slowest.items():
        print(f"{route}: at most {seconds * 1000:.0f} ms")

    server.terminate()
    assert server.wait(timeout=20) == 0, "the server didn't stop cleanly"
finally:
    server.kill()
