#!/usr/bin/env python3
"""Runs the built server on real sockets and files, at the largest sizes that it allows.

It starts in an empty folder, with the program's path in PROGRAM and its address in URL.
"""
import json
import math
import os
import subprocess
import urllib.request

BANDS, PAINTS = 40, 16


def start():
    teacher = {"TEACHER_NAME": "teacher", "TEACHER_PASSWORD": "a long password"}
    server = subprocess.Popen(
        [os.environ["PROGRAM"]], env={**os.environ, **teacher}, stdout=subprocess.PIPE
    )
    assert server.stdout.readline(), "the server didn't start"
    return server


def call(token, method, path, body=None):
    request = urllib.request.Request(os.environ["URL"] + path, method=method)
    if token:
        request.add_header("Authorization", f"Bearer {token}")
    if body is not None:
        request.add_header("Content-Type", "application/json")
        request.data = json.dumps(body).encode()
    with urllib.request.urlopen(request, timeout=60) as reply:
        return json.loads(reply.read() or "null")


def sign_in(path, name):
    return call(None, "POST", path, {"name": name, "password": "a long password"})["token"]


def largest_palette():
    """A white, and paints that each absorb most in a different part of the spectrum."""
    paints = [{"name": "paint 0", "absorption": [0.005] * BANDS, "scattering": [1.0] * BANDS}]
    for paint in range(1, PAINTS):
        peak = BANDS * paint / PAINTS
        absorption = [0.02 + 4 * math.exp(-(((band - peak) / 4) ** 2)) for band in range(BANDS)]
        scattering = [0.3 + 0.2 * math.sin(paint + band / 9) for band in range(BANDS)]
        paints.append({"name": f"paint {paint}", "absorption": absorption, "scattering": scattering})
    return {"name": "Largest", "bands": [f"band {band}" for band in range(BANDS)], "paints": paints}


server = start()
try:
    teacher, ann = sign_in("/login", "teacher"), sign_in("/join", "ann")
    palette = call(teacher, "POST", "/palettes", largest_palette())

    server.kill()
    server.wait()
    server = start()
    assert call(ann, "GET", "/palettes")["items"] == [palette]

    server.terminate()
    assert server.wait(timeout=20) == 0, "the server didn't stop cleanly"
finally:
    server.kill()
