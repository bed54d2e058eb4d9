#!/usr/bin/env python3
"""Runs large files through the built program, and checks what it prints against SPEC.md's rules."""
import os
import random
import subprocess
from collections import Counter


def run(text):
    return subprocess.run(
        [os.environ["PROGRAM"], "-"], input=text, text=True, capture_output=True, timeout=120
    )


def check(singers, minimum, phrases):
    """Plans for one row of (part, capacity, breath), and phrases of (length, windows)."""
    sizes = Counter(part for part, _, _ in singers)
    lines = [f"part {part}: at least {minimum}" for part in sizes]
    for number, (part, capacity, breath) in enumerate(singers):
        lines.append(f"singer s{number}: {part}, lasts {capacity}, breathes {breath}")
    lines.append("row: " + ", ".join(f"s{number}" for number in range(len(singers))))
    for length, windows in phrases:
        lines.append(f"phrase Amen: {length}")
        lines += [f"protect: {start} to {end}" for start, end in windows]

    result = run("\n".join(lines))
    assert result.returncode == 0, result.stderr
    blocks = result.stdout.split("\n\n")
    assert len(blocks) == len(phrases)
    for (length, windows), block in zip(phrases, blocks):
        rows = block.splitlines()[1:]
        assert len(rows) == len(singers)
        plan = [read_breaths(number, row) for number, row in enumerate(rows)]
        check_lungs(singers, plan, length)
        for part, size in sizes.items():
            breaths = [b for singer, own in zip(singers, plan) if singer[0] == part for b in own]
            assert size - most_at_once(breaths) >= minimum
        for start, end in windows:
            inside = [any(a < end and start < b for a, b in own) for own in plan]
            assert not any(left and right for left, right in zip(inside, inside[1:]))


def read_breaths(number, row):
    name, _, breaths = row.split(None, 2)
    assert name == f"s{number}"
    if breaths == "no breath":
        return []
    return [tuple(map(float, breath.split(" to "))) for breath in breaths.split(", ")]


def check_lungs(singers, plan, length):
    for (_, capacity, breath), own in zip(singers, plan):
        resumed = 0
        for start, end in own:
            assert 0 <= start - resumed <= capacity and end - start == breath
            resumed = end
        assert 0 <= length - resumed <= capacity


def most_at_once(breaths):
    silent = most = 0
    for _, change in sorted([(a, 1) for a, _ in breaths] + [(b, -1) for _, b in breaths]):
        silent += change
        most = max(most, silent)
    return most


rng = random.Random(1)
parts = ["soprano", "alto", "tenor", "bass"]

# An oratorio: 200 singers and 100 phrases.
chorus = [(parts[n // 50], rng.randint(7, 14), rng.choice([0.5, 0.75, 1, 1.5])) for n in range(200)]
lengths = [rng.randint(8, 64) for _ in range(100)]
check(chorus, 42, [(n, [(at, at + 4) for at in range(2, n - 4, 8)]) for n in lengths])

# A stadium, a drone, and the longest phrase that a file can have.
check([(parts[n % 4], 8, 1) for n in range(20_000)], 4_000, [(64, [(4, 8)])])
check([("alto", 8, 1)] * 3, 2, [(100_000, [])])
check([("alto", 600_000_000, 0.25)] * 3, 2, [(1_000_000_000, [(0, 500_000_000)])])

# That length with ordinary lungs would need too many breaths to hold.
result = run("part alto: at least 0\nsinger Ann: alto, lasts 8, breathes 1\nphrase Om: 1000000000")
assert result.returncode == 3 and "Om: the search gave up" in result.stderr, result.stderr
