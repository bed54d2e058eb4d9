#!/usr/bin/env python3
"""Runs large files through the built program, and checks what it prints against SPEC.md's rules."""
import os
import random
import subprocess
from collections import Counter

RNG = random.Random(1)
PARTS = ["soprano", "alto", "tenor", "bass"]

# An oratorio has 200 singers and 100 phrases.
CHORUS = [(PARTS[n // 50], RNG.randint(7, 14), RNG.choice([0.5, 0.75, 1, 1.5])) for n in range(200)]
LENGTHS = [RNG.randint(8, 64) for _ in range(100)]
ORATORIO = [(n, [(at, at + 4) for at in range(2, n - 4, 8)]) for n in LENGTHS]

STADIUM = [(PARTS[n % 4], 8, 1) for n in range(20_000)]
ANTHEM = [(64, [(4, 8)])]

TRIO = [("alto", 8, 1)] * 3
DRONE = [(100_000, [])]

GIANTS = [("alto", 600_000_000, 0.25)] * 3
LONGEST_PHRASE = [(1_000_000_000, [(0, 500_000_000)])]

# Of these 20,000 altos, only the second and the last but one have to breathe in the Amen, and
# they'd both like to do it in its window.
ALTO_LINES = ["part alto: at least 0"] + [
    f"singer s{n}: alto, lasts {8 if n in (1, 19_998) else 20}, breathes 1" for n in range(20_000)
]
AMEN_LINES = ["phrase Amen: 16", "protect: 6 to 10"]


def run(text, absent=()):
    options = [f"--absent=s{number}" for number in absent]
    command = [os.environ["PROGRAM"], *options, "-"]
    return subprocess.run(command, input=text, text=True, capture_output=True, timeout=120)


def plan_and_check(
    singers, minimum, phrases, rests=lambda length: [], holds=lambda length: [], absent=()
):
    """Plans for one row of (part, capacity, breath), and phrases of (length, windows).

    The rests and holds are for every part. Each kind is in order, and doesn't touch itself.
    Returns each phrase's breaths, for the singers who aren't absent.
    """
    sizes = Counter(part for part, _, _ in singers)
    lines = [f"part {part}: at least {minimum}" for part in sizes]
    for number, (part, capacity, breath) in enumerate(singers):
        lines.append(f"singer s{number}: {part}, lasts {capacity}, breathes {breath}")
    lines.append("row: " + ", ".join(f"s{number}" for number in range(len(singers))))
    for length, windows in phrases:
        lines.append(f"phrase Amen: {length}")
        lines += [f"protect: {start} to {end}" for start, end in windows]
        lines += [f"rest: {start} to {end}" for start, end in rests(length)]
        lines += [f"hold: {start} to {end}" for start, end in holds(length)]

    result = run("\n".join(lines), absent)
    assert result.returncode == 0, result.stderr
    blocks = result.stdout.split("\n\n")
    assert len(blocks) == len(phrases)
    numbers = [number for number in range(len(singers)) if number not in absent]
    present = [singers[number] for number in numbers]
    plans = []
    for (length, windows), block in zip(phrases, blocks):
        rows = block.splitlines()[1:]
        assert len(rows) == len(singers)
        assert all(rows[at].split() == [f"s{at}", singers[at][0], "absent"] for at in absent)
        plan = [read_breaths(number, rows[number]) for number in numbers]
        plans.append(plan)
        check_lungs(present, plan, length, rests(length))
        all_breaths = [breath for own in plan for breath in own]
        assert most_at_once(all_breaths, holds(length), is_inside=True) == 0
        for part in sizes:
            size = sum(singer[0] == part for singer in present)
            breaths = [b for singer, own in zip(present, plan) if singer[0] == part for b in own]
            assert size - most_at_once(breaths, rests(length), is_inside=False) >= minimum
        for start, end in windows:
            inside = [any(a < end and start < b for a, b in own) for own in plan]
            assert not any(left and right for left, right in zip(inside, inside[1:]))
    return plans


def read_breaths(number, row):
    name, _, breaths = row.split(None, 2)
    assert name == f"s{number}"
    if breaths == "no breath":
        return []
    return [tuple(map(float, breath.split(" to "))) for breath in breaths.split(", ")]


def check_lungs(singers, plan, length, rests):
    for (_, capacity, breath), own in zip(singers, plan):
        assert all(0 <= start and start + breath == end <= length for start, end in own)
        assert all(earlier[1] <= later[0] for earlier, later in zip(own, own[1:]))
        air = [(a, b) for a, b in rests if b - a >= breath or a == 0 or b == length]
        resumed = 0
        for start, end in sorted(own + air):
            assert start - resumed <= capacity
            resumed = max(resumed, end)
        assert length - resumed <= capacity


def most_at_once(breaths, stretches, is_inside):
    """Counts the breaths that are under way together, either inside the stretches or outside."""
    changes = Counter()
    for start, end in breaths:
        changes[start] += 1
        changes[end] -= 1
    edges = {edge for stretch in stretches for edge in stretch}
    silent = most = 0
    inside = False
    for moment in sorted(edges | set(changes)):
        silent += changes[moment]
        inside ^= moment in edges
        if inside == is_inside:
            most = max(most, silent)
    return most


def test_an_oratorio():
    plan_and_check(CHORUS, 42, ORATORIO)


def test_an_oratorio_with_rests_and_holds():
    plan_and_check(
        CHORUS,
        42,
        ORATORIO,
        rests=lambda length: [(0, 2)] + [(at, at + 0.5) for at in range(7, length - 2, 12)],
        holds=lambda length: [(2, 3), (length - 2, length)],
    )


def test_an_oratorio_with_absences():
    plan_and_check(CHORUS, 42, ORATORIO, absent=[7, 99])


def test_absences_move_no_breath_if_there_are_voices_to_spare_and_no_windows():
    phrases = [(n, []) for n in LENGTHS]
    usual = plan_and_check(CHORUS, 30, phrases)
    assert plan_and_check(CHORUS, 30, phrases, absent=range(0, 200, 50)) == [
        [own for number, own in enumerate(plan) if number % 50] for plan in usual
    ]


def test_a_stadium():
    plan_and_check(STADIUM, 4_000, ANTHEM)


def test_a_stadium_with_rests_and_holds():
    plan_and_check(
        STADIUM,
        4_000,
        ANTHEM,
        rests=lambda length: [(0, 2), (30, 32), (40, 40.5)],
        holds=lambda length: [(62, 64)],
    )


def test_a_stadium_with_absences():
    plan_and_check(STADIUM, 2_500, ANTHEM, absent=range(0, 20_000, 3))


def test_a_drone():
    plan_and_check(TRIO, 2, DRONE)


def test_a_drone_with_rests_and_holds():
    plan_and_check(
        TRIO,
        2,
        DRONE,
        rests=lambda length: [(at, at + 0.5) for at in range(1, length, 2)],
        holds=lambda length: [(at, at + 2) for at in range(3, length - 9, 10)],
    )


def test_the_longest_phrase():
    plan_and_check(GIANTS, 2, LONGEST_PHRASE)


def test_the_longest_phrase_with_a_rest_and_a_hold():
    plan_and_check(
        GIANTS,
        2,
        LONGEST_PHRASE,
        rests=lambda length: [(0, 1_000)],
        holds=lambda length: [(700_000_000, length)],
    )


def test_the_longest_phrase_has_too_many_breaths_to_hold_for_ordinary_lungs():
    lines = ["part alto: at least 0", "singer Ann: alto, lasts 8, breathes 1"]
    result = run("\n".join([*lines, "phrase Om: 1000000000"]))
    assert result.returncode == 3 and "Om: the search gave up" in result.stderr, result.stderr


def test_a_large_ring_closes_over_its_first_and_last_singers():
    ring = "row: " + ", ".join(f"s{n}" for n in [*range(20_000), 0])
    result = run("\n".join([*ALTO_LINES, ring, *AMEN_LINES]), absent=[0, 19_999])
    heading, *rows = result.stdout.splitlines()
    assert result.returncode == 0, result.stderr
    assert heading == "Phrase 1, Amen (16 beats), planned afresh", heading
    assert not all(any(a < 10 and 6 < b for a, b in read_breaths(n, rows[n])) for n in (1, 19_998))


def test_the_last_of_many_singers_is_found_to_be_in_no_row():
    result = run("\n".join([*ALTO_LINES, *(f"row: s{n}" for n in range(19_999)), *AMEN_LINES]))
    assert result.returncode == 2, result.stderr
    assert "line 20001: s19999 is in no row" in result.stderr, result.stderr


def test_a_rest_is_found_under_the_last_of_many_commented_out_phrases():
    result = run("\n".join([*AMEN_LINES, *["# phrase Hymn #12: 16"] * 200_000, "rest: 7 to 9"]))
    assert result.returncode == 2 and "line 200003: " in result.stderr, result.stderr


if __name__ == "__main__":
    for name, test in list(globals().items()):
        if name.startswith("test_"):
            test()
            print(f"passed: {name}")
