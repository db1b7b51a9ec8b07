#!/usr/bin/env python3
"""Times the built program, $PROGRAM, on large catalogs of which it shows only two planets."""
from program import SOLAR_SYSTEM, run

ROWS = SOLAR_SYSTEM.splitlines()


def run_in_time(rows, *options):
    return run("\n".join(rows), "--home", "Earth", *options, most_seconds=5)


def asteroids(count, name=lambda i: f"A{i}", color=lambda i: ""):
    return [f"{name(i)},2.2,0.1,5,1192,0,0,{i * 137 % 360},{color(i)}" for i in range(1, count + 1)]


def without_colors(rows):
    return [row.rpartition(",")[0] for row in rows]


def assert_no_difference(few, many, *options):
    expected = run_in_time(few, *options)
    assert expected[0] == 0 and run_in_time(many, *options) == expected


for output in [["--list"], []]:
    assert_no_difference(ROWS, ROWS + asteroids(30_000), "--loop", "Mars", *output)
    plain = without_colors(ROWS + asteroids(100_000))
    assert_no_difference(plain[:7], plain, "--loop", "Mars", *output)

# However the other rows are named, colored or placed, 200,000 of them take seconds at most. Work
# that compared each with the rest would take minutes.
NAMES = [lambda i: f"A{i}", lambda i: f"Minor planet of the main belt {i:07}", lambda i: f"Ж{-i}"]
COLORS = [
    lambda i: "",
    lambda i: "#5cb8ff",
    lambda i: f"#{i * 7919 % 2**24:06x}",
    lambda i: f"#{i * 7919 % 2**24:06x}" if i % 2 else "",
]

for number, color in enumerate(COLORS):
    others = asteroids(200_000, NAMES[number % len(NAMES)], color)
    header, *planets = ROWS
    assert_no_difference(ROWS, [header, *others, *planets], "--watch", "Mars", "--fit", "Mars")
    assert_no_difference(ROWS, [header, *planets, *others], "--loop", "Mars", "--list")

# So does refusing them for their very last row.
for last, message in [
    ("a7,3,0.1,5,1898,0,0,0,", "two planets are called a7"),
    ("B,3,1,5,1898,0,0,0,", "shape: must be at least 0 and less than 1, on line 200008"),
]:
    refusal = run_in_time([*ROWS, *asteroids(200_000), last], "--loop", "Mars")
    assert refusal == (2, "", f"backward: {message}\n"), refusal
