#!/usr/bin/env python3
"""Measures, in Chromium, the names that the built program, $PROGRAM, writes outside its views."""
import random
import re
import shlex
import string

from chromium import overlap, play
from program import SOLAR_SYSTEM

# Reports the words that are on show outside the views.
WORDS = """
document.body.textContent = JSON.stringify(TIMES.map(time => {
  svg.setCurrentTime(time);
  return {
    page: box(all(".backdrop")[0]),
    words: shown("text").filter(e => !e.closest(".name, .who-passes, .mark, #overhead [clip-path]"))
      .map(e => ({ text: e.textContent, box: box(e), size: parseFloat(style(e).fontSize) })),
  };
}));
"""


def assert_names_fit(orbits, options, phrases):
    """Each phrase has a name and some words with a gap for it, which have to be on show at some time.

    They're always inside the picture, clear of other words and at least 11 pixels high.
    """
    missing = set(phrases)
    for seen in play(orbits, f"{shlex.join(options)} --seconds 27", list(range(30)), WORDS):
        left, top, right, bottom = seen["page"]
        for name, phrase in phrases:
            spellings = [name] if len(name) <= 30 else [name, f"{name[:30].rstrip()}…"]
            pattern = phrase.format(f"({'|'.join(map(re.escape, spellings))})")
            for it in [it for it in seen["words"] if re.fullmatch(pattern, it["text"])]:
                missing.discard((name, phrase))
                box = it["box"]
                assert left <= box[0] and top <= box[1] and box[2] <= right and box[3] <= bottom, ("cut off", it)
                covered = [other for other in seen["words"] if other is not it and overlap(box, other["box"])]
                assert not covered and it["size"] >= 11, ("hard to read", it, covered)
    assert not missing, missing


def as_home(name):
    return [(name, "Why planets go backward, as seen from {}"), (name, "The sky from {}")]


def as_neighbor(name):
    return [(name, "{}"), (name, "Close-up of {}'s loop"), (name, ".*: {} stops and turns .*")]


def assert_loop_fits(orbits, home, name, *options):
    phrases = as_home(home) + as_neighbor(name) + [(name, "{} goes backward for .*")]
    assert_names_fit(orbits, [f"--home={home}", f"--loop={name}", *options], phrases)


ROSETTA = "67P/Churyumov-Gerasimenko"
assert_loop_fits(f"{SOLAR_SYSTEM}{ROSETTA},3.463,0.641,7.04,2354,50.1,62.9,340,", "Earth", ROSETTA)


def orbits(home, name, starts=(0, 90)):
    rows = [f"{home},1,0,0,365,{starts[0]}", f"{name},1.5,0.1,4,670,{starts[1]}", "Io,0.5,0,3,129,0"]
    return "\n".join(["name,size,shape,tilt,period,start", *rows])


def any_name(rng, letters):
    return "".join(rng.choice(letters) for _ in range(rng.randint(10, 40))).strip()


# These are as wide as 30 characters get in several scripts, and longer, and then of any length.
NAMES = ["W" * 30, "@" * 30, "Щ" * 30, "星" * 30, "🪐" * 30, "ש" * 30, "Long" * 99]
rng = random.Random(1)
for letters in [string.ascii_letters, string.ascii_lowercase + "   ", "0123456789/-()", "żółćÆíΩψЖю"]:
    NAMES += [" ".join(any_name(rng, letters).split()) for _ in range(2)]

# Each is home's in one film and a neighbor's in the next.
for home, name in zip(NAMES, NAMES[1:] + NAMES[:1]):
    assert_loop_fits(orbits(home, name), home, name, "--epoch", "2027-01-01", "--watch", "Io")

# A film may have no reversal, or very long day numbers.
for home in ["W" * 30, "Long" * 99]:
    nothing = [(home, "Seen from {}, no neighbor reverses in these days")]
    assert_names_fit(orbits(home, "Red"), ["--home", home, "--watch", "Red", "--days", "9"], as_home(home) + nothing)

home, name = NAMES[:2]
far_off = ["--home", home, "--watch", name, "--from", "-1e30", "--days", "2500"]
assert_names_fit(orbits(home, name), far_off, as_home(home) + as_neighbor(name))
