"""Plays films in Chromium, for the scripts beside it. One that imports this is skipped if it can't."""
import html
import json
import os
import re
import shlex
import shutil
import subprocess
import sys

from program import output_of

HELPERS = """
const svg = document.querySelector("svg");
const all = (selector, inside = svg) => [...inside.querySelectorAll(selector)];
const style = getComputedStyle;
const isShown = e => e == svg || (style(e).display != "none" && isShown(e.parentNode));
const shown = selector => all(selector).filter(isShown);
const box = e => { const r = e.getBoundingClientRect(); return [r.left, r.top, r.right, r.bottom]; };
svg.pauseAnimations();
"""


def open_page(body):
    """Returns the text that the page is left with, or None if Chromium didn't show it."""
    with open("page.html", "w", encoding="utf-8") as file:
        file.write(f'<!doctype html><meta charset="utf-8"><body>{body}</body>')

    # Chromium won't start as root with its sandbox. It opens only this page.
    flags = ["--no-sandbox"] if os.geteuid() == 0 else []
    flags += ["--headless", "--disable-background-networking", "--user-data-dir=profile"]
    flags += ["--virtual-time-budget=1000", "--window-size=1700,1300"]
    command = ["chromium", *flags, "--dump-dom", f"file://{os.path.abspath('page.html')}"]
    page = subprocess.run(command, capture_output=True, encoding="utf-8", timeout=120).stdout
    found = re.search("<body>(.*)</body>", page, re.DOTALL)
    return found and html.unescape(found[1])


if not shutil.which("chromium") or open_page("ready") != "ready":
    with open(os.environ["SKIP_FILE"], "w", encoding="utf-8") as file:
        file.write("Chromium doesn't run here")
    sys.exit(0)


def play(orbits, options, times, measure):
    """Returns what the script `measure` reports of a film."""
    svg = output_of(orbits, *shlex.split(options))

    # An SVG's clock only starts after the page has loaded.
    script = f"const TIMES = {times}; onload = () => setTimeout(() => {{ {HELPERS}{measure} }}, 100)"

    # At this size, a pixel of the screen is one of the picture's.
    return json.loads(open_page(f'<div style="width: 1600px">{svg}</div><script>{script}</script>'))


def overlap(a, b):
    return a[0] < b[2] and b[0] < a[2] and a[1] < b[3] and b[1] < a[3]
