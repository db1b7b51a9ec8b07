#!/usr/bin/env python3
"""Plays what the built program, $PROGRAM, draws in Chromium, and measures what's on the screen.

The tests in src/ have their own player, which knows nothing of style.svg, and could share a mistaken
belief about SVG with the program.
"""
import datetime
import math
import random

from chromium import overlap, play
from program import SOLAR_SYSTEM

# These are in seconds. The last is in the second showing.
TIMES = [quarters / 4 for quarters in range(120)] + [30.25]


def meets(box, badge):
    """Whether a box reaches into a round badge."""
    x, y = (badge[0] + badge[2]) / 2, (badge[1] + badge[3]) / 2
    return math.hypot(max(box[0] - x, 0, x - box[2]), max(box[1] - y, 0, y - box[3])) < 10


def letters(seen):
    """A text's box has some space above and below its letters."""
    left, top, right, bottom = seen["box"]
    return [left, top + 3, right, bottom - 1]


ORBITS = """name,size,shape,tilt,period,node,start
Home,1,0.02,0,365,0,-90
Red,1.52,0.09,6,687,40,-48
"""

# Reports, at each of some times, all that's visible.
MEASURE = """
const place = e => [e.getCTM().e, e.getCTM().f];
const width = selector => parseFloat(style(all(selector)[0]).strokeWidth);
const numbers = view => shown(`#${view} .mark text`).map(e => +e.textContent).sort();
const tip = trail => {
  const drawn = parseFloat(style(trail).strokeDasharray) - parseFloat(style(trail).strokeDashoffset);
  const point = trail.getPointAtLength(drawn);
  return [point.x, point.y];
};

const seen = TIMES.map(time => {
  svg.setCurrentTime(time);
  return {
    time,
    planets: shown(".planet").map(place),
    globes: shown("#sky-map .going .traveler").map(place),
    tips: shown("#sky-map .trail").map(tip),
    isBackward: shown("#sky-map .going.backward").length > 0,
    isBold: shown(".swinging-back use").length > 0,
    marks: [numbers("overhead"), numbers("sky-map")],
    closeUps: shown(".close-up").length,
    closeUpMarks: numbers("close-ups"),
  };
});
const widths = [
  [".sight path", ".swinging-back use"],
  [".trail.forward", ".trail.backward"],
  [".bar.forward", ".bar.backward"],
].map(pair => pair.map(width));
document.body.textContent = JSON.stringify({ seen, widths });
"""


def check_views_agree(moments):
    """The sky has the overhead view's direction and numbers, and each trail ends at its planet."""
    for seen in moments:
        (home_x, home_y), (red_x, red_y) = seen["planets"]
        sight = math.degrees(math.atan2(home_y - red_y, red_x - home_x))
        assert any(789.9 <= x <= 1560.1 for x, _ in seen["globes"]), seen
        for globe in seen["globes"]:
            longitude = (1560 - globe[0]) / 770 * 360
            assert abs((longitude - sight + 180) % 360 - 180) < 0.1, seen
            assert any(math.dist(tip, globe) < 0.1 for tip in seen["tips"]), seen

        on_orbits, in_sky = seen["marks"]
        assert on_orbits == in_sky == list(range(1, len(in_sky) + 1)), seen
        assert seen["isBold"] == seen["isBackward"] == (len(in_sky) % 2 == 1), seen
        assert seen["closeUps"] == 1, seen
        if seen["isBackward"]:
            assert seen["closeUpMarks"] == in_sky[-1:], seen


def check_film_plays_and_repeats(moments):
    """There are two loops, and then the film starts again."""
    counts = [len(seen["marks"][0]) for seen in moments]
    assert counts[:-1] == sorted(counts[:-1]) and set(counts) == {0, 1, 2, 3, 4}, counts
    assert counts[-1] == 0, counts


def check_backward_lines_are_bolder(widths):
    for forward, backward in widths:
        assert backward >= 2 * forward, widths


def check_plain_film():
    report = play(ORBITS, "--home Home --seconds 27", TIMES, MEASURE)
    check_views_agree(report["seen"])
    check_film_plays_and_repeats(report["seen"])
    check_backward_lines_are_bolder(report["widths"])


# Three neighbors turn together, and one has a name that takes most of the picture's width.
TRIPLETS = f"""name,size,shape,tilt,period,start
Home,1,0,0,365,0
Ann,2,0,5,1032,90
Bob,2,0,-5,1032,90
{"Long" * 20},2,0,0,1032,90
"""

CAPTIONS = """
document.body.textContent = JSON.stringify(TIMES.map(time => {
  svg.setCurrentTime(time);
  return {
    captions: shown(".caption").map(e => [+e.querySelector("text").textContent, box(e)]),
    others: shown("text, .panel, .needle").filter(e => !e.closest(".caption")).map(box),
  };
}));
"""


def check_captions_stack_clear_of_the_rest():
    stacks = []
    for seen in play(TRIPLETS, "--home Home --days 300 --seconds 27", TIMES, CAPTIONS):
        boxes = [box for _, box in seen["captions"]]
        assert all(upper[3] <= lower[1] for upper, lower in zip(boxes, boxes[1:])), seen
        assert not any(overlap(box, other) for box in boxes for other in seen["others"]), seen
        stacks.append([number for number, _ in seen["captions"]])

    # They're sampled four times a second.
    assert stacks.count([1, 2, 3]) >= 12 and stacks.count([4, 5, 6]) >= 12, stacks


# Reports each name that's on show, with its planet, its view and the numbers in that.
NAMES = """
const isOver = (a, b) => (b.compareDocumentPosition(a) & Node.DOCUMENT_POSITION_FOLLOWING) != 0;
document.body.textContent = JSON.stringify(TIMES.flatMap(time => {
  svg.setCurrentTime(time);
  return ["overhead", "sky-map"].flatMap(view => {
    const badges = shown(`#${view} .mark .badge circle`).map(e => [e, box(e)]);
    return shown(`#${view} .name`).map(name => {
      const planet = name.closest(".planet, .traveler").getScreenCTM();
      return {
        time,
        name: name.textContent,
        box: box(name),
        planet: [planet.e, planet.f],
        view: box(all(`#${view} .panel`)[0]),
        badges: badges.map(([_, box]) => box),
        under: badges.filter(([e, _]) => isOver(name, e)).map(([_, box]) => box),
      };
    });
  });
}));
"""


def check_jupiters_name_is_clear_of_its_numbers():
    jupiters = [seen for seen in play(SOLAR_SYSTEM, "--home Earth", [57], NAMES) if seen["name"] == "Jupiter"]
    assert len(jupiters) == 2
    for seen in jupiters:
        assert not any(meets(letters(seen), badge) for badge in seen["badges"]), seen


def has_room(seen):
    """Whether the name would fit with some to spare, straight above or below its planet."""
    (x, y), (left, _, right, _), view = seen["planet"], seen["box"], seen["view"]
    reach = 0.6 * (right - left) + 10
    places = [[x - reach, top, x + reach, top + 30] for top in [y - 33, y + 3]]
    return any(
        view[0] < place[0] and view[1] < place[1] and place[2] < view[2] and place[3] < view[3]
        and not any(meets(place, badge) for badge in seen["badges"])
        for place in places
    )


def any_orbits(seed):
    rng = random.Random(seed)
    rows = ["name,size,shape,tilt,period,node,start", "Earth,1,0,0,365,0,0"]
    for name in rng.sample(["Io", "WWW", "Mammoth", "Little Twirl", "Żółć", "2027 QX1"], 4):
        size = rng.choice([rng.uniform(0.4, 0.8), rng.uniform(1.3, 9)])
        angles = f"{rng.uniform(0, 360)},{rng.uniform(0, 360)}"
        rows.append(f"{name},{size},{rng.uniform(0, 0.2)},{rng.uniform(0, 8)},{365 * size**1.5},{angles}")
    return "\n".join(rows)


def check_names_make_way_for_numbers():
    """In any film, no name is ever on top of a number, and it's only under one for lack of room."""
    for orbits in [SOLAR_SYSTEM, *map(any_orbits, range(4))]:
        for seen in play(orbits, "--home Earth --days 1200 --seconds 27", TIMES, NAMES):
            assert not any(meets(seen["box"], badge) for badge in seen["under"]), ("on a number", seen)
            if any(meets(letters(seen), badge) for badge in seen["badges"]):
                assert not has_room(seen), ("needlessly hidden", seen)


# Neptune lingers at the map's side, and the others cross it. A name's box has its whole width.
EDGE = f"""{SOLAR_SYSTEM}Neptune, 30.0699, 0.0086, 1.770, 60190.03, 131.78, 44.96, 3.86,
{"Long" * 16}, 0.6, 0.1, 3, 170, 0, 0, 0,
"""


def check_names_are_whole_on_the_map():
    for seen in play(EDGE, "--home Earth --days 1200 --seconds 27", TIMES, NAMES):
        left, _, right, _ = seen["view"]
        if left > 700 and left <= seen["planet"][0] <= right:
            assert left <= seen["box"][0] and seen["box"][2] <= right, ("cut off", seen)


LOOP = """
document.body.textContent = JSON.stringify(TIMES.map(time => {
  svg.setCurrentTime(time);
  const needle = all(".today")[0].getCTM().e;
  return {
    share: (needle - 150) / 1410,
    dates: shown(".reading text").map(e => [e.textContent, box(e)]),
    signs: ["overhead", "sky-map", "close-ups"].map(view => shown(`#${view} .sign`).length),
    words: shown(".who-passes").map(e => [e.textContent, box(e)]),
    badges: shown("#overhead .badge circle").map(box),
    headings: shown(".title, .subtitle, .heading, .note").map(box),
  };
}));
"""

COMET = """name,size,shape,tilt,period,node,perihelion,start
Earth,1,0,0,365,0,0,0
Comet,3,0.8,10,1897,0,120,90
"""


def check_loop(orbits, name, first, last, passes):
    """The running date is the needle's, and each pass is in all three views from its own day on."""
    for seen in play(orbits, f"--home Earth --loop {name} --epoch 2027-01-01 --seconds 27", TIMES, LOOP):
        # The turns' days, `first` and `last`, are rounded, so this may be a little off.
        day = first + (3 * seen["share"] - 1) * (last - first)
        dates = [datetime.date(2027, 1, 1) + datetime.timedelta(math.floor(day + off)) for off in [-0.02, 0.02]]
        [(date, _)] = seen["dates"]
        assert date in [f"{it.day} {it:%b %Y}" for it in dates], seen

        due = [words for passed, words in passes.items() if passed <= day]
        assert [words for words, _ in seen["words"]] == due and seen["signs"] == [len(due)] * 3, seen
        boxes = seen["headings"] + [box for _, box in seen["words"]]
        assert not any(overlap(box, other) for i, box in enumerate(boxes) for other in boxes[:i]), seen
        assert not any(meets(box, badge) for _, box in seen["words"] for badge in seen["badges"]), seen


def check_dates_and_passes():
    check_loop(SOLAR_SYSTEM, "Mars", 9.53, 90.51, {49.62: "19 Feb 2027 (day 49.62): Earth passes Mars"})
    check_loop(COMET, "Comet", 167.31, 254.59, {
        184.31: "4 Jul 2027 (day 184.31): Comet passes Earth",
        225.87: "14 Aug 2027 (day 225.87): Earth passes Comet",
    })


# A planet is painted if a click on its middle would hit it.
ZOOMED = """
document.body.textContent = JSON.stringify(TIMES.map(time => {
  svg.setCurrentTime(time);
  const planets = all(".planet").map(planet => {
    const { e, f } = planet.getScreenCTM();
    return [[e, f], document.elementsFromPoint(e, f).some(hit => planet.contains(hit))];
  });
  return {
    planets,
    panel: box(all("#overhead .panel")[0]),
    names: shown("#overhead .name").map(e => e.textContent),
    words: shown("#overhead .name, .who-passes").map(e => ({ box: box(e) })),
    numbers: ["overhead", "sky-map"].map(view => shown(`#${view} .mark text`).map(e => e.textContent)),
    signs: ["overhead", "sky-map"].map(view => shown(`#${view} .sign`).length),
    marks: shown("#overhead .badge circle, #overhead .sign").map(box),
  };
}));
"""


def check_zoomed_view_keeps_inside_its_rim():
    """Mars is just beyond the rim, and Jupiter and Saturn are far beyond it."""
    watch_all = "--watch Mercury --watch Venus --watch Mars --watch Saturn"
    report = play(SOLAR_SYSTEM, f"--home Earth --loop Jupiter {watch_all} --fit Earth --seconds 27", TIMES, ZOOMED)
    for seen in report:
        left, top, right, bottom = seen["panel"]
        sun = ((left + right) / 2, (top + bottom) / 2)
        assert [is_painted for _, is_painted in seen["planets"]] == [True] * 3 + [False] * 3, seen
        assert seen["names"] == ["Earth", "Mercury", "Venus"], seen
        for left, top, right, bottom in map(letters, seen["words"]):
            assert all(math.dist((x, y), sun) < 335 for x in [left, right] for y in [top, bottom]), seen

        assert seen["numbers"][0] == seen["numbers"][1] and seen["signs"][0] == seen["signs"][1], seen
        for left, top, right, bottom in seen["marks"]:
            assert math.dist(((left + right) / 2, (top + bottom) / 2), sun) < 328.1, seen

    # Uncut, Mars would have been over the sky's charts or the timeline.
    assert any(x > 760 or y > 850 for (x, y), _ in [seen["planets"][3] for seen in report])
    assert report[-2]["signs"] == [1, 1]


check_plain_film()
check_captions_stack_clear_of_the_rest()
check_jupiters_name_is_clear_of_its_numbers()
check_names_make_way_for_numbers()
check_names_are_whole_on_the_map()
check_dates_and_passes()
check_zoomed_view_keeps_inside_its_rim()
