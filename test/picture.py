#!/usr/bin/env python3
"""Reads what the built program, $PROGRAM, draws with a real XML parser."""
import xml.etree.ElementTree as xml

from program import output_of

SVG = "{http://www.w3.org/2000/svg}"
HEADER = "name,size,shape,tilt,period,start\n"


def draw(rows, *options):
    output = output_of(HEADER + rows, "--home", "Home", *options)
    assert "NaN" not in output and "Infinity" not in output
    svg = xml.fromstring(output)

    # Every animation has to be on the one clock, and be one that a browser accepts.
    animations = [element for element in svg.iter() if "keyTimes" in element.attrib]
    assert len({element.get("dur") for element in animations}) == 1
    for element in animations:
        times = [float(time) for time in element.get("keyTimes").split(";")]
        assert len(times) == element.get("values").count(";") + 1
        assert times == sorted(times) and times[0] == 0 and times[-1] <= 1
        assert times[-1] == 1 or element.get("calcMode") == "discrete"

    ids = [element.get("id") for element in svg.iter() if "id" in element.attrib]
    assert len(ids) == len(set(ids))
    return svg


def mark_numbers(svg, view):
    marks = svg.findall(f"{SVG}g[@id='{view}']//{SVG}g[@class='mark']")
    return sorted(int(mark.find(f".//{SVG}text").text) for mark in marks)


# A name is only ever text.
svg = draw('Home,1,0,0,365,0\n"<script>&""é\x01",1.5,0.1,2,687,50\n')
assert not svg.findall(f".//{SVG}script")
assert '<script>&"é\ufffd' in [text.text for text in svg.iter(f"{SVG}text")]

# The ends of the allowed ranges still give a picture.
draw("Home,1e-30,0,0,1e-30,5\nFar,1e30,0.5,90,2e-30,1\n", "--seconds", "1", "--slow", "100")
draw("Home,1e30,0.5,90,1e29,1\nNear,1e-30,0,0,1e30,5\n", "--from", "-1e30")
draw("Home,1,0,0,365,5\nComet,10,0.999,20,11000,0\n")
draw("Home,1,0,0,365,5\nOther,2,0,0,900,0\n", "--days", "1e-30")

# The largest picture has 200 reversals, and far more marks than there's room for.
svg = draw("Home,1,0,0,360,0\nQuick,0.4,0,7,90,180\n", "--days", "12000")
for view in ["overhead", "sky-map", "close-ups"]:
    assert mark_numbers(svg, view) == list(range(1, 201)), view

# So does the largest picture of a loop, of which two are its own.
svg = draw("Home,1,0,0,360,0\nQuick,0.1,0,7,2.135,180\nRed,1.5,0,2,661,60\n", "--loop", "Red", "--watch", "Quick")
assert mark_numbers(svg, "overhead") == mark_numbers(svg, "sky-map") == list(range(1, 201))
assert len(mark_numbers(svg, "close-ups")) == 2 and len(svg.findall(f".//{SVG}g[@class='pass']")) == 3

# The longest film with dates has all of the calendar's years.
svg = draw("Home,1,0,0,4e6,0\nOther,2,0,0,1.1e7,90\n", "--epoch", "0001-01-01", "--days", "3652058.9")
years = [text.text for text in svg.findall(f"{SVG}g[@id='running-date']//{SVG}text")]
assert years == [str(year) for year in range(1, 10000)]

draw("Home,1e-30,0,0,1e-30,5\nFar,2e-30,0.1,9,3e-30,90\n", "--loop", "Far", "--epoch", "2027-01-01")
draw("Home,1e29,0,0,3e29,5\nFar,2e29,0.1,9,1e30,90\n", "--loop", "Far", "--from", "1e30")


def assert_cropped(svg):
    """All of the overhead view but its heading and its panel has to be cut off at the rim."""
    heading, rim, panel, *rest = svg.find(f"{SVG}g[@id='overhead']")
    assert heading.text == "From above" and rim.get("id") == "rim"
    assert all(rim[0].get(name) == panel.get(name) for name in ["cx", "cy", "r"])
    assert all(group.get("clip-path") == "url(#rim)" for group in rest)


# The largest picture keeps its numbers when every turn is beyond the rim.
svg = draw("Home,1,0,0,360,0\nSlow,900,0,7,9720000,180\n", "--days", "36000", "--fit", "home")
assert mark_numbers(svg, "overhead") == mark_numbers(svg, "sky-map") == list(range(1, 201))
assert_cropped(svg)

# The deepest zoom has orbits that are far too large for a browser's numbers.
rows = "Home,1e-30,0,0,365,5\nFar,1e30,0.5,90,3000,90\nComet,1e30,0.9999999999999999,20,1e30,90\n"
assert_cropped(draw(rows, "--fit", "Home"))
