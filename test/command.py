#!/usr/bin/env python3
"""Tests the output and exit codes of the built program, on real files."""
import os

from program import output_of, run

PAIR = """name,size,shape,tilt,period,start
Home,1,0.02,0,365,-90
Red,1.52,0.09,1.9,687,-48
"""

NINE = """name,size,shape,tilt,period,node,perihelion,start
Mercury,0.3871,0.2056,7.005,87.9693,48.33,77.46,288.85
Venus,0.7233,0.0068,3.395,224.7008,76.68,131.60,141.39
Earth,1.0000,0.0167,0.000,365.2564,0.00,102.94,100.05
Mars,1.5237,0.0934,1.850,686.9797,49.56,336.06,123.20
Jupiter,5.2029,0.0484,1.304,4332.8171,100.47,14.73,133.76
Saturn,9.5367,0.0539,2.486,10755.8843,113.66,92.60,20.02
Uranus,19.1892,0.0473,0.773,30687.15,74.02,170.95,68.93
Neptune,30.0699,0.0086,1.770,60190.03,131.78,44.96,3.86
Pluto,39.4821,0.2488,17.140,90560,110.30,224.07,278.13
"""


def check_list_is_printed():
    assert "Red stops and turns backward" in output_of(PAIR, "--home", "Home", "--list")


def check_picture_is_saved(orbits, home):
    output_of(orbits, "--home", home, "-o", f"{home}.svg")
    with open(f"{home}.svg", encoding="utf-8") as file:
        assert "</svg>" in file.read()


def check_huge_picture_is_refused():
    """This picture would take 1.4 GB."""
    code, output, errors = run(NINE, "--home", "Neptune", "-o", "huge.svg")
    assert code == 2 and "10903 reversals" in errors and "--watch" in errors, (code, errors)
    assert output == "" and not os.path.exists("huge.svg")


def check_missing_file_is_refused():
    code, _, errors = run(None, "missing", "--home", "Home")
    assert code == 2 and "no such file or folder" in errors, (code, errors)


def check_help_is_printed():
    assert "usage" in output_of(None, "--help")


check_list_is_printed()
check_picture_is_saved(PAIR, "Home")
check_picture_is_saved(NINE, "Earth")
check_huge_picture_is_refused()
check_missing_file_is_refused()
check_help_is_printed()
