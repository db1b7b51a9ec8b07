#!/bin/sh
# Tests the output and exit codes of the built program, $PROGRAM. It runs in an empty folder.
set -eu

# Runs a command, saves what it prints in the files out and err, and checks its exit code.
expect_exit() {
  expected_code=$1
  shift
  code=0
  "$@" > out 2> err || code=$?
  if [ "$code" != "$expected_code" ]; then
    echo "$*: expected exit code $expected_code, but got $code: $(cat err)"
    exit 1
  fi
}

expect_text() {
  grep -qF -- "$2" "$1" || { echo "expected '$2' in $1, but got: $(cat "$1")"; exit 1; }
}

cat > orbits.csv <<END
name,size,shape,tilt,period,start
Home,1,0.02,0,365,-90
Red,1.52,0.09,1.9,687,-48
END

expect_exit 0 "$PROGRAM" orbits.csv --home Home --list
expect_text out 'Red stops and turns backward'

expect_exit 0 "$PROGRAM" orbits.csv --home Home -o film.svg
expect_text film.svg '</svg>'

cat > nine.csv <<END
name,size,shape,tilt,period,node,perihelion,start
Mercury,0.3871,0.2056,7.005,87.9693,48.33,77.46,288.85
Venus,0.7233,0.0068,3.395,224.7008,76.68,131.60,141.39
Earth,1.0000,0.0167,0.000,365.2564,0.00,102.94,100.05
Mars,1.5237,0.0934,1.850,686.9797,49.56,336.06,123.20
Jupiter,5.2029,0.0484,1.304,4332.8171,100.47,14.73,133.76
Saturn,9.5367,0.0539,2.486,10755.8843,113.66,92.60,20.02
Uranus,19.1892,0.0473,0.773,30687.15,74.02,170.95,68.93
Neptune,30.0699,0.0086,1.770,60190.03,131.78,44.96,3.86
Pluto,39.4821,0.2488,17.140,90560,110.30,224.07,278.13
END

expect_exit 0 "$PROGRAM" nine.csv --home Earth -o film.svg

# This picture would take 1.4 GB.
expect_exit 2 "$PROGRAM" nine.csv --home Neptune -o huge.svg
expect_text err '10903 reversals'
expect_text err --watch
test ! -s out
test ! -e huge.svg

expect_exit 2 "$PROGRAM" missing --home Home
expect_text err 'no such file or folder'

expect_exit 0 "$PROGRAM" --help
expect_text out usage
