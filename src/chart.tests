import ./player { attribute, parts }

fn at(longitude: Int, latitude: F64) -> Direction {
  Direction { longitude: sky.wrapped(longitude * degree), latitude }
}

// This one straddles longitude 0.
fn small_chart() -> Chart {
  area = Area { left: 100.0, top: 0.0, width: 200.0, height: 100.0 }
  Chart { area, middle: at(355, 2.0), width: 20.0, height: 4.0 }
}

test "east is to the left, and north is up" {
  expect small_chart().place(at(355, 2.0)) == vec2(200.0, 50.0)
  expect small_chart().place(at(0, 3.0)) == vec2(150.0, 25.0)
  expect small_chart().place(at(350, 0.0)) == vec2(250.0, 100.0)
  expect small_chart().stretch() == 2.5
}

test "only the brightest stars that are in view are drawn" {
  stars = [at(90, 2.0), at(0, 3.0), at(355, 9.0), at(350, 1.0), at(355, 2.0)]
  svg = small_chart().draw(0, stars, 2, "").xml()
  expect parts(svg, "<circle").map(star => attribute(star, "cx")) == ["150", "250"]
}

test "longitudes are labeled across zero" {
  svg = small_chart().draw(0, [], 0, "").xml()
  expect svg.contains(">358°<") and svg.contains(`x="150" y="116">0°<`) and svg.contains(">2°<")
}

// Returns the stretch that a chart says it has.
fn said(stretch: F64) -> Text {
  chart = Chart { ..small_chart(), height: 10.0 / stretch }
  parts(chart.draw_heading("Mars", "Mars").xml(), "heights × ")[0].cut('<').0
}

test said {
  0.01762 => "0.018"
  0.0996  => "0.1"
  0.1     => "0.1"
  0.5     => "0.5"
  0.949   => "0.95"
  0.996   => "1"
  1.0     => "1"
  1.06    => "1.1"
  12.34   => "12.3"
}

type TwoDigits = Int where 10 <= it <= 99
type Zeros = Int where 0 <= it <= 3
type Hundredths = Int where -4 <= it <= 49

test "a stretch under 1 has two significant digits, and no trailing zero" (
  digits: TwoDigits,
  zeros: Zeros,
  rest: Hundredths,
) {
  stretch = (F64(digits) + F64(rest) / 100.0) / F64(10).powi(zeros + 2)
  expect said(stretch) == "0.{"0".repeat(zeros)}{digits}".trim_suffix("0")
}
