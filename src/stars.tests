import ./drawing { Area }

fn patch(latitude: F64, width: F64, height: F64) -> Chart {
  area = Area { left: 0.0, top: 0.0, width: 770.0, height: 315.0 }
  Chart { area, middle: Direction { longitude: 0, latitude }, width, height }
}

test "a small patch keeps the sky's own stars, and gets just enough more, even at a pole" {
  (field, chart) = (scatter(1), patch(each(0.0, 89.99, -90.0), each(2.0, 9.0), each(0.09, 2.0)))
  all = field.enough_for(chart)
  expect all[..star_count] == field.stars
  expect all.count(star => chart.area.contains(chart.place(star))) == 40
  expect all.all(star => star.latitude.abs() <= 90.0)
}

test "a patch that has enough stars gets no more" {
  expect scatter(1).enough_for(patch(0.0, each(10.0, 360.0), 5.0)) == scatter(1).stars
}
