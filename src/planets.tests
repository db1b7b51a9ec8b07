const header = "name,size,shape,tilt,period\n"

fn complaint(text: Str) -> Text {
  _ = parse(text) catch e { return "{e}" }
  "none"
}

test "five columns are enough" {
  expect parse("{header}Home,1,0.1,2,365") == [
    Planet {
      name: "Home",
      color: "#5cb8ff",
      elements: Elements { size: 1.0, shape: 0.1, tilt: 2.0, period: 365.0 },
    },
  ]
}

test "columns may be in any order, padded and capitalized, and optional cells may be empty" {
  planets = parse("""
    Color,   Start, Perihelion, Node, Period, Tilt, Shape, Size, Name
    #AB12cd, 7,     6,          5,    4,      3,    0.2,   1,    Big Red
    ,        ,      ,           ,     4,      3,    0.2,   1,    Plain
    """)

  plain = Elements { size: 1.0, shape: 0.2, tilt: 3.0, period: 4.0 }
  turned = Elements { ..plain, node: 5.0, perihelion: 6.0, start: 7.0 }
  expect planets == [
    Planet { name: "Big Red", color: "#AB12cd", elements: turned },
    Planet { name: "Plain", color: "#ff8266", elements: plain },
  ]
}

test "a value that can't be an orbit's is refused, with its line and column" {
  (row, column) = each(
    (" ,1,0,0,1", "name"),
    ("A,0,0,0,1", "size"),
    ("A,inf,0,0,1", "size"),
    ("A,1,1,0,1", "shape"),
    ("A,1,-0.1,0,1", "shape"),
    ("A,1,NaN,0,1", "shape"),
    ("A,1,0,400,1", "tilt"),
    ("A,1,0,0,-5", "period"),
    ("A,1,0,0,", "period"),
  )

  message = complaint("{header}{row}")
  expect message.contains("line 2") and message.contains(column)
}

test "a color can't carry anything else into the picture" {
  color = each("red", "#12345", "#12345g", "url(x)")
  expect complaint("name,size,shape,tilt,period,color\nA,1,0,0,1,{color}").contains("like #ff8266")
}

test "repeated names and unknown columns are refused" {
  expect parse("{header}Mars,1,0,0,1\nmars,2,0,0,3") fails TableError.repeated_name("mars")
  expect parse("name,size,shape,tilt,period,nodes\n") fails TableError.unknown_column("nodes")
}

test "a file is refused for its first mistake, and only ASCII letters lose their case" {
  expect complaint("{header}B,1,0,0,1\nA,1,0,0,1\na,1,0,0,1\nb,1,0,0,1\nC,0,0,0,1")
    == "two planets are called a"
  expect complaint("{header}A,1,0,0,1\na,0,0,0,1").starts_with("size: ")
  expect complaint("{header}Марс,1,0,0,1\nмарс,1,0,0,1") == "none"
}
