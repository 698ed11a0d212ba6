fn position(text: Str) -> Position { Position.read(text) else panic("that's a position") }

fn range_between(a: Str, b: Str) -> Metres { position(a).seen_from(position(b)).range() }

test "a position is read in degrees, and has to be on the earth" {
  expect Position.read("50.5, -5.25") == Position { latitude: 50.5, longitude: -5.25 }
  expect Position.read(each("", "50", "50,", "91,0", "0,-181", "nan,0", "0,inf", "1,2,3")) is none
}

test "a position is read in the plotter's form, in any case and with any spaces" {
  (text, degrees) = each(
    ("50 09.312N,5 03.750W", "50.155200,-5.062500"),
    (" 50  9.312 n , 005 3.75 w ", "50.155200,-5.062500"),
    ("16 48.000S,179 59.999E", "-16.800000,179.999983"),
    ("0 30S,0 30W", "-0.500000,-0.500000"),
    ("0 0S,0 0W", "0.000000,0.000000"),
    ("90 00N,180 00W", "90.000000,-180.000000"),
  )
  expect "{position(text)}" == degrees
}

test "the plotter's form needs latitude first, whole degrees, minutes under 60 and both letters" {
  text = each(
    "5 03.750W,50 09.312N",
    "50.5 09.312N,5 03.750W",
    "50 60.000N,5 03.750W",
    "50 09.312N,5 60W",
    "50 09.312,5 03.750W",
    "50 09.312N,5 03.750",
    "50.1552,5 03.750W",
    "50 09.312N,-5.0625",
    "-50 09.312N,5 03.750W",
    "50 -9.312N,5 03.750W",
    "50 1e1N,5 03.750W",
    "50N,5W",
    "50 09 18N,5 03 45W",
    "90 00.001N,5 03.750W",
    "50 09.312N,180 00.001E",
  )
  expect Position.read(text) is none
}

// Published tables give a degree at 60 degrees as 111,412 m north and 55,800 m east.
test "a thousandth of a degree has its published length" {
  anchor = position("60,10")
  expect position("60.001,10").seen_from(anchor) == Point { east: 0, north: 111.4 }
  expect position("60,9.999").seen_from(anchor) == Point { east: -55.8, north: 0 }
  expect range_between("0,0.001", "0,0") == 111.3
}

test "an anchorage can lie across the 180th meridian" {
  expect position("0,-179.9999").seen_from(position("0,179.9999")).east == 22.3
}

test "the far side of the earth is far away" {
  expect range_between("-50,175", "50,-5") > 10_000_000
  expect range_between("-90,180", "90,0") > 10_000_000
}

test "any two positions are as far apart one way as the other" (a: Position, b: Position) {
  expect (a.seen_from(b).range() - b.seen_from(a).range()).abs() <= 0.1
}

test "midway is the short way round" {
  expect "{position("50,-5").midway_to(position("50.001,-5.003"))}" == "50.000500,-5.001500"
  expect "{position("0,179.9999").midway_to(position("0,-179.9997"))}" == "0.000000,-179.999900"
}

test "any two positions have one midway between them" (a: Position, b: Position) {
  expect min(a.latitude, b.latitude) <= a.midway_to(b).latitude <= max(a.latitude, b.latitude)
}

test "a position that's rounded is exactly what it shows" (exact: Position) {
  shown = exact.as_shown()
  expect position("{shown}") == shown and shown.seen_from(exact).range() <= 0.1
}

test "a bearing goes clockwise from north, across the 180th meridian but not over a pole" {
  expect "{position("60,10").moved(111.4, each(0.0, 360.0)) else panic("it's near")}"
    == "60.001000,10.000000"
  expect "{position("60,10").moved(55.8, 270.0) else panic("it's near")}" == "60.000000,9.999000"
  expect "{position("0,179.9999").moved(22.3, 90.0) else panic("it's near")}"
    == "0.000000,-179.999900"
  expect position("89.99,0").moved(11_000, 0.0) is none
}

type Sailable = F64 where -89.0 <= it <= 89.0
type Cast = Metres where 0 <= it <= 11_000
type Bearing = Int where 0 <= it <= 360

test "a position that's moved is that far away on the chart" (
  latitude: Sailable,
  longitude: Longitude,
  metres: Cast,
  bearing: Bearing,
) {
  start = Position { latitude, longitude }
  end = start.moved(metres, F64(bearing)) else panic("the poles are further off")
  expect (start.seen_from(end).range() - metres).abs() <= 0.1
}
