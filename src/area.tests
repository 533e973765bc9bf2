const metre = 1_000_000_000

test "an area is four numbers, which are rounded as coordinates are" {
  expect Area.read("-20,-2.5,+1e1,.0000000015")
    == Area { west: -20 * metre, south: -5 * metre / 2, east: 10 * metre, north: 2 }
  expect Area.read("0.0000000004,0,0,-0") == Area { west: 0, south: 0, east: 0, north: 0 }
  expect Area.read("-4e9,-4e9,4e9,4e9") is not none
}

test "nothing but four numbers with commas between them is an area" {
  expect Area.read(each("", "0,0,1", "0,0,1,1,1", "0,0,1,1,", "0,,1,1", "0;0;1;1")) is none
  expect Area.read("0,0,1,{each(" 1", "1 ", "1m", "nan", "inf", "4000000000.000000001")}") is none
}

test "an area's edges can't be the wrong way round" {
  expect Area.read(each("0.000000001,0,0,1", "0,-1,1,-2")) is none
}

test "an area is read back as it's shown" (area: Area) { expect Area.read("{area}") == area }

test "a point on an edge is inside, at any height, and one just beyond isn't" {
  area = Area { west: -3, south: 10, east: 5, north: 20 }
  z = each(-decimal.limit, 0, decimal.limit)
  expect area.has(Point { x: each(-3, 0, 5), y: each(10, 15, 20), z })
  for (x, y) in [(-4, 15), (6, 15), (0, 9), (0, 21), (15, 0)] {
    expect not area.has(Point { x, y, z })
  }
}
