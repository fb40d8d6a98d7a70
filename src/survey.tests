test "a hole's period is optional, and so is that column" {
  expect parse("id,x,y,period\na,1,-2,Roman\nb,3,4,\n")
    == [Record { id: "a", x: 1, y: -2, period: "Roman" }, Record { id: "b", x: 3, y: 4 }]
  expect parse("id,x,y\na,1,2") == [Record { id: "a", x: 1, y: 2 }]
  expect parse("id,x,y\n").is_empty()
}

test "reads what a spreadsheet writes" {
  text = "\u{feff}Y, X ,Depth,ID,Period\r\n 2, 1,30,\"a, b\", \r\n,,,,\r\n"
  expect parse(text) == [Record { id: "a, b", x: 1, y: 2 }]
}

test "every hole needs an id of its own" {
  expect parse("id,x,y\na,1,2\n\n a,3,4\n") fails Error.repeated_id(4, "a")
  expect parse("id,x,y\n ,1,2\n") fails Error.blank_id(2)
}

test "the header names the columns" {
  expect parse("") fails Error.missing_column("id")
  expect parse("id,x,north\n") fails Error.missing_column("y")
}

test "a center is in whole centimeters" {
  x = each("1.5", "", "ten", "9223372036854775808")
  expect parse("id,x,y\na,{x},2\n") fails csv.RecordError { column: "x", line: 2, .. }
}
