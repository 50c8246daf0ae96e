test "a label reads back as it's written, with or without a leading zero" (hour: u32) {
  for label in [Label.clock(hour), Label.number(hour)] {
    expect Label.read(label.text()) == label and Label.read("0{label.text()}") == label
  }
}

test "an hour has no other spelling" {
  expect Label.read(each("24:00", "30:00", "6:00+0", "6:00+01", "6:00+", "6:00+1+1", "6:00 +1"))
    is none
  expect Label.read(each("", "6:", "6:0", "6:000", "6:00:00", "6+1", "+6", "-6")) is none
}

test "a day that's too far off to count is no label" {
  expect Label.read("23:00+{each(Int.max_value() / 24, Int.max_value())}") is none
}
