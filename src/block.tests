fn cores_in(text: Str) -> List<Int>? {
  block = try Block.parse(text)
  List.filled_by(grid.core_count, core => Int(core)).filter(core => block.has(core))
}

test "columns come first, both count from 1, and a range includes its ends" {
  expect cores_in(each("5,2", "5-5,2-2", "05,002")) == [36]
  expect cores_in("1,1") == [0] and cores_in("32,32") == [1023]
  expect cores_in("8-11,7-9") == [199, 200, 201, 202, 231, 232, 233, 234, 263, 264, 265, 266]
  expect cores_in("1-32,1-32")?.size == 1024
}

test "a part is refused unless it's a number or a rising range, from 1 to 32" {
  for wrong in "0|33|0-5|30-33|12-9||-|-5|5-|1-2-3|1--2|+5| 5|5 |1.5|1..5|1_0|x|٥".split('|') {
    expect Block.parse("{wrong},4") is none and Block.parse("4,{wrong}") is none
  }

  expect Block.parse(each("", "7", "7-9", "1,2,3", "1,2,", "18446744073709551617,1")) is none
}

test "a block reads back as it's printed" (block: Block) { expect Block.parse("{block}") == block }
