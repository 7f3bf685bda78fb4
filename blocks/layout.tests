import codec
import ../memory { Memory }
import ./fixtures { wind, write_at, write_twins }

// A firmware update has to read what the last one stored. The checksums are from Python.
test "the format, worked by hand" {
  var memory = Memory.new(96)
  _ = write_at(edit memory, 16, wind(), "abc")
  expect memory.bytes.chunks(slot_size).map(slot => codec.hex(slot)) == [
    "00000000000000000000000000000000",
    "f7c09d3bfa62c1580700000000000000",
    "02000000010000200400000003000000",
    "9d3a39e3243f5a0b39b550805aeda15e",
    "050000000000000077696e6400000000",
    "61626300000000000000000000000000",
  ]
}

test "the format of a block with a spare, worked by hand" {
  var memory = Memory.new(192)
  _ = write_twins(edit memory)
  expect memory.bytes.chunks(slot_size).map(slot => codec.hex(slot)) == [
    "f7c09d3bfa62c1580700000000000000",
    "02000000010000600400000003000000",
    "9d3a39e366c08eab91ce3b8b5aeda15e",
    "050000000000000077696e6400000000",
    "61626300000000000000000000000000",
    "09000000000000000000000000000000",
    "f7c09d3bfa62c1580700000000000000",
    "02000000010000a00400000003000000",
    "9d3a39e3ac12bef9ee87f0525aeda15e",
    "050000000000000077696e6400000000",
    "61626300000000000000000000000000",
    "09000000000000000000000000000000",
  ]
}
