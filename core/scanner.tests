import ./packets { Position, Writer }

fn empty_segment() -> List<u8> {
  var bytes = List<u8>()
  var writer = Writer.start(edit bytes, Position { step: 0, address: 0 }, 0, 0, 0)
  writer.end(edit bytes, 0, :finished)
  bytes
}

test "stray bytes aren't kept, and the next segment is still found at its offset" {
  stray = List.filled(1000, each(u8(0), marker_byte, seal_byte))
  var scanner = Scanner.new()
  for _ in 0..100 {
    scanner.push(stray)
    expect scanner.next() is none and scanner.bytes.size <= stray.size + 1
  }

  scanner.push(empty_segment())
  expect scanner.next()?.offset == 100_000
}

test "a marker that's never sealed is given up, once no segment could be that long" {
  stray = List.filled(max_segment_size / 4, u8(0))
  var scanner = Scanner.new()
  scanner.push([marker_byte])
  for _ in 0..6 {
    scanner.push(stray)
    expect scanner.next() is none and scanner.bytes.size <= max_segment_size + stray.size
  }

  scanner.push(empty_segment())
  expect scanner.next()?.offset == 1 + 6 * stray.size
}
