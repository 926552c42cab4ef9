// A number that isn't padded is spelled just as it's written.

part of records

spec fn is_shortest(bytes: [u8]) -> Bool {
  end = leb128.end(bytes, 0)
  end == 1 or (end > 1 and bytes[end - 1] != 0)
}

proof fn ends_above_zero(n: Int) {
  bytes = leb128.encoding(n)

  require n >= 0

  claim if n == 0 { bytes.size == 1 } else { bytes[bytes.size - 1] != 0 }

  if n >= 128 { ends_above_zero(n / 128) }
}

proof fn encoding_is_shortest(bytes: [u8], n: u64) {
  require bytes.starts_with(leb128.encoding(n))
  claim is_shortest(bytes) and leb128.first(bytes) == n

  ends_above_zero(n)
}

// The number that the bytes from `at` up to `end` hold.
spec fn value_from(bytes: [u8], at: Int, end: Int) -> Int {
  claim result >= 0
  decreases end - at

  if 0 <= at < end <= bytes.size {
    Int(bytes[at]) % 128 + 128 * value_from(bytes, at + 1, end)
  } else {
    0
  }
}

proof fn rest_is_encoding(bytes: [u8], at: Int) {
  end = leb128.end(bytes, at)
  n = value_from(bytes, at, end)

  require 0 <= at, end > 0, end == 1 or bytes[end - 1] != 0

  claim at < end and leb128.encoding(n) == bytes[at..end] and (end == 1 or n > 0)
  claim n < 1 << (64 - 7 * at)

  decreases 10 - at

  if bytes[at] >= 128 { rest_is_encoding(bytes, at + 1) }
}

proof fn shortest_is_encoding(bytes: [u8]) {
  require is_shortest(bytes)
  claim bytes[..leb128.end(bytes, 0)] == leb128.encoding(leb128.first(bytes))

  rest_is_encoding(bytes, 0)
}
