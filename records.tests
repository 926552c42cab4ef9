import codec

fn bytes_of(hex: Str) -> List<u8> {
  codec.from_hex(hex.replace(" ", "")) else panic("the tests' bytes are in hex")
}

fn heading_in(hex: Str) -> Heading {
  bytes = bytes_of(hex)
  var input = cursor.new(bytes)
  read_heading(edit input)
}

fn entry_in(hex: Str) -> Entry {
  bytes = bytes_of(hex)
  var input = cursor.new(bytes)
  read_entry(edit input, 0)
}

test "a heading and an entry, worked by hand" {
  expect heading_in("00000000000f4240 0000000000000102 ffffffffffffffff 00000003") == Heading {
    half_life: 1s,
    cutoff: Moment.epoch() + 258us,
    latest: Moment.epoch() - 1us,
    word_count: 3,
  }

  sum = Fixed { word2: 1, word1: 300, word0: u64.max_value() }
  expect entry_in("02 6869 00 01 ac02 ffffffffffffffffff01 05")
    == Entry { word: "hi", total: Total { period: 0, sum, dropped: 5 } }
}

test "reading undoes writing" (heading: Heading, entry: Entry, later: List<u8>) {
  var bytes = List<u8>()
  put_heading(edit bytes, heading)
  put_entry(edit bytes, entry)
  bytes.extend(later)

  var input = cursor.new(bytes)
  expect read_heading(edit input) == heading
  expect read_entry(edit input, entry.total.period) == entry
  expect input.rest == later
}

test heading_in {
  "0000000000000000 0000000000000000 0000000000000000 00000000" => fails :damaged
  "ffffffffffffffff 0000000000000000 0000000000000000 00000000" => fails :damaged
  "1000000000000001 0000000000000000 0000000000000000 00000000" => fails :damaged
  "0000000000000001 0800000000000001 0000000000000000 00000000" => fails :damaged
  "0000000000000001 0000000000000000 f7ffffffffffffff 00000000" => fails :damaged
  "0000000000000001 0000000000000000 0000000000000000 000000"   => fails :damaged
}

test "an entry is refused if it's cut short, padded, too large or not text" {
  hex = each(
    "01 61 00 00 00 01",
    "8100 61 00 00 00 01 00",
    "01 61 00 00 00 01 8000",
    "01 61 00 00 00 ffffffffffffffffff02 00",
    "ffffffffffffffff7f 61 00 00 00 01 00",
    "ffffffffffffffffff01 61 00 00 00 01 00",
    "01 ff 00 00 00 01 00",
    "03 eda080 00 00 00 01 00",
  )
  expect entry_in(hex) fails :damaged
}
