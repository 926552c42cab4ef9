import codec

test "the envelope, worked by hand" {
  // The checksum is the one that catalogs of CRCs give for these nine digits.
  expect codec.hex(seal("123456789"))
    == "89666164696e670a" + "00000001" + "0000000000000009" + "cbf43926" + "313233343536373839"
}

test "unsealing undoes sealing" (contents: List<u8>) { expect unseal(seal(contents)) == contents }

test "bytes that are cut short or added to are refused" (contents: List<u8>, extra: u8) {
  bytes = seal(contents)
  for size in 0..mark.size { expect unseal(bytes[..size]) fails :not_a_board }
  for size in mark.size..bytes.size { expect unseal(bytes[..size]) fails :damaged }
  expect unseal(bytes + [extra]) fails :damaged
}

test "a changed byte is refused for the part that it's in" {
  var bytes = seal("rizz")
  at = each(0..bytes.size)
  bytes[at] ^= 2
  if at < version_at {
    expect unseal(bytes) fails :not_a_board
  } else if at < size_at {
    expect unseal(bytes) fails :unknown_version(_)
  } else {
    expect unseal(bytes) fails :damaged
  }
}

test "a later version is named, whatever comes after it" {
  expect unseal(concat([mark, [0, 0, 0, 2]])) fails :unknown_version(2)
}

test "each refusal says which it is" {
  expect "{Unloadable.not_a_board}" == "this isn't a saved board"
  expect "{Unloadable.damaged}" == "this saved board is damaged"
  expect "{Unloadable.unknown_version(2)}"
    == "this board was saved in version 2, which isn't known here"
}
