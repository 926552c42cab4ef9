test "spills agree with a map" (steps: List<(u8, u8?)>) {
  var spills = Spills.new(), model = Map<u32, Total>()
  for (drawn, dropped) in steps {
    number = u32(drawn % 8)
    if dropped is some(units) {
      spills.set(number, Total { period: 0, dropped: units })
      model[number] = Total { period: 0, dropped: units }
    } else {
      spills.remove(number)
      _ = model.swap_remove(number)
    }

    expect spills.size() == model.size
    for other in 0..u32(9) { expect spills.get(other) == model.get(other) }
  }
}
