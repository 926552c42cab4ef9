test "a free slot isn't taken for a number, even by a hash whose tag is 0" {
  var index = Index.new()
  expect index.find(0, _ => true) == :absent
  expect index.insert(0, 0)
  expect index.find(0, _ => true) == :found(0)
  expect index.find(0, _ => false) == :absent
}
