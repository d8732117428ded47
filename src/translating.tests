test "codes share a translation only if it's exactly the same, and they keep the table's order" {
  (z, y, x, w) = (Scalar.text("z"), Scalar.text("y"), Scalar.text("x"), Scalar.text("w"))
  one = Scalar.number("1")
  codes = Codes.new(Map.of_pairs([(z, one), (y, :text("1")), (x, :number("1.0")), (w, one)]))
  expect (try codes.synonyms(one)).value == [z, w]
  expect (try codes.synonyms(:text("1"))).value == [y]
  expect codes.synonyms(z) is none
}
