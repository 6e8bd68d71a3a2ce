// `add` claims to report a conflict exactly where items `differ`, which goes by `agree`. These
// lemmas say what both mean for each type that's proved, without the code that compares them.

part of proved

pub proof fn bytes_differ_unless_equal(a: u8, b: u8) {
  claim differ(a, b) == (a != b)
  claim agree(a, b) == not differ(a, b)
}

pub proof fn texts_differ_unless_equal(a: Text, b: Text) {
  claim differ(a, b) == (a != b)
  claim agree(a, b) == not differ(a, b)
}

pub proof fn floats_differ_by_value(a: F64, b: F64) {
  claim differ(a, b) == values_differ(a, b)
  claim agree(a, b) == not differ(a, b)
}

pub proof fn short_floats_differ_by_value(a: F32, b: F32) {
  claim differ(a, b) == (a < b or b < a or a.is_nan() != b.is_nan())
  claim agree(a, b) == not differ(a, b)
}

pub proof fn records_differ_if_any_field_does(a: Point, b: Point) {
  claim differ(a, b) == (values_differ(a.x, b.x) or values_differ(a.y, b.y))
  claim agree(a, b) == not differ(a, b)
}

// One is less than the other, or just one is a NaN.
spec fn values_differ(a: F64, b: F64) -> Bool { a < b or b < a or a.is_nan() != b.is_nan() }
