// Which records conflict, if they have their own test for `==`.
import fragments { Buffer, Comparable, agree }
import ./helpers { conflicts, nan, stretch }

type Name { text: Text }

Name is Equal {
  fn equals(self, other: Self) -> Bool { @text.lower_ascii() == other.text.lower_ascii() }
}

test "a type's own test for == is used, even beside a NaN" {
  expect not conflicts(Name { text: "ann" }, Name { text: "Ann" })
  expect not conflicts((nan, Name { text: "ann" }), (nan, Name { text: "Ann" }))
  expect conflicts((nan, Name { text: "ann" }), (nan, Name { text: "Bo" }))
}

// Only its value counts, so it lends only that.
type Cached { value: F64, hits: Int = 0 }

Cached is Equal {
  fn equals(self, other: Self) -> Bool { @value == other.value }
}

pub Cached is Comparable {
  may read
  skip hits
}

test "a field that's skipped isn't compared beside a NaN" {
  expect not conflicts(Cached { value: nan, hits: 1 }, Cached { value: nan, hits: 2 })
  expect conflicts(Cached { value: nan }, Cached { value: 1.0 })
}

// Its test ignores the unit's case, but its line only lends its fields.
type LentReading { unit: Text, value: F64 }

LentReading is Equal {
  fn equals(self, other: Self) -> Bool {
    @unit.lower_ascii() == other.unit.lower_ascii() and @value == other.value
  }
}

pub LentReading is Comparable { may read }

fn lent_readings(unit: Str) -> List<LentReading> {
  [LentReading { unit, value: nan }, LentReading { unit, value: 1.0 }]
}

test "a record that only lends its fields is compared by them where it holds a NaN" {
  var buffer = Buffer<LentReading>.new(:first_wins)
  _ = buffer.add(0, lent_readings("Hz"), "tape")
  expect buffer.add(0, lent_readings("Hz"), "disk").conflicts.is_empty()
  expect buffer.add(0, lent_readings("HZ"), "disk").conflicts == [stretch(0, 1, "tape")]
}

// The records below give `parts_agree`, to say how they compare when they hold a NaN.

// Its test is looser than its fields.
type Reading { unit: Text, value: F64 }

Reading is Equal {
  fn equals(self, other: Self) -> Bool {
    @unit.lower_ascii() == other.unit.lower_ascii() and @value == other.value
  }
}

pub Reading is Comparable {
  fn parts_agree(self, other: Self) -> Bool {
    @unit.lower_ascii() == other.unit.lower_ascii() and agree(@value, other.value)
  }
}

// Its test is stricter than its fields, since a Map's `==` ignores the order.
type Row { columns: Map<Text, F64> }

Row is Equal {
  fn equals(self, other: Self) -> Bool {
    @columns.keys() == other.columns.keys() and @columns == other.columns
  }
}

pub Row is Comparable {
  fn parts_agree(self, other: Self) -> Bool {
    @columns.keys() == other.columns.keys() and agree(@columns, other.columns)
  }
}

test "a reading's unit is compared without its case, even beside a NaN" {
  held = Reading { unit: "Hz", value: nan }
  expect not conflicts(held, Reading { unit: "HZ", value: nan })
  expect conflicts(held, Reading { unit: "volts", value: nan })
  expect conflicts(held, Reading { unit: "Hz", value: 1.0 })
}

test "the order of a row's columns counts, even beside a NaN" {
  row = Row { columns: Map.of_pairs([("a", nan), ("b", 1.0)]) }
  expect not conflicts(row, row)
  expect conflicts(row, Row { columns: Map.of_pairs([("b", 1.0), ("a", nan)]) })
}

// Equal rings can have their floats in different slots.
type Ring { slots: List<F64>, head: Size }

fn Ring.floats(self) -> List<F64> { @slots[@head..] + @slots[..@head] }

Ring is Equal {
  fn equals(self, other: Self) -> Bool { @floats() == other.floats() }
}

pub Ring is Comparable {
  fn parts_agree(self, other: Self) -> Bool { agree(@floats(), other.floats()) }
}

// What an item is built from. There are few choices, so that two items are often equal.
type Unit = hz | upper_hz | volts
data Recipe { unit: Unit, is_first_blank: Bool, is_second_blank: Bool, is_turned: Bool }

table spelling(unit: Unit) -> Str {
  :hz       => "Hz"
  :upper_hz => "HZ"
  :volts    => "volts"
}

fn Recipe.floats(self, blank: F64) -> List<F64> {
  [if @is_first_blank { blank } else { 1.0 }, if @is_second_blank { blank } else { 2.0 }]
}

fn reading_of(recipe: Recipe, blank: F64) -> Reading {
  Reading { unit: spelling(recipe.unit), value: recipe.floats(blank)[0] }
}

fn row_of(recipe: Recipe, blank: F64) -> Row {
  floats = recipe.floats(blank)
  columns: List<(Text, F64)> = [("a", floats[0]), ("b", floats[1])]
  Row { columns: Map.of_pairs(if recipe.is_turned { columns.reversed() } else { columns }) }
}

fn ring_of(recipe: Recipe, blank: F64) -> Ring {
  floats = recipe.floats(blank)
  if recipe.is_turned {
    Ring { slots: floats.reversed(), head: 1 }
  } else {
    Ring { slots: floats, head: 0 }
  }
}

// With NaNs for blanks, two items conflict exactly if they'd be unequal with a number there.
fn expect_nans_act_as_numbers<Item: Comparable + Copy + Owned>(
  held: Recipe,
  offered: Recipe,
  make: fn(Recipe, F64) -> Item,
) {
  expect conflicts(make(held, nan), make(offered, nan)) == (make(held, 9.0) != make(offered, 9.0))
}

data Station { readings: Map<Int, Reading>, row: Row?, rings: List<Ring> }

fn station_of(recipe: Recipe, blank: F64) -> Station {
  Station {
    readings: Map.of_pairs([(1, reading_of(recipe, blank))]),
    row: row_of(Recipe { ..recipe, is_turned: false }, blank),
    rings: [ring_of(recipe, blank)],
  }
}

test "a NaN never changes what a record's own test would say" (held: Recipe, offered: Recipe) {
  expect_nans_act_as_numbers(held, offered, reading_of)
  expect_nans_act_as_numbers(held, offered, row_of)
  expect_nans_act_as_numbers(held, offered, ring_of)
  expect_nans_act_as_numbers(held, offered, station_of)
}
