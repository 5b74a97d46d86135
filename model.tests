// The plain version of the package's rules, for tests to compare it with. It follows README.md and
// NOTES.md, and knows nothing about bytes or trees.
import random { Rng }
import time { Date }
import ./keys { Field, Kind, Part }
import ./selection { Condition, Limit }
import ./tuplemap { Bound }

// Compares two keys part by part, as far as the shorter one goes. Returns -1 if `a` comes first, 1
// if `b` does, and 0 if they tie, as they can when they differ only in case.
pub fn compare(parts: [Part], a: [Field], b: [Field]) -> Int {
  for i in 0..min(a.size, b.size) {
    sign = compare_in(parts[i], a[i], b[i])
    if sign != 0 {
      return if parts[i].order is :descending { -sign } else { sign }
    }
  }

  0
}

// The order of whole keys, in which only the same key ties. Case counts when nothing else does.
pub fn compare_keys(parts: [Part], a: [Field], b: [Field]) -> Int {
  sign = compare(parts, a, b)
  if sign != 0 {
    sign
  } else {
    compare(parts.map(part => Part { ..part, ignores_case: false }), a, b)
  }
}

// Unlike `==`, this tells -0.0 from 0.0, and takes a NaN to be itself.
pub fn is_same_key(a: [Field], b: [Field]) -> Bool {
  a.size == b.size and compare(a.map(field => Part { kind: field.kind() }), a, b) == 0
}

fn compare_in(part: Part, a: Field, b: Field) -> Int {
  if part.ignores_case and a is :text(x) and b is :text(y) {
    compare_values(small_letters(x), small_letters(y))
  } else {
    compare_fields(a, b)
  }
}

fn small_letters(text: Str) -> List<u8> {
  text.bytes.map(byte => if byte is 'A'..='Z' { byte - 'A' + 'a' } else { byte })
}

fn compare_fields(a: Field, b: Field) -> Int {
  match (a, b) {
    (:int(x), :int(y)) => compare_values(x, y)
    (:float(x), :float(y)) => compare_floats(x, y)
    (:bool(x), :bool(y)) => compare_values(x, y)
    (:date(x), :date(y)) => compare_values(x, y)
    (:text(x), :text(y)) => compare_values(x, y)
    (:bytes(x), :bytes(y)) => compare_values(x, y)
    else => panic("the fields are of different kinds")
  }
}

fn compare_floats(a: F64, b: F64) -> Int {
  if a.is_nan() or b.is_nan() { return compare_values(a.is_nan(), b.is_nan()) }
  compare_values((a, F64(1).copysign(a)), (b, F64(1).copysign(b)))
}

fn compare_values<T: Ordered>(a: T, b: T) -> Int {
  if a < b { -1 } else if b < a { 1 } else { 0 }
}

pub fn date(text: Str) -> Field { :date(Date.parse(text) else panic("not a date")) }

// The values that are most likely to be encoded wrongly, in ascending order.
pub fn awkward_fields(kind: Kind) -> List<Field> {
  match kind {
    :int => [Int.min_value(), -257, -256, -255, -1, 0, 1, 255, 256, Int.max_value()].map(
      number => Field.int(number)
    )
    :float => [
      -F64.infinity(),
      -2.5,
      -5e-324,
      -0.0,
      0.0,
      5e-324,
      1.0,
      F64.infinity(),
      F64.nan(),
    ].map(number => Field.float(number))
    :bool => [:bool(false), :bool(true)]
    :date =>
      ["0000-01-01", "0255-12-31", "0256-01-01", "2024-02-29", "2024-03-01", "9999-12-31"].map(date)
    :text => [
      "",
      "\0",
      "\0\0",
      "\0a",
      "a",
      "a\0",
      "a\0b",
      "a\u{1}",
      "ab",
      "b",
      "é",
      "\u{10ffff}",
    ].map(text => Field.text(text))
    :bytes => [
      :bytes([]),
      :bytes([0]),
      :bytes([0, 0]),
      :bytes([0, 255]),
      :bytes([0, 255, 0]),
      :bytes([1]),
      :bytes([255]),
      :bytes([255, 0]),
      :bytes([255, 255]),
    ]
  }
}

// Texts that differ only in case, and the characters on each side of A to Z and a to z.
pub fn mixed_case_texts() -> List<Field> {
  ["", "@", "[", "`", "A", "a", "A\0", "a\0", "AB", "Ab", "aB", "ab", "Z", "z", "\{", "É", "é"].map(
    text => Field.text(text)
  )
}

// Draws a field for each part. There are few values to choose from, so keys often tie.
pub fn random_key(edit rng: Rng, parts: [Part]) -> List<Field> {
  parts.map(part => {
    fields = if part.ignores_case { mixed_case_texts() } else { awkward_fields(part.kind) }
    rng.choice(fields) else panic("every kind has fields")
  })
}

pub fn is_between(parts: [Part], key: [Field], start: Bound, end: Bound) -> Bool {
  has_started = match start {
    :unbounded => true
    :including(fields) => compare(parts, key, fields) >= 0
    :excluding(fields) => compare(parts, key, fields) > 0
  }

  has_started and match end {
    :unbounded => true
    :including(fields) => compare(parts, key, fields) <= 0
    :excluding(fields) => compare(parts, key, fields) < 0
  }
}

pub fn random_bound(edit rng: Rng, parts: [Part]) -> Bound {
  match rng.below(5) {
    0 => :unbounded
    1 | 2 => :including(random_leading(edit rng, parts))
    else => :excluding(random_leading(edit rng, parts))
  }
}

pub fn random_leading(edit rng: Rng, parts: [Part]) -> List<Field> {
  count = rng.below(parts.size + 1)
  random_key(edit rng, parts[..count])
}

pub fn meets_all(parts: [Part], key: [Field], conditions: [Condition]) -> Bool {
  for i, condition in conditions {
    is_met = match condition {
      :any => true
      :one_of(values) => values.any(value => compare_fields(key[i], value) == 0)
      :between(lower, upper) =>
        is_on_side(parts[i], key[i], lower, 1) and is_on_side(parts[i], key[i], upper, -1)
    }

    if not is_met { return false }
  }

  true
}

fn is_on_side(part: Part, field: Field, limit: Limit, sign: Int) -> Bool {
  match limit {
    :unbounded => true
    :including(value) => compare_in(part, field, value) != -sign
    :excluding(value) => compare_in(part, field, value) == sign
  }
}

// Draws a condition for each of the first few parts.
pub fn random_conditions(edit rng: Rng, parts: [Part]) -> List<Condition> {
  count = rng.below(parts.size + 1)
  parts[..count].map(part => match rng.below(3) {
    0 => Condition.any
    1 => Condition.one_of(List.filled_by(rng.below(10), _ => random_key(edit rng, [part])[0]))
    else => Condition.between(random_limit(edit rng, part), random_limit(edit rng, part))
  })
}

fn random_limit(edit rng: Rng, part: Part) -> Limit {
  value = random_key(edit rng, [part])[0]
  match rng.below(3) {
    0 => :unbounded
    1 => :including(value)
    else => :excluding(value)
  }
}

// A map that's a sorted list, and is searched from the start.
pub data PlainMap { parts: List<Part>, rows: List<Row> = [] }
pub data Row { key: List<Field>, value: Int }

pub fn PlainMap.get(self, key: [Field]) -> Int? {
  @rows.first_where(row => compare_keys(@parts, row.key, key) == 0)?.value
}

pub fn PlainMap.remove(edit self, key: [Field]) {
  @rows.retain(row => compare_keys(@parts, row.key, key) != 0)
}

pub fn PlainMap.put(edit self, key: [Field], value: Int) {
  @remove(key)
  at = @rows.count(row => compare_keys(@parts, row.key, key) < 0)
  @rows.insert(at, Row { key: copy key, value })
}
