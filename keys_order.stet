// The proof that keys' bytes sort as the keys do. Nothing here is compiled.
part of keys

// The field that this one sorts as.
pub spec fn folded(part: Part, field: Field) -> Field {
  if part.ignores_case and field is :text(text) { :text(text.lower_ascii()) } else { field }
}

// Part-by-part comparison: the first part in which the keys don't tie decides, in that part's
// order. If one ties with the leading fields of the other, neither comes first.
pub spec fn is_before_by_parts(parts: [Part], a: [Field], b: [Field]) -> Bool {
  if parts.size == 0 or a.size == 0 or b.size == 0 { return false }

  (x, y) = (folded(parts[0], a[0]), folded(parts[0], b[0]))
  if identical(x, y) { return is_before_by_parts(parts[1..], a[1..], b[1..]) }
  if parts[0].order is :descending { is_less(y, x) } else { is_less(x, y) }
}

// Whether a key starts with these fields, but for their case in parts that ignore it.
pub spec fn ties(parts: [Part], key: [Field], leading: [Field]) -> Bool {
  leading.size <= key.size and leading.size <= parts.size and every i in 0..leading.size {
    identical(folded(parts[i], key[i]), folded(parts[i], leading[i]))
  }
}

// The order of whole keys. Case only counts between those that tie in every part.
pub spec fn is_before_by_parts_then_case(parts: [Part], a: [Field], b: [Field]) -> Bool {
  if ties(parts, a, b) { is_before_with_case(parts, a, b) } else { is_before_by_parts(parts, a, b) }
}

// Part-by-part comparison, as if no part ignored case.
pub spec fn is_before_with_case(parts: [Part], a: [Field], b: [Field]) -> Bool {
  if parts.size == 0 or a.size == 0 or b.size == 0 { return false }
  if identical(a[0], b[0]) { return is_before_with_case(parts[1..], a[1..], b[1..]) }
  if parts[0].order is :descending { is_less(b[0], a[0]) } else { is_less(a[0], b[0]) }
}

pub spec fn is_less(a: Field, b: Field) -> Bool {
  match (a, b) {
    (:int(x), :int(y)) => x < y
    (:float(x), :float(y)) => is_less_float(x, y)
    (:bool(x), :bool(y)) => not x and y
    (:date(x), :date(y)) => x < y
    (:text(x), :text(y)) => x < y
    (:bytes(x), :bytes(y)) => x.less(y)
    else => false
  }
}

// `<`, but with -0.0 before 0.0, and NaN after everything else.
pub spec fn is_less_float(x: F64, y: F64) -> Bool {
  x < y or (identical(x, -0.0) and identical(y, 0.0)) or (y.is_nan() and not x.is_nan())
}

pub proof fn bytes_sort_as_keys_do(parts: [Part], a: [Field], b: [Field]) {
  require is_key(parts, a), is_key(parts, b)

  claim encode(parts, a).less(encode(parts, b)) == is_before_by_parts_then_case(parts, a, b)

  whole_keys_compare(parts, a, b)
}

// Two different keys never have the same bytes, and nor is one the start of the other, which the
// tree relies on.
pub proof fn different_keys_stay_apart(parts: [Part], a: [Field], b: [Field]) {
  require is_key(parts, a), is_key(parts, b), not identical(a, b)

  claim not encode(parts, a).starts_with(encode(parts, b))

  whole_keys_compare(parts, a, b)
}

// A scan's bound, which may be only some leading fields, takes in the keys that it should.
pub proof fn leading_fields_bound_keys(parts: [Part], key: [Field], leading: [Field]) {
  require is_key(parts, key), is_leading(parts, leading)

  claim encode(parts, key).starts_with(encode_leading(parts, leading)) == ties(parts, key, leading)

  claim encode(parts, key).less(encode_leading(parts, leading))
    == is_before_by_parts(parts, key, leading)

  claim is_before_by_parts(parts, leading, key)
    == (encode_leading(parts, leading).less(encode(parts, key))
      and not encode(parts, key).starts_with(encode_leading(parts, leading)))

  bytes_compare_as_fields_do(parts, key, leading)
}

// The same of the plain format, for proofs about keys that the code hasn't encoded.
pub proof fn bytes_compare_as_fields_do(parts: [Part], key: [Field], leading: [Field]) {
  spec whole = key_bytes(parts, key)
  spec start = leading_bytes(parts, leading)

  require is_key(parts, key), is_leading(parts, leading)

  claim whole.starts_with(start) == ties(parts, key, leading)
  claim whole.less(start) == is_before_by_parts(parts, key, leading)
  claim (start.less(whole) and not whole.starts_with(start))
    == is_before_by_parts(parts, leading, key)

  keys_compare(parts, key, leading)
  lesser_byte_whatever_follows(leading_bytes(parts, key), start, spelling_bytes(parts, key), [])
  lesser_byte_whatever_follows(start, leading_bytes(parts, key), [], spelling_bytes(parts, key))
  lesser_byte_decides(whole, start)
  lesser_byte_decides(start, whole)
}

pub proof fn whole_keys_compare(parts: [Part], a: [Field], b: [Field]) {
  require is_key(parts, a), is_key(parts, b)

  claim key_bytes(parts, a).starts_with(key_bytes(parts, b)) == identical(a, b)
  claim key_bytes(parts, a).less(key_bytes(parts, b)) == is_before_by_parts_then_case(parts, a, b)

  (first_a, first_b) = (leading_bytes(parts, a), leading_bytes(parts, b))
  (rest_a, rest_b) = (spelling_bytes(parts, a), spelling_bytes(parts, b))
  if ties(parts, a, b) {
    ties_have_the_same_bytes(parts, a, b)
    spellings_compare(parts, a, b)
    lesser_byte_after_same(first_a, rest_a, rest_b)
    lesser_byte_after_same(first_a, rest_b, rest_a)
  } else {
    keys_compare(parts, a, b)
    lesser_byte_whatever_follows(first_a, first_b, rest_a, rest_b)
    lesser_byte_whatever_follows(first_b, first_a, rest_b, rest_a)
  }

  lesser_byte_decides(key_bytes(parts, a), key_bytes(parts, b))
  lesser_byte_decides(key_bytes(parts, b), key_bytes(parts, a))
}

// Folding changes A to Z into a to z, and no other byte.
pub proof fn only_capitals_are_folded(part: Part, field: Field) {
  require part.ignores_case

  claim if field is :text(text) {
    folded(part, field) is :text(small)
      and small.size == text.size
      and every i, byte in text.bytes {
        small.bytes[i] == if byte is 'A'..='Z' { byte - 'A' + 'a' } else { byte }
      }
  }
}

// If no part ignores case, only the same fields tie, and keys have no spellings.
pub proof fn ordinary_parts_keep_case(parts: [Part], a: [Field], b: [Field]) {
  require is_key(parts, a), is_leading(parts, b), every part in parts { not part.ignores_case }

  claim ties(parts, a, b) == identical(a[..b.size], b)
  claim is_before_by_parts(parts, a, b) == is_before_with_case(parts, a, b)
  claim is_before_by_parts(parts, b, a) == is_before_with_case(parts, b, a)
  claim is_before_by_parts_then_case(parts, a, b) == is_before_with_case(parts, a, b)
  claim key_bytes(parts, a) == leading_bytes(parts, a)

  if parts.size > 0 {
    ordinary_parts_keep_case(parts[1..], a[1..], b[min(1, b.size)..])
  }
}

// Whether `a` has the lesser byte where the two first differ. Unlike `less`, it's false if one is
// the start of the other, so it still holds whatever is added after them.
spec fn has_lesser_byte(a: [u8], b: [u8]) -> Bool {
  if a.size == 0 or b.size == 0 { return false }
  if a[0] == b[0] { has_lesser_byte(a[1..], b[1..]) } else { a[0] < b[0] }
}

proof fn keys_compare(parts: [Part], a: [Field], b: [Field]) {
  require is_leading(parts, a), is_leading(parts, b), b.size <= a.size

  claim if ties(parts, a, b) {
    leading_bytes(parts, a).starts_with(leading_bytes(parts, b))
      and not is_before_by_parts(parts, a, b)
      and not is_before_by_parts(parts, b, a)
  } else if is_before_by_parts(parts, a, b) {
    has_lesser_byte(leading_bytes(parts, a), leading_bytes(parts, b))
      and not is_before_by_parts(parts, b, a)
  } else {
    has_lesser_byte(leading_bytes(parts, b), leading_bytes(parts, a))
      and is_before_by_parts(parts, b, a)
  }

  if b.size == 0 { return }

  first_a = part_bytes(parts[0], a[0])
  first_b = part_bytes(parts[0], b[0])
  rest_a = leading_bytes(parts[1..], a[1..])
  rest_b = leading_bytes(parts[1..], b[1..])
  (x, y) = (folded(parts[0], a[0]), folded(parts[0], b[0]))
  if identical(x, y) {
    keys_compare(parts[1..], a[1..], b[1..])
    lesser_byte_after_same(first_a, rest_a, rest_b)
    lesser_byte_after_same(first_a, rest_b, rest_a)
  } else {
    parts_compare(parts[0], x, y)
    lesser_byte_whatever_follows(first_a, first_b, rest_a, rest_b)
    lesser_byte_whatever_follows(first_b, first_a, rest_b, rest_a)
  }
}

proof fn ties_have_the_same_bytes(parts: [Part], a: [Field], b: [Field]) {
  require a.size == b.size, ties(parts, a, b)

  claim leading_bytes(parts, a) == leading_bytes(parts, b)

  if a.size > 0 { ties_have_the_same_bytes(parts[1..], a[1..], b[1..]) }
}

// Keys that tie can only differ in parts that ignore case, which all have their spellings written.
proof fn spellings_compare(parts: [Part], a: [Field], b: [Field]) {
  require is_key(parts, a), is_key(parts, b), ties(parts, a, b)

  claim if identical(a, b) {
    not is_before_with_case(parts, a, b)
  } else if is_before_with_case(parts, a, b) {
    has_lesser_byte(spelling_bytes(parts, a), spelling_bytes(parts, b))
  } else {
    has_lesser_byte(spelling_bytes(parts, b), spelling_bytes(parts, a))
  }

  if parts.size == 0 { return }

  (first_a, first_b) = (spelling(parts[0], a[0]), spelling(parts[0], b[0]))
  (rest_a, rest_b) = (spelling_bytes(parts[1..], a[1..]), spelling_bytes(parts[1..], b[1..]))
  if identical(a[0], b[0]) {
    spellings_compare(parts[1..], a[1..], b[1..])
    lesser_byte_after_same(first_a, rest_a, rest_b)
    lesser_byte_after_same(first_a, rest_b, rest_a)
  } else {
    parts_compare(parts[0], a[0], b[0])
    lesser_byte_whatever_follows(first_a, first_b, rest_a, rest_b)
    lesser_byte_whatever_follows(first_b, first_a, rest_b, rest_a)
  }
}

proof fn parts_compare(part: Part, a: Field, b: Field) {
  require a.kind() == b.kind(), not identical(a, b)

  claim if (if part.order is :descending { is_less(b, a) } else { is_less(a, b) }) {
    has_lesser_byte(exact_bytes(part, a), exact_bytes(part, b))
  } else {
    has_lesser_byte(exact_bytes(part, b), exact_bytes(part, a))
  }

  // One of the two is less, and it has the lesser byte until the bytes are inverted.
  if is_less(a, b) {
    fields_compare(a, b)
    inverting_reverses(field_bytes(a), field_bytes(b))
  } else {
    fields_compare(b, a)
    inverting_reverses(field_bytes(b), field_bytes(a))
  }
}

proof fn fields_compare(a: Field, b: Field) {
  claim if is_less(a, b) { has_lesser_byte(field_bytes(a), field_bytes(b)) }

  if a is :text(x) and b is :text(y) {
    escaping_keeps_order(x.bytes, y.bytes)
  } else if a is :bytes(x) and b is :bytes(y) {
    // Bytes are escaped just as a text is.
    escaping_keeps_order(x, y)
  } else if is_less(a, b) {
    numbers_compare(field_bytes(a), field_bytes(b))
  }
}

proof fn numbers_compare(a: [u8], b: [u8]) {
  require a.size == b.size

  claim if big_endian(a) < big_endian(b) { has_lesser_byte(a, b) }

  big_endian_order(a, b)
  lesser_byte_of_same_size(a, b)
}

proof fn escaping_keeps_order(a: [u8], b: [u8]) {
  claim if a.less(b) { has_lesser_byte(escaped(a), escaped(b)) }

  if a.size > 0 and b.size > 0 { escaping_keeps_order(a[1..], b[1..]) }
}

proof fn inverting_reverses(a: [u8], b: [u8]) {
  claim if has_lesser_byte(a, b) { has_lesser_byte(inverted(b), inverted(a)) }

  if a.size > 0 and b.size > 0 { inverting_reverses(a[1..], b[1..]) }
}

proof fn lesser_byte_of_same_size(a: [u8], b: [u8]) {
  claim if a.size == b.size and a.less(b) { has_lesser_byte(a, b) }
}

proof fn lesser_byte_after_same(same: [u8], a: [u8], b: [u8]) {
  claim has_lesser_byte(same + a, same + b) == has_lesser_byte(a, b)

  if same.size > 0 { lesser_byte_after_same(same[1..], a, b) }
}

proof fn lesser_byte_whatever_follows(a: [u8], b: [u8], after_a: [u8], after_b: [u8]) {
  claim if has_lesser_byte(a, b) { has_lesser_byte(a + after_a, b + after_b) }

  if a.size > 0 and b.size > 0 {
    lesser_byte_whatever_follows(a[1..], b[1..], after_a, after_b)
  }
}

proof fn lesser_byte_decides(a: [u8], b: [u8]) {
  claim if has_lesser_byte(a, b) { a.less(b) and not a.starts_with(b) and not b.starts_with(a) }

  if a.size > 0 and b.size > 0 { lesser_byte_decides(a[1..], b[1..]) }
}
