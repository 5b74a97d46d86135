// What a selection needs to know of single fields' bytes. Nothing here is compiled.
part of keys

// Whether these are the bytes of some field of this part.
internal spec fn is_field(part: Part, bytes: [u8]) -> Bool {
  opaque

  any field: Field {
    field.kind() == part.kind and part_bytes(part, field) == bytes
  }
}

internal spec fn starts_with_field(input: [u8], part: Part, field: Field) -> Bool {
  field.kind() == part.kind and input.starts_with(part_bytes(part, field))
}

internal proof fn bytes_compare_as_values_do(part: Part, a: Field, b: Field) {
  spec x = folded(part, a)
  spec y = folded(part, b)

  require a.kind() == part.kind, b.kind() == part.kind

  claim part_bytes(part, a).starts_with(part_bytes(part, b)) == identical(x, y)
  claim part_bytes(part, a).less(part_bytes(part, b))
    == if part.order is :descending { is_less(y, x) } else { is_less(x, y) }

  keys_compare([part], [a], [b])
  lesser_byte_decides(part_bytes(part, a), part_bytes(part, b))
  lesser_byte_decides(part_bytes(part, b), part_bytes(part, a))
}

internal proof fn fields_stay_apart(part: Part, a: [u8], b: [u8]) {
  claim if is_field(part, a) and is_field(part, b) and a.starts_with(b) { a == b }

  prove every x: Field {
    if x.kind() == part.kind and part_bytes(part, x) == a and a.starts_with(b) {
      a == b or not is_field(part, b)
    }
  } by {
    prove every y: Field {
      if y.kind() == part.kind and part_bytes(part, y) == b { a == b }
    } by {
      bytes_compare_as_values_do(part, x, y)
    }
  }
}
