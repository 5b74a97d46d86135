// A set of fields' bytes. Those of 8 bytes are kept as numbers, which need no pointers, so that a
// large set of them has fewer cache misses.

pub type FieldSet { words: Set<u64>, others: Set<List<u8>> }

pub fn FieldSet.of(fields: [List<u8>]) -> FieldSet {
  claim every field: List<u8> { result.has(field) == fields.has(field) }
  claim never panics
  claim terminates

  var set = FieldSet { words: Set(), others: Set() }
  for field in fields { set.add(field) }
  set
}

fn FieldSet.add(edit self, field: [u8]) {
  claim every other: List<u8> { @has(other) == (other == field or (old self).has(other)) }

  if as_word(field) is some(word) { @words.add(word) } else { @others.add(field) }
}

pub fn FieldSet.has(self, field: [u8]) -> Bool {
  if as_word(field) is some(word) { @words.has(word) } else { @others.has(field) }
}

fn as_word(field: [u8]) -> u64? {
  if field.size == 8 { field.be64(0) } else { none }
}
