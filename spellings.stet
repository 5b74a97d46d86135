// The spellings that a selection asks for, in parts that ignore case. Such a part's bytes are the
// same for every spelling, so the keys that they let through are decoded and tested here.
import ./encoded_proofs { is_encoded }
import ./keys { Field, Part, is_key, key_bytes }

pub type Spellings { lists: List<Choices> }

data Choices { position: Size, texts: Set<Text> }

pub spec fn Spellings.holds(self, key: [Field]) -> Bool {
  every choices in @lists { choices.has(key) }
}

// Allows every spelling.
pub fn Spellings.new() -> Spellings {
  claim every key: List<Field> { result.holds(key) }

  Spellings { lists: [] }
}

// Allows only these spellings of the part at this position.
pub fn Spellings.restrict(edit self, position: Size, values: [Field]) {
  claim every key: List<Field> {
    if key.get(position) is some(field) and field.kind() is :text {
      @holds(key) == ((old self).holds(key) and any value in values { identical(value, field) })
    }
  }

  claim never panics
  claim terminates

  var texts = Set<Text>()
  for value in values {
    if value is :text(text) { texts.add(text) }
  }

  @lists.push(Choices { position, texts })
}

internal fn Spellings.allow(self, parts: [Part], bytes: [u8]) -> Bool {
  proved require is_encoded(parts, bytes)

  claim every key: List<Field> {
    if is_key(parts, key) and key_bytes(parts, key) == bytes { result == @holds(key) }
  }

  claim never panics
  claim terminates

  if @lists.is_empty() { return true }

  key = keys.decode(parts, bytes) else panic("the tree's keys were all encoded")
  @lists.all(choices => choices.has(key))
}

fn Choices.has(self, key: [Field]) -> Bool {
  key.get(@position) is some(:text(text)) and @texts.has(text)
}
