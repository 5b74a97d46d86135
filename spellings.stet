// The spellings that a selection asks for, in parts that ignore case. Such a part's bytes are the
// same for every spelling, so the keys that they let through are decoded and tested here.
import ./keys { Field, Part }

pub type Spellings { lists: List<Choices> }

data Choices { position: Size, texts: Set<Text> }

// Allows every spelling.
pub fn Spellings.new() -> Spellings { Spellings { lists: [] } }

// Allows only these spellings of the part at this position.
pub fn Spellings.limit(edit self, position: Size, values: [Field]) {
  var texts = Set<Text>()
  for value in values {
    if value is :text(text) { texts.add(text) }
  }

  @lists.push(Choices { position, texts })
}

internal fn Spellings.allow(self, parts: [Part], bytes: [u8]) -> Bool {
  if @lists.is_empty() { return true }

  key = keys.decode(parts, bytes) else panic("the tree's keys were all encoded")
  @lists.all(choices => key.get(choices.position) is some(:text(text)) and choices.texts.has(text))
}
