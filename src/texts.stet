// Every text that a feed has carried or named as a target, each stored once.
//
// The board works with their ids. One entry can lead it to many other notices, so if it copied or
// hashed their texts, a long one could cost its length again for each entry of a poll.

pub type TextId = distinct Int

// A text's id is its position.
pub type Texts { known: Set<Text> = Set() }

pub fn Texts.new() -> Texts { Texts {} }

pub spec fn Texts.has(self, id: TextId) -> Bool { 0 <= Int(id) < @known.size }

pub fn Texts.id_of(self, text: Str) -> TextId? {
  claim if result is some(id) { @has(id) and @text_of(id) == text }

  TextId(try @known.position(text))
}

pub fn Texts.text_of(self, id: TextId) -> Str { @known.key_at(Int(id)) }

// Returns the text's id, which is new only if the text is.
pub fn Texts.add(edit self, text: Str) -> TextId {
  claim @id_of(text) == result
  claim if (old self).id_of(text) is none {
    not (old self).has(result)
  } else {
    identical(self, old self)
  }

  claim every other: Text {
    other == text or (@id_of(other) == (old self).id_of(other) and @id_of(other) != result)
  }

  claim every id: TextId { @has(id) == (id == result or (old self).has(id)) }

  if @id_of(text) is some(id) { return id }
  @known.add(text)
  TextId(@known.size - 1)
}
