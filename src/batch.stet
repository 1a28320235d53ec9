// Converts many characters for one update, and none of them twice.
import ./character { Character }
import ./conversion { Conversion, convert }
import ./update { Update }

pub data AlreadyConverted { id: Text }

pub AlreadyConverted is Shown {
  fn text(self) -> Text { "{@id} has been converted already" }
}

pub type Batch { pub readonly converted: Set<Text> }

pub fn Batch.new() -> Batch { Batch { converted: Set() } }

pub fn Batch.convert(edit self, update: Update, character: Character) -> Conversion {
  // Nobody is refunded twice.
  claim if (old @converted).has(character.id) { fails AlreadyConverted }
  claim if succeeds { @converted.has(character.id) }
  claim @converted.has_all(old @converted)

  if @converted.has(character.id) { fail AlreadyConverted { id: character.id } }
  conversion = convert(update, character)
  @converted.add(character.id)
  conversion
}
