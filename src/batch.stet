// Converts many characters for one update, and none of them twice.
import ./character { Character, CharacterError }
import ./conversion { Conversion, convert, is_sound }
import ./update { Update }

pub data AlreadyConverted { id: Text }

pub AlreadyConverted is Shown {
  fn text(self) -> Text { "{@id} has been converted already" }
}

pub type Batch { pub readonly converted: Set<Text> }

pub fn Batch.new() -> Batch {
  claim result.converted.is_empty()

  Batch { converted: Set() }
}

pub fn Batch.convert(edit self, update: Update, character: Character) -> Conversion
    fails AlreadyConverted | CharacterError {
  // Nobody is refunded twice.
  claim if (old @converted).has(character.id) { fails AlreadyConverted }
  claim if succeeds { @converted.has(character.id) }
  claim @converted.has_all(old @converted)

  // Everyone else gets just what `convert` gives them, so all of its guarantees hold here too.
  claim succeeds == (not (old @converted).has(character.id) and is_sound(update, character))
  claim if succeeds { identical(result, convert(update, character)) }

  // Nobody is taken for converted who wasn't, so a refused record can be mended and sent again.
  claim if fails AlreadyConverted { (old @converted).has(character.id) }
  claim if fails { identical(self, old self) }
  claim every id in @converted { id == character.id or (old @converted).has(id) }

  if @converted.has(character.id) { fail AlreadyConverted { id: character.id } }
  conversion = convert(update, character)
  @converted.add(character.id)
  conversion
}
