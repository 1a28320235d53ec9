// Compensates players when an update reprices or rearranges a skill tree. Check both trees with
// `Tree`, join them with `Update`, and then `convert` each character.

pub module

import ./src/batch
import ./src/changes
import ./src/character as characters
import ./src/conversion
import ./src/price
import ./src/tree
import ./src/update as updates

// Points and training manuals.
pub type Price = price.Price
pub type Amount = price.Amount
pub type Currency = price.Currency

// What the designers supply.
pub type School = tree.School
pub type Technique = tree.Technique
pub type Design = tree.Design
pub type Tree = tree.Tree
pub type TreeError = tree.TreeError
pub type Mapping = updates.Mapping
pub type Update = updates.Update
pub type UpdateError = updates.UpdateError

// A player before the update.
pub type Purchase = characters.Purchase
pub type Priority = characters.Priority
pub type Character = characters.Character
pub type CharacterError = characters.CharacterError

// What becomes of them.
pub type Conversion = conversion.Conversion
pub type Change = changes.Change
pub type Kept = changes.Kept
pub type Bought = changes.Bought
pub type Gifted = changes.Gifted
pub type Removed = changes.Removed
pub type Retired = changes.Retired
pub type Reason = changes.Reason
pub type Excluded = changes.Excluded
pub type Unaffordable = changes.Unaffordable

// For converting many characters, and none of them twice.
pub type Batch = batch.Batch
pub type AlreadyConverted = batch.AlreadyConverted

// Returns the character's new build, refund and notice.
pub fn convert(update: Update, character: Character) -> Conversion fails CharacterError {
  claim never panics
  claim terminates
  claim succeeds == conversion.is_sound(update, character)
  claim if succeeds { identical(result, conversion.convert(update, character)) }

  conversion.convert(update, character)
}
