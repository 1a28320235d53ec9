import ./samples { bought, design, price, technique, update }

type Player = mei | bao | lin
data Record { player: Player, points: u8, is_misspelled: Bool }

test "each player's first sound record is converted, whatever came before it" (
  records: List<Record>,
) {
  change = update(design([technique("shout", 1)]), design([]), "shout>")
  var batch = Batch(), refunded = List<Text>()
  for record in records {
    purchase = bought(if record.is_misspelled { "shuot" } else { "shout" }, record.points)
    character = Character { id: record.player.name, history: [purchase] }
    if refunded.has(character.id) {
      expect batch.convert(change, character) fails AlreadyConverted { .. }
    } else if record.is_misspelled {
      expect batch.convert(change, character) fails :unknown_technique("shuot")
    } else {
      conversion = batch.convert(change, character)
      expect conversion.character == character.id and conversion.refund == price(record.points)
      refunded.push(character.id)
    }

    expect batch.converted.keys() == refunded
  }
}
