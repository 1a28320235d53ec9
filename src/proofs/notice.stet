part of notice

proof fn says_itself(text: [u8], part: [u8]) {
  about says(text, part)
  claim if text == part { says(text, part) }
}

proof fn still_says(front: [u8], back: [u8], part: [u8]) {
  about says(front + back, part)
  claim if says(front, part) or says(back, part) { says(front + back, part) }

  prove every at in 0..=back.size {
    if appears_at(back, part, at) { appears_at(front + back, part, front.size + at) }
  }
}

proof fn join_says_each(items: [Text], separator: Str) {
  claim every item in items { says(items.join(separator), item) }
  decreases items.size

  if items.size > 1 { join_says_each(items[..items.size - 1], separator) }
}

proof fn says_through(text: [u8], phrase: [u8], part: [u8]) {
  claim if says(text, phrase) and says(phrase, part) { says(text, part) }

  prove every outer in 0..=text.size {
    every inner in 0..=phrase.size {
      if appears_at(text, phrase, outer) and appears_at(phrase, part, inner) {
        appears_at(text, part, outer + inner)
      }
    }
  }
}

spec fn one_states(parts: [Text], price: Price, currency: Currency) -> Bool {
  price.amount(currency) == 0 or any part in parts {
    says(part, counted(price.amount(currency), noun_for(currency)))
  }
}

proof fn states_what_its_parts_do(text: [u8], parts: [Text], price: Price) {
  require every part in parts { says(text, part) }
  require every currency: Currency { one_states(parts, price, currency) }
  claim states(text, price)

  prove every currency: Currency { states_amount(text, price, currency) } by {
    words = counted(price.amount(currency), noun_for(currency))
    if parts.first_where(part => says(part, words)) is some(part) {
      says_through(text, part, words)
    }
  }
}
