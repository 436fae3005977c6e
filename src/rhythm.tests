expect parse("O o .") == [:heavy, :light, :rest]
expect parse("Xx- |\t!") == [:heavy, :light, :rest, :ring]
expect parse("") fails :no_blow
expect parse(". . .") fails :no_blow
expect parse("O é") fails :unknown_mark('é')
expect written(heirloom()) == "O o o O . O o . O"

test "a phrase reads back as it was written" (phrase: Phrase) {
  expect parse(written(phrase)) == phrase
}

test "a control character isn't echoed" {
  expect Unplayable.unknown_mark(Char(u8(27))).message().starts_with("that isn't a rhythm")
}
