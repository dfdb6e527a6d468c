import unicode
import ./sentence { Sentence, Word }

fn words_of(line: Str) -> List<Word> { Sentence.parse(line)?.words else [] }

fn texts(line: Str) -> List<Text> { words_of(line).map(word => word.text) }

test "punctuation is set aside, but not the marks that stand for sounds" {
  expect texts("«Ka'a ta:», 'ami   bɛ́?") == ["Ka'a", "ta:", "'ami", "bɛ́"]
  expect texts("— ami … su !") == ["ami", "su"]
  expect texts("... ?") == ["...", "?"]
  expect Sentence.parse(" \u{a0} ") is none
}

test "the words and their punctuation are all of the line" (line: Text) {
  shown = words_of(line).map(word => word.with_punctuation()).join(" ")
  expect shown == unicode.words(line).join(" ")
}

test "so is the punctuation of other scripts" {
  expect texts("गया। ሄደ። ذهب، （山）") == ["गया", "ሄደ", "ذهب", "山"]
}

test "whatever ends a clause in any script is set aside, apart from the colon" {
  ranges = unicode.property_ranges("Terminal_Punctuation") else panic("Unicode defines it")
  for range in ranges.chunks(2) {
    for code in range[0]..=range[1] {
      mark = Char.of(u32(code)) else panic("it's a character")
      expect texts("ami{mark}") == [if mark == ':' { "ami:" } else { "ami" }]
    }
  }
}

test "no letter, digit or accent is ever set aside" (char: Char) {
  if not unicode.is_punctuation_or_symbol(char) and not char.is_space() {
    expect texts("{char}a{char}") == ["{char}a{char}"]
  }
}

type Count = Int where 0 <= it <= 3

// A word as a linguist builds it, and the punctuation that may be written around it.
data Written { opening: Count, sounds: List<Bool>, rest: Count, closing: Count, is_set_off: Bool }

test "a word keeps each ! and ? that it starts with, and no punctuation" (
  first: Written,
  others: List<Written>,
) {
  var line = "", expected = List<Text>()
  for one in [first] + others {
    sounds = one.sounds.map(is_click => if is_click { "!" } else { "?" }).join("")
    word = sounds + ["xoo", "'a", "a!a?a", "ǃɔ̃ʔ"][one.rest]
    line.add(["", "«", "¿", "?!("][one.opening] + word + ["", "!", "?!", "!\"?"][one.closing])
    line.add(if one.is_set_off { " ?! " } else { " " })
    expected.push(word)
  }

  expect texts(line) == expected
}
