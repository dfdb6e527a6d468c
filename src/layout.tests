type Width = Int where 2 <= it <= 30

// The test knows each letter's width, and doesn't ask the library.
table Letter | text: Str         | columns: Int {
  plain      | "a"               | 1
  composed   | "\u{e9}"          | 1
  stacked    | "ɔ\u{303}\u{301}" | 1
  wide       | "山"              | 2
}

type Letters = List<Letter> where 1 <= it.size <= 12
type Morphs = List<(Letters, Letters)> where 1 <= it.size <= 4

fn spell(letters: [Letter]) -> Text { letters.map(letter => letter.text).join("") }

fn columns(text: Str) -> Int {
  text.count("-") + Letter.all.sum(letter => text.count(letter.text) * letter.columns)
}

fn stack(morphs: [(Str, Str)]) -> Stack {
  Stack {
    word: morphs.map(shown => shown.0).join(""),
    morphs: morphs.map(((form, gloss)) => GlossedForm { form, gloss }),
  }
}

fn placed(lines: [Line]) -> List<List<(Int, Text)>> {
  lines.map(line => line.cells.map(cell => (Int(cell.column), cell.form)))
}

test "accents take no room, and a word wraps whole if it can" {
  stacks = [stack([("tɔ̃́", "sea"), ("ga", "LOC")]), stack([("ni", "1SG"), ("bɛ́", "eat")])]
  expect placed(lay_out(stacks, 17)) == [[(0, "tɔ̃́"), (3, "-ga"), (10, "ni"), (13, "-bɛ́")]]
  expect placed(lay_out(stacks, 16)) == [[(0, "tɔ̃́"), (3, "-ga")], [(0, "ni"), (3, "-bɛ́")]]
  expect placed(lay_out(stacks[..1], 6)) == [[(0, "tɔ̃́")], [(0, "-ga")]]
}

test "at any width, nothing is lost, overlaps or passes the edge" (
  words: List<Morphs>,
  width: Width,
) {
  spelled = words.map(morphs => morphs.map(((form, gloss)) => (spell(form), spell(gloss))))
  stacks = spelled.map(morphs => stack(morphs.map(shown => (shown.0[..], shown.1[..]))))
  lines = lay_out(stacks, width)

  for line in lines {
    var end = 0
    for cell in line.cells {
      expect cell.column >= end and not cell.form.starts_with("\u{303}")
      end = cell.column + max(columns(cell.form), columns(cell.gloss))
      expect end <= width
    }

    end = 0
    for heading in line.headings {
      expect heading.column >= end
      end = heading.column + columns(heading.text)
      expect end <= width
      if line.cells.first_where(cell => cell.word == heading.word) is some(first) {
        expect first.column == heading.column
      }
    }
  }

  cells = lines.flat_map(line => line.cells)
  headings = lines.flat_map(line => line.headings)
  for word, whole in stacks {
    expect headings.filter(one => one.word == word).map(one => one.text).join("") == whole.word
    for morph, shown in whole.morphs {
      own = cells.filter(cell => cell.word == word and cell.morph == morph)
      expect not own[0].form.is_empty() and not own[0].gloss.is_empty()
      expect own.map(cell => cell.form).join("").trim_prefix("-") == shown.form
      expect own.map(cell => cell.gloss).join("").trim_prefix("-") == shown.gloss
    }
  }
}
