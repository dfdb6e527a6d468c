// Reads a file of transcribed sentences.
import unicode
import ./sentence { Sentence }

// Each line that isn't blank is a sentence. What follows a tab is its free translation.
pub fn parse(contents: Str) -> List<Sentence> {
  contents.trim_prefix("\u{feff}").lines().filter_map(row => {
    (line, translation) = unicode.trim(row).cut('\t')
    Sentence.parse(line, unicode.words(translation else "").join(" "))
  })
}
