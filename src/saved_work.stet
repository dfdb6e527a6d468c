// What work.json holds, in this release and in each earlier one.
import json { Json }
import ./sentence { Sentence }
import ./upgrade

// The lexicon isn't saved, since it follows from the sentences.
pub data Work { sentences: List<Sentence> }

pub Work is Json {
  is_saved = true
  version = 3

  fn upgrade(take old: WorkV2) -> Work {
    Work { sentences: upgrade.with_plain_headwords(upgrade.with_trimmed_lines(old.sentences)) }
  }
}

// In this version, a headword that came from İ had an extra dot, and a line could end in spaces.
data WorkV2 { sentences: List<Sentence> }

pub WorkV2 is Json {
  version = 2

  fn upgrade(take old: WorkV1) -> WorkV2 {
    WorkV2 { sentences: upgrade.without_boundary_hyphens(old.sentences) }
  }
}

// In this version, every hyphen of a word was in one of its morphemes.
data WorkV1 { sentences: List<Sentence> }

pub WorkV1 is Json
