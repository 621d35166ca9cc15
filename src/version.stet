// The whole poem as one person had it. Only their own reading is ever called `text`.
import format { Flat }
import json { Json }
import ./collation
import ./lineage { Lineage }
import ./matching { Reading }
import ./report

data Recorded { text: Text, recording_id: Int }
data LeftOut { recording_id: Int }

// Has `likely_text` if the fewest changes give them one wording, and `possible_texts` if several
// tie. The other field isn't sent, since a null text is an omission.
data Inferred { likely_text: Text?? = none, possible_texts: List<Text?>? = none }

type Basis = recorded(Recorded) | left_out(LeftOut) | inferred(Inferred) | unknown
Basis is Json { tag = :member("basis") }

pub data Item { line: Int, basis: Flat<Basis> }
pub Item is Json

// Takes all of a poem's readings, in order of line.
pub fn lines_of(poem: Lineage, person_id: Int, readings: [Reading]) -> List<Item> {
  readings.chunks_by(reading => reading.line).map(same_line => Item {
    line: same_line[0].line,
    basis: Flat(basis(poem, person_id, same_line)),
  })
}

fn basis(poem: Lineage, person_id: Int, same_line: [Reading]) -> Basis {
  if same_line.first_where(reading => reading.reciter_id == person_id) is some(own) {
    text = own.text else return :left_out(LeftOut { recording_id: own.recording_id })
    return :recorded(Recorded { text, recording_id: own.recording_id })
  }

  collated = collation.collate(poem, same_line)
  person = collated.ids.find(person_id) else return :unknown
  texts =
    collated.possible_wordings(person).map(at => report.text_of(collated.wordings[at], same_line))
  [only] = texts else return :inferred(Inferred { possible_texts: texts })
  :inferred(Inferred { likely_text: some(only) })
}
