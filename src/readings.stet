// A reading is how one reciter has one of a poem's lines. Readings are the evidence that every
// answer is worked out from.
part proofs/readings

import sql { Row }

// A reading as it's loaded, before its text is compared with any other. `position` and `text` are
// none if the curator says that the reciter lacks the line.
pub data Spelled { line: Int, reciter_id: Int, recording_id: Int, position: Int?, text: Text? }
pub Spelled is Row

// Tells one line's wordings apart, and means nothing else. It's none for an omission.
pub type WordingId = Int?

// A `Spelled`, and which wording it is. The text is borrowed, since a poem can have 100 MB of them.
pub data Reading {
  line: Int,
  reciter_id: Int,
  recording_id: Int,
  position: Int?,
  text: Str?,
  wording: WordingId,
}

pub spec fn is_heard(readings: [Reading], id: Int) -> Bool {
  any reading in readings { reading.reciter_id == id }
}

pub spec fn readings_at(readings: [Reading], line: Int) -> [Reading] {
  readings.filter(reading => reading.line == line)
}

pub spec fn are_in_order(readings: [Reading]) -> Bool {
  every at in 1..readings.size { readings[at - 1].line <= readings[at].line }
}
