// A complete recording leaves out the lines that only other people's alignments name. That's worked
// out for each answer and never stored, so it always follows the present alignments.
import sql { Row }
import ./readings { Reading, is_heard }

// A recording that a curator has called the whole of its reciter's version.
pub data Complete { reciter_id: Int, recording_id: Int }
pub Complete is Row

spec fn is_omission_by(reading: Reading, line: Int, whole: Complete) -> Bool {
  reading.line == line
    and reading.reciter_id == whole.reciter_id
    and reading.recording_id == whole.recording_id
    and reading.position is none
    and reading.text is none
    and reading.wording is none
}

// Takes the readings that curators have listed for one line. Returns them and the omissions of the
// complete recordings, in order of recording.
pub fn add_to(listed: [Reading], line: Int, complete: [Complete]) -> List<Reading> {
  claim every reading in listed { result.has(reading) }

  // Nobody else is said to leave the line out, and nobody who has a reading is given another.
  claim every reading in result {
    listed.has(reading)
      or (not is_heard(listed, reading.reciter_id)
        and any whole in complete { is_omission_by(reading, line, whole) })
  }

  // So the line is never inferred for someone whose recording is complete.
  claim every whole in complete { is_heard(result, whole.reciter_id) }

  silent = complete.filter(whole => not listed.any(one => one.reciter_id == whole.reciter_id))
  omissions = silent.map(whole => Reading {
    line,
    reciter_id: whole.reciter_id,
    recording_id: whole.recording_id,
    position: none,
    text: none,
    wording: none,
  })

  (listed + omissions).sorted_by(reading => reading.recording_id)
}
