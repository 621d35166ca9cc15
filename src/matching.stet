// Decides which of a line's texts are one wording.
import json { Json }
import sql { Row }

// A kind of difference that a curator may call spelling, throughout a poem.
pub type Habit = case | apostrophes | punctuation | spaces
pub Habit is Json
pub Habit is Row

// Whole texts that a curator has called one wording, on one line.
pub type Group = List<Text> where it.size >= 2, "needs at least two texts"

// Returns what a character is compared as, or none if it's skipped.
fn compared_as(c: Char, ignore: [Habit]) -> Char? {
  match c {
    'A'..='Z' if ignore.has(:case) => c.lower_ascii()
    '\u{2018}' | '\u{2019}' | '\u{2bc}' | '`' if ignore.has(:apostrophes) => '\''
    '.' | ',' | ';' | ':' | '!' | '?' | '-' | '"' | '\u{201c}' | '\u{201d}'
      if ignore.has(:punctuation) => none
    ' ' | '\t' | '\u{a0}' if ignore.has(:spaces) => none
    else => c
  }
}

// Two texts match if they have the same key. Nobody said a key, so it's never shown.
fn key_of(text: Str, ignore: [Habit]) -> Text {
  if ignore.is_empty() { return text }

  var key = ""
  for c in text.chars {
    if compared_as(c, ignore) is some(kept) { key.push_char(kept) }
  }

  key
}

// How one reciter has a line. `position` and `text` are none if the curator says that they lack it.
pub data Spelled { line: Int, reciter_id: Int, recording_id: Int, position: Int?, text: Text? }
pub Spelled is Row

// Tells one line's wordings apart, and means nothing else. It's none for an omission.
pub type WordingId = Int?

// The same, and which wording that is. The text is borrowed, since a poem can have 100 MB of them.
pub data Reading {
  line: Int,
  reciter_id: Int,
  recording_id: Int,
  position: Int?,
  text: Str?,
  wording: WordingId,
}

// `ids` has the id of each key that's been seen. A new key is a new wording.
fn id_of(text: Str, edit ids: Map<Text, Int>, ignore: [Habit]) -> Int {
  ids.get_or_insert(key_of(text, ignore), ids.size)
}

// Returns an id for the key of each grouped text. Groups that share a key get the same one.
fn ids_of_grouped(ignore: [Habit], groups: [Group]) -> Map<Text, Int> {
  var ids = Map<Text, Int>()
  for group in groups {
    joined = group.map(text => id_of(text, edit ids, ignore))
    for _, edit id in ids {
      if joined.has(id) { id = joined[0] }
    }
  }

  ids
}

fn compare_line(same_line: [Spelled], ignore: [Habit], groups: [Group]) -> List<Reading> {
  var ids = ids_of_grouped(ignore, groups)
  same_line.map(one => Reading {
    line: one.line,
    reciter_id: one.reciter_id,
    recording_id: one.recording_id,
    position: one.position,
    text: one.text,
    wording: one.text.map(text => id_of(text, edit ids, ignore)),
  })
}

// Some of a poem's lines as they were typed, in order of line and then of recording, and what the
// curator has called spelling. `groups` is by line.
pub data Transcript { spelled: List<Spelled>, ignore: List<Habit>, groups: Map<Int, List<Group>> }

pub fn Transcript.readings(self) -> List<Reading> {
  @spelled.chunks_by(one => one.line).flat_map(same_line => {
    compare_line(same_line, @ignore, @groups.get(same_line[0].line) else [])
  })
}
