// Decides which of a line's texts are one wording.
part matching_terms, proofs/matching

import json { Json }
import sql { Row }
import ./readings { Reading, Spelled, WordingId }

// A kind of difference that a curator may call spelling, throughout a poem.
pub type Habit = case | apostrophes | punctuation | spaces
pub Habit is Json
pub Habit is Row

// Whole texts that a curator has called one wording, on one line.
pub type Group = List<Text> where it.size >= 2, "needs at least two texts"

// Returns what a character is compared as, or none if it's skipped.
fn compared_as(c: Char, ignore: [Habit]) -> Char? {
  claim (result is none) == is_skipped(Int(c), ignore)
  claim if result is some(kept) { Int(kept) == plain_letter(Int(c), ignore) }

  // No letter of Somali is ever lost, or taken for another.
  claim if c is 'a'..='z' | '\'' { result == c }

  match c {
    'A'..='Z' if ignore.has(:case) => c.lower_ascii()
    '\u{2018}' | '\u{2019}' | '\u{2bc}' | '`' if ignore.has(:apostrophes) => '\''
    '.' | ',' | ';' | ':' | '!' | '?' | '-' | '"' | '\u{201c}' | '\u{201d}'
      if ignore.has(:punctuation) => none
    ' ' | '\t' | '\u{a0}' if ignore.has(:spaces) => none
    else => c
  }
}

// Two texts match if they have the same key. Nobody said a key, so it's never shown.
fn key_of(text: Str, ignore: [Habit]) -> Text {
  claim utf8_chars(result) == plain_form(text, ignore)

  if ignore.is_empty() { return text }

  var key = ""
  for c in text.chars {
    invariant utf8_chars(key) + plain_form(_rest, ignore) == plain_form(text, ignore)

    if compared_as(c, ignore) is some(kept) { key.push_char(kept) }
  }

  key
}

// `ids` has the id of each key that's been seen. A new key is a new wording.
fn id_of(text: Str, edit ids: Map<Text, Int>, ignore: [Habit]) -> Int {
  claim has_id(ids, plain_form(text, ignore), result) and keeps(old ids, ids)
  claim every groups: PlainGroups {
    if joins_no_more(old ids, groups) { joins_no_more(ids, groups) }
  }

  prove every groups: PlainGroups {
    groups.join(plain_form(text, ignore), plain_form(text, ignore))
  } by {
    joins_itself(groups, plain_form(text, ignore))
  }

  ids.get_or_insert(key_of(text, ignore), ids.size)
}

// Gives the first of these ids to every key that has any of them.
fn merge(edit ids: Map<Text, Int>, joined: [Int]) {
  claim ids.size == (old ids).size
  claim every key, _ in ids { (old ids).has(key) }
  claim every key, id in old ids {
    ids.get(key) == if joined.has(id) { joined[0] } else { id }
  }

  for _, edit id in ids {
    if joined.has(id) { id = joined[0] }
  }
}

// Returns an id for the key of each grouped text. Groups that share a key get the same one.
fn ids_of_grouped(ignore: [Habit], groups: [Group]) -> Map<Text, Int> {
  spec plain = plain_groups(groups, ignore)
  claim joins_no_more(result, plain) and every group in plain.all { share_an_id(result, group) }

  var ids = Map<Text, Int>()
  for at, group in groups {
    var joined = List<Int>()
    for place, text in group {
      invariant every done in 0..at { share_an_id(ids, plain.all[done]) }
      invariant joined.size == place
        and every done, id in joined { has_id(ids, plain.all[at][done], id) }

      joined.push(id_of(text, edit ids, ignore))
    }

    spec before = ids
    merge(edit ids, joined)
    proof merging_is_right(before, ids, plain, at, joined)
  }

  ids
}

pub fn compare_line(same_line: [Spelled], ignore: [Habit], groups: [Group]) -> List<Reading> {
  claim result.size == same_line.size
  claim every at, reading in result { is_reading_of(reading, same_line[at]) }
  claim every one in result {
    every other in result {
      (one.wording == other.wording) == are_one_wording(one, other, ignore, groups)
    }
  }

  // Two people who said just the same never differ, and until a curator says so, no others agree.
  claim every one in result {
    every other in result {
      (if one.text == other.text { one.wording == other.wording })
        and if ignore.is_empty() and groups.is_empty() and one.wording == other.wording {
          one.text == other.text
        }
    }
  }

  spec plain = plain_groups(groups, ignore)
  var ids = ids_of_grouped(ignore, groups), readings = List<Reading>()
  for at, one in same_line {
    invariant joins_no_more(ids, plain) and every group in plain.all { share_an_id(ids, group) }
    invariant readings.size == at
      and every done, reading in readings { is_reading_of(reading, same_line[done]) }
    invariant every reading in readings { is_labeled(reading, ids, ignore) }

    wording: WordingId = if one.text is some(text) { id_of(text, edit ids, ignore) } else { none }
    readings.push(Reading {
      line: one.line,
      reciter_id: one.reciter_id,
      recording_id: one.recording_id,
      position: one.position,
      text: one.text,
      wording,
    })
  }

  prove every one in readings {
    every other in readings {
      (one.wording == other.wording) == are_one_wording(one, other, ignore, groups)
    }
  } by {
    if one.text is some(text)
        and one.wording is some(id)
        and other.text is some(other_text)
        and other.wording is some(other_id) {
      ids_agree(ids, plain, plain_form(text, ignore), id, plain_form(other_text, ignore), other_id)
    }
  }

  prove every one in readings {
    every other in readings {
      (if one.text == other.text { one.wording == other.wording })
        and if ignore.is_empty() and groups.is_empty() and one.wording == other.wording {
          one.text == other.text
        }
    }
  } by {
    if one.text is some(text) and other.text is some(other_text) {
      joins_itself(plain, plain_form(text, ignore))
      utf8_back(text, other_text)
    }
  }

  readings
}
