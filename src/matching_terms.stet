// What it means for two texts to be one wording, for the claims in matching.stet. None of this
// runs.
part of matching

// Characters are code points here.
spec fn is_skipped(c: Int, ignore: [Habit]) -> Bool {
  (ignore.has(:punctuation)
      and c is '.' | ',' | ';' | ':' | '!' | '?' | '-' | '"' | 0x201c | 0x201d)
    or (ignore.has(:spaces) and c is ' ' | '\t' | 0xa0)
}

spec fn plain_letter(c: Int, ignore: [Habit]) -> Int {
  if ignore.has(:case) and 'A' <= c <= 'Z' { return c - 'A' + 'a' }
  if ignore.has(:apostrophes) and c is 0x2018 | 0x2019 | 0x2bc | '`' { return '\'' }
  c
}

// Two texts match if they have the same plain form.
spec fn plain_form(text: Str, ignore: [Habit]) -> [Int] {
  utf8_chars(text).filter(c => not is_skipped(c, ignore)).map(c => plain_letter(c, ignore))
}

// The plain forms of each group's texts.
spec data PlainGroups { all: List<List<List<Int>>> }

spec fn plain_groups(groups: [Group], ignore: [Habit]) -> PlainGroups {
  PlainGroups { all: groups.map(group => group.map(text => plain_form(text, ignore))) }
}

spec fn PlainGroups.have_together(self, one: [Int], other: [Int]) -> Bool {
  any group in @all { group.has(one) and group.has(other) }
}

spec data Series { forms: List<List<Int>> }

// Whether the series goes from `one` to `other`, and each form shares a group with the next.
spec fn Series.leads(self, one: [Int], other: [Int], groups: PlainGroups) -> Bool {
  @forms.size > 0
    and @forms[0] == one
    and @forms[@forms.size - 1] == other
    and every at in 1..@forms.size { groups.have_together(@forms[at - 1], @forms[at]) }
}

// A series may have just one form, so texts that match are joined.
spec fn PlainGroups.join(self, one: [Int], other: [Int]) -> Bool {
  opaque
  any series: Series { series.leads(one, other, self) }
}

spec fn are_one_wording(one: Reading, other: Reading, ignore: [Habit], groups: [Group]) -> Bool {
  text = one.text else return other.text is none
  other_text = other.text else return false
  plain_groups(groups, ignore).join(plain_form(text, ignore), plain_form(other_text, ignore))
}

spec fn is_reading_of(reading: Reading, spelled: Spelled) -> Bool {
  reading.line == spelled.line
    and reading.reciter_id == spelled.reciter_id
    and reading.recording_id == spelled.recording_id
    and reading.position == spelled.position
    and reading.text == spelled.text
}
