// Why two texts get the same id just if they're one wording. Keys only ever come to share an id
// when a group joins them, and no step of a series leads from one id to another.
part of matching

proof fn joins_itself(groups: PlainGroups, one: [Int]) {
  claim groups.join(one, one)

  prove Series { forms: [one] }.leads(one, one, groups)
}

// If a group has `from` and `to`, it joins what's joined to the first to what the second is.
proof fn joins_across(groups: PlainGroups, one: [Int], from: [Int], to: [Int], other: [Int]) {
  require groups.join(one, from), groups.have_together(from, to), groups.join(to, other)
  claim groups.join(one, other)

  prove every first: Series {
    every second: Series {
      if first.leads(one, from, groups) and second.leads(to, other, groups) {
        groups.join(one, other)
      }
    }
  } by {
    if first.leads(one, from, groups) and second.leads(to, other, groups) {
      prove Series { forms: first.forms + second.forms }.leads(one, other, groups)
    }
  }
}

spec fn has_id(ids: Map<Text, Int>, form: [Int], id: Int) -> Bool {
  any key, known in ids { utf8_chars(key) == form and known == id }
}

proof fn has_one_id(ids: Map<Text, Int>, form: [Int], id: Int, other_id: Int) {
  require has_id(ids, form, id), has_id(ids, form, other_id)
  claim id == other_id

  prove every one, _ in ids {
    every other, _ in ids { (utf8_chars(one) == utf8_chars(other)) == (one == other) }
  } by {
    utf8_back(one, other)
  }
}

// Whether keys only share an id if they're joined, and `ids.size` is an id that isn't in use.
spec fn joins_no_more(ids: Map<Text, Int>, groups: PlainGroups) -> Bool {
  every one, id in ids {
    id < ids.size and every other, other_id in ids {
      if id == other_id { groups.join(utf8_chars(one), utf8_chars(other)) }
    }
  }
}

spec fn share_an_id(ids: Map<Text, Int>, group: [List<Int>]) -> Bool {
  any id: Int {
    every form in group { has_id(ids, form, id) }
  }
}

spec fn keeps(before: Map<Text, Int>, after: Map<Text, Int>) -> Bool {
  every key, id in before { after.get(key) == id }
}

proof fn series_keeps_id(
  ids: Map<Text, Int>,
  groups: PlainGroups,
  series: Series,
  id: Int,
  count: Int,
) {
  require every group in groups.all { share_an_id(ids, group) }
  require 0 <= count < series.forms.size, has_id(ids, series.forms[0], id)
  require every at in 1..series.forms.size {
    groups.have_together(series.forms[at - 1], series.forms[at])
  }

  decreases count
  claim has_id(ids, series.forms[count], id)

  if count > 0 {
    series_keeps_id(ids, groups, series, id, count - 1)
    form = series.forms[count - 1]
    prove every other_id: Int {
      if has_id(ids, form, other_id) { other_id == id }
    } by {
      if has_id(ids, form, other_id) { has_one_id(ids, form, id, other_id) }
    }
  }
}

proof fn ids_agree(
  ids: Map<Text, Int>,
  groups: PlainGroups,
  one: [Int],
  id: Int,
  other: [Int],
  other_id: Int,
) {
  require joins_no_more(ids, groups), every group in groups.all { share_an_id(ids, group) }
  require has_id(ids, one, id), has_id(ids, other, other_id)
  claim (id == other_id) == groups.join(one, other)

  prove every series: Series {
    if series.leads(one, other, groups) { id == other_id }
  } by {
    if series.leads(one, other, groups) {
      series_keeps_id(ids, groups, series, id, series.forms.size - 1)
      has_one_id(ids, other, id, other_id)
    }
  }
}

spec fn is_labeled(reading: Reading, ids: Map<Text, Int>, ignore: [Habit]) -> Bool {
  text = reading.text else return reading.wording is none
  reading.wording is some(id) and has_id(ids, plain_form(text, ignore), id)
}

proof fn merging_is_right(
  before: Map<Text, Int>,
  after: Map<Text, Int>,
  groups: PlainGroups,
  at: Int,
  joined: [Int],
) {
  require 0 <= at < groups.all.size, joined.size == groups.all[at].size, joined.size > 0
  require every place, id in joined { has_id(before, groups.all[at][place], id) }
  require joins_no_more(before, groups)
  require every done in 0..at { share_an_id(before, groups.all[done]) }
  require after.size == before.size, every key, _ in after { before.has(key) }
  require every key, id in before {
    after.get(key) == if joined.has(id) { joined[0] } else { id }
  }

  claim joins_no_more(after, groups)
  claim every done in 0..at + 1 { share_an_id(after, groups.all[done]) }

  group = groups.all[at]
  prove every one, id in before {
    every other, other_id in before {
      if joined.has(id) and joined.has(other_id) { groups.join(utf8_chars(one), utf8_chars(other)) }
    }
  } by {
    if joined.find(id) is some(from) and joined.find(other_id) is some(to) {
      joins_across(groups, utf8_chars(one), group[from], group[to], utf8_chars(other))
    }
  }

  prove every form in group { has_id(after, form, joined[0]) }
}
