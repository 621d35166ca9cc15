// What it means to explain a line, in terms of a poem's own people and readings. The claims about
// replies are made in these words. None of this runs.
import ./lineage { Lineage, Member }
import ./readings { Reading, WordingId, is_heard }
import ./tree { is_in_marked_chain }

// One line's readings, and everyone in a chain that has one of them.
pub spec data Line { people: List<Member>, readings: List<Reading> }

pub spec fn line_to_explain(poem: Lineage, readings: [Reading]) -> Line {
  are_heard = poem.members.map(member => is_heard(readings, member.id))
  places = range_list(0, poem.members.size)
    .filter(person => is_in_marked_chain(poem.tree.teachers, are_heard, person))
  Line { people: places.map(person => poem.members[person]), readings }
}

// Returns the place of this person's teacher among the people.
pub spec fn Line.teacher(self, person: Int) -> Int? {
  teacher_id = try (try @people.get(person)).teacher_id
  @people.find_where(member => member.id == teacher_id)
}

// An explanation gives each person any wording at all, or none if they leave the line out. It
// mustn't contradict a reading.
pub spec fn Line.is_explanation(self, said: [WordingId]) -> Bool {
  said.size == @people.size and every person, member in @people {
    every reading in @readings {
      if reading.reciter_id == member.id { said[person] == reading.wording }
    }
  }
}

pub spec fn Line.is_change(self, said: [WordingId], person: Int) -> Bool {
  @teacher(person) is some(teacher) and said.get(teacher) != said.get(person)
}

pub spec fn Line.changes(self, said: [WordingId]) -> Int {
  range_list(0, @people.size).count(person => @is_change(said, person))
}

pub spec fn Line.is_best(self, said: [WordingId]) -> Bool {
  @is_explanation(said) and every other: List<WordingId> {
    if @is_explanation(other) { @changes(other) >= @changes(said) }
  }
}

// Whether some explanation has this many changes, and none has fewer.
pub spec fn Line.needs(self, changes: Int) -> Bool {
  any said: List<WordingId> { @is_best(said) and @changes(said) == changes }
}

// Whether two best explanations give this person different wordings.
pub spec fn Line.varies(self, person: Int) -> Bool {
  any one: List<WordingId> {
    any other: List<WordingId> {
      @is_best(one) and @is_best(other) and one.get(person) != other.get(person)
    }
  }
}

pub spec fn Line.has_tie(self) -> Bool {
  any person in 0..@people.size { @varies(person) }
}

pub spec fn Line.chain_count(self) -> Int { @people.count(member => member.teacher_id is none) }

pub spec fn Line.may_have(self, person: Int, wording: WordingId) -> Bool {
  any said: List<WordingId> { @is_best(said) and said.get(person) == some(wording) }
}

// A wording enters with someone who has it, and either heads a chain or was taught another.
pub spec fn Line.enters(self, said: [WordingId], person: Int, wording: WordingId) -> Bool {
  said.get(person) == some(wording) and (@teacher(person) is none or @is_change(said, person))
}

pub spec fn Line.may_enter(self, person: Int, wording: WordingId) -> Bool {
  any said: List<WordingId> { @is_best(said) and @enters(said, person, wording) }
}

pub spec fn Line.must_enter(self, person: Int, wording: WordingId) -> Bool {
  every said: List<WordingId> {
    if @is_best(said) { @enters(said, person, wording) }
  }
}
