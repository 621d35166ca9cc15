// What it means to explain a line, in terms of a poem's own people and readings. The claims about
// replies are made in these words. None of this runs.
import ./collation { Reading }
import ./lineage { Lineage, Member }
import ./tree { is_in_marked_chain }

// One line's readings, and everyone in a chain that has one of them.
pub spec data Line { people: List<Member>, readings: List<Reading> }

pub spec fn is_heard(readings: [Reading], id: Int) -> Bool {
  any reading in readings { reading.reciter_id == id }
}

pub spec fn line_of(poem: Lineage, readings: [Reading]) -> Line {
  are_heard = poem.members.map(member => is_heard(readings, member.id))
  places = range_list(0, poem.members.size)
    .filter(person => is_in_marked_chain(poem.tree.teachers, are_heard, person))
  Line { people: places.map(person => poem.members[person]), readings }
}
