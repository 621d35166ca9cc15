// Tells the curator which living reciters to ask, and about which lines.
import json { Json }
import ./collation { Reading }
import ./lineage { Lineage, Member }
import ./settling

// If they have recordings, one that isn't lined up yet may already have the answer.
data Candidate { person: Member, could_settle: List<Int> = [], could_narrow: List<Int> = [] }

// `nobody_to_ask` has the uncertain lines that no living reciter could help with.
pub data Advice { ask: List<Candidate>, nobody_to_ask: List<Int> }
pub Advice is Json

// Takes all of a poem's readings, in order of line. The most useful person comes first.
pub fn whom_to_ask(poem: Lineage, readings: [Reading]) -> Advice {
  claim every one in result.ask {
    one.person.status == :living and poem.members.has(one.person)
  }

  living = poem.members.filter(member => member.status == :living)
  var candidates = Map.of(living, member => (member.id, Candidate { person: member }))
  var nobody_to_ask = List<Int>()
  for same_line in readings.chunks_by(reading => reading.line) {
    line = same_line[0].line
    collated = collation.collate(poem, same_line)
    if not collated.findings.is_uncertain() { continue }

    var has_helper = false
    for person, help in settling.help_from_each(collated.findings) {
      edit candidate = candidates.get(collated.ids[person]) else continue
      match help {
        :nothing => continue
        :narrows => candidate.could_narrow.push(line)
        :settles => candidate.could_settle.push(line)
      }

      has_helper = true
    }

    if not has_helper { nobody_to_ask.push(line) }
  }

  useful = candidates.values().filter(one => one.could_settle.size + one.could_narrow.size > 0)
  ask = useful.sorted_by(one => (-one.could_settle.size, -one.could_narrow.size, one.person.id))
  Advice { ask, nobody_to_ask }
}
