// Works out whose answer could settle a tie between a line's best explanations.
//
// A doubt is a connected group of people whose wordings are uncertain. Everyone around it is sure,
// so each doubt is independent of the others. If someone in a doubt recites one of their possible
// wordings, the best explanations that are left are just those that gave it to them.
import ./parsimony { ruled_out }
import ./uncertainty { Findings }

// `settles` means that one of the person's possible wordings would leave one explanation of their
// whole doubt. `narrows` means that any of those would rule some out, but leave several.
pub type Help = nothing | narrows | settles

// Returns what each person's answer could do.
pub fn help_from_each(found: Findings) -> List<Help> {
  claim result.size == found.is_possible.size
  claim every person, help in result {
    (help != :nothing) == uncertainty.varies(found.solution, person)
  }

  evidence = found.solution.evidence
  (size, wording_count) = (evidence.tree.size(), evidence.wording_count)
  possible = List.filled_by(size, person => found.possible_wordings(person))
  links = List.filled_by(size, person => doubtful_link(found, possible, person))

  // How many of a person's pupils still have a doubt in their branch, if the person has a wording.
  var open_below = List.filled(size, List.filled(wording_count, 0))
  for person in reverse 0..size {
    link = links[person] else continue
    for taught in possible[link.teacher] {
      if not link.settles_below(taught, open_below[person]) {
        open_below[link.teacher][taught] += 1
      }
    }
  }

  // Whether a person's wording settles the part of their doubt that's outside their branch.
  var settles_above = List.filled(size, List.filled(wording_count, true))
  for person in 0..size {
    link = links[person] else continue
    for wording in possible[person] {
      settles_above[person][wording] = link.only_taught(wording) is some(taught)
        and settles_above[link.teacher][taught]
        and open_below[link.teacher][taught]
          == if link.settles_below(taught, open_below[person]) { 0 } else { 1 }
    }
  }

  List.filled_by(size, person => {
    if possible[person].size == 1 { return :nothing }
    could_settle = possible[person].any(wording => {
      settles_above[person][wording] and open_below[person][wording] == 0
    })

    if could_settle { :settles } else { :narrows }
  })
}

// A teacher and a pupil who are both in doubt. A change between them goes from one of
// `changed_from` to one of `changed_to`.
type Link {
  teacher: Int,
  extra: read List<Int>,
  may_be_taught: read List<Bool>,
  changed_from: List<Int>,
  changed_to: List<Int>,
}

fn doubtful_link(found: Findings, possible: [List<Int>], pupil: Int) -> Link? {
  teacher = try found.teacher(pupil)
  if possible[teacher].size == 1 or possible[pupil].size == 1 { return none }
  extra = found.solution.extra[pupil]
  Link {
    teacher,
    extra,
    may_be_taught: found.is_possible[teacher],
    changed_from: possible[teacher].filter(wording => extra[wording] > 0),
    changed_to: possible[pupil].filter(wording => extra[wording] == 0),
  }
}

// Returns the wording that the pupil must have if they were taught this one, unless there's a tie.
fn Link.only_learned(self, taught: Int) -> Int? {
  if @extra[taught] == 0 { return taught }
  if @extra[taught] < ruled_out { return none }  // Keeping it costs the same as changing it.
  only(@changed_to)
}

// Returns the wording that the teacher must have if the pupil has this one, unless there's a tie.
fn Link.only_taught(self, learned: Int) -> Int? {
  if @extra[learned] > 0 or @changed_from.is_empty() { return learned }
  if @may_be_taught[learned] { return none }
  only(@changed_from)
}

fn Link.settles_below(self, taught: Int, open_below_pupil: [Int]) -> Bool {
  @only_learned(taught) is some(learned) and open_below_pupil[learned] == 0
}

fn only(wordings: [Int]) -> Int? {
  if wordings.size == 1 { wordings[0] } else { none }
}
