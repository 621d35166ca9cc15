// Everyone who is known to have carried a poem: its poet, its reciters and their teachers.
import json { Json }
import sql { Row }
import server/db { Tx }
import server/http
import server/verbs { Verbs }
import ./access { Listener }
import ./people { Status }
import ./poems { Poem }
import ./tree { Tree, teachers_come_first }

pub fn add_routes(edit router: http.Router<Text>) {
  router.query("GET /poems/:poem_id/people", show_people)
}

// `recording_ids` leaves out those that were withdrawn.
pub data Member { id: Int, name: Text, status: Status, teacher_id: Int?, recording_ids: List<Int> }
pub Member is Json { writes_null = true }
pub Member is Row

pub type Lineage {
  pub readonly poem: Poem,
  pub readonly tree: Tree,
  pub readonly members: List<Member>,
  head_ids: Map<Int, Int>,  // by the member's id
}
  claim is_tree_of(@tree.teachers, @members)
  claim every id, head_id in @head_ids { head_id_among(@tree.teachers, @members, id) == head_id }

// Whether the members are in the tree's order, each just once, and it has just their own links.
pub spec fn is_tree_of(teachers: [Int?], members: [Member]) -> Bool {
  teachers.size == members.size
    and teachers_come_first(teachers)
    and members.all_distinct(member => member.id)
    and every person, member in members {
      match teachers[person] {
        some(teacher) => member.teacher_id == members[teacher].id
        none => member.teacher_id is none
      }
    }
}

// Returns none if someone is there twice, or can't be traced to the head of a chain.
pub fn arrange(poem: Poem, members: [Member]) -> Lineage? {
  claim if result is some(lineage) {
    (every member in members { lineage.members.has(member) })
      and every member in lineage.members { members.has(member) }
  }

  by_id = Map.of(members, member => (member.id, member))
  if by_id.size != members.size { return none }
  (arranged, ids) = try tree.arrange(Map.of(members, member => (member.id, member.teacher_id)))
  in_order = ids.map(id => by_id[id])
  Lineage { poem, tree: arranged, members: in_order, head_ids: find_head_ids(arranged, in_order) }
}

spec fn head_id_among(teachers: [Int?], members: [Member], id: Int) -> Int? {
  person = try members.find_where(member => member.id == id)
  members.get(tree.head(teachers, person))?.id
}

fn find_head_ids(arranged: Tree, members: [Member]) -> Map<Int, Int> {
  proved require is_tree_of(arranged.teachers, members)
  claim every id, head_id in result { head_id_among(arranged.teachers, members, id) == head_id }

  var head_ids = Map<Int, Int>()
  for person, at in arranged.heads() { head_ids[members[person].id] = members[at].id }
  head_ids
}

pub spec fn Lineage.head_id(self, id: Int) -> Int? { head_id_among(@tree.teachers, @members, id) }

// Takes a member's id, and returns that of the head of their chain.
pub fn Lineage.head_of(self, id: Int) -> Int {
  claim @head_id(id) == result

  @head_ids[id]
}

pub fn load(by: Listener, edit tx: Tx, poem_id: Int) -> Lineage {
  poem = poems.find(by, edit tx, poem_id)
  links = access.teachings(by).where("poem_id = {poem_id}")
  standing = access.recordings(by).where("poem_id = {poem_id} and not is_withdrawn")
  found = tx.all<Member>("""
    select person.id, person.name, person.status, teaching.teacher_id,
      array(select recording.id from {standing} where reciter_id = person.id order by 1)
        as recording_ids
    from {access.people(by)} left join {links} on teaching.learner_id = person.id
    where person.id in (
      select {poem.poet_id}::bigint
      union select learner_id from {links}
      union select teacher_id from {links}
      union select reciter_id from {standing})
    order by person.id
    """)

  arrange(poem, found) else panic("the database refuses a second teacher, and a circle of them")
}

data PeopleReply is Json { poem: Poem, people: List<Member> }

fn show_people(by: Listener, edit tx: Tx, poem_id: Int) -> PeopleReply {
  lineage = load(by, edit tx, poem_id)
  PeopleReply { poem: lineage.poem, people: lineage.members }
}
