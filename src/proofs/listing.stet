// Why `explanations` lists each best explanation just once. It goes through them in dictionary
// order, and never steps over one.
part of parsimony

// Returns the first place from `from` on where the lists differ, or where one of them ends.
spec fn parting(one: [Int], other: [Int], from: Int) -> Int {
  require 0 <= from <= min(one.size, other.size)
  decreases one.size - from
  claim from <= result <= min(one.size, other.size)
  claim every at in from..result { one[at] == other[at] }
  claim result == min(one.size, other.size) or one[result] != other[result]

  if from == min(one.size, other.size) or one[from] != other[from] { return from }
  parting(one, other, from + 1)
}

// Neither list is before the other if one is the start of the other.
spec fn is_before(one: [Int], other: [Int]) -> Bool {
  at = parting(one, other, 0)
  at < one.size and at < other.size and one[at] < other[at]
}
