// Some of a column's choices. The checks compare these for every pair of rows, so looking one up
// mustn't take a search. A Set's hashing would take most of their time.

pub type Choices { pub readonly listed: List<Int>, is_listed: List<Bool> } where listed.size > 0
  claim are_flagged(@listed, @is_listed)

spec fn are_flagged(listed: [Int], flags: [Bool]) -> Bool {
  every choice: Int {
    listed.has(choice) == (0 <= choice < flags.size and flags[choice])
  }
}

pub fn Choices.new(take listed: List<Int>) -> Choices {
  require listed.size > 0
  claim result.listed == old listed

  last = listed.max() else panic("there's a choice")
  var is_listed = List.filled(last + 1, false)
  for done, choice in listed {
    invariant are_flagged(listed[..done], is_listed)

    is_listed[choice] = true
  }

  Choices { listed, is_listed }
}

pub fn Choices.has(self, choice: Int) -> Bool {
  claim result == @listed.has(choice)

  0 <= choice < @is_listed.size and @is_listed[choice]
}

pub fn Choices.overlaps(self, other: Choices) -> Bool {
  claim result == any choice in @listed { other.listed.has(choice) }

  if other.listed.size < @listed.size { return other.listed.any(choice => @has(choice)) }
  @listed.any(choice => other.has(choice))
}
