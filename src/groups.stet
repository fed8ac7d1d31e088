// Items 0, 1, 2 and so on, which fall into groups as they're tied together in pairs. A grouping is
// written as a list of leaders: for each item, the first item in its group.

pub spec fn is_grouping(leaders: [Int]) -> Bool {
  every item in 0..leaders.size {
    0 <= leaders[item] <= item and leaders[leaders[item]] == leaders[item]
  }
}

pub spec fn count(leaders: [Int]) -> Int {
  range_list(0, leaders.size).count(item => leaders[item] == item)
}

// Merges the groups of two items.
pub spec fn tied(leaders: [Int], a: Int, b: Int) -> [Int] {
  opaque

  require 0 <= a < leaders.size and 0 <= b < leaders.size
  claim result.size == leaders.size
  claim every item in 0..leaders.size {
    result[item]
      == if leaders[item] == max(leaders[a], leaders[b]) {
        min(leaders[a], leaders[b])
      } else {
        leaders[item]
      }
  }

  (kept, lost) = (min(leaders[a], leaders[b]), max(leaders[a], leaders[b]))
  leaders.map(leader => if leader == lost { kept } else { leader })
}

// Each item has a link to one of the items.
pub spec fn are_links(links: [Int], size: Int) -> Bool {
  links.size == size and every item in 0..size { 0 <= links[item] < size }
}

// Each item has the same value as the one that it links to.
pub spec fn agree(values: [Int], links: [Int]) -> Bool {
  are_links(links, values.size)
    and every item in 0..links.size { values[links[item]] == values[item] }
}

// Ties each of the first `done` items to the one that it links to.
pub spec fn linked(start: [Int], links: [Int], done: Int) -> [Int] {
  require are_links(links, start.size) and 0 <= done <= start.size
  claim result.size == start.size
  decreases done

  if done == 0 {
    start
  } else {
    tied(linked(start, links, done - 1), done - 1, links[done - 1])
  }
}

pub proof fn tying(leaders: [Int], a: Int, b: Int) {
  require is_grouping(leaders), 0 <= a < leaders.size, 0 <= b < leaders.size
  claim is_grouping(tied(leaders, a, b))
  claim count(tied(leaders, a, b)) == count(leaders) - Int(leaders[a] != leaders[b])

  after = tied(leaders, a, b)
  count_differs_at(
    range_list(0, leaders.size),
    max(leaders[a], leaders[b]),
    item => leaders[item] == item,
    item => after[item] == item,
  )
}

// Linking ties all that it should.
pub proof fn ties_enough(start: [Int], links: [Int], done: Int) {
  require is_grouping(start), are_links(links, start.size), 0 <= done <= start.size
  claim is_grouping(linked(start, links, done)) and agree(linked(start, links, done), start)
  claim every item in 0..done {
    linked(start, links, done)[links[item]] == linked(start, links, done)[item]
  }

  decreases done

  if done > 0 { ties_enough(start, links, done - 1) }
}

// And it ties no more: values that agree along the links agree throughout each group.
pub proof fn ties_no_more(start: [Int], links: [Int], done: Int, values: [Int]) {
  require agree(values, start), agree(values, links), 0 <= done <= start.size
  claim agree(values, linked(start, links, done))
  decreases done

  if done > 0 { ties_no_more(start, links, done - 1, values) }
}

pub proof fn same_groups(a: [Int], b: [Int]) {
  require is_grouping(a), is_grouping(b), agree(a, b), agree(b, a)
  claim a == b
}

// `back` undoes `links`, which therefore go round in cycles.
pub spec fn are_cycles(links: [Int], back: [Int]) -> Bool {
  are_links(links, links.size)
    and are_links(back, links.size)
    and every item in 0..links.size { back[links[item]] == item and links[back[item]] == item }
}

// Values that never fall along a cycle can't rise along it either.
pub proof fn level_on_cycles(links: [Int], back: [Int], values: [Int]) {
  require are_cycles(links, back), values.size == links.size
  require every item in 0..links.size { values[links[item]] >= values[item] }
  claim agree(values, links)

  items = range_list(0, links.size)
  same_total(links, back, values, links.size)
  prove every at in 0..links.size { values[links[at]] == values[at] } by {
    sum_differs_at(
      items,
      at,
      item => values[item],
      item => if item == at { values[links[item]] } else { values[item] },
    )
  }
}

// Each of the first `done` values is linked to exactly once.
proof fn same_total(links: [Int], back: [Int], values: [Int], done: Int) {
  require are_cycles(links, back), values.size == links.size, 0 <= done <= links.size
  claim range_list(0, links.size)
      .sum(item => if links[item] < done { values[links[item]] } else { 0 })
    == range_list(0, done).sum(item => values[item])
  decreases done

  if done > 0 {
    same_total(links, back, values, done - 1)
    sum_differs_at(
      range_list(0, links.size),
      back[done - 1],
      item => if links[item] < done { values[links[item]] } else { 0 },
      item => if links[item] < done - 1 { values[links[item]] } else { 0 },
    )
  }
}

// A grouping that code can tie. Each item has a parent in its group, and the leader is its own.
pub type Groups { parents: List<Size>, pub readonly leaders: ProofOnly<List<Int>> }
  claim @parents.size == @leaders.size and is_grouping(@leaders)
  claim every item, parent in @parents {
    parent <= item
      and @leaders[parent] == @leaders[item]
      and (parent < item or @leaders[item] == item)
  }

// Items 0 to 3 in one group, 4 to 7 in the next, and so on.
pub spec fn fours(size: Int) -> [Int] { range_list(0, size).map(item => item - item % 4) }

pub fn Groups.in_fours(size: Size) -> Groups {
  claim result.leaders == fours(size)

  Groups {
    parents: List.filled_by(size, item => item - item % 4),
    leaders: proof_only(fours(size)),
  }
}

// Returns whether the two were in different groups.
pub fn Groups.tie(edit self, a: Size, b: Size) -> Bool {
  proved require a < @leaders.size and b < @leaders.size
  claim result == ((old @leaders)[a] != (old @leaders)[b])
  claim @leaders == tied(old @leaders, a, b)

  (first, second) = (@find_leader(a), @find_leader(b))
  @parents[max(first, second)] = min(first, second)
  @leaders = proof_only(tied(@leaders, a, b))
  first != second
}

// It halves the path as it goes, so that later searches are short.
fn Groups.find_leader(edit self, start: Size) -> Size {
  proved require start < @leaders.size
  claim @leaders == old @leaders and result == @leaders[start]

  var item = start
  while @parents[item] != item {
    @parents[item] = @parents[@parents[item]]
    item = @parents[item]
  }

  item
}
