// A plain model of doubly linked lists, which only proofs use. Its links are always up to date, and
// lists.stet proves that the real ones agree with it, apart from the writes that it puts off.
//
// As in the real lists, index 0 stands for a list's end, and its own links mean nothing.

// The home of a record that's in no list.
pub const nowhere = -1

// Ranks fall along a list, so no list has a loop.
pub spec data Node { next: Int, previous: Int, rank: Int }

pub spec data Chains {
  // The list that each record is in.
  homes: List<Int>,
  nodes: List<Node>,
  // The first record of each list.
  heads: List<Int>,
  // This is above every rank.
  top_rank: Int,
}

pub spec fn Chains.is_sound(self) -> Bool {
  opaque

  claim if result { @has_valid_sizes() }

  @has_valid_sizes()
    and (every list in 0..@heads.size { @has_good_head(list) })
    and every index in 0..@homes.size { @has_good_links(index) }
}

pub spec fn Chains.has_valid_sizes(self) -> Bool {
  @nodes.size == @homes.size and @homes.size > 0 and @homes[0] == nowhere
}

// Whether there's a record at an index, and it's in a given list.
pub spec fn Chains.is_in(self, index: Int, list: Int) -> Bool {
  0 < index < @homes.size and @homes[index] == list
}

pub spec fn Chains.has_good_head(self, list: Int) -> Bool {
  require @has_valid_sizes(), 0 <= list < @heads.size

  head = @heads[list]
  head == 0 or (@is_in(head, list) and @nodes[head].previous == 0)
}

pub spec fn Chains.has_good_links(self, index: Int) -> Bool {
  opaque

  require @has_valid_sizes(), 0 <= index < @homes.size

  @homes[index] == nowhere or @is_linked(index)
}

// Whether a record's neighbors are in its list, and link back to it.
pub spec fn Chains.is_linked(self, index: Int) -> Bool {
  require @has_valid_sizes(), 0 <= index < @homes.size

  (list, node) = (@homes[index], @nodes[index])
  0 <= list < @heads.size
    and node.rank < @top_rank
    and (node.next == 0
      or (@is_in(node.next, list)
        and @nodes[node.next].previous == index
        and @nodes[node.next].rank < node.rank))
    and if node.previous == 0 {
      @heads[list] == index
    } else {
      @is_in(node.previous, list)
        and @nodes[node.previous].next == index
        and @nodes[node.previous].rank > node.rank
    }
}

pub proof fn look_at_record(chains: Chains, index: Int) {
  require chains.is_sound(), 0 <= index < chains.homes.size

  claim chains.homes[index] == nowhere or chains.is_linked(index)
}

pub proof fn look_at_head(chains: Chains, list: Int) {
  require chains.is_sound(), 0 <= list < chains.heads.size

  claim chains.has_good_head(list)
}

// No record is cut off from its list's head, so a list that looks empty is.
pub proof fn has_a_head(chains: Chains, index: Int) {
  require chains.is_sound(), 0 <= index < chains.homes.size, chains.homes[index] != nowhere
  decreases chains.top_rank - chains.nodes[index].rank

  claim 0 <= chains.homes[index] < chains.heads.size and chains.heads[chains.homes[index]] != 0

  if chains.nodes[index].previous != 0 { has_a_head(chains, chains.nodes[index].previous) }
}

// Returns lists that are empty, except that the last has every record, in order.
pub spec fn all_in_last(record_count: Int, list_count: Int) -> Chains {
  require record_count > 0, list_count > 0

  last = list_count - 1
  Chains {
    homes: List.filled_by(record_count, index => if index == 0 { nowhere } else { last }),
    nodes: List.filled_by(record_count, index => {
      next = if index + 1 < record_count { index + 1 } else { 0 }
      Node { next, previous: index - 1, rank: -index }
    }),
    heads: List.filled_by(list_count, list => if list == last and record_count > 1 {
      1
    } else {
      0
    }),
    top_rank: 0,
  }
}

pub proof fn starts_sound(record_count: Int, list_count: Int) {
  require record_count > 0, list_count > 0

  spec chains = all_in_last(record_count, list_count)

  claim chains.is_sound()
}

// Returns lists that are all empty, with every record in none of them.
pub spec fn all_nowhere(record_count: Int, list_count: Int) -> Chains {
  require record_count > 0, list_count > 0
  claim result.is_sound()

  Chains {
    homes: List.filled_by(record_count, _ => nowhere),
    nodes: List.filled_by(record_count, _ => Node { next: 0, previous: 0, rank: 0 }),
    heads: List.filled_by(list_count, _ => 0),
    top_rank: 0,
  }
}

// Returns the lists with a record that was in none at the front of one.
pub spec fn Chains.with_first(self, list: Int, index: Int) -> Chains {
  opaque

  require @is_sound(), 0 <= list < @heads.size, @is_in(index, nowhere)
  claim result.homes == @homes.with_item_at(index, list)
  claim result.heads == @heads.with_item_at(list, index)
  claim result.nodes.size == @nodes.size and result.top_rank == @top_rank + 1
  claim every other in 0..@nodes.size {
    node = result.nodes[other]
    if other == index {
      node.next == @heads[list] and node.previous == 0 and node.rank == @top_rank
    } else {
      node.next == @nodes[other].next
        and node.previous == (if other == @heads[list] { index } else { @nodes[other].previous })
        and node.rank == @nodes[other].rank
    }
  }

  Chains {
    homes: @homes.with_item_at(index, list),
    nodes: List.filled_by(@nodes.size, other => {
      if other == index {
        return Node { next: @heads[list], previous: 0, rank: @top_rank }
      }

      if other == @heads[list] { Node { ..@nodes[other], previous: index } } else { @nodes[other] }
    }),
    heads: @heads.with_item_at(list, index),
    top_rank: @top_rank + 1,
  }
}

pub proof fn adding_is_sound(chains: Chains, list: Int, index: Int) {
  require chains.is_sound(), 0 <= list < chains.heads.size, chains.is_in(index, nowhere)

  spec after = chains.with_first(list, index)

  claim after.is_sound()
}

// Returns the lists with a record taken out of the one that it's in.
pub spec fn Chains.without(self, index: Int) -> Chains {
  opaque

  require @is_sound(), 0 < index < @homes.size, 0 <= @homes[index] < @heads.size

  spec gone = @nodes[index]

  claim result.homes == @homes.with_item_at(index, nowhere)
  claim result.heads
    == if gone.previous == 0 { @heads.with_item_at(@homes[index], gone.next) } else { @heads }
  claim result.nodes.size == @nodes.size and result.top_rank == @top_rank
  claim every other in 0..@nodes.size {
    node = result.nodes[other]
    node.next == (if other == gone.previous { gone.next } else { @nodes[other].next })
      and node.previous == (if other == gone.next { gone.previous } else { @nodes[other].previous })
      and node.rank == @nodes[other].rank
  }

  Node { next, previous, .. } = @nodes[index]
  Chains {
    homes: @homes.with_item_at(index, nowhere),
    nodes: List.filled_by(@nodes.size, other => Node {
      next: if other == previous { next } else { @nodes[other].next },
      previous: if other == next { previous } else { @nodes[other].previous },
      rank: @nodes[other].rank,
    }),
    heads: if previous == 0 { @heads.with_item_at(@homes[index], next) } else { @heads },
    top_rank: @top_rank,
  }
}

pub proof fn removing_is_sound(chains: Chains, index: Int) {
  require chains.is_sound(), 0 < index < chains.homes.size
  require 0 <= chains.homes[index] < chains.heads.size

  spec after = chains.without(index)

  claim after.is_sound()
}

// Returns the lists with all of one's records moved to another, which was empty.
pub spec fn Chains.with_list_moved(self, from: Int, to: Int) -> Chains {
  require 0 <= from < @heads.size, 0 <= to < @heads.size

  Chains {
    ..self,
    homes: @homes.map(home => if home == from { to } else { home }),
    heads: @heads.with_item_at(to, @heads[from]).with_item_at(from, 0),
  }
}

pub proof fn moving_is_sound(chains: Chains, from: Int, to: Int) {
  require chains.is_sound(), 0 <= from < chains.heads.size, 0 <= to < chains.heads.size
  require from != to, not chains.homes.has(to)

  spec after = chains.with_list_moved(from, to)

  claim after.is_sound()
}
