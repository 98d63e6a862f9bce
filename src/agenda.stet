// Chooses the block to look at next. The order decides how fast inference is, but not its answer.
//
// Blocks that use one another form a group. Each group is finished before the ones that use it are
// started, so a block that's in no recursion is looked at just once. Within a group, the blocks
// that are due are taken in rounds, callees first. Only the statements that use a changed block
// are looked at again, and only for what's new there, since a recursion can take as many rounds as
// it has blocks.
import graph { Graph }
import ./program { Block }
import ./summary { Look }

data Turn { group: u32, round: Int, rank: Int, block: Size }

Turn is Ordered

// A statement, by its block and its position there.
data User { block: Size, position: Size }

// A look at the block's statements at these positions, which are in order.
pub data Visit { block: Size, positions: List<Size>, number: Size, look: Look }

// For each block, these have the statements that run it, its latest turn, the look that its next
// visit takes, and the positions of its own statements that are due. A block that has any of those
// is in the queue.
pub type Agenda {
  users: List<List<User>>,
  turns: List<Turn>,
  next_looks: List<Look>,
  due: List<List<Size>>,
  queue: Heap<Turn>,
  visit_count: Size = 0,
}

// Every statement is due at first, for a full look.
pub fn Agenda.new(blocks: [Block]) -> Agenda {
  uses = Graph.of(blocks, (edit edges, block) => {
    for statement in block.statements { edges.add_all(statement.operation.blocks()) }
  })

  groups = uses.strongly_connected_components().labels
  var turns = List.filled_by(blocks.size, block => {
    Turn { group: groups[block], round: 0, rank: 0, block }
  })

  var queue = Heap<Turn>()
  for rank, block in uses.postorder(List.filled_by(blocks.size, block => block)) {
    turns[block].rank = rank
    queue.push(turns[block], is_earlier)
  }

  var users = List.filled(blocks.size, List<User>())
  for id, block in blocks {
    for position, statement in block.statements {
      for used in statement.operation.blocks() { users[used].push(User { block: id, position }) }
    }
  }

  due = blocks.map(block => List.filled_by(block.statements.size, position => Size(position)))
  Agenda { users, turns, next_looks: List.filled(blocks.size, Look.full), due, queue }
}

pub fn Agenda.next(edit self) -> Visit? {
  turn = try @queue.pop(is_earlier)
  var positions = replace(edit @due[turn.block], [])
  positions.sort()
  positions.dedup()
  @visit_count += 1
  look = replace(edit @next_looks[turn.block], :since(@visit_count))
  Visit { block: turn.block, positions, number: @visit_count, look }
}

// Makes the block's users due again: in this round if it hasn't passed them, or else in the next.
pub fn Agenda.note_change(edit self, block: Size) {
  now = @turns[block]
  for user in @users[block] {
    if @due[user.block].is_empty() {
      edit turn = @turns[user.block]
      turn.round = if turn.rank > now.rank { now.round } else { now.round + 1 }
      @queue.push(turn, is_earlier)
    }

    @due[user.block].push(user.position)
  }
}

fn is_earlier(a: Turn, b: Turn) -> Bool { a < b }
