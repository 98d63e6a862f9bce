// Chooses the block to look at next. The order decides how fast inference is, but not its answer.
//
// Blocks that use one another form a group. Each group is finished before the ones that use it are
// started, so a block that's in no recursion is looked at just once. Within a group, the blocks
// that are due are taken in rounds, callees first.
import graph { Graph }
import ./program { Block }

data Turn { group: u32, round: Int, rank: Int, block: Size }

Turn is Ordered

// `turns` has each block's latest turn.
pub type Agenda { users: Graph, turns: List<Turn>, is_due: List<Bool>, queue: Heap<Turn> }

// Every block is due at first.
pub fn Agenda.new(blocks: [Block]) -> Agenda {
  uses = Graph.of(blocks, (edit edges, block) => {
    for statement in block.statements { edges.add_all(statement.operation.blocks()) }
  })

  groups = uses.strongly_connected_components().labels
  var turns = List.filled_by(blocks.size, block => {
    Turn { group: groups[block], round: 0, rank: 0, block }
  })

  var queue = Heap<Turn>()
  for rank, block in uses.postorder(List.filled_by(blocks.size, block => block)) {
    turns[block].rank = rank
    queue.push(turns[block], is_earlier)
  }

  Agenda { users: uses.reversed(), turns, is_due: List.filled(blocks.size, true), queue }
}

pub fn Agenda.next(edit self) -> Size? {
  turn = try @queue.pop(is_earlier)
  @is_due[turn.block] = false
  turn.block
}

// Makes the block's users due again: in this round if it hasn't passed them, or else in the next.
pub fn Agenda.note_change(edit self, block: Size) {
  now = @turns[block]
  for user in @users.successors(block) {
    if @is_due[user] { continue }
    @is_due[user] = true
    @turns[user].round = if @turns[user].rank > now.rank { now.round } else { now.round + 1 }
    @queue.push(@turns[user], is_earlier)
  }
}

fn is_earlier(a: Turn, b: Turn) -> Bool { a < b }
