// The late writes, which their threads may have overtaken. They're those that have fallen behind on
// a slow route, and those that have reached their word and are held there until the former land.
import ./instruction { Update }
import ./memory { Memory }
import ./network { Client }

pub data Write { update: Update, value: Int, is_held: Bool }

// One thread's late writes to one word, oldest first.
type Backlog { writes: Deque<Write> = Deque(), stores: Size = 0 }
  claim @stores == @writes.items().count(write => write.update == :replace)

pub type LateWrites { backlogs: Map<(Client, Int), Backlog> = Map() }
  // Each held write has one to wait for that's still crossing.
  claim every _, backlog in @backlogs { backlog.writes.size > 0 and not backlog.writes[0].is_held }

pub fn LateWrites.new() -> LateWrites { LateWrites {} }

// Whether any of this thread's is to one of the `count` words from `first` on.
pub inline fn LateWrites.touch(self, client: Client, first: Int, count: u8) -> Bool {
  if @backlogs.is_empty() { return false }
  for address in first..first + count {
    if @backlogs.has((client, address)) { return true }
  }

  false
}

pub fn LateWrites.fall_behind(edit self, client: Client, update: Update, address: Int, value: Int) {
  @backlogs.get_or_insert((client, address), Backlog {})
    .push(Write { update, value, is_held: false })
}

// A write that's newer than all of its thread's late ones has reached its word. It's made at once
// if the order can't matter, as among tallies, and otherwise it's held.
pub inline fn LateWrites.write(
  edit self,
  edit memory: Memory,
  client: Client,
  update: Update,
  address: Int,
  value: Int,
) {
  if not @backlogs.is_empty()
      and edit @backlogs.get((client, address)) is some(backlog)
      and (update == :replace or backlog.stores > 0) {
    backlog.push(Write { update, value, is_held: true })
  } else {
    memory.write(update, address, value)
  }
}

// The thread's oldest write to this word has arrived. It lands, and so do those that were held just
// for it.
pub fn LateWrites.land(edit self, edit memory: Memory, client: Client, address: Int) {
  var backlog =
    @backlogs.swap_remove((client, address)) else panic("a write was late without falling behind")
  backlog.land_oldest(edit memory, address)
  while backlog.writes.first() is some(next) and next.is_held {
    backlog.land_oldest(edit memory, address)
  }

  if not backlog.writes.is_empty() { @backlogs[(client, address)] = backlog }
}

fn Backlog.push(edit self, write: Write) {
  @writes.push_back(write)
  if write.update == :replace { @stores += 1 }
}

fn Backlog.land_oldest(edit self, edit memory: Memory, address: Int) {
  write = @writes.pop_front() else panic("a backlog isn't empty")
  if write.update == :replace { @stores -= 1 }
  memory.write(write.update, address, write.value)
}
