// The late writes, which their threads may have overtaken. They're those that are on the cable, and
// those that have reached their word and are held there until the former land.
part late_write_rules

import ./instruction { Update }
import ./memory { Memory }
import ./network { Client }

pub data Write { update: Update, value: Int, is_held: Bool }

// One thread's late writes to one word, oldest first.
type Backlog { writes: Deque<Write> = Deque(), stores: Size = 0 }
  claim @stores == @writes.items().count(write => write.update == :replace)

pub type LateWrites { backlogs: Map<(Client, Int), Backlog> = Map() }
  // Each held write has one to wait for that's still crossing.
  claim every _, backlog in @backlogs { backlog.writes.size > 0 and not backlog.writes[0].is_held }

pub fn LateWrites.new() -> LateWrites {
  claim every client: Client {
    every address: Int { result.writes(client, address) == [] }
  }

  LateWrites {}
}

// Whether any of this thread's is to one of the `count` words from `first` on.
pub inline fn LateWrites.touch(self, client: Client, first: Int, count: u8) -> Bool {
  claim result == any address in first..first + count { @writes(client, address).size > 0 }

  if @backlogs.is_empty() { return false }
  for address in first..first + count {
    if @backlogs.has((client, address)) { return true }
  }

  false
}

// A write has gone onto the cable.
pub fn LateWrites.add(edit self, client: Client, update: Update, address: Int, value: Int) {
  claim @has_added(old self, client, address, Write { update, value, is_held: false })

  @backlogs.get_or_insert((client, address), Backlog {})
    .push(Write { update, value, is_held: false })
}

// A write that's newer than all of its thread's late ones has reached its word. It's made at once
// if the order can't matter, as among tallies, and otherwise it's held.
pub inline fn LateWrites.write(
  edit self,
  edit memory: Memory,
  client: Client,
  update: Update,
  address: Int,
  value: Int,
) {
  require 0 <= address < memory.words.size
  claim @has_made(old self, memory, old memory, client, update, address, value)

  // Either way, the word ends up as if the thread's writes had landed in the order it made them.
  claim @settled(memory, client, address)
      == after(update, value, (old self).settled(old memory, client, address)) by {
    if update == :increase and not (old self).holds_back(client, update, address) {
      a_tally_can_pass_tallies((old memory).words[address], value, @writes(client, address))
    }
  }

  if not @backlogs.is_empty()
      and edit @backlogs.get((client, address)) is some(backlog)
      and (update == :replace or backlog.stores > 0) {
    backlog.push(Write { update, value, is_held: true })
  } else {
    memory.write(update, address, value)
  }
}

// The thread's oldest write to this word has arrived. It lands, and so do those that were held just
// for it.
pub fn LateWrites.land(edit self, edit memory: Memory, client: Client, address: Int) {
  claim @has_landed(old self, memory, old memory, client, address)

  var backlog = @backlogs.swap_remove((client, address))
    else panic("a late write arrived without having been added")
  spec all = backlog.writes.items()
  backlog.land_oldest(edit memory, address)
  while backlog.writes.first() is some(next) and next.is_held {
    invariant backlog.writes.size < all.size
      and backlog.writes.items() == all[all.size - backlog.writes.size..]
      and crossing_in(backlog.writes.items()) == crossing_in(all) - 1
    invariant 0 <= address < (old memory).words.size
      and memory.words == (old memory).words.with_item_at(
        address,
        after_all((old memory).words[address], all[..all.size - backlog.writes.size]),
      )

    backlog.land_oldest(edit memory, address)
  }

  if not backlog.writes.is_empty() { @backlogs[(client, address)] = backlog }
}

fn Backlog.push(edit self, write: Write) {
  @writes.push_back(write)
  if write.update == :replace { @stores += 1 }
}

fn Backlog.land_oldest(edit self, edit memory: Memory, address: Int) {
  write = @writes.pop_front() else panic("a backlog isn't empty")
  if write.update == :replace { @stores -= 1 }
  memory.write(write.update, address, write.value)
}
