// The bookkeeping of a pass, in which each goal of a batch has one bit of a mask.
part of reach

const block_size = 64  // Empty masks are skipped this many at a time.

// A mask for each group. `blocks` says where any are set, so that the time to find or clear those
// doesn't depend on how many others there are. That's also why one Masks serves every batch.
type Masks { by_group: List<u64>, blocks: BitSet }
  claim every group, mask in @by_group { mask == 0 or @blocks.has(group / block_size) }

fn Masks.new(group_count: Size) -> Masks {
  claim result.by_group.size == group_count

  Masks { by_group: List.filled(group_count, u64(0)), blocks: BitSet() }
}

fn Masks.clear(edit self) {
  claim @by_group.size == old @by_group.size and every mask in @by_group { mask == 0 }

  listed = @blocks.list()
  for done, block in listed {
    invariant every group, mask in @by_group { mask == 0 or listed[done..].has(group / block_size) }

    for group in block * block_size..min((block + 1) * block_size, @by_group.size) {
      @by_group[group] = 0
    }
  }

  @blocks = BitSet()
}

// Gives each goal's bit to the groups that its own nodes are in.
fn Masks.mark_goals(edit self, groups: Components, batch: [List<Int>]) {
  require batch.size <= batch_size
  proved require every mask in @by_group { mask == 0 }
  claim @by_group.size == old @by_group.size and marks_goals(@by_group, groups, batch)

  for bit, goal in batch {
    invariant every group, mask in @by_group {
      every other in 0..batch.size {
        has_bit(mask, other) == (other < bit and is_in_group(groups, batch[other], group))
      }
    }

    @add(goal.map(node => groups.labels[node]), u64(1) << bit)
  }
}

inline fn Masks.add(edit self, groups: [u32], mask: u64) {
  claim @by_group.size == old @by_group.size
  claim every group in 0..@by_group.size {
    every bit in 0..64 {
      has_bit(@by_group[group], bit)
        == (has_bit((old @by_group)[group], bit)
          or (has_bit(mask, bit) and groups.any(each => Int(each) == group)))
    }
  }

  for group in groups {
    @by_group[group] |= mask
    block = Int(group) / block_size
    if not @blocks.has(block) { @blocks.add(block) }
  }
}

// Returns the first group from this one on whose mask isn't empty, or else the number of groups.
fn Masks.skip_empty(self, from: Size) -> Size {
  proved require from <= @by_group.size
  claim from <= result <= @by_group.size and every group in from..result { @by_group[group] == 0 }

  var at = from
  while at < @by_group.size and @by_group[at] == 0 {
    at += 1
    if at % block_size == 0 {
      block = @blocks.first_from(at / block_size) else return @by_group.size
      at = min(block * block_size, @by_group.size)
    }
  }

  at
}

// A total for each bit of a mask. It's kept by the value of each byte, so adding takes 8 steps.
// Where a pass is long, most masks have every bit, so those are kept apart and take one.
type Tally { by_byte: [[Int; 256]; 8], for_all: Int = 0 }

fn Tally.new() -> Tally {
  claim every bit in 0..64 { result.sum(bit) == 0 }

  Tally { by_byte: [[0; 256]; 8] }
}

fn Tally.add(edit self, mask: u64, amount: Int) {
  claim every bit in 0..64 {
    @sum(bit) == (old self).sum(bit) + if has_bit(mask, bit) { amount } else { 0 }
  } by {
    if mask != u64.max_value() {
      one_byte_grows((old @by_byte)[bit / 8], @by_byte[bit / 8], mask, bit, amount)
    }
  }

  if mask == u64.max_value() {
    @for_all += amount
  } else {
    for index, byte in mask.le_bytes() { @by_byte[index][byte] += amount }
  }
}

fn Tally.total(self, bit: Int) -> Int {
  require 0 <= bit < 64
  claim result == @sum(bit)

  var total = @for_all
  for byte, amount in @by_byte[bit / 8] {
    if ((byte >> (bit % 8)) & 1) == 1 { total += amount }
  }

  total
}
