// A priority queue of small ids, in which an id's key can be changed or removed.

// A tournament tree. The second half of the list has each id's key, and entry n of the first half
// has the lesser of entries 2n and 2n + 1. Keys are stored as integers that sort as the floats do.
pub type Queue { keys: List<u64> }

const absent = u64.max_value()

// An empty queue for the ids from 0 up to `capacity`.
pub fn Queue.new(capacity: Size) -> Queue {
  Queue { keys: List.filled(2 * max(capacity, 1), absent) }
}

pub fn Queue.put(edit self, id: u32, key: F64) { @replay(id, key.ordered_bits()) }
pub fn Queue.remove(edit self, id: u32) { @replay(id, absent) }

fn Queue.replay(edit self, id: u32, key: u64) {
  var at = @keys.size / 2 + id, least = key

  // Stopping at the first entry that doesn't change would cost an unpredictable branch.
  while at > 1 {
    @keys[at] = least
    least = min(least, @keys[at ^ 1])
    at >>= 1
  }

  @keys[1] = least
}

// Returns an id with the least key, unless that key is above the limit. The id stays in the queue.
pub fn Queue.first_within(self, limit: F64) -> u32? {
  least = @keys[1]
  if least > limit.ordered_bits() { return none }

  leaves = @keys.size / 2
  var at = 1
  while at < leaves { at = 2 * at + Int(@keys[2 * at] != least) }
  u32(at - leaves)
}
