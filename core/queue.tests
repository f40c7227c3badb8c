type Action = put(u8, u8) | remove(u8)
type Capacity = Int where 1 <= it <= 20

expect Queue(0).first_within(F64.infinity()) is none

test "a queue agrees with a list of keys" (capacity: Capacity, actions: List<Action>) {
  var queue = Queue(capacity), keys: List<F64?> = List.filled(capacity, none)
  for action in actions {
    match action {
      :put(id, key) => {
        queue.put(u32(id % capacity), F64(key))
        keys[id % capacity] = F64(key)
      }
      :remove(id) => {
        queue.remove(u32(id % capacity))
        keys[id % capacity] = none
      }
    }

    if keys.filter_map(key => key).min() is some(least) {
      expect queue.first_within(least) is some(first) and keys[first] == least
      expect queue.first_within(least - 0.5) is none
    } else {
      expect queue.first_within(F64.infinity()) is none
    }
  }
}
