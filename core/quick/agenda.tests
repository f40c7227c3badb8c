type Action = put(u8, u8) | remove(u8) | remove_first
type RowCount = Int where 1 <= it <= 7

test "an agenda agrees with a list of keys" (row_count: RowCount, actions: List<Action>) {
  var initial = List.filled(row_count, [no_key; lanes])
  var keys = List.filled(row_count * lanes, no_key)
  for row in 0..row_count {
    initial[row][row] = rows.marked(i32(2000 - 100 * row), row)
    keys[row * lanes + row] = initial[row][row]
  }

  var agenda = Agenda(initial)
  for action in actions {
    slot = match action {
      :put(number, _) | :remove(number) => u32(number % keys.size)
      :remove_first => agenda.first()
    }

    agenda.remove(slot)
    keys[slot] = no_key
    if action is :put(_, key) {
      agenda.insert(slot, i32(key) * lanes)
      keys[slot] = i32(key) * lanes + i32(slot % lanes)
    }

    expect agenda.key_of(slot) == keys[slot]
    expect keys.min() == agenda.least() and keys[agenda.first()] == agenda.least()
  }
}
