part of row

internal proof fn starts_add_up<T: Owned + Copy>(row: Row<T>, slot: Int) {
  require 0 <= slot <= row.children.size
  claim row.starts[slot] == items_of(row.children[..slot]).size

  if slot > 0 { starts_add_up(row, slot - 1) }
}

internal proof fn starts_rise<T: Owned + Copy>(row: Row<T>) {
  claim every j in 0..row.starts.size {
    every i in 0..=j { 0 <= row.starts[i] <= row.starts[j] <= row.total() }
  }
}

internal proof fn child_replaced<T: Owned + Copy>(before: Row<T>, after: Row<T>, slot: Int) {
  require 0 <= slot < before.children.size, after.differs_at(before, slot)

  spec left = items_of(before.children[..slot])
  spec right = items_of(before.children[slot + 1..])
  claim identical(before.items(), left + before.children[slot].items() + right)
  claim identical(after.items(), left + after.children[slot].items() + right)

  items_around(after.children, slot)
}
