// Why sorting a track's records and dropping the repeats doesn't change what they say.
part of history

// `order` has the index that each of the sorted records came from.
spec fn is_sorted_as(sorted: [Change], records: [Change], order: [Int]) -> Bool {
  sorted.size == records.size
    and order.size == records.size
    and (every n, i in order { 0 <= i < records.size and sorted[n] == records[i] })
    and (every i in 0..records.size { order.has(i) })
    and every n in 0..order.size {
      every m in 0..n { is_earlier(records, order[m], order[n]) }
    }
}

// Sorting puts a record right after the one that happened just before it, so it's still a change.
proof fn sorting_keeps_change(sorted: [Change], records: [Change], order: [Int], index: Int) {
  require is_sorted_as(sorted, records, order)
  claim if is_real_change(records, index) {
    any n, change in sorted {
      change == records[index] and change.value != last_value(sorted[..n])
    }
  }

  if is_real_change(records, index) and order.find(index) is some(n) {
    if n > 0 { prove is_just_before(records, order[n - 1], index) }
  }
}

proof fn sorting_keeps_value(sorted: [Change], records: [Change], order: [Int], time: Int) {
  require is_sorted_as(sorted, records, order)
  claim value_at(sorted, time) == value_at(records, time)

  if latest(records, time) is some(i) and order.find(i) is some(n) {
    prove sorted[n].at <= time
    prove latest(sorted, time) is some(m) and m >= n and order[m] == i
  }
}

// A record that's added last, and is no older than the rest, decides the value from its time on.
proof fn newest_wins(records: [Change], newest: Change, time: Int) {
  require every record in records { record.at <= newest.at }
  claim value_at(records + [newest], time)
    == if newest.at <= time { newest.value } else { value_at(records, time) }
}
