// Why sorting a track's records and dropping the repeats doesn't change what they say.
part of history

// `order` has the index that each of the sorted records came from.
spec fn is_sorted_as(sorted: [Change], records: [Change], order: [Int]) -> Bool {
  sorted.size == records.size
    and order.size == records.size
    and (every n, i in order { 0 <= i < records.size and sorted[n] == records[i] })
    and (every i in 0..records.size { order.has(i) })
    and every n in 0..order.size {
      every m in 0..n { is_earlier(records, order[m], order[n]) }
    }
}

// Sorting puts a record right after the one that happened just before it, so it's still a change.
proof fn sorting_keeps_change(sorted: [Change], records: [Change], order: [Int], index: Int) {
  require is_sorted_as(sorted, records, order)
  claim if is_real_change(records, index) {
    any n, change in sorted {
      change == records[index] and change.value != last_value(sorted[..n])
    }
  }

  if is_real_change(records, index) and order.find(index) is some(n) {
    if n > 0 { prove is_just_before(records, order[n - 1], index) }
  }
}

proof fn sorting_keeps_value(sorted: [Change], records: [Change], order: [Int], time: Int) {
  require is_sorted_as(sorted, records, order)
  claim value_at(sorted, time) == value_at(records, time)

  if latest(records, time) is some(i) and order.find(i) is some(n) {
    prove sorted[n].at <= time
    prove latest(sorted, time) is some(m) and m >= n and order[m] == i
  }
}

// A record that's added last, and is no older than the rest, decides the value from its time on.
proof fn newest_wins(records: [Change], newest: Change, time: Int) {
  require every record in records { record.at <= newest.at }
  claim value_at(records + [newest], time)
    == if newest.at <= time { newest.value } else { value_at(records, time) }
}

// How many of the records between these times differ from the one that's listed before them.
spec fn count_new_values(records: [Change], after: Int?, before: Int?) -> Int {
  last = records.last() else return 0
  rest = records[..records.size - 1]
  is_new = last.value != if rest.is_empty() { Value.unknown } else { rest[rest.size - 1].value }
  count_new_values(rest, after, before) + Int(is_new and is_between(last.at, after, before))
}

proof fn sorting_keeps_count(
  sorted: [Change],
  records: [Change],
  order: [Int],
  after: Int?,
  before: Int?,
) {
  require is_sorted_as(sorted, records, order)
    and is_permutation(order, range_list(0, records.size))
  claim count_new_values(sorted, after, before) == count_real_changes(records, after, before)

  counts_agree_up_to(sorted, records, order, after, before, sorted.size)
}

proof fn counts_agree_up_to(
  sorted: [Change],
  records: [Change],
  order: [Int],
  after: Int?,
  before: Int?,
  end: Int,
) {
  require is_sorted_as(sorted, records, order) and 0 <= end <= sorted.size
  claim count_new_values(sorted[..end], after, before)
    == order[..end].count(i => is_counted(records, i, after, before))
  decreases end

  if end > 0 {
    counts_agree_up_to(sorted, records, order, after, before, end - 1)
    change_is_new_value(sorted, records, order, end - 1)
  }
}

proof fn change_is_new_value(sorted: [Change], records: [Change], order: [Int], n: Int) {
  require is_sorted_as(sorted, records, order) and 0 <= n < sorted.size
  claim is_real_change(records, order[n])
    == (sorted[n].value != if n == 0 { Value.unknown } else { sorted[n - 1].value })
}
