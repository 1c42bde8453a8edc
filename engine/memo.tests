fn Memo.put(edit self, own: Cells, enemy: Cells, known: Known) {
  @learn(Entry { own, enemy, known })
}

test "a full bucket keeps its costliest positions and its latest" {
  var memo = Memo.new(1)
  memo.put(0b0011, 0b0100, Known { low: 1 })
  memo.put(0b0001, 0b0100, Known { low: 2 })
  memo.put(0b0000, 0b0100, Known { low: 3 })
  memo.put(0b1011, 0b0100, Known { low: 4 })
  expect memo.get(0b0011, 0b0100) == Known {}
  expect [0b0001, 0b0000, 0b1011].map(own => Int(memo.get(u64(own), 0b0100).low)) == [2, 3, 4]
}

test "what two probes show of a position is put together" {
  var memo = Memo.new(1)
  memo.put(1, 2, Known.of(4, 3, 9))
  memo.put(1, 2, Known.of(8, 9, none))
  memo.put(1, 2, Known.of(2, 1, 7))
  expect memo.get(1, 2) == Known { low: 4, high: 8, cell: 9 }
}

type Few = u64 where it < 4

test "a position gets only bounds that were put for it, and at once the latest" (
  puts: List<(Few, Few, Margin, Bar)>,
  size: Few,
) {
  var memo = Memo.new(Int(size) + 1), shown = Map<(u64, u64), List<Known>>()
  for (own, enemy, bound, bar) in puts {
    known = Known.of(bound, bar, none)
    memo.put(own, enemy, known)
    shown.get_or_insert((own, enemy), [Known {}]).push(known)
    expect memo.get(own, enemy).low >= known.low and memo.get(own, enemy).high <= known.high
    for (other_own, other_enemy), all in shown {
      found = memo.get(other_own, other_enemy)
      expect all.any(it => it.low == found.low) and all.any(it => it.high == found.high)
    }
  }
}

test "a memo forgets nothing when it grows" (puts: List<(u64, u64, Margin)>) {
  var memo = Memo.new(9 * first_buckets)
  for own in 1..4000 { memo.put(u64(own), 0, Known.of(own % 64, -1, own % 64)) }
  for (own, enemy, bound) in puts { memo.put(own | 1, enemy, Known.of(bound, 0, none)) }

  before = memo
  memo.grow()
  expect memo.bucket_count() > before.bucket_count()
  for own in 1..4000 { expect memo.get(u64(own), 0) == before.get(u64(own), 0) }
  for (own, enemy, _) in puts {
    expect memo.get(own | 1, enemy) == before.get(own | 1, enemy)
  }
}

type BucketCount = Int where 1 <= it <= 100_000

test "a memo starts small, and grows to use most of the buckets that it may" (most: BucketCount) {
  var memo = Memo.new(most)
  expect memo.bucket_count() < 9 * first_buckets
  for _ in 0..3 { memo.grow() }
  expect 0.87 * F64(most) < F64(memo.bucket_count()) and memo.bucket_count() <= most
}

test "a memo forgets the positions that a game has left behind, and no others" {
  var memo = Memo.new(1)
  memo.put(0b0001, 0b0100, Known { low: 1 })
  memo.put(0b0010, 0b0101, Known { low: 2 })
  memo.forget_before(0b0011)
  expect memo.get(0b0001, 0b0100) == Known {} and memo.get(0b0010, 0b0101) == Known { low: 2 }
  memo.clear()
  expect memo.get(0b0010, 0b0101) == Known {}
}
