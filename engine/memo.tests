fn Memo.put(edit self, own: Cells, enemy: Cells, known: Known) {
  @learn(Entry { own, enemy, known })
}

test "a full bucket keeps its costliest positions and its latest" {
  var memo = Memo.new(1)
  memo.put(0b0011, 0b0100, Known { low: 1 })
  memo.put(0b0001, 0b0100, Known { low: 2 })
  memo.put(0b0000, 0b0100, Known { low: 3 })
  memo.put(0b1011, 0b0100, Known { low: 4 })
  expect memo.get(0b0011, 0b0100) == Known {}
  expect [0b0001, 0b0000, 0b1011].map(own => Int(memo.get(u64(own), 0b0100).low)) == [2, 3, 4]
}

test "what two probes show of a position is put together" {
  var memo = Memo.new(1)
  memo.put(1, 2, Known.of(4, 3, 9))
  memo.put(1, 2, Known.of(8, 9, none))
  memo.put(1, 2, Known.of(2, 1, 7))
  expect memo.get(1, 2) == Known { low: 4, high: 8, cell: 9 }
}

type Few = u64 where it < 4

test "a position gets only bounds that were put for it, and at once the latest" (
  puts: List<(Few, Few, Margin, Bar)>,
  size: Few,
) {
  var memo = Memo.new(Int(size) + 1), shown = Map<(u64, u64), List<Known>>()
  for (own, enemy, bound, bar) in puts {
    known = Known.of(bound, bar, none)
    memo.put(own, enemy, known)
    shown.get_or_insert((own, enemy), [Known {}]).push(known)
    expect memo.get(own, enemy).low >= known.low and memo.get(own, enemy).high <= known.high
    for (other_own, other_enemy), all in shown {
      found = memo.get(other_own, other_enemy)
      expect all.any(it => it.low == found.low) and all.any(it => it.high == found.high)
    }
  }
}
