test "a full bucket keeps its costliest position and its latest" {
  var memo = Memo.new(1)
  memo.put(0b0011, 0b0100, Known { low: 1 })
  memo.put(0b0001, 0b0100, Known { low: 2 })
  memo.put(0b1011, 0b0100, Known { low: 3 })
  expect memo.get(0b0011, 0b0100) == Known {}
  expect memo.get(0b0001, 0b0100).low == 2 and memo.get(0b1011, 0b0100).low == 3
}

type Few = u64 where it < 4

test "a position gets what was last put for it, or nothing" (
  puts: List<(Few, Few, Known)>,
  size: Few,
) {
  var memo = Memo.new(Int(size) + 1), latest = Map<(u64, u64), Known>()
  for (own, enemy, known) in puts {
    memo.put(own, enemy, known)
    latest[(own, enemy)] = known
    expect memo.get(own, enemy) == known
    for (other_own, other_enemy), expected in latest {
      expect [expected, Known {}].has(memo.get(other_own, other_enemy))
    }
  }
}
