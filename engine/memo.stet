// Remembers bounds on the margins of positions on one board. An entry holds its whole position, so
// two that hash alike are never confused.
import ./grid { Cell, Cells }
import ./margins { Bar, Margin }
import ./perfect { margin, placing }

// The margin is from `low` to `high`. `cell` is a move that reaches `low`, if one is known.
pub data Known { low: i8 = -64, high: i8 = 64, cell: u8? = none }

// The margin is between its bounds, and its move reaches the lower one.
pub spec fn Known.is_true(self, board: Cells, own: Cells, enemy: Cells) -> Bool {
  -64 <= @low <= margin(board, own, enemy) <= @high
    and if @cell is some(cell) { cell < 64 and placing(board, own, enemy, cell) >= @low }
}

// What a probe has shown, given the move that it ended on.
pub inline fn Known.of(bound: Margin, bar: Bar, cell: Cell?) -> Known {
  if bound > bar {
    Known { low: i8(bound), cell: cell.map(it => u8(it)) }
  } else {
    Known { high: i8(bound) }
  }
}

pub inline fn Known.joined(self, other: Known) -> Known {
  Known {
    low: max(@low, other.low),
    high: min(@high, other.high),
    cell: if other.low > @low { other.cell } else { @cell },
  }
}

// Returns a bound that settles a probe, if there is one.
pub inline fn Known.bound(self, bar: Bar) -> Margin? {
  if @low > bar { Int(@low) } else if @high <= bar { Int(@high) } else { none }
}

pub data Entry { own: Cells, enemy: Cells, known: Known }

pub spec fn Entry.is_true(self, board: Cells) -> Bool { @known.is_true(board, @own, @enemy) }

pub spec fn are_true(entries: [Entry], board: Cells) -> Bool {
  every entry in entries { entry.is_true(board) }
}

// A bucket is one cache line, with room for three positions.
type Bucket {
  own: [Cells; 3] = [0; 3],
  enemy: [Cells; 3] = [0; 3],
  known: [Known; 3] = [Known {}; 3],
}

pub const bucket_bytes = 64

// Each table is this many times as large as the last, so the ones that are outgrown cost little.
const growth = 8

// A memo that grows starts with at least this many buckets, and fewer than nine times as many.
const first_buckets = 1024

pub type Memo {
  buckets: List<Bucket>,

  // How many more buckets it may take. An outgrown table gives none back, since it's held while
  // it's copied, and the allocator may keep it after that.
  spare: Size,
} where buckets.size > 0

// All that it remembers is true on this board.
pub spec fn Memo.is_true(self, board: Cells) -> Bool {
  opaque
  every bucket in @buckets {
    every at in 0..3 {
      bucket.known[at].is_true(board, bucket.own[at], bucket.enemy[at])
    }
  }
}

// It starts small, and all of its tables together never have more than `most_buckets`.
pub fn Memo.new(most_buckets: Size) -> Memo {
  require most_buckets > 0
  claim every board: Cells { result.is_true(board) }

  // The first table has one part of the buckets, the second `growth` parts, and so on.
  var parts = 1
  while most_buckets / first_buckets > growth * parts { parts = growth * parts + 1 }

  count = most_buckets / parts
  Memo { buckets: List.filled(count, Bucket {}), spare: most_buckets - count }
}

pub fn Memo.bucket_count(self) -> Size { @buckets.size }

// Moves what it remembers to a larger table, if it may take one.
pub fn Memo.grow(edit self) {
  claim every board: Cells { not (old self).is_true(board) or @is_true(board) }

  count = growth * @buckets.size
  if count > @spare { return }
  @spare -= count
  for bucket in replace(edit @buckets, List.filled(count, Bucket {})) {
    for at in 0..3 {
      entry = Entry { own: bucket.own[at], enemy: bucket.enemy[at], known: bucket.known[at] }
      if entry.own | entry.enemy != 0 { @learn(entry) }
    }
  }
}

// Forgets each position in which one of these cells is empty. A game that has filled them can't go
// back there, and those are the positions that `learn` would keep the longest.
pub fn Memo.forget_before(edit self, filled: Cells) {
  claim every board: Cells { not (old self).is_true(board) or @is_true(board) }

  for edit bucket in @buckets {
    for at in 0..3 {
      if filled & ~(bucket.own[at] | bucket.enemy[at]) != 0 {
        (bucket.own[at], bucket.enemy[at], bucket.known[at]) = (0, 0, Known {})
      }
    }
  }
}

// Forgets everything, and keeps its table.
pub fn Memo.clear(edit self) {
  claim every board: Cells { @is_true(board) }

  @buckets.fill(Bucket {})
}

pub inline fn Memo.prefetch(self, own: Cells, enemy: Cells) { @buckets.prefetch(@slot(own, enemy)) }

pub inline fn Memo.get(self, own: Cells, enemy: Cells) -> Known {
  claim every board: Cells { not @is_true(board) or result.is_true(board, own, enemy) }

  bucket = @buckets[@slot(own, enemy)]
  if bucket.find(own, enemy) is some(at) { bucket.known[at] } else { Known {} }
}

// Adds to what's known of the entry's position. A new one replaces the one with the most discs,
// which is the cheapest to search again.
pub inline fn Memo.learn(edit self, entry: Entry) {
  claim every board: Cells {
    if (old self).is_true(board) and entry.is_true(board) { @is_true(board) }
  }

  slot = @slot(entry.own, entry.enemy)
  edit bucket = @buckets[slot]
  if bucket.find(entry.own, entry.enemy) is some(at) {
    bucket.known[at] = bucket.known[at].joined(entry.known)
    return
  }

  // An unused place has no discs, and counts as having 127.
  var fullest = 0
  for at in 0..3 {
    fullest = max(fullest, 4 * (((bucket.own[at] | bucket.enemy[at]).count_ones() - 1) & 127) + at)
  }

  at = fullest % 4
  (bucket.own[at], bucket.enemy[at], bucket.known[at]) = (entry.own, entry.enemy, entry.known)
}

inline fn Memo.slot(self, own: Cells, enemy: Cells) -> Int { index_of(own, enemy, @buckets.size) }

// Hashes a position to an index below `size`.
pub inline fn index_of(own: Cells, enemy: Cells, size: Size) -> Int {
  mixed = own ^ (enemy *% 0xc2b2_ae3d_27d4_eb4f).swap_bytes()
  Int((mixed *% 0x9e37_79b9_7f4a_7c15).mul_high(u64(size)))
}

inline fn Bucket.find(self, own: Cells, enemy: Cells) -> Int? {
  claim if result is some(at) { 0 <= at < 3 and @own[at] == own and @enemy[at] == enemy }

  var found = 0
  for at in 0..3 {
    invariant 0 <= found < 1 << at
    invariant every done in 0..3 {
      (found >> done) & 1 == 0 or (@own[done] == own and @enemy[done] == enemy)
    }

    prove ((@own[at] ^ own) | (@enemy[at] ^ enemy) == 0)
      == (@own[at] == own and @enemy[at] == enemy)
    found |= Int((@own[at] ^ own) | (@enemy[at] ^ enemy) == 0) << at
  }

  if found == 0 { none } else { found.trailing_zeros() }
}
