// Remembers bounds on the margins of positions on one board. An entry holds its whole position, so
// two that hash alike are never confused.
import ./grid { Cell, Cells }
import ./margins { Bar, Margin }

// The margin is from `low` to `high`. `cell` is a move that reaches `low`, if one is known.
pub data Known { low: i8 = -64, high: i8 = 64, cell: u8? = none }

// What a probe has shown, given the move that it ended on.
pub inline fn Known.of(bound: Margin, bar: Bar, cell: Cell?) -> Known {
  if bound > bar {
    Known { low: i8(bound), cell: cell.map(it => u8(it)) }
  } else {
    Known { high: i8(bound) }
  }
}

pub inline fn Known.joined(self, other: Known) -> Known {
  Known {
    low: max(@low, other.low),
    high: min(@high, other.high),
    cell: if other.low > @low { other.cell } else { @cell },
  }
}

// Returns a bound that settles a probe, if there is one.
pub inline fn Known.bound(self, bar: Bar) -> Margin? {
  if @low > bar { Int(@low) } else if @high <= bar { Int(@high) } else { none }
}

pub data Entry { own: Cells = 0, enemy: Cells = 0, known: Known = Known {} }

// `costly` keeps the position with the most empty cells, and `recent` takes whatever it turns away.
type Bucket { costly: Entry = Entry {}, recent: Entry = Entry {} }

pub const bucket_bytes = 48

pub type Memo { buckets: List<Bucket> } where buckets.size > 0

pub fn Memo.new(bucket_count: Size) -> Memo {
  require bucket_count > 0

  Memo { buckets: List.filled(bucket_count, Bucket {}) }
}

pub inline fn Memo.prefetch(self, own: Cells, enemy: Cells) { @buckets.prefetch(@slot(own, enemy)) }

pub inline fn Memo.get(self, own: Cells, enemy: Cells) -> Known {
  bucket = @buckets[@slot(own, enemy)]
  if bucket.costly.is_for(own, enemy) { return bucket.costly.known }
  if bucket.recent.is_for(own, enemy) { return bucket.recent.known }
  Known {}
}

// Adds to what's known of the entry's position.
pub inline fn Memo.learn(edit self, entry: Entry) {
  slot = @slot(entry.own, entry.enemy)
  edit bucket = @buckets[slot]
  if bucket.costly.is_for(entry.own, entry.enemy) {
    bucket.costly.known = bucket.costly.known.joined(entry.known)
  } else if bucket.recent.is_for(entry.own, entry.enemy) {
    bucket.recent.known = bucket.recent.known.joined(entry.known)
  } else if entry.disc_count() <= bucket.costly.disc_count() or bucket.costly.disc_count() == 0 {
    (bucket.costly, bucket.recent) = (entry, bucket.costly)
  } else {
    bucket.recent = entry
  }
}

inline fn Memo.slot(self, own: Cells, enemy: Cells) -> Int { index_of(own, enemy, @buckets.size) }

// Hashes a position to an index below `size`.
pub inline fn index_of(own: Cells, enemy: Cells, size: Size) -> Int {
  mixed = own ^ (enemy *% 0xc2b2_ae3d_27d4_eb4f).swap_bytes()
  Int((mixed *% 0x9e37_79b9_7f4a_7c15).mul_high(u64(size)))
}

inline fn Entry.is_for(self, own: Cells, enemy: Cells) -> Bool { (@own == own) & (@enemy == enemy) }

inline fn Entry.disc_count(self) -> Int { (@own | @enemy).count_ones() }
