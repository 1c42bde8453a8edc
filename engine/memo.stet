// Remembers bounds on the margins of positions on one board. An entry holds its whole position, so
// two that hash alike are never confused.
import ./grid { Cells }

// The margin is from `low` to `high`. `cell` is the last move that cut the search short, if any
// did.
pub data Known { low: i8 = -64, high: i8 = 64, cell: u8? = none }

type Entry { own: Cells = 0, enemy: Cells = 0, known: Known = Known {} }

// `costly` keeps the position with the most empty cells, and `recent` takes whatever it turns away.
type Bucket { costly: Entry = Entry {}, recent: Entry = Entry {} }

pub const bucket_bytes = 48

pub type Memo { buckets: List<Bucket> } where buckets.size > 0

pub fn Memo.new(bucket_count: Size) -> Memo {
  require bucket_count > 0

  Memo { buckets: List.filled(bucket_count, Bucket {}) }
}

pub inline fn Memo.prefetch(self, own: Cells, enemy: Cells) { @buckets.prefetch(@slot(own, enemy)) }

pub inline fn Memo.get(self, own: Cells, enemy: Cells) -> Known {
  bucket = @buckets[@slot(own, enemy)]
  if bucket.costly.is_for(own, enemy) { return bucket.costly.known }
  if bucket.recent.is_for(own, enemy) { return bucket.recent.known }
  Known {}
}

pub inline fn Memo.put(edit self, own: Cells, enemy: Cells, known: Known) {
  slot = @slot(own, enemy)
  edit bucket = @buckets[slot]
  entry = Entry { own, enemy, known }
  if bucket.costly.is_for(own, enemy) {
    bucket.costly = entry
  } else if entry.disc_count() <= bucket.costly.disc_count() or bucket.costly.disc_count() == 0 {
    (bucket.costly, bucket.recent) = (entry, bucket.costly)
  } else {
    bucket.recent = entry
  }
}

inline fn Memo.slot(self, own: Cells, enemy: Cells) -> Int {
  hash = mix(own, 0x9e37_79b9_7f4a_7c15) ^ mix(enemy, 0xc2b2_ae3d_27d4_eb4f)
  Int((hash *% 0xff51_afd7_ed55_8ccd).mul_high(u64(@buckets.size)))
}

inline fn mix(cells: Cells, factor: u64) -> u64 { (cells *% factor) ^ cells.mul_high(factor) }

inline fn Entry.is_for(self, own: Cells, enemy: Cells) -> Bool { (@own == own) & (@enemy == enemy) }

inline fn Entry.disc_count(self) -> Int { (@own | @enemy).count_ones() }
