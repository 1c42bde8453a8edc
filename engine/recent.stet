// A worker's own memory of the positions that it has just searched. It's small enough to stay in a
// core's cache, and each position has one slot, so using it takes no branches.
import ./grid { Cells }
import ./margins { Bar, Margin }
import ./memo
import ./perfect { is_bound, margin }

// The margin is from `low` to `high`.
type Slot { own: Cells = 0, enemy: Cells = 0, low: i8 = -64, high: i8 = 64 }

pub const slot_bytes = 24

pub type Recent { slots: List<Slot> } where slots.size > 0

// All that it remembers is true on this board.
pub spec fn Recent.is_true(self, board: Cells) -> Bool {
  opaque
  every slot in @slots { slot.low <= margin(board, slot.own, slot.enemy) <= slot.high }
}

pub fn Recent.new(slot_count: Size) -> Recent {
  require slot_count > 0
  claim every board: Cells { result.is_true(board) }

  Recent { slots: List.filled(slot_count, Slot {}) }
}

pub fn Recent.clear(edit self) {
  claim every board: Cells { @is_true(board) }

  @slots.fill(Slot {})
}

// Returns the lowest and the highest that the position's margin can be.
pub inline fn Recent.get(self, own: Cells, enemy: Cells) -> (Int, Int) {
  claim every board: Cells {
    not @is_true(board) or result.0 <= margin(board, own, enemy) <= result.1
  }

  slot = @slots[memo.index_of(own, enemy, @slots.size)]
  is_found = (slot.own ^ own) | (slot.enemy ^ enemy) == 0
  prove is_found == (slot.own == own and slot.enemy == enemy)
  (low, high) = (Int(slot.low), Int(slot.high))
  (if is_found { low } else { -64 }, if is_found { high } else { 64 })
}

pub inline fn Recent.put(edit self, own: Cells, enemy: Cells, bound: Margin, bar: Bar) {
  claim every board: Cells {
    if (old self).is_true(board) and is_bound(margin(board, own, enemy), bar, bound) {
      @is_true(board)
    }
  }

  (low, high) = (if bound > bar { bound } else { -64 }, if bound > bar { 64 } else { bound })
  @slots[memo.index_of(own, enemy, @slots.size)] = Slot { own, enemy, low: i8(low), high: i8(high) }
}
