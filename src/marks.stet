// A set of seconds, with a bit for each, which vector code can read and write a group at a time.
import masks

pub const group_seconds = 16
pub const page_seconds = 32 * group_seconds

// The bytes end with a spare word, so that a word can be loaded at any second.
pub type Marks { bytes: List<u8> }
  claim @bytes.size >= 8

// How many seconds it can hold.
pub spec fn Marks.room(self) -> Int { 8 * (@bytes.size - 8) }

// A word that's loaded at a second's byte has at least this many seconds from that one on.
const word_seconds = 56

pub fn Marks.new(seconds: Size) -> Marks {
  claim result.room() == seconds / 8 * 8

  Marks { bytes: List.filled(seconds / 8 + 8, 0) }
}

pub inline fn Marks.group(self, index: Size) -> u16 { @bytes.load_le16(2 * index) }

pub inline fn Marks.set_group(edit self, index: Size, bits: u16) {
  @bytes.store_le16(2 * index, bits)
}

// Lists the groups that have any marks, in the pages that are whole.
pub inline fn Marks.used_groups(self) -> List<Size> {
  claim every group in result { (group + 1) * group_seconds <= @room() + 64 }

  var groups = List<Size>()
  groups.reserve(@bytes.size / 8)
  for page in 0..@bytes.size / 64 {
    invariant every group in groups { group < 32 * page }

    bytes = @bytes[64 * page..64 * page + 64]
    var used = u64(masks.bitmask_x32(k => bytes.load_le16(2 * k) != 0))

    // Taking four at a time, and dropping the spare ones, saves most of the mispredicted branches.
    size = groups.size + used.count_ones()
    loop {
      invariant used >> 32 == 0 and min(groups.size, size) + used.count_ones() == size
      invariant every i in 0..min(groups.size, size) { groups[i] < 32 * page + 32 }

      for _ in 0..4 {
        invariant used >> 32 == 0 and min(groups.size, size) + used.count_ones() == size
        invariant every i in 0..min(groups.size, size) { groups[i] < 32 * page + 32 }

        proof clearing_a_bit(used)
        groups.push(32 * page + masks.first_set_bit(used))
        used = masks.clear_first_set_bit(used)
      }

      if used == 0 { break }
    }

    groups.truncate(size)
  }

  groups
}

// Sets the 64 seconds from `64 * index` on.
pub inline fn Marks.set_word(edit self, index: Size, bits: u64) {
  @bytes.store_le64(8 * index, bits)
}

pub inline fn Marks.add(edit self, second: Size) {
  proved require second < @room()

  @bytes[second / 8] |= u8(1) << (second % 8)
}

pub inline fn Marks.remove(edit self, second: Size) {
  proved require second < @room()

  @bytes[second / 8] &= ~(u8(1) << (second % 8))
}

pub inline fn Marks.add_range(edit self, start: Size, end: Size) {
  proved require end <= @room()

  for at in start..end by word_seconds {
    bits = lowest_bits(min(end - at, word_seconds)) << (at % 8)
    @bytes.store_le64(at / 8, @bytes.load_le64(at / 8) | bits)
  }
}

// Returns the first mark from `start` to just before `end`.
pub inline fn Marks.first_in(self, start: Size, end: Size) -> Size? {
  proved require end <= @room()
  claim if result is some(second) { start <= second < end }

  for at in start..end by word_seconds {
    bits = @bits(at, min(end - at, word_seconds))
    if bits != 0 { return at + masks.first_set_bit(bits) }
  }

  none
}

pub inline fn Marks.last_in(self, start: Size, end: Size) -> Size? {
  proved require end <= @room()
  claim if result is some(second) { start <= second < end }

  var until = end
  while until > start {
    at = max(until - word_seconds, start)
    bits = @bits(at, until - at)
    if bits != 0 { return at + bits.bit_width() - 1 }
    until = at
  }

  none
}

inline fn Marks.bits(self, start: Size, count: Size) -> u64 {
  proved require start < @room(), count <= word_seconds

  (@bytes.load_le64(start / 8) >> (start % 8)) & lowest_bits(count)
}

inline fn lowest_bits(count: Size) -> u64 { (u64(1) << count) - 1 }

proof fn clearing_a_bit(mask: u64) {
  claim masks.clear_first_set_bit(mask).count_ones() == max(mask.count_ones() - 1, 0)
  claim (mask.count_ones() == 0) == (mask == 0)
  claim if mask != 0 and mask >> 32 == 0 { masks.first_set_bit(mask) < 32 }
}
