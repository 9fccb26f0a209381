// A set of seconds, with a bit for each, which vector code can read and write a group at a time.
import masks

pub const group_seconds = 16
pub const page_seconds = 32 * group_seconds

// The bytes end with a spare word, so that a word can be loaded at any second.
pub type Marks { bytes: List<u8> }
  claim @bytes.size >= 8

// How many seconds it can hold.
pub spec fn Marks.room(self) -> Int { 8 * (@bytes.size - 8) }

pub spec fn Marks.has(self, second: Int) -> Bool {
  0 <= second < 8 * @bytes.size and (@bytes[second / 8] >> (second % 8)) & 1 == 1
}

// A word that's loaded at a second's byte has at least this many seconds from that one on.
const word_seconds = 56

pub spec fn Marks.is_empty(self) -> Bool {
  every second in 0..@room() { not @has(second) }
}

pub fn Marks.new(seconds: Size) -> Marks {
  claim result.room() == seconds / 8 * 8 and result.is_empty()

  Marks { bytes: List.filled(seconds / 8 + 8, 0) }
}

pub inline fn Marks.group(self, index: Size) -> u16 {
  proved require (index + 1) * group_seconds <= @room()
  claim every k in 0..group_seconds { has_bit(result, k) == @has(index * group_seconds + k) }

  @bytes.load_le16(2 * index)
}

pub inline fn Marks.set_group(edit self, index: Size, bits: u16) {
  proved require (index + 1) * group_seconds <= @room()
  claim @room() == (old self).room()
  claim every second in 0..@room() {
    second / group_seconds == index or @has(second) == (old self).has(second)
  }

  @bytes.store_le16(2 * index, bits)
}

// Lists the groups that have any marks.
pub inline fn Marks.used_groups(self) -> List<Size> {
  proved require @room() % page_seconds == 0
  claim are_ascending(result, @room() / group_seconds)
  claim every second in 0..@room() { not @has(second) or result.has(second / group_seconds) }

  var groups = List<Size>()
  groups.reserve(@bytes.size / 8)
  for page in 0..@bytes.size / 64 {
    invariant every second in 0..page * page_seconds {
      not @has(second) or groups.has(second / group_seconds)
    }

    bytes = @bytes[64 * page..64 * page + 64]
    used = u64(masks.bitmask_x32(k => bytes.load_le16(2 * k) != 0))

    add_bits(edit groups, 32 * page, used)
  }

  groups
}

// Whether each is above the one before, and all are below `end`.
pub spec fn are_ascending(indexes: [Size], end: Int) -> Bool {
  every j in 0..indexes.size {
    indexes[j] < end and every i in 0..j { indexes[i] < indexes[j] }
  }
}

// Adds the place of each bit that's set, counting from `first`.
inline fn add_bits(edit places: List<Size>, first: Size, bits: u64) {
  proved require bits >> 32 == 0, first <= 1 << 55, are_ascending(places, first)
  claim (old places).is_prefix_of(places) and are_ascending(places, first + 32)
  claim every k in 0..32 { not has_bit(bits, k) or places.has(first + k) }

  // Taking four at a time, and dropping the spare ones, saves most of the mispredicted branches.
  size = places.size + bits.count_ones()
  var left = bits
  loop {
    invariant has_taken(places.first_items(size), old places, first, bits, left)

    for _ in 0..4 {
      invariant has_taken(places.first_items(size), old places, first, bits, left)
      invariant min(places.size, size) + left.count_ones() == size

      proof clearing_a_bit(left)
      proof if left != 0 { taking_a_bit(places, old places, first, bits, left) }
      places.push(first + masks.first_set_bit(left))
      left = masks.clear_first_set_bit(left)
    }

    if left == 0 { break }
  }

  places.truncate(size)
}

// Whether `places` is `earlier`, and then the places of the bits that are below all those `left`.
spec fn has_taken(places: [Size], earlier: [Size], first: Int, bits: u64, left: u64) -> Bool {
  earlier.is_prefix_of(places)
    and left >> 32 == 0
    and are_ascending(places, first + min(masks.first_set_bit(left), 32))
    and every k in 0..32 {
      not has_bit(bits, k) or has_bit(left, k) or places.has(first + k)
    }
}

proof fn taking_a_bit(places: [Size], earlier: [Size], first: Size, bits: u64, left: u64) {
  require has_taken(places, earlier, first, bits, left), left != 0, first <= 1 << 55
  claim has_taken(
    places + [first + masks.first_set_bit(left)],
    earlier,
    first,
    bits,
    masks.clear_first_set_bit(left),
  )
}

// Sets the 64 seconds from `64 * index` on.
pub inline fn Marks.set_word(edit self, index: Size, bits: u64) {
  proved require (index + 1) * 64 <= @room()
  claim @room() == (old self).room()
  claim every second in 0..@room() {
    @has(second)
      == if second / 64 == index { has_bit(bits, second % 64) } else { (old self).has(second) }
  }

  @bytes.store_le64(8 * index, bits)
}

pub inline fn Marks.add(edit self, second: Size) {
  proved require second < @room()

  @bytes[second / 8] |= u8(1) << (second % 8)
}

pub inline fn Marks.remove(edit self, second: Size) {
  proved require second < @room()

  @bytes[second / 8] &= ~(u8(1) << (second % 8))
}

pub inline fn Marks.add_range(edit self, start: Size, end: Size) {
  proved require end <= @room()

  for at in start..end by word_seconds {
    bits = lowest_bits(min(end - at, word_seconds)) << (at % 8)
    @bytes.store_le64(at / 8, @bytes.load_le64(at / 8) | bits)
  }
}

// Returns the first mark from `start` to just before `end`.
pub inline fn Marks.first_in(self, start: Size, end: Size) -> Size? {
  proved require end <= @room()
  claim if result is some(second) { start <= second < end }

  for at in start..end by word_seconds {
    bits = @bits(at, min(end - at, word_seconds))
    if bits != 0 { return at + masks.first_set_bit(bits) }
  }

  none
}

pub inline fn Marks.last_in(self, start: Size, end: Size) -> Size? {
  proved require end <= @room()
  claim if result is some(second) { start <= second < end }

  var until = end
  while until > start {
    at = max(until - word_seconds, start)
    bits = @bits(at, until - at)
    if bits != 0 { return at + bits.bit_width() - 1 }
    until = at
  }

  none
}

inline fn Marks.bits(self, start: Size, count: Size) -> u64 {
  proved require start < @room(), count <= word_seconds

  (@bytes.load_le64(start / 8) >> (start % 8)) & lowest_bits(count)
}

inline fn lowest_bits(count: Size) -> u64 { (u64(1) << count) - 1 }

pub proof fn clearing_a_bit(mask: u64) {
  claim mask == 0
    or masks.first_set_bit(masks.clear_first_set_bit(mask)) > masks.first_set_bit(mask)
  claim masks.clear_first_set_bit(mask).count_ones() == max(mask.count_ones() - 1, 0)
  claim (mask.count_ones() == 0) == (mask == 0)
  claim if mask != 0 and mask >> 32 == 0 { masks.first_set_bit(mask) < 32 }
}
