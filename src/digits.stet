// Quick ways to read the usual lines. Each gives up on anything else, and leaves it to ./curve.
must not panic

part proofs/digits

import masks
import ./lines { is_whole, spells }

// How to spread eight lines of one length over 64 lanes, so that each ends its own eight lanes with
// its digits. The lanes before those hold the line's ending, so that it's checked too.
// A lane takes the byte at `source`, and is valid if that's from `least` to `least + spread`.
data Layout { source: [u8; 64], least: [u8; 64], spread: [u8; 64] }

// By a line's length, and then by whether it ends with LF or CR LF.
const layouts: [[Layout; 2]; 9] = all_layouts()

fn all_layouts() -> [[Layout; 2]; 9] {
  claim every length in 2..9 { is_layout(result[length][0], length, length - 1) }
  claim every length in 3..9 { is_layout(result[length][1], length, length - 2) }

  var all = [[layout_of(0, "\n"); 2]; 9]
  for length in 0..9 {
    all[length] = [layout_of(length, "\n"), layout_of(length, "\r\n")]
  }

  all
}

fn layout_of(length: Int, ending: [u8]) -> Layout {
  require 0 <= length <= 8, 1 <= ending.size <= 2
  claim if length > ending.size and (ending == "\n" or ending == "\r\n") {
    is_layout(result, length, length - ending.size)
  }

  var layout = Layout { source: [0; 64], least: [0; 64], spread: [0; 64] }
  digits = length - ending.size
  if digits < 1 { return layout }
  for k in 0..64 {
    place = k % 8 - (8 - digits)
    offset = if place >= 0 { place } else { max(length + place, digits) }
    layout.source[k] = u8(k / 8 * length + offset)
    layout.least[k] = if place >= 0 { '0' } else { ending[offset - digits] }
    layout.spread[k] = if place >= 0 { 9 } else { 0 }
  }

  layout
}

const tens: [i8; 64] = weights<i8, 64>(10, 1)
const hundreds: [i16; 32] = weights<i16, 32>(100, 1)
const ten_thousands: [i16; 32] = weights<i16, 32>(10_000, 1)

fn weights<T: Plain, n>(even: T, odd: T) -> [T; n] {
  var row = [odd; n]
  for k in 0..n by 2 { row[k] = even }
  row
}

// Totals seldom gain or lose a digit, so this reads 16 lines at a time from `start`, for as long as
// they're like the first. That can have up to 8 bytes. Returns where it stopped.
pub simd fn add_even_lines(text: [u8], start: Size, edit plays: List<u32>) -> Size {
  require start <= text.size
  claim start <= result <= text.size and (old plays).is_prefix_of(plays)
  claim is_whole(text[start..result]) and spells(text[start..result], plays[old plays.size..])

  proof lines.nothing_spells_nothing()
  if start + 128 > text.size { return start }
  length = masks.first_set_bit(masks.bitmask_x16(k => text[start + k] == '\n')) + 1
  if length < 2 or length > 8 { return start }
  has_return = text[start + length - 2] == '\r'
  if has_return and length == 2 { return start }

  layout = layouts[length][Int(has_return)]
  var source = [u8(0); 64], least = [u8(0); 64], spread = [u8(0); 64]
  for k in 0..64 {
    (source[k], least[k], spread[k]) = (layout.source[k], layout.least[k], layout.spread[k])
  }

  spec digits = length - 1 - Int(has_return)
  prove is_layout(layout, length, digits)
  prove source == layout.source and least == layout.least and spread == layout.spread
  var at = start
  while at + 128 <= text.size {
    invariant start <= at <= text.size and (old plays).is_prefix_of(plays)
    invariant is_whole(text[start..at]) and spells(text[start..at], plays[old plays.size..])

    first = digits_at(text, at, source, least)
    second = digits_at(text, at + 8 * length, source, least)
    if masks.bitmask_x64(k => max(first[k], second[k]) > spread[k]) != 0 { break }
    prove every k in 0..64 { first[k] <= spread[k] <= 9 and second[k] <= spread[k] }
    totals = totals_of(first, second)
    proof {
      (rest, done, so_far) = (text[start..], at - start, plays[old plays.size..])
      prove rest[..done] == text[start..at]
      row_is_lines(first, rest, done, layout, length, digits, so_far, totals[..8], 8)
      row_is_lines(
        second,
        rest,
        done + 8 * length,
        layout,
        length,
        digits,
        so_far + totals[..8],
        totals[8..],
        8,
      )
      prove rest[..done + 16 * length] == text[start..at + 16 * length]
      prove so_far + totals[..8] + totals[8..] == (plays + totals[..])[old plays.size..]
    }

    plays.extend(totals)
    at += 16 * length
  }

  at
}

// A byte below its lane's least wraps to a large number, so that one comparison tests both ends.
inline fn digits_at(text: [u8], at: Size, source: [u8; 64], least: [u8; 64]) -> [u8; 64] {
  require at + 64 <= text.size
  claim every k in 0..64 { result[k] == text[at + Int(source[k] & 63)] -% least[k] }

  var bytes = [u8(0); 64], digits = [u8(0); 64]
  for k in 0..64 { bytes[k] = text[at + k] }
  for k in 0..64 { digits[k] = bytes[Int(source[k] & 63)] -% least[k] }
  digits
}

// The digits have been checked, so nothing here or in fours_of is really clamped or wrapped. Those
// operations spell out what the processor's multiply-and-add instructions do, so that they're used.
inline fn totals_of(first: [u8; 64], second: [u8; 64]) -> [u32; 16] {
  proved require every k in 0..64 { first[k] <= 9 and second[k] <= 9 }
  claim every line in 0..8 {
    result[line] == value_of_lanes(first[8 * line..8 * line + 8])
      and result[8 + line] == value_of_lanes(second[8 * line..8 * line + 8])
  }

  (early, late) = (fours_of(first), fours_of(second))
  var fours = [i16(0); 32], totals = [u32(0); 16]
  for k in 0..16 { fours[k] = i16.wrap(early[k]) }
  for k in 0..16 { fours[16 + k] = i16.wrap(late[k]) }
  for k in 0..16 { totals[k] = u32.wrap(weighted_pair(fours, ten_thousands, k)) }
  totals
}

// Joins each four digits into a number.
inline fn fours_of(digits: [u8; 64]) -> [i32; 16] {
  proved require every k in 0..64 { digits[k] <= 9 }
  claim every k in 0..16 {
    result[k]
      == 1000 * digits[4 * k] + 100 * digits[4 * k + 1] + 10 * digits[4 * k + 2] + digits[4 * k + 3]
      <= 9999
  }

  var twos = [i16(0); 32], fours = [i32(0); 16]
  for k in 0..32 {
    two = i32(digits[2 * k]) * i32(tens[2 * k]) + i32(digits[2 * k + 1]) * i32(tens[2 * k + 1])
    twos[k] = i16(two.clamp(-32768, 32767))
  }

  for k in 0..16 { fours[k] = weighted_pair(twos, hundreds, k) }
  fours
}

inline fn weighted_pair(row: [i16; 32], factors: [i16; 32], k: masks.Lane16) -> i32 {
  (i32(row[2 * k]) * i32(factors[2 * k])) +% (i32(row[2 * k + 1]) * i32(factors[2 * k + 1]))
}

// Returns the number in the `size` bytes at `at`, if they're 1 to 8 digits.
pub inline fn short_total(text: [u8], at: Size, size: Int) -> u32? {
  require at + 8 <= text.size
  claim if result is some(total) {
    1 <= size <= 8
      and (every i in at..at + size { '0' <= text[i] <= '9' })
      and value_of_digits(text[at..at + size], 10) == total
  }

  if size < 1 or size > 8 { return none }

  // The bytes after the number are shifted out, and zeros come in before it.
  word = text.load_le64(at)
  digits = (word ^ 0x3030_3030_3030_3030) <<% (64 - 8 * size)
  if ((digits | (digits +% 0x0606_0606_0606_0606)) & 0xf0f0_f0f0_f0f0_f0f0) != 0 { return none }

  proof {
    loaded_word_has_bytes(text, at)
    prove every i in 0..8 { byte_of(digits, i) <= 9 } by bits
    prove every i in 0..8 {
      if i < 8 - size {
        byte_of(digits, i) == 0
      } else {
        byte_of(digits, i) == byte_of(word, i - (8 - size)) - '0'
      }
    } by bits

    prove every i in 0..8 { bytes_of(digits)[i] == byte_of(digits, i) }
    lanes_have_the_value(bytes_of(digits), text[at..at + size])
    prove every i in at..at + size { text[i] == text[at..at + size][i - at] }
  }

  joined(digits)
}

// Each product joins neighboring fields, and what it carries out of the word isn't wanted.
inline fn joined(digits: u64) -> u32 {
  proved require every i in 0..8 { byte_of(digits, i) <= 9 }
  claim result == value_of_lanes(bytes_of(digits))

  twos = ((digits *% ((10 << 8) + 1)) >> 8) & 0x00ff_00ff_00ff_00ff
  fours = ((twos *% ((100 << 16) + 1)) >> 16) & 0x0000_ffff_0000_ffff
  prove every i in 0..4 {
    (twos >> (16 * i)) & 0xffff == 10 * byte_of(digits, 2 * i) + byte_of(digits, 2 * i + 1)
  }

  prove every i in 0..2 {
    (fours >> (32 * i)) & 0xffff_ffff
      == 100 * ((twos >> (32 * i)) & 0xffff) + ((twos >> (32 * i + 16)) & 0xffff)
  }

  u32((fours *% ((10_000 << 32) + 1)) >> 32)
}
