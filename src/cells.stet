// Writes a table's cells over spaces, from left to right. Each is written a word at a time, and the
// word is filled out with spaces. Each function returns where its cell ends.
part proofs/cells

import ./listing { aligned, clock }

// Whether it's all spaces from `start` on, and has room for `size` bytes and a spare word.
pub spec fn has_room(text: [u8], start: Int, size: Int) -> Bool {
  0 <= start
    and 0 <= size
    and start + size + 8 <= text.size
    and every i in start..text.size { text[i] == ' ' }
}

// Whether `text` is `was` with `cell` written from `start` to `end`, and has only spaces after
// that.
pub spec fn has_gained(text: [u8], was: [u8], start: Int, end: Int, cell: [u8]) -> Bool {
  0 <= start
    and end == start + cell.size
    and end <= text.size == was.size
    and text[..end] == was[..start] + cell
    and every i in end..text.size { text[i] == ' ' }
}

const spaces: u64 = 0x2020_2020_2020_2020
const zeros: u64 = 0x3030_3030_3030_3030
type EightDigits = Int where 0 <= it < 100_000_000

// Writes a number at the right of a column.
pub inline fn put_aligned(edit text: [u8], start: Size, width: Size, number: Size) -> Size {
  proved require has_room(text, start, width), signed_decimal(number).size <= width
  claim result == start + width
    and has_gained(text, old text, start, result, aligned(signed_decimal(number), width))

  end = start + width
  if EightDigits.of(number) is some(short) {
    (word, size) = digits_of(short)
    text.store_le64(end - size, word)
    prove every k in 0..8 { text[end - size + k] == byte_of(word, k) }
  } else {
    long = "{number}"
    text[end - long.size..end].copy_from(long)
  }

  end
}

// Writes one byte at the right of a column.
pub inline fn put_byte(edit text: [u8], start: Size, width: Size, byte: u8) -> Size {
  proved require has_room(text, start, width), width >= 1
  claim result == start + width
    and has_gained(text, old text, start, result, aligned([byte], width))

  text[start + width - 1] = byte
  start + width
}

inline fn put_number(edit text: [u8], start: Size, number: Size) -> Size {
  proved require has_room(text, start, signed_decimal(number).size)
  claim has_gained(text, old text, start, result, signed_decimal(number))

  size = if EightDigits.of(number) is some(short) { digits_of(short).1 } else { "{number}".size }
  put_aligned(edit text, start, size, number)
}

// Returns a number's digits as a little-endian word, and how many there are.
inline fn digits_of(number: EightDigits) -> (u64, Size) {
  claim result.1 == signed_decimal(number).size and 1 <= result.1 <= 8
  claim every k in 0..8 {
    byte_of(result.0, k) == if k < result.1 { signed_decimal(number)[k] } else { ' ' }
  }

  digits = eight_digits(number)
  leading_zeros = (digits | (1 << 56)).trailing_zeros() / 8
  word = ((digits | zeros) >> (8 * leading_zeros)) | spaces
  proof {
    prove 0 <= leading_zeros <= 7
      and (leading_zeros == 7 or byte_of(digits, leading_zeros) != 0) by bits
    prove every k in 0..8 { k >= leading_zeros or byte_of(digits, k) == 0 } by bits
    shifted_digits(digits, leading_zeros)
    digits_spell(digits, leading_zeros)
  }

  (word, 8 - leading_zeros)
}

// Splits a number into halves, quarters and then digits, all in one word. Each product and shift is
// a division.
inline fn eight_digits(number: EightDigits) -> u64 {
  claim (every k in 0..8 { byte_of(result, k) <= 9 }) and value_of_word(result) == number

  (high, low) = (u64(number / 10_000), u64(number % 10_000))
  fours = high | (low << 32)
  hundreds = ((fours * 10_486) >> 20) & 0x0000_007f_0000_007f
  twos = hundreds | ((fours - 100 * hundreds) << 16)
  proof halves_split(high, low, fours, hundreds, twos)
  tens = ((twos * 103) >> 10) & 0x000f_000f_000f_000f
  proof quarters_split(twos, tens)
  tens | ((twos - 10 * tens) << 8)
}

pub inline fn put_clock(edit text: [u8], start: Size, second: Size) -> Size {
  proved require has_room(text, start, clock(second).size)
  claim has_gained(text, old text, start, result, clock(second))

  minute = second / 60
  if minute < 60 {
    return put_sixtieths(edit text, put_number(edit text, start, minute), second)
  }

  hours_end = put_number(edit text, start, minute / 60)
  put_sixtieths(edit text, put_sixtieths(edit text, hours_end, minute), second)
}

const sixtieths: List<u32> = List.filled_by(60, n => ":{n.zero_pad(2)} ".bytes.load_le32(0))

inline fn put_sixtieths(edit text: [u8], start: Size, count: Size) -> Size {
  proved require has_room(text, start, 3)
  claim has_gained(text, old text, start, result, listing.sixtieths(count))

  left = count % 60

  // The word is a colon, two digits and a space.
  prove sixtieths[left] == 0x2030_303a + ((left / 10) << 8) + ((left % 10) << 16)
  text.store_le32(start, sixtieths[left])
  start + 3
}
