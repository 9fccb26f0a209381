test "a number's digits are those that it prints as" (number: EightDigits) {
  for n in [number, number / 10_000, 10.pow(number % 8), 10.pow(number % 9) - 1] {
    (word, size) = digits_of(n)
    expect size == "{n}".size and word == "{n}".pad_end(8).bytes.load_le64(0)
  }
}
