import ./plain/background as plain
import ./shapes { counted, rough }

test "the background explains a change just where the plain version says so" (
  seed: u32,
  size: u16,
  period: u8,
) {
  plays = counted(rough(seed, size % 1500), 1 + period % 14)
  curve = vectors.smooth(plays) else return
  width = 1 << (seed % 5)
  for second in width..plays.size - width + 1 by 11 {
    if curve.change(second, width) == 0 { continue }
    expect explains(curve, second, width) == plain.explains(plays, second, width)
  }
}
