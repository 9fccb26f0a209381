import ./plain/background as plain
import ./shapes { counted, rough }

test "a change stands out just where the plain version says so" (seed: u32, size: u16, period: u8) {
  plays = counted(rough(seed, size % 1500), 1 + period % 14)
  curve = vectors.smooth(plays) else return
  width = 1 << (seed % 5)
  for second in width..plays.size - width + 1 by 11 {
    if curve.change(second, width) == 0 { continue }
    expect stands_out(curve, second, width) == plain.stands_out(plays, second, width)
  }
}
