// The plain version of ../troughs, which tries every run of edges on a whole curve. It has its own
// copy of each threshold, since the command never runs it.
import ../edges { Edge }
import ../skips { Staged }

// `seconds` has the second of each edge, and `rise` is the last of those edges.
pub data Trough { seconds: List<Size>, base: u32, rise: Edge } where seconds.size >= 2

pub fn Trough.start(self) -> Size { @seconds[0] }
pub fn Trough.end(self) -> Size { @rise.second }

// Returns the troughs that are taken, in order of time.
pub fn find(plays: [u32], edges: [Edge], min_plays: u32) -> List<Trough> {
  all = well_shaped(edges).filter(trough => trough.holds(plays, min_plays))
  var taken = List<Trough>()
  for trough in all.sorted_by(each => (-each.seconds.size, each.start())) {
    shares_an_edge = taken.any(other => other.seconds.any(second => trough.seconds.has(second)))
    if not shares_an_edge { taken.push(trough) }
  }

  taken.sorted_by(trough => trough.start())
}

// Lists the runs of falls and then rises.
fn well_shaped(edges: [Edge]) -> List<Trough> {
  var found = List<Trough>()
  for first, fall in edges {
    for last in first..edges.size {
      rise = edges[last]
      if rise.direction() is :fall {
        if edges[first..last].any(edge => edge.direction() is :rise) { break }
        continue
      }

      seconds = edges[first..last + 1].map(edge => edge.second)
      if first == 0 {
        found.push(Trough { seconds: [0] + seconds, base: rise.after, rise })
      }

      if fall.direction() is :fall and seconds.size >= 3 {
        found.push(Trough { seconds, base: fall.before, rise })
      }
    }
  }

  found
}

data Stage { start: Size, end: Size, level: u32, depth: Int } where -(1 << 32) < depth < 1 << 32

fn Trough.stages(self, plays: [u32]) -> List<Stage> {
  List.filled_by(@seconds.size - 1, i => {
    (start, end) = (@seconds[i], @seconds[i + 1])
    if not (start < end <= plays.size) { panic("edges are in order, and inside the curve") }
    level = plays[start..end].sorted()[(end - start) / 2]
    Stage { start, end, level, depth: Int(min(@base, @rise.after)) - level }
  })
}

fn Trough.holds(self, plays: [u32], min_plays: u32) -> Bool {
  if @end() - @start() > 300 { return false }

  stages = @stages(plays)
  if stages.any(stage => 100 * stage.depth < 5 * Int(max(@base, min_plays))) { return false }

  lowest = stages.map(stage => stage.level).min() else panic("a trough has a stage")
  (drop, climb) = (Int(@base) - lowest, Int(@rise.after) - lowest)
  if drop > 2 * climb or climb > 2 * drop { return false }

  if @end() > plays.size { panic("edges are inside the curve") }
  staying = plays[@end()..].first_items(600).count(total => {
    2 * Int(total) > Int(@rise.before) + @rise.after and stages.all(stage => total > stage.level)
  })

  staying >= 301
}

pub fn Trough.skips(self, plays: [u32]) -> List<Staged> {
  stages = @stages(plays)
  kept = stages.filter(stage => {
    stage.end - stage.start >= 15 or stages.all(other => other.depth <= stage.depth)
  })

  var skips = List<Staged>(), first = 0
  for i, stage in kept {
    if kept.get(i + 1) is some(next) and 100 * (next.depth - stage.depth).abs() < 5 * Int(@base) {
      continue
    }

    start = if first == 0 { @start() } else { kept[first - 1].end }
    least = kept[first..i + 1].map(joined => joined.depth).sorted()[0]
    if not (start < stage.end <= @end() and 0 < least <= @base) {
      panic("a trough's stages are in order, and below its base")
    }

    skips.push(Staged { start, end: stage.end, trough_end: @end(), plays: u32(least), base: @base })
    first = i + 1
  }

  skips
}
