// Plays an episode to a simulated audience, one viewer at a time, and checks that what the viewers
// did can be read back from the totals. The seeds are fixed, since with enough audiences one will
// make a pattern by chance.
import random
import ./edges
import ./finder
import ./options { Options }
import ./rows { accepted, rows_in }

const episode_seconds = 2700
const viewers = 2000

// `chance` is that of a viewer skipping or replaying it.
data Scene { start: Int, end: Int, chance: F64 = 0.3 }

const skipped = [Scene { start: 20, end: 70 }, Scene { start: 130, end: 220 }]
const replayed = [Scene { start: 900, end: 925 }, Scene { start: 2000, end: 2040 }]
const credits = 2600

// `spread` is the standard deviation of when a viewer acts, in seconds, and `noise` is that of an
// error in each total, as a share of it. `tolerance` is how far off a finding may be, in seconds.
table Audience | spread: F64 | noise: F64 | tolerance: Int {
  exact        | 0.0         | 0.0        | 0
  ragged       | 1.5         | 0.0        | 1
  slow         | 4.0         | 0.0        | 3
  noisy        | 0.0         | 0.03       | 1
  both         | 1.5         | 0.03       | 2
}

fn rounded(x: F64) -> Int { x.round().to_int() else panic("the number is small") }

fn Audience.near(self, second: Int, edit rng: random.Rng) -> Int {
  second + rounded(@spread * rng.normal())
}

// Viewers drift away all the time, and most quickly at the start.
fn drifts_away_at(edit rng: random.Rng) -> Int {
  mean = if rng.chance(0.15) { 150.0 } else { 6000.0 }
  min(rounded(-mean * (1.0 - rng.float()).ln()), episode_seconds)
}

// Adds `count` plays to each second in a range, by noting where the totals change.
fn play(edit changes: [Int], start: Int, end: Int, count: Int) {
  if start >= end { return }
  changes[start] += count
  changes[end] -= count
}

fn Audience.totals(self, seed: Int, has_scenes: Bool, skippable: [Scene] = skipped) -> List<u32> {
  var rng = random.new(seed), changes = List.filled(episode_seconds + 1, 0)
  for _ in 0..viewers {
    var leaves = drifts_away_at(edit rng)
    if has_scenes and rng.chance(0.6) { leaves = min(leaves, @near(credits, edit rng)) }
    play(edit changes, 0, leaves, 1)
    if not has_scenes { continue }
    for (scenes, count) in [(skippable, -1), (replayed[..], 1)] {
      for scene in scenes {
        if not rng.chance(scene.chance) { continue }
        start = if scene.start == 0 { 0 } else { @near(scene.start, edit rng) }
        play(edit changes, start, min(@near(scene.end, edit rng), leaves), count)
      }
    }
  }

  var plays = List<u32>(), total = 0
  for change in changes[..episode_seconds] {
    total += change
    plays.push(u32(rounded(F64(total) * (1.0 + @noise * rng.normal()))))
  }

  plays
}

fn Audience.is_close(self, scene: Scene, start: Int, end: Int) -> Bool {
  max((start - scene.start).abs(), (end - scene.end).abs()) <= @tolerance
}

test "what the viewers did is found where they did it, and nothing else is" {
  audience = each(Audience.all)
  found = accepted(finder.find(audience.totals(each(0..10), true), Options {}))
  expect (found.skips.size, found.replays.size, found.departures.size) == (2, 2, 1)
  for scene in skipped {
    expect found.skips.any(skip => audience.is_close(scene, skip.start(), skip.end()))
  }

  for scene in replayed {
    expect found.replays.any(pair => audience.is_close(scene, pair.start(), pair.end()))
  }

  expect (found.departures[0].second - credits).abs() <= audience.tolerance
}

fn stays_after_first_edge(plays: [u32]) -> Bool {
  rise = edges.find(plays, 200)[0]
  plays[rise.second..rise.second + 600].count(total => total > rise.middle()) >= 301
}

test "with stages, a recap and the titles each get a button, and neither is a departure" {
  audience = each(Audience.exact, Audience.ragged, Audience.noisy)
  (start, gap) = each((0, 0), (0, 40), (30, 0))
  recap = Scene { start, end: start + 45 }
  titles = Scene { start: recap.end + gap, end: recap.end + gap + 60, chance: 0.6 }
  plays = audience.totals(each(0..4), true, [recap, titles])
  found = accepted(finder.find(plays, Options { with_stages: true }))

  // A recap that ends before the titles is a trough by itself, so they count against its staying.
  wanted: List<Scene> = if gap == 0 or stays_after_first_edge(plays) {
    [recap, titles]
  } else {
    [titles]
  }

  expect (found.skips.size, found.replays.size, found.departures.size) == (wanted.size, 2, 1)
  for i, scene in wanted {
    expect audience.is_close(scene, found.skips[i].start(), found.skips[i].end())
  }
}

test "an audience that only drifts away gives no findings" {
  plays = each(Audience.exact, Audience.noisy).totals(each(0..20), false)
  expect rows_in(plays, Options { with_stages: each(false, true) }) == []
}
