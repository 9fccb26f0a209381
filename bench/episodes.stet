// Prints the load that the command is timed on: popular 45-minute episodes, laid end to end.
//
//     stet build bench/episodes.stet -o tmp/episodes && tmp/episodes 20000 > tmp/load
import cli
import io
import random

// Prints the totals of made-up episodes.
data Options { episodes: Size, seed: Int = 1 }

Options is cli.Cli { episodes as "EPISODES" }

const episode_seconds = 2700

// From `start`, the audience changes by `share`, and at `end` it changes back.
data Scene { start: Int, end: Int, edge_seconds: Int, share: F64 }

fn Scene.factor(self, second: Int) -> F64 {
  opened = (F64(second - @start) / F64(@edge_seconds)).clamp(0.0, 1.0)
  closed = (F64(second - @end) / F64(@edge_seconds)).clamp(0.0, 1.0)
  1.0 + @share * (opened - closed)
}

fn any_scene(edit rng: random.Rng, start: Int, seconds: Int, share: F64) -> Scene {
  Scene { start, end: start + seconds, edge_seconds: rng.between(2, 6), share }
}

// Two skips, two replays and the credits.
fn any_scenes(edit rng: random.Rng) -> List<Scene> {
  var shares = [-0.15, -0.15, 0.1, 0.1], scenes = List<Scene>()
  rng.shuffle(edit shares)
  for i, share in shares {
    start = 600 * i + rng.between(30, 450)
    seconds = rng.between(15, 100)
    scenes.push(any_scene(edit rng, start, seconds, share * (1.0 + 2.0 * rng.float())))
  }

  credits = rng.between(2520, 2640)
  scenes + [any_scene(edit rng, credits, episode_seconds, -0.4 - 0.4 * rng.float())]
}

fn any_episode(edit rng: random.Rng) -> List<u8> {
  audience = 30_000.0 * F64(200).pow(rng.float())
  decline = (0.1 + 0.2 * rng.float()) / F64(episode_seconds)
  scenes = any_scenes(edit rng)
  var text = List<u8>()
  for second in 0..episode_seconds {
    var plays = audience * (1.0 - decline * F64(second)) * (1.0 + 0.005 * rng.normal())
    for scene in scenes { plays *= scene.factor(second) }
    text.extend_number(plays.to_int() else panic("the total is small"), 10)
    text.push('\n')
  }

  text
}

fn main() -> u8 {
  options = cli.read<Options>("episodes") catch e { return cli.report(e) }
  var rng = random.new(options.seed)
  io.with_stdout(add => for _ in 0..options.episodes { add(any_episode(edit rng)) })
  0
}
