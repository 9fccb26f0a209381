// All that can be learned from one window by itself. That's nearly all of the work, so cores make
// surveys side by side, and ./finder joins them in order.
import ./backlog { Candidates, are_genuine, are_linked_steps }
import ./clean { is_clean }
import ./vectors
import ./windows { Window }

// `plays` is the sum of the seconds that the window answers for.
pub type Survey {
  pub readonly window: Window,
  pub readonly min_plays: u32,
  pub readonly candidates: Candidates,
  pub readonly plays: i128,
}
  claim are_genuine(@candidates.edges, @candidates.links, @window.plays, @window.start, @window.end)
  claim if is_clean(@window.plays, @min_plays)
      and (@window.plays.size >= 5 or @window.start == @window.end) {
        are_linked_steps(
          @candidates.edges, @candidates.links, @window.plays, @window.start, @window.end,
        )
      }
  claim @plays == @window.plays[@window.start..@window.end].sum()

pub fn Survey.of(window: Window, min_plays: u32) -> Survey {
  claim result.window == window and result.min_plays == min_plays

  Survey {
    window,
    min_plays,
    candidates: backlog.candidates_in(window, min_plays),
    plays: vectors.total(window.plays[window.start..window.end]),
  }
}
