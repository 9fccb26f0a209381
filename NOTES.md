# Notes

## Open questions about the spec
- **How few plays are too few?** We take an average of under 200 plays a second, and `--min-plays` changes it. Such an episode gets no replays or departures either.
- **What does the input look like?** We take one total on each line, starting with second 0.
- **How similar is "similar"?** We pair two edges if the smaller is at least half of the larger.

## Rules that must always hold
1. A skip is suggested only where the audience leaves and then comes back, so a curve that never rises gives none.
2. Each suggested skip is a range of whole seconds inside the episode, and no two overlap.
3. An episode with too few plays gets no suggestions.
4. A skip button doesn't jump over a stretch that people mostly watch.
5. A clear skip, replay or departure is found at the second where it happens, and noise or a slow decline isn't taken for one.
6. A damaged file is refused, and never gives buttons at the wrong seconds.
