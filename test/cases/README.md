# Noisy curves for src/main.tests
Each file is one draw of a 45-minute episode, with a word for each count of the plays. A test repeats each count until the next.

| File | True plays | Counted every | Noise | Seed |
|-|-|-|-|-|
| flat-every-2.txt | 10,000 throughout | 2 seconds | 2% | 0 |
| skip-every-5.txt | 10,000, but 6,000 from second 120 to 210 | 5 seconds | 2% | 138 |
| noisy-replay.txt | 1,000, but 3,000 from second 1,000 to 1,050 | second | 3% | 25 |
| noisy-decline.txt | 10,000 falling evenly to 4,000 at second 180, and then 4,000 | second | 3% | 26 |

To draw a file again in Python, take `rng = random.Random(seed)`. Each count in turn is then `round(plays * rng.gauss(1, noise))`, where 2% is 0.02.
