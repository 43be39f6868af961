# Speed
bench/simulator.stet times a simulator's calls, on demand and with a limit of 32 digits. These are the best times on one core at 2.1 GHz, and the peak in memory is 27 MB.

| Load | Digits computed | Time |
|-|-|-|
| The first collision on each of 30,000 tables | 249,168,328 | 2.2 s |
| 50 tables, each followed through 100 collisions with nothing rounded | 154,530,750 | 3.2 s |

bench/main.stet times long results: 200,000 digits of a product, a quotient or a root take about 1.5 seconds. Reading the longest decimal takes about 0.01 seconds, and writing 100,000 places of a root about 0.1.

Sorting takes about as long as a merge sort by `compare`, or up to a few times that, on any list. 100,000 roots take about 0.2 seconds, and 100,000 ties at a limit of 32 about 0.3. As many times that close in on one moment take 1 or 2 seconds at a limit of 256, where they need 13 million digits.
