# Reviews

## 2027-01-07, at 9f17c01
**No bug found.**

### For the owner to decide
**Is the limit of 64 bytes a reach for one call, or for a program that makes many?** NOTES.md's rule 6 has no exception, but README.md warns that the runtime keeps freed memory. No single call went over 64. A run of calls did, with each answer dropped before the next call, but only where the areas' magnitudes add up to 2^63 or more.

- Take `samples.river(:lake, 5_000_000)`, with `areas[1] = 2^62` and `areas[2] = -2^62`. The peak is 61 bytes a reach after one `measure`, 65 after 30 and 68 after 200.
- The worst that I saw was 74, after twelve calls of `divide` on a shuffled lake of five million with areas of ±2^61. At twenty million reaches it was 66.
- With `STET_MEMORY` set to 64 bytes a reach, those runs stayed within 2 MB of it. With ordinary areas, the highest was 59 after 200 calls.

So it could only hurt someone who has such areas, sizes the machine by the rule, and doesn't set `STET_MEMORY`.

### What I tried
All of it was through a built program that added the package with `stet add`, on four cores.

- **About 37,000 generated networks,** against a sequential pass of my own in 128 bits. Every answer and refusal matched, and nothing panicked. Most had under 400,000 reaches, about 1,200 went up to 4.5 or 17 million, and many sizes were at or beside a power of two.
  - They mixed 13 shapes, 7 numberings, and areas that were negative, at the edge of a note's room or at the edge of 64 bits.
  - They had missing links, anything from one loop to one on every reach, and anything from no gauges to one on every reach, some repeated or misplaced.
- **Size.** A shuffled river of 250 million took 7 s and 29 bytes a reach. A lake of 140 million with huge areas took 6 s and 62. I couldn't run a billion, or the refusal of 2^32 reaches, in this machine's memory.
- **Threads.** Six networks gave the same answer and rounds, or the same refusal, on 1 to 4 threads. Calls from several tasks, from `tasks.isolated` and from inside a parallel loop lost no land, also under `stet run`.
- **README.md's examples, the demo and the ticket's cases.** Also an empty network, three million gauges on one reach, and every sample shape at sizes 0 to 69.
- **The other gaps that README.md names.** The worst river of 1,000 reaches that I could build against the hash took 18 rounds, where one in order takes 16. A grid of twenty million cells that's 40,000 wide took 0.2 s.
