# catchment
A Stet package that totals the land draining through every reach of a river network. It contracts the river tree on all cores, and gives the same answer however the threads are scheduled. Twenty million reaches take about half a second on four cores.

## Using it
Add this folder to your program with `stet add FOLDER rivers/catchment`. It needs no permissions.

```stet
import rivers/catchment { sea }

fn main() {
  // Reaches 2 and 3 flow into 1, which flows into 0, which flows into the sea.
  found = catchment.measure([sea, 0, 1, 1], [12, 30, 45, 8])
  Console.print("{found.totals}")  // [95, 83, 45, 8]
}
```

`measure(downstream: [u32], areas: [Int])` takes each reach's downstream neighbour and its own area. Reaches are numbered from 0 in any order, and any number of them may flow into `sea`. It returns the `totals` and the number of `rounds`, or fails with the first of these that applies:

| `Refusal` | When |
|-|-|
| `sizes_differ(links, areas)` | The two lists have different sizes. |
| `too_many_reaches(count)` | There are 2^32 reaches or more. |
| `missing_reach(from, to)` | A link leads to a reach that doesn't exist. |
| `has_loop(through)` | Water flows in a circle. The reach that's named is on the circle. |
| `total_overflows(at)` | A reach's true total doesn't fit in 64 bits. |

`rivers/catchment/samples` makes networks of any size, as in `samples.river(:hillside, 1_000_000).shuffled()`. The demo starts from reaches that have names, and handles a refusal:

    stet build demo/main.stet -o tmp/demo && tmp/demo

`STET_CORES` sets the number of threads. Inside a server's request, Stet runs parallel loops on one.

## How it works
The reaches are divided into at most 256 shares. A thread writes only to its own share, and changes other reaches by letters that their shares read in the next step (core/mail.stet), so there are no locks or atomics. Each round has two steps (core/share.stet):

1. **Splice.** A reach with one tributary leaves if the hash of its number and the round beats both of its neighbours' (core/choice.stet). Its area goes downstream, and its tributary takes its place. That removes a third of every chain.
2. **Rake.** A reach with no tributaries leaves, and its area goes downstream.

The rounds are then replayed backwards, and each spliced reach adds its tributary's total to its own. A loop shrinks to one reach that flows into itself, which is how it's found.

## Speed and memory
    stet build bench/main.stet -o tmp/bench && tmp/bench unbranched 20000000 --shuffled

These are seconds on a four-core Xeon, with a sequential pass in brackets.

| Shape | Reaches | Rounds | Numbered in order | Shuffled |
|-|-:|-:|-:|-:|
| unbranched | 20 million | 40 | 0.6 (0.2) | 0.6 (3.6) |
| hillside | 20 million | 34 | 0.5 (0.5) | 0.5 (2.5) |
| bushy | 20 million | 22 | 0.4 (1.2) | 0.4 (1.3) |
| forked | 20 million | 25 | 0.2 (0.1) | 0.4 (1.2) |
| comb | 20 million | 39 | 0.4 (0.1) | 0.5 (2.2) |
| lake | 20 million | 2 | 0.4 (0.2) | 0.4 (0.2) |
| unbranched | 300 million | 47 | 11 (2.6) | 15 (84) |

On four cores, the sequential pass wins where it seldom misses the cache. One thread reads all of a share's letters, so a lake that everything flows straight into gains least from more cores.

Peak memory is 47 to 53 bytes per reach, including 12 for the input and 8 for the totals. A billion reaches should therefore need about 50 GB, though the largest run so far is 300 million. If the areas' magnitudes add up to 2^63 or more, they're totalled in two halves, which takes twice the time and 8 more bytes per reach.

## What's proved, and what's tested
**Proved:**
- The rule that picks splices never picks two neighbours in one round, or a reach that flows into itself. That it's given each reach's true neighbours is only tested.
- An area's two halves make up exactly that area, and joining two totals gives their exact value unless that doesn't fit in 64 bits.

**Only tested:**
- Totals and refusals match a plain version's, on every network of up to five reaches and on generated ones, with shares of several sizes. The refusal of 2^32 reaches isn't tested, since that input takes 48 GiB.
- The built program matches a sequential pass, with the same rounds or the same refusal, on 1, 2, 3, 4 and 16 threads (test/threads.sh).
- The rounds stay logarithmic for the sample shapes, up to twenty million reaches. The hash is fixed, so that's an expectation over networks that weren't built against it.

Memory was measured by hand. Indexes and sums that aren't proved are checked at run time.
