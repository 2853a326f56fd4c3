# catchment
A Stet package that totals the land draining through every reach of a river network, and divides the network among its gauges. It contracts the river tree on all cores, and gives the same answer however the threads are scheduled. On four cores, the totals for twenty million reaches take about 0.1 s if neighbours have nearby numbers, and 0.25 s if long rivers are numbered at random.

## Using it
Add this folder to your program with `stet add FOLDER rivers/catchment`. It needs no permissions. Your first `stet release` proves much of the package again, which takes about a minute on four cores, and later ones reuse that.

```stet
import rivers/catchment { sea }

fn main() {
  // Reaches 2 and 3 flow into 1, which flows into 0, which flows into the sea.
  found = catchment.measure([sea, 0, 1, 1], [12, 30, 45, 8])
  Console.print("{found.totals}")  // [95, 83, 45, 8]

  // With gauges on reaches 2 and 1.
  divided = catchment.divide([sea, 0, 1, 1], [12, 30, 45, 8], [2, 1])
  Console.print("{divided.subcatchment_of}")                         // [2, 1, 0, 1]
  Console.print("{divided.subcatchments.map(one => one.own_land)}")  // [45, 38, 12]
}
```

`measure(downstream: [u32], areas: [Int])` takes each reach's downstream neighbour and its own area. Reaches are numbered from 0 in any order, any number of them may flow into `sea`, and the network may be empty. An area may be any 64-bit integer, and a negative one can stand for water that's diverted. It returns the `totals` and the number of `rounds`, or fails with the first of these that applies:

| `Refusal` | When |
|-|-|
| `sizes_differ(links, areas)` | The two lists have different sizes. |
| `too_many_reaches(count)` | There are 2^32 reaches or more. |
| `missing_reach(from, to)` | A link leads to a reach that doesn't exist. The lowest `from` is named. |
| `has_loops(loops)` | Water flows in a circle. Every loop is listed. |
| `total_overflows(at)` | A reach's true total doesn't fit in 64 bits. The lowest such reach is named. A sum along the way is never a reason to refuse. |

Each `Loop` in the list has its `lowest` reach, and its `length`, which is how many reaches are on it. A reach that flows into itself is a loop of length 1, and one that only drains into a loop is neither counted nor named. The list is in order of rising lowest reach, and is never empty or cut short, so one run shows all of the loops that need mending.

```stet
_ = catchment.measure([6, 5, 2, 1, sea, 3, 7, 6], List.filled(8, 1)) catch refusal {
  Console.print("{refusal}")  // reach 1 is on a loop of 3 reaches, the first of 3 loops
  if refusal is :has_loops(loops) {
    Console.print("{loops.map(one => (one.lowest, one.length))}")  // [(1, 3), (2, 1), (6, 2)]
  }
}
```

`divide(downstream: [u32], areas: [Int], gauges: [u32])` also splits the network into subcatchments. A gauge is a reach's number, and stands at that reach's lower end. The list may be empty, and in any order.

An *outlet* is a reach that has a gauge or flows into the sea, and each has one subcatchment. A reach belongs to the first outlet that its water meets, which may be itself. The gauges' subcatchments are numbered first, from 0 and in the caller's order, and then the ungauged mouths', by rising reach number.

It returns the same `totals`, each reach's subcatchment in `subcatchment_of`, the `rounds` for the whole job, and the list of `subcatchments`:

| A `Subcatchment`'s | Is |
|-|-|
| `outlet` | Its outlet's reach number. |
| `next` | The subcatchment that it flows into, or `sea`. |
| `reaches` | How many reaches it has. |
| `own_land` | The sum of those reaches' areas. |
| `whole_land` | The total at its outlet. |

If `measure` would refuse the network, `divide` fails with the same `Refusal`. Otherwise it fails with the first of these that applies. A position is in the list of gauges, from 0. Both types print as plain sentences.

| `GaugeRefusal` | When |
|-|-|
| `misplaced_gauge(position, reach)` | A gauge is on a reach that doesn't exist, or on `sea`. The first is named. |
| `repeated_gauge(position, earlier)` | Two gauges are on one reach. `position` is the first that repeats an earlier one. |
| `own_land_overflows(subcatchment)` | A subcatchment's true own land doesn't fit in 64 bits. The lowest is named. |

`rivers/catchment/samples` makes networks of any size, as in `samples.river(:hillside, 1_000_000).shuffled()`. The demo starts from reaches that have names, makes both calls, handles their refusals, and lists the loops by name:

    stet build demo/main.stet -o tmp/demo && tmp/demo

`STET_CORES` sets the number of threads, up to the number of cores. Inside a server's request, Stet runs parallel loops on one.

## How it works
The river tree is contracted in rounds, in which a reach leaves in one of two ways:

- **Rake.** A reach with no tributaries leaves, and its area goes downstream.
- **Splice.** A reach with one tributary leaves if a hash of its number and the round picks it, and its tributary takes its place. No two neighbours go in the same step.

The rounds are then replayed backwards, to fill in the spliced reaches' totals. A thread writes only to its own share of the reaches, so there are no locks or atomics.

The rounds run in stages, each of which hands a smaller network to the next (core/stages.stet). The kind of stage depends only on the network, and never on the threads.

| The network | Its stage | A round's steps |
|-|-|-|
| Most links stay within a share of 65,536 reaches, as in a grid | Each share contracts its own interior, in its core's cache (core/inner.stet). A reach is spliced if its hash beats both of its neighbours'. | One splice. Up to 64 rakes come before the first. |
| Most reaches have one tributary, and links are scattered | One round removes about 95% of a long stretch (core/stretches.stet). The hash gives each block of reaches a step, and a reach stays if its downstream neighbour has the same one. | 64 splices |
| Anything else, and whatever the other stages leave | Shares change each other's reaches by letters (core/share.stet). A reach is spliced if its hash beats both of its neighbours'. | One splice, and one rake |

A stage holds its memory until its replay. So one that removes less than a quarter is dropped, or is the last if it worked in place, and another begins only if there's room for it (core/budget.stet).

A loop shrinks to one reach that flows into itself, which is how it's found. If a stage meets a loop, a missing reach or a sum that doesn't fit, the whole network is measured again by letters, which work out the refusal or the exact totals.

Only once the letters have found a loop are all of the loops listed, by pointer jumping (core/loops.stet). In each round, every reach looks twice as far downstream for the lowest reach that its water comes to. One that finds itself is the lowest on a loop, and the distance at which it did is that loop's length. So no thread walks around a loop, however long it is.

`divide` calls `measure`, and then does three more things:

1. **It numbers the outlets.** Each gauge sends its position to its reach by letter, which also shows up a repeat (core/outlets.stet).
2. **It finds each reach's outlet** by pointer jumping (core/jumping.stet). A round is one step, in which each reach points twice as far downstream, but never past an outlet. That adds at most one round for each bit of the network's size, and each reads every reach.
3. **It adds up each subcatchment's reaches and land,** in 128 bits (core/tallies.stet). Each share keeps its own tallies if there are few subcatchments, which for twenty million reaches is up to 65,536. Otherwise the areas go by letter, and one thread reads all of a subcatchment's letters, however large it is.

## Speed and memory
    stet build bench/load.stet -o tmp/load && tmp/load

That runs the load that the package was tuned for. These are the best of three runs on a shared four-core Xeon, whose times vary by a third or more. Memory includes 12 bytes a reach for the input, and 8 for the totals.

| Network | Reaches | Seconds | By letters alone | Peak bytes per reach |
|-|-:|-:|-:|-:|
| Terrain grid | 20 million | 0.12 | 0.70 | 25 |
| Branching, with stretches of about 50, shuffled | 20 million | 0.28 | 0.90 | 33 |
| Unbranched, in flow order | 20 million | 0.11 | 0.77 | 25 |
| Unbranched, shuffled | 20 million | 0.23 | 0.90 | 32 |
| Terrain grid | 100 million | 0.76 | 3.6 | 26 |

    stet build bench/main.stet -o tmp/bench && tmp/bench unbranched 20000000 --shuffled

That times a sample river. These are seconds, with a sequential pass in brackets. A star means that the whole network goes by letters.

| Shape | Reaches | Numbered in order | Shuffled |
|-|-:|-:|-:|
| unbranched | 20 million | 0.13 (0.2) | 0.27 (3.8) |
| hillside | 20 million | 0.14 (0.7) | 1.0* (3.0) |
| bushy | 20 million | 0.7* (2.0) | 0.8* (1.9) |
| forked | 20 million | 0.4* (0.2) | 0.7* (1.6) |
| comb | 20 million | 0.10 (0.2) | 0.9* (2.3) |
| lake | 20 million | 0.5* (0.2) | 0.5* (0.2) |
| unbranched | 300 million | 1.9 (2.8) | 5.0 (60) |

Letters take 45 to 52 bytes per reach. They also do all of the work for a network that's refused, and should for a grid that's more than about 29,000 cells wide, since too many of its links leave their shares. If the areas' magnitudes add up to 2^63 or more, they may be totalled by letters in two halves, which takes twice as long as letters do, and 8 more bytes per reach. Networks that are built against the hash or the stages take up to about 61 (bench/pairs.stet, bench/drawn.stet), or a little more below 17 million reaches.

So allow one call 64 bytes a reach, plus 32 MB, whatever the shape, numbering and areas. That's 64 GB for a billion reaches. It's the peak of resident memory, with the input and the answer. The runtime may also keep freed memory from earlier calls, which comes on top, and has added 13 bytes a reach over a run of calls that total in two halves. It gives that back if `STET_MEMORY` is set to what you allow.

A terrain of 400 million took 4.5 s and 31 bytes per reach. The largest run so far is a river of a billion in flow order, in 5.7 s, with all but one of its areas zero so that it fit the machine.

    tmp/bench scattered 20000000 --gauges 5000

That times `divide`, with gauges that stand at random. These are seconds for twenty million reaches, including the totals, with a sequential pass in brackets.

| Network | No gauges | 5,000 | One on every reach |
|-|-:|-:|-:|
| Terrain grid (`terrain`) | 0.3 (0.7) | 0.3 (0.7) | 1.0 (2.2) |
| Unbranched, in flow order (`ordered`) | 0.3 (0.3) | 0.3 (0.3) | 0.9 (2.1) |
| Unbranched, shuffled (`scattered`) | 0.7 (8.6) | 0.6 (6.3) | 1.0 (4.9) |

Allow it 64 bytes a reach, and 64 more for each subcatchment. It holds nothing of its own while `measure` runs. After that it takes 32 to 37 bytes a reach with up to 100,000 gauges, and 88 with one on every reach, including the input and the answer. Its largest runs so far are 300 million reaches with no gauges, and 100 million with a gauge on each, both in flow order and under 6 s.

    tmp/bench hillside 20000000 --uphill 1000

That times a refusal for loops. These are for twenty million reaches, with a sequential pass that only lists the loops in brackets.

| Network | Loops | Seconds | Peak bytes per reach |
|-|-:|-:|-:|
| Hillside, with links turned uphill | 1,000 | 1.4 (0.1) | 47 |
| Unbranched and shuffled, with links turned uphill | 1,000 | 3.1 (3.3) | 50 |
| Every reach flows into itself | 20 million | 0.5 (0.2) | 48 |
| One loop of all the reaches, shuffled | 1 | 4.4 (6.5) | 50 |

The 64 bytes a reach include the list. The largest refusals so far are a hillside of 300 million reaches in 21 s, and 250 million loops in 5 s.

## What's proved, and what's tested
### Proved
These hold for every input on which `measure` returns or refuses, through the tuned code itself. The claims are at the top of `measure`, and core/drainage.stet and core/loops.stet define their words.

- **The totals are right.** Each is the sum of every patch whose water passes through that reach. The rivers' mouths have all of the land between them.
- **A network with a loop or a missing reach is refused.**
- **Every refusal is true,** and is the first in the table that applies. It names the first missing link, the loops, or the first total that doesn't fit.
- **Every loop is listed exactly once,** with its true lowest reach and its true length, by rising lowest reach. Nothing else is listed.
- **A sound network is never refused,** if it has fewer than 2^32 reaches and its totals fit in 64 bits.

They rest on a proof for each kind of stage that its rakes, splices and replay keep the land, that a loop survives it, and that no reach is spliced in the same step as its true downstream neighbour.

| The code | Its model | How the two are tied |
|-|-|-|
| By letters: contraction.stet, share.stet | ledgers.stet | proofs/contraction.stet, proofs/share.stet |
| Within shares: inner.stet | interior.stet, reduction.stet | proofs/inner.stet |
| Along stretches: stretches.stet | legs.stet | proofs/stretches.stet |

Those are in core/. To read one of its files without the proofs, run `stet doc core/inner.stet --code`. Proving them all afresh takes about two minutes on four cores.

These hold for every input on which `divide` returns or refuses. The claims are at the top of `divide`, and core/partition.stet defines their words.

- **Every reach is in the subcatchment of the first outlet that its water meets.** Each outlet has one subcatchment, and they're numbered as above.
- **The totals are right, and so are each subcatchment's five figures.**
- **The subcatchments make a sound network,** in which totalling their own land gives each one's whole land.
- **Every refusal is true,** is the first that applies, and names what its table says. Whatever `measure` refuses gets that very refusal.
- **Finding the outlets adds at most one to `rounds` for each bit of the network's size,** wherever the gauges stand. The rest of `rounds` comes from `measure`, and it's only tested that those are few.

### Where the proofs stop
- **They don't show that either call never panics.** About 150 indexes, sums and conversions in `measure` are checked at run time, and `divide` adds more. So a slip there would be a panic, and not a wrong answer. Among them are the letters' sums, which fit only because of an earlier check of the areas' magnitudes that isn't proved.
- **They assume that threads change nothing.** The proofs treat a parallel loop as a plain one, and trust Stet's own library to keep its claims. The compiler checks that each pass writes only to its own part, and tests compare the answers on 1 to 4 threads.
- **They don't show that the contraction takes logarithmically many rounds.** That's only tested. Nor is there one claim that either call ends, since Stet would first need a proof that no parallel loop panics. These parts are proved:
  - A share takes at most 129 rounds of its own.
  - Every round by letters removes a reach, except the last.
  - Following a stretch's notes comes to an end, and `stet check` shows that the recursion between stages does.
  - Finding the outlets and listing the loops each take logarithmically many rounds.
- **They don't show that memory stays within 64 bytes a reach.** That's only tested, one call at a time. What's proved is a budget: the stages leave enough of those bytes for the letters to finish. Its sizes were counted by hand (core/budget.stet). It leaves out what a stage needs only while it runs, totalling in two halves, listing the loops, the rest of `divide`, and freed memory that the runtime keeps, apart from an allowance for each stage along stretches.
- **They don't show that the fast stages do the work.** A stage may give up, and leave the whole network to the letters. That costs time, and the answer is still proved right.

### Only tested
- **It doesn't panic, and matches a plain version,** on every network of up to five reaches and on generated ones, with shares of several sizes (catchment.tests). Missing links, loops and huge areas are also tried with the shares and steps that a caller gets (core/stages.tests). The refusal of 2^32 reaches is proved but never run, since that input takes 48 GiB.
- **A refusal for loops prints as the right sentence,** in a few examples. On generated tangles, sending the reaches that it names to the sea mends the network (test/loops.tests).
- **Threads don't change the list of loops, and it keeps to its memory.** test/loops.sh compares it with a sequential pass for ten networks on 1 to 4 threads, and for six of five or twenty million reaches. It holds each run to 64 bytes a reach, plus 32 MB.
- **The stages total sound networks by themselves,** without giving up.
- **Threads change nothing.** The built program matches a sequential pass, with the same rounds or the same refusal, on 1, 2, 3 and 4 threads (test/threads.sh). The script asks for 16 too, but has only been run on four cores, where that means four. A network that goes through stages gets the same refusal as it would by letters alone.
- **The rounds and the steps stay logarithmic.** There are at most 3 rounds and 24 steps for each bit of the size, on 20 kinds of network with up to four million reaches (test/steps.sh), and at most 48 rounds for five sample rivers of twenty million. Those are the code's own counts, which leave out a stage that's dropped or gives up, and the first of two halves. The hash is fixed, so that's an expectation over networks that weren't built against it.
- **Memory stays within 36, 56 or 64 bytes per reach,** by the kind of network, plus 32 MB. test/memory.sh reads the peak for 15 networks of five million reaches and three of twenty million. Larger ones were measured by hand.
- **One call keeps to 64 bytes a reach, plus 32 MB, on networks that are built against it.** test/pairs.sh tries the one whose letters are largest, at twenty and a hundred million reaches. test/drawn.sh draws 12 networks of twenty million, with mixed shapes, numberings, areas and refusals, and slow/drawn.sh draws 150 more, of 8 to 100 million.
- **A program that adds the package can be released, and gives the right answers.** test/release.sh releases two that call `measure`. slow/callers.sh releases the first example above, each mix of calls and ways of making a river, and a program whose own claims rest on the package's. `stet test --scripts` doesn't run slow/, so run that script after any change to the code or the proofs.
- **`divide` doesn't panic, and matches a plain version,** on every network of up to three reaches with up to three gauges, and on generated ones (test/divide.tests). Those tests also check its refusals' sentences.
- **Threads don't change what `divide` gives, and it keeps to its memory.** test/gauges.sh compares it with a sequential pass on 1 to 4 threads, for eight networks with anything from no gauges to one on every reach, and tries a repeated gauge. It holds those runs, 15 of five million reaches and one of twenty million to 4 rounds for each bit of the size, and to 64 bytes for each reach and subcatchment, plus 32 MB.
