# catchment
This Stet package works out how much land drains through every part of a river network. It can also divide that land among the network's gauges. It uses all of your cores, and gives the same answer however the threads are scheduled. On four cores, a network of twenty million parts takes from a tenth of a second to a second.

Each part is a *reach*, which is one length of river. A reach has its own patch of land, and flows into one other reach or into the sea. Its *total* is its own land plus all of the land upstream of it.

## From an empty folder to a released program
Create a project and add the package, where FOLDER is the folder that this file is in. The package needs no permissions.

```sh
stet new rivers tool empty
cd rivers
stet add FOLDER rivers/catchment
```

Replace src/main.stet with this program.

```stet
import rivers/catchment { sea }

fn main() {
  // Reaches 2 and 3 flow into 1, which flows into 0, which flows into the sea.
  found = catchment.measure([sea, 0, 1, 1], [12, 30, 45, 8])
  Console.print("{found.totals}")

  // This puts gauges on reaches 2 and 1.
  divided = catchment.divide([sea, 0, 1, 1], [12, 30, 45, 8], [2, 1])
  Console.print("{divided.subcatchment_of}")
  Console.print("{divided.subcatchments.map(one => one.own_land)}")
}
```

Then release it and run it. The first release proves much of the package again, which takes a minute or two on four cores. Later ones reuse that work.

```sh
stet release
out/main
```

It prints each reach's total, then which subcatchment each reach is in, and then each subcatchment's own land.

```text
[95, 83, 45, 8]
[2, 1, 0, 1]
[45, 38, 12]
```

demo/main.stet is a longer example, which starts from reaches that have names and handles both calls' refusals. To try a large network, import `rivers/catchment/samples` and call something like `samples.river(:hillside, 1_000_000).shuffled()`.

## Totalling a network
`measure(downstream: [u32], areas: [Int])` takes the reach that each reach flows into, and each reach's own area. Reaches are numbered from 0 in any order, any number of them may flow into `sea`, and the network may be empty. An area may be any 64-bit integer, and a negative one can stand for water that's diverted.

It returns the `totals`, and the number of `rounds` that the work took. Or it fails with the first of these refusals that applies. Every refusal prints as a plain sentence.

| `Refusal` | When it's given |
|-|-|
| `sizes_differ(links, areas)` | The two lists have different sizes. |
| `too_many_reaches(count)` | There are 2^32 reaches or more. |
| `missing_reach(from, to)` | A link leads to a reach that doesn't exist. The lowest `from` is named. |
| `has_loops(loops)` | Water flows in a circle. Every loop is listed, by rising lowest reach. |
| `total_overflows(at)` | A reach's true total doesn't fit in 64 bits. The lowest such reach is named. A sum along the way is never a reason to refuse. |

Each `Loop` has its `lowest` reach, and its `length`, which is how many reaches are on it. A reach that flows into itself is a loop of length 1, and one that only drains into a loop is neither counted nor named. This program shows all of the loops that need mending.

```stet
import rivers/catchment { sea }

fn main() {
  _ = catchment.measure([6, 5, 2, 1, sea, 3, 7, 6], List.filled(8, 1)) catch refusal {
    Console.print("{refusal}")  // reach 1 is on a loop of 3 reaches, the first of 3 loops
    if refusal is :has_loops(loops) {
      Console.print("{loops.map(one => (one.lowest, one.length))}")  // [(1, 3), (2, 1), (6, 2)]
    }
  }
}
```

## Dividing it among gauges
`divide(downstream: [u32], areas: [Int], gauges: [u32])` also splits the network into *subcatchments*. A gauge is given as a reach's number, and stands at that reach's lower end. The list may be empty, and in any order.

An *outlet* is a reach that has a gauge or flows into the sea, and each outlet has one subcatchment. A reach belongs to the first outlet that its water meets, which may be itself. The gauges' subcatchments are numbered first, from 0 and in your order. Those of the other outlets follow, by rising reach number.

The call returns the same `totals`, each reach's subcatchment in `subcatchment_of`, the `rounds` for the whole job, and the list of `subcatchments`.

| A `Subcatchment`'s field | What it holds |
|-|-|
| `outlet` | Its outlet's reach number. |
| `next` | The subcatchment that it flows into, or `sea`. |
| `reaches` | How many reaches it has. |
| `own_land` | The sum of those reaches' areas. |
| `whole_land` | The total at its outlet. |

If `measure` would refuse the network, `divide` fails with the same `Refusal`. Otherwise it fails with the first of these that applies. A position counts from 0 in the list of gauges.

| `GaugeRefusal` | When it's given |
|-|-|
| `misplaced_gauge(position, reach)` | A gauge is on a reach that doesn't exist, or on `sea`. The first is named. |
| `repeated_gauge(position, earlier)` | Two gauges are on one reach. `position` is the first that repeats an earlier one. |
| `own_land_overflows(subcatchment)` | A subcatchment's true own land doesn't fit in 64 bits. The lowest is named. |

## The speed to expect
These times are for twenty million reaches on a shared four-core Xeon, where they vary by a third or more.

| Call | Network | Seconds |
|-|-|-:|
| `measure` | A terrain grid, or a long river that's numbered in order | 0.1 |
| `measure` | Long rivers that are numbered at random | 0.3 |
| `measure` | Short streams with many confluences, or a grid that's numbered at random | 0.4 to 1 |
| `divide` | A grid or a long river, with up to 5,000 gauges | 0.3 to 0.7 |
| `divide` | The same, with a gauge on every reach | 1 |
| Either | A network that's refused for its loops | 0.5 to 4.5 |

A grid that's more than about 29,000 cells wide may be as slow as the third row. If the areas' magnitudes add up to 2^63 or more, a network may take twice as long as that row. Time grows about in step with size, and a terrain of 400 million reaches took 4.5 seconds.

`STET_CORES` sets the number of threads, up to the number of cores. Inside a server's request, Stet uses only one.

## The memory to allow
Allow one call 64 bytes for each reach, plus 32 MB, whatever the network's shape, numbering and areas. That's 64 GB for a billion reaches. Allow `divide` 64 more bytes for each subcatchment. This is the peak of resident memory, and includes the input and the answer. The first two rows above take only 25 to 33 bytes a reach.

The runtime may also keep freed memory from earlier calls, which has added up to 13 bytes a reach. To have it given back, set `STET_MEMORY` to the number of bytes that you allow, as in `STET_MEMORY=1312000000 out/main` for twenty million reaches.

## What's proved
These hold for every input on which a call returns or refuses. They're proved of the fast code itself, and the claims are at the top of `measure` and `divide` in catchment.stet.

- **The totals are right.** Each is the sum of every patch whose water passes through that reach, and the reaches that flow into the sea have all of the land between them.
- **A network with a loop or a missing reach is refused.** Any other is accepted by `measure`, if its two lists have the same size, it has fewer than 2^32 reaches, and its totals fit.
- **Every refusal is true.** It's the first that applies, and it names what its table says. Whatever `measure` refuses gets that very refusal from `divide`.
- **Every loop is listed exactly once,** in order, with its true lowest reach and its true length. Nothing else is listed.
- **Every reach is in the subcatchment of the first outlet that its water meets.** The subcatchments are numbered as above, and each one's five fields are right.
- **The subcatchments make a network of their own,** with no loop or missing link. Totalling their own land over it gives each one's whole land.
- **Dividing adds at most one round for each bit of the network's size,** wherever the gauges stand.

The proofs treat a parallel loop as a plain one, and trust Stet's own library. The compiler checks that each thread writes only to its own part.

## What's only tested
- **Neither call panics or runs forever.** Many indexes and sums are checked as the code runs, so a slip there would be a panic, and not a wrong answer. Tests compare both calls with plain versions, on every tiny network and on many generated and large ones.
- **The number of threads changes nothing,** including `rounds`. That has been run on up to four cores.
- **The rounds grow only with the logarithm of the size,** and so do the steps within them. That's expected only of networks that weren't built against the package's fixed hash.
- **A call keeps to its memory.** Tests measure the peak on up to a hundred million reaches, including networks that are built to be the worst. A billion reaches have been run only once, with nearly all areas zero so that they fit the machine.
- **Ordinary networks take the fast route.** If it gives up, a slower one takes over, and the answer is still proved right. The times above were measured by hand.
- **The refusals print as the right sentences.**
- **A program that adds the package can be released,** and gives the right answers.

## Working on the package
The package shrinks the network in rounds. A reach with no tributaries is *raked*, which passes its area downstream. A reach with one tributary is *spliced* out if a hash of its number and the round picks it, and no two neighbours go in the same step. The rounds are then replayed backwards, to fill in the spliced reaches' totals.

Each thread writes only to a *share*, which is a run of reaches with consecutive numbers. The rounds run in *stages*, each of which hands a smaller network to the next. core/stages.stet picks each stage by looking at the network, and core/budget.stet keeps them within their memory.

| The stage | When it's used, and how it works | Code in core/ | Model for its proofs |
|-|-|-|-|
| Within shares | Most links stay inside a share, so each share shrinks its own interior. | inner.stet | interior.stet, reduction.stet |
| Along stretches | Long rivers are numbered at random. Each spliced reach leaves a *note*, which is one number that says where its water goes next and how much land it picks up on the way. | stretches.stet | legs.stet |
| By letters | It suits any network, and is the slowest. A share changes another's reach by posting a *letter*, which is a small message that the other reads in the next pass. | contraction.stet, share.stet, mail.stet | ledgers.stet |

If a stage meets a loop, a missing reach or a sum that doesn't fit, core/measuring.stet starts again by letters. core/loops.stet lists the loops, and `divide` goes on with outlets.stet, jumping.stet and tallies.stet. To read a file without its proofs, run `stet doc core/inner.stet --code`.

**To test a change,** run `stet prove --thorough` and `stet test --thorough --scripts`. A module's tests are beside it. test/ has the other tests, their models, and the scripts that try large networks on real threads. Most of those run test/check.stet, which checks one call's answer and memory. After a change to the code or the proofs, also run slow/callers.sh, which releases programs that call the package, and slow/drawn.sh, which holds many more networks to their memory.

**To time a change,** use the two programs in bench/. The first runs the load that the package was tuned for. The second times one call beside a sequential pass, and lists its options under `--help`.

```sh
stet build bench/load.stet -o tmp/load && tmp/load
stet build bench/main.stet -o tmp/bench && tmp/bench unbranched 20000000 --shuffled
tmp/bench scattered 20000000 --gauges 5000
tmp/bench hillside 20000000 --uphill 1000
```
