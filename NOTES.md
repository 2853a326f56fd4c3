# Notes

## Open questions about the spec
- **What counts as one round?** The spec doesn't say. Here it's one chance for each reach to be spliced, with one value of the hash, and it has a bounded number of steps, which README.md lists. Neighbours may leave in the same round, but never in the same step. So `rounds` describes the work and isn't a fact about the river: it's the same on every run, but may change when the package is tuned.
- **May the hash pick several reaches at once?** For long stretches numbered at random, it's a hash of the upper bits of a reach's number, so a block of up to 2,048 reaches gets the same step. The other stages hash each reach's own number.
- **What is the expected number of rounds taken over?** The hash has no seed, so that every run is the same. So it's over networks that weren't built against the hash. A seed from the caller would cover those too, but `rounds`, and the reach that's named for a loop, would depend on it.
- **How many words is "a few"?** Here it's eight for each reach, or 64 bytes, with the input and the totals.
- **May an area be negative?** The spec says only that areas are integers, so any 64-bit integer is accepted. A negative one can stand for water that's diverted.
- **What if a total doesn't fit in 64 bits?** The spec doesn't say. The network is refused, but only if a reach's true total doesn't fit, and never because of a sum along the way.
- **May a network have several outlets?** The spec speaks of one river tree. Any number of separate rivers is accepted, including none.

## Rules that must always hold
1. Every reach's total is its own land plus all the land upstream of it, exactly as a simple sequential pass would give.
2. I get the same answer, or the same refusal, whatever the number of threads and however they're scheduled.
3. A network with a loop, or with a link to a missing reach, is refused. A sound one is never refused for either.
4. No two neighbours leave the network in the same step, so no land is lost or counted twice.
5. Even one enormous unbranched river takes only logarithmically many rounds, and logarithmically many steps.
6. Memory stays at a few words per reach, whatever the river's shape.

## Other rules
- Of several missing links or overflowing totals, a refusal names the one with the lowest reach number.
- Of several loops, a refusal names one reach on one of them. It's the same on every run, but needn't be the lowest.
- A sample river depends only on its shape, size and seed. Its areas are from 1 to 1,000.
- Shuffling a river panics if it has a link to a missing reach, or doesn't have one area for each link.
