# Notes

## Open questions about the spec
None.

## Rules that must always hold
1. Every reach's total is its own land plus all the land upstream of it, exactly as a simple sequential pass would give.
2. I get the same answer, or the same refusal, from either call, whatever the number of threads and however they're scheduled.
3. A network with a loop, or with a link to a missing reach, is refused. A sound one is never refused for either.
4. No two neighbours leave the network in the same step, so no land is lost or counted twice.
5. Even one enormous unbranched river takes only logarithmically many rounds, and logarithmically many steps, wherever its gauges stand.
6. One call's peak of resident memory, with the input and the answer, stays within 64 bytes a reach, plus 32 MB. That holds for any shape, areas and numbering, even one that's built against the hash, and whether or not `STET_MEMORY` is set. Dividing may take 64 more for each subcatchment. Freed memory that the runtime keeps from earlier calls doesn't count, and README.md says how to have it given back.
7. Every reach is in exactly one subcatchment, that of the first outlet that its water meets. So the subcatchments make a sound network themselves, and totalling their own land over their links gives each one's whole land.
8. A refusal for a loop lists every loop exactly once, with its true lowest reach and its true length, and lists nothing else.
9. A program that adds the package as README.md says can be released by the ordinary steps, whichever calls and sample rivers it uses, and the released program gives the right answers.

## Other rules
- A round of the contraction is one chance for each reach to be spliced, with one value of the hash, and has a bounded number of steps. Neighbours may leave in the same round. `rounds` is the same on every run, but may change when the package is tuned.
- `divide` finds each reach's outlet by pointer jumping, which has no splices and no hash. Each step in which a pointer moves counts as a round, on top of the rounds that `measure` took.
- The hash may give a block of up to 2,048 reaches the same step.
- The hash has no seed, so the expected number of rounds is over networks that weren't built against it.
- An area may be any 64-bit integer. A negative one can stand for water that's diverted.
- Only a true overflow is refused, and never a sum along the way.
- A network may have any number of mouths, and an empty one has none.
- Of several missing links or overflowing totals, a refusal names the one with the lowest reach number.
- A sample river depends only on its shape, size and seed. Its areas are from 1 to 1,000.
- Shuffling a river panics if it has a link to a missing reach, or doesn't have one area for each link.
