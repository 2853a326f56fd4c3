# Notes

## Open questions about the spec
None.

## Rules that must always hold
1. Every reach's total is its own land plus all the land upstream of it, exactly as a simple sequential pass would give. No two neighbours leave the network in the same step, so no land is lost or counted twice.
2. Both calls give the same answer, or the same refusal, whatever the number of threads and however they're scheduled.
3. A network with a loop, or with a link to a missing reach, is refused, and a sound one is never refused for either. A refusal for loops lists every loop exactly once, with its true lowest reach and its true length, and lists nothing else.
4. Every reach is in exactly one subcatchment, that of the first outlet that its water meets. So the subcatchments make a sound network themselves, and totalling their own land over their links gives each one's whole land.
5. Even one enormous unbranched river takes only logarithmically many rounds, and logarithmically many steps, wherever its gauges stand. The hash has no seed, so that's an expectation over networks that weren't built against it.
6. One call's peak of resident memory, with the input and the answer, stays within 64 bytes a reach, plus 32 MB. That holds for any shape, areas and numbering, even one that's built against the hash, and whether or not `STET_MEMORY` is set. Dividing may take 64 more for each subcatchment. Freed memory that the runtime keeps from earlier calls doesn't count, and README.md says how to have it given back.
7. A program that adds the package as README.md says can be released by the ordinary steps, whichever calls and sample rivers it uses, and the released program gives the right answers.

## Other rules
- A round of the contraction is one chance for each reach to be spliced, with one value of the hash. It has a bounded number of steps, so neighbours may leave in the same round, and the hash may give a block of up to 2,048 reaches the same step.
- `divide` finds each reach's outlet by pointer jumping, which has no splices and no hash. Each step in which a pointer moves counts as a round, on top of the rounds that `measure` took.
- `rounds` may change when the package is tuned.
- A sample river depends only on its shape, size and seed. Its areas are from 1 to 1,000.
- Shuffling a river panics if it has a link to a missing reach, or doesn't have one area for each link.
