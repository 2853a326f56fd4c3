# Reviews

## 2027-01-07, at 7419613
**Two bugs found.** Neither gives a wrong total. The question in the review below is still open.

### 1. A program that adds the package can't be released
**Input.** Follow README.md, with stet 20270105-b000e3838:

1. Run `stet new rivers tool`, and in it `stet add FOLDER rivers/catchment`.
2. Delete the starter's src/main.tests, src/rules.stet and test/run.sh, and put README.md's first example in src/main.stet.
3. Run `stet release`.

**Right answer.** It writes out/main. SPEC.md asks for "a package that other programs import", and a release is how a Stet program ships. With the package as it was at 1a57b4d, the same steps release the example's `measure` half.

**What it did.** It exited with 1 and built nothing, over two lines in the package:

    release: FAILED: 2 claims aren't proved (deps/rivers.catchment/catchment.stet:350,
    deps/rivers.catchment/core/stretches.stet:425), and the one at
    deps/rivers.catchment/core/stretches.stet:425 fails on an input above.

- A program that only calls `measure` fails too, on stretches.stet:425 alone.
- The caller's `stet prove` fails in the same way, though the caller has no claims.
- It still fails with `--fresh --thorough`, after `stet prove deps` has passed, and with the package's proofs/found/ copied in.
- The caller's `stet run` and `stet build` work. So do `stet prove --thorough`, `stet release` and a release of the demo inside this repository, so those don't show it.

### 2. One call can take 70 bytes a reach, even with `STET_MEMORY` set
This is minor, since it took both huge areas and a numbering that's built against the hash.

**Input.** Streams of two reaches flow into reach 0, and each one's headwater is the reach with the lower hash. Here `n` is 20 million, and `scramble` is a copy of the one in core/reach.stet.

```stet
var downstream = List<u32>.filled(n, 0), areas = List.filled(n, 1)
downstream[0] = sea
for r in 1..n - 1 by 2 {
  if scramble(u64(r)) < scramble(u64(r + 1)) {
    downstream[r] = u32(r + 1)
  } else {
    downstream[r + 1] = u32(r)
  }
}

areas[1] = 1 << 62
areas[2] = -(1 << 62)
found = catchment.measure(downstream, areas)
```

**Right answer.** A peak of at most 64 bytes a reach. NOTES.md's rule 6 says so "whatever the river's shape", and the notes excuse only the rounds for a network that's built against the hash. README.md gives up to 61 for two halves, and test/memory.sh would allow 1,312 MB at this size.

**What it did.** The totals were right, but the peak was about 1,370 MB, in the program's only call. These are peak resident bytes a reach, on four threads:

| Reaches | As above | With `STET_MEMORY` at 64 bytes a reach | With every area 1 | With `r` always the headwater |
|-|-:|-:|-:|-:|
| 20 million | **68.8** | **67.3** | 59.8 | 60.8 |
| 100 million | **69.7** | **67.5** | 60.0 | 62.9 |

It was 69.0 at 200 million, and 68.4 at twenty million on one thread. So README.md's "allow 64 GB for a billion reaches" would be about 5 GB short.

### What I tried
All of it was through programs that added the package with `stet add`.

- **Shipping a caller,** which found bug 1.
- **A search for one call's highest peak,** over about 350 runs of 8 to 200 million reaches, with mixed shapes, numberings, areas, loops and gauges. None that ignored the hash went over 63.3. With ordinary areas, none that I built against it went over 61.
- **Other builds.** 2,000 mixed networks of up to 300,000 reaches got the same answers, refusals and rounds from `divide` in a plain build, `--no-avx512`, `--dev`, `--min` and Wasm, and so did the first 30 in JavaScript. Node 22 crashed on the Wasm build until it was given `--no-turbo-fast-api-calls`, which I took for Node's fault.
- **Regular numberings.** One river of a prime size, in which reach r flows into r + s modulo that size, for about 440 strides at five sizes up to 67 million. The rounds stay logarithmic, but can pass the 3 for each bit that test/steps.sh allows its own networks. A stride of 16,384 took 86 rounds for 4,194,301 reaches, and 118 for 67,108,859. No call took much over a second.
- **Reach numbers above 2^31.** Both calls name the right missing link among 2.2 billion reaches. An input of 2^32 didn't fit this machine. I didn't run on ARM, or inside a server.

## 2027-01-07, at 9f17c01
**No bug found.**

### For the owner to decide
**Is the limit of 64 bytes a reach for one call, or for a program that makes many?** NOTES.md's rule 6 has no exception, but README.md warns that the runtime keeps freed memory. No single call went over 64. A run of calls did, with each answer dropped before the next call, but only where the areas' magnitudes add up to 2^63 or more.

- Take `samples.river(:lake, 5_000_000)`, with `areas[1] = 2^62` and `areas[2] = -2^62`. The peak is 61 bytes a reach after one `measure`, 65 after 30 and 68 after 200.
- The worst that I saw was 74, after twelve calls of `divide` on a shuffled lake of five million with areas of ±2^61. At twenty million reaches it was 66.
- With `STET_MEMORY` set to 64 bytes a reach, those runs stayed within 2 MB of it. With ordinary areas, the highest was 59 after 200 calls.

So it could only hurt someone who has such areas, sizes the machine by the rule, and doesn't set `STET_MEMORY`.

### What I tried
All of it was through a built program that added the package with `stet add`, on four cores.

- **About 37,000 generated networks,** against a sequential pass of my own in 128 bits. Every answer and refusal matched, and nothing panicked. Most had under 400,000 reaches, about 1,200 went up to 4.5 or 17 million, and many sizes were at or beside a power of two.
  - They mixed 13 shapes, 7 numberings, and areas that were negative, at the edge of a note's room or at the edge of 64 bits.
  - They had missing links, anything from one loop to one on every reach, and anything from no gauges to one on every reach, some repeated or misplaced.
- **Size.** A shuffled river of 250 million took 7 s and 29 bytes a reach. A lake of 140 million with huge areas took 6 s and 62. I couldn't run a billion, or the refusal of 2^32 reaches, in this machine's memory.
- **Threads.** Six networks gave the same answer and rounds, or the same refusal, on 1 to 4 threads. Calls from several tasks, from `tasks.isolated` and from inside a parallel loop lost no land, also under `stet run`.
- **README.md's examples, the demo and the ticket's cases.** Also an empty network, three million gauges on one reach, and every sample shape at sizes 0 to 69.
- **The other gaps that README.md names.** The worst river of 1,000 reaches that I could build against the hash took 18 rounds, where one in order takes 16. A grid of twenty million cells that's 40,000 wide took 0.2 s.
