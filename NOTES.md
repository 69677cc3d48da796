# Notes

## Open questions about the spec
None.

## Rules that must always hold
1. The length that I'm told is the number of shifts after which the pattern first came back,
   whatever the devices held before.
2. Every split that fits my reading is listed, and no other. An identity starts only at a one bit
   with 32 bits remaining, so there's one split at most, although SPEC.md speaks of several.
3. No listed arrangement contradicts the reading, an answer that I've given about this board, or a
   recorded probe.
4. A device is named missing, silent or extra only when every remaining arrangement agrees.
   Otherwise I'm told that the result is ambiguous.
5. The guided questions come to an end, and each of them rules something out. `bisect` ends too, and
   each probe that it records rules something out.
6. A scan that went wrong is reported, and never turned into a diagnosis, unless both of its
   readings are wrong in the same way. A stuck output only lets me probe for a break, and no stretch
   is named until a probe is recorded.
7. If a board's only fault is one missing or silent device, and my answers and probes are true, no
   result ever names another fault, however early I ask for it.
8. A result names a site missing only if I've said that it has no device, and silent only if I've
   said that it has one. The question about a jumper or a bridge covers the chip too, so with true
   answers, a site that has no chip is never said to hold a silent one.
9. If the lead was where I said and the chain fits in `--max-bits`, a named stretch contains a
   break. One that's named without any live probe always carries the warning about the return lead.
10. Answers that can't all be true are kept, and nothing is listed or named until one is changed.
    That includes a live point above a dead one, and a point that sees fewer devices than one below
    it in the bill, even an adjacent one. Equal counts are no contradiction.
11. An adapter that has gone quiet ends in an error after two retries, and never hangs the console.
12. However one reply is spoiled, it's one miss at most, and never spoils the good replies that
    follow it, even in the next command.

## Other rules
### Measuring and scanning
- The length is in bits, so an identity counts 32 and a bypass 1.
- A scan fails if a device keeps its old bits at a capture. `measure` still gives the length.
- A scan says so when it drops answers. One that fails leaves no reading.
- A `measure` that finds another length than the reading's drops the reading and the answers, and
  says so. One that finds the same length, or fails, keeps them.
- The adapter has two seconds to reply, plus the time that the line needs.
- A retry uses the line that's already open, and its notice goes to standard output. A third miss
  gives that miss's own error.
- A terminal that's refused as the adapter's line keeps its settings. One that's used stays raw.

### Arrangements and questions
- A missing device, a silent device in any site, a wrong device in a site, a device in a spare site
  and a device in no site are one fault each. Missing and silent are different arrangements, and
  neither is preferred.
- An unlisted device beside an empty or a silent site is shown after it, even if a probe has come
  between them. The two orders are one arrangement.
- `show` gives a silent site `-` under Chain, and its fault. Its menu has the first 20 arrangements,
  and says so if there are more.
- Each site, even a spare with a jumper or a bridge, has one question. Questions about sites come
  before any that need the chain to be traced. Among them, the one that comes closest to halving the
  arrangements is asked. A skipped one comes back at the next `ask`.
- `answers` lists answers and probes in one order, and they're dropped together. Answering or
  probing again replaces the earlier one, and `undo` then leaves it unanswered.

### Probes
- An arrangement fits a probe if no site above the point holds a device that it saw, and no site
  below holds one that it didn't. On a broken chain, a probe only records live or dead.
- A probe fails if its bits have no split, even on a broken chain. With a reading, it also fails if
  its devices aren't the reading's last ones. One that fails records nothing and loses nothing.
- After a yes for a point, even if that probe failed, `scan` and `measure` ask whether the lead is
  on the output, until the reply is yes. Any other reply leaves everything as it was.
- With a reading, `bisect` offers the point whose worst outcome keeps the fewest arrangements, if
  that's fewer than all. With a broken chain, it offers the middle one of the unskipped points
  inside the stretch. Ties go to the first in the bill. No means skip, and an error ends it.
- If the bill has a point, a chain is broken from a `scan` that finds the output stuck until the
  next `scan`, or a `measure` that succeeds. Meanwhile, the error that there's no reading says that
  the output is stuck, and to type `bisect`. At other times it says to scan.
- A stretch runs from the lowest dead point, or the output, to the highest live one, or the input.
  Its sites include spares. Until a probe is recorded, the result is an error, even in `bisect`.
  `undo` of the only probe gives no result.

### The bill and the keyboard
- A bill is refused if it's a device, if it has no sites, or if it has the same name twice among its
  sites, jumpers and points. So each jumper switches one device.
- Commands and names ignore the case of ASCII letters. The history lasts for one session.
