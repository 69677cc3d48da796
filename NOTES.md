# Notes

## Open questions about the spec
None.

The owner has decided these:
1. A reading has one split at most, although SPEC.md speaks of several. The ambiguity is in the
   arrangements.
2. The arrangements that fit are those with the fewest faults, among all that agree with the
   answers.
3. The adapter's protocol and the bill's format stand as README.md gives them, and a reply has to
   begin its line, except that each failed request lets one later reply follow other bytes.
4. A device that's in place may be silent. Each jumper switches one device.
5. A bit that's wrong in the same way in both readings can't be noticed, so rule 6 doesn't cover it.
6. The limit of 1,000,000 bits stands.
7. A point that sees fewer devices than one below it in the bill contradicts that one, even if
   they're adjacent. Equal counts are no contradiction.

## Rules that must always hold
1. The length that I'm told is the number of shifts after which the pattern first came back,
   whatever the devices held before.
2. Every split that fits my reading is listed, and no other. An identity starts only at a one bit
   with 32 bits remaining.
3. No listed arrangement contradicts the reading, an answer that I've given about this board, or a
   recorded probe.
4. A device is named missing, silent or extra only when every remaining arrangement agrees.
   Otherwise I'm told that the result is ambiguous.
5. The guided questions come to an end, and each of them rules something out. `bisect` ends too, and
   each probe that it records rules something out.
6. A scan that went wrong is reported, and never turned into a diagnosis. A stuck output only lets
   me probe for a break, and no stretch is named until a probe is recorded.
7. If a board's only fault is one missing or silent device, and my answers and probes are true, no
   result ever names another fault, however early I ask for it.
8. A result names a site missing only if I've said that it has no device, and silent only if I've
   said that it has one.
9. If the lead was where I said and the chain fits in `--max-bits`, a named stretch contains a
   break.
10. An adapter that has gone quiet ends in an error after two retries, and never hangs the console.
11. While one recorded point sees fewer devices than another below it, no fault is named.
12. With true answers, a site that has no chip is never said to hold a silent one, whatever its
    mount.
13. A stretch that's named without any live probe always carries the warning about the return lead.
14. One spoiled reply never spoils the good replies that follow it.

## Other rules
- The length is in bits, so an identity counts 32 and a bypass 1.
- A chain that's longer than `--max-bits` is given no length and no reading, whatever it holds.
- A scan fails if a device keeps its old bits at a capture. `measure` still gives the length.
- A missing device, a silent device in any site, a wrong device in a site, a device in a spare site
  and a device in no site are one fault each.
- A site with a jumper or a bridge, even a spare, has one question, which covers the chip and the
  jumper. Yes means that it has a device, and no that it has none.
- Missing and silent are different arrangements, each with its own number, and neither is preferred.
- `show` gives a silent site `-` under Chain, and its fault.
- An unlisted device beside an empty or a silent site is shown after it, even if a probe has come
  between them. The two orders are one arrangement.
- Probes count as answers. `answers` lists them in order with the others, `undo` withdraws them,
  probing again replaces one, and they're dropped when answers are. They don't affect the exit code.
- Each scan starts over without the earlier answers, and says so. One that fails leaves no reading.
- A `measure` that finds another length than the reading's drops the reading and the answers, and
  says so. One that finds the same length, or fails, keeps them.
- Answers that can't all be true are kept, and nothing is listed or named until one is changed. That
  includes a live point above a dead one, and a point that sees fewer devices than one below it.
- On a broken chain, a probe only records live or dead, so there are no counts to compare.
- Answering a question again replaces its answer. `undo` then leaves it unanswered.
- Questions about sites come before any that need the chain to be traced. Among them, the one that
  comes closest to halving the arrangements is asked. A skipped one comes back at the next `ask`.
- A probe that fails records nothing and loses nothing. Bits that have no split fail it, even on a
  broken chain. With a reading, so do devices that aren't its last ones. One that only contradicts
  other answers is kept, as they are.
- An arrangement fits a probe if no site above the point holds a device that it saw, and no site
  below holds one that it didn't.
- A chain is broken if its last `scan` found the output stuck at one, until a `measure` succeeds.
  Staying at zero counts, at the output or at a point, only if all of the bill's devices, each at
  its longest code, fit in `--max-bits`.
- While the chain is broken and the bill has a point, the error that there's no reading says that
  the output is stuck, and to type `bisect`. At other times it says to scan.
- A stretch runs from the lowest dead point, or the output, to the highest live one, or the input.
  Its sites include spares. Until a probe is recorded, the result is an error, even in `bisect`.
  `undo` of the only probe gives no result.
- With a reading, `bisect` offers the point whose worst outcome keeps the fewest arrangements, if
  that's fewer than all. With a broken chain, it offers the middle one of the unskipped points
  inside the stretch. Ties go to the first in the bill. No means skip, and an error ends it.
- After a yes for a point, even if that probe failed, `scan` and `measure` ask whether the lead is
  on the output, until the reply is yes. Any other reply leaves everything as it was.
- The menu of `show` has the first 20 arrangements, and says so if there are more.
- A terminal that's refused as the adapter's line keeps its settings. One that's used stays raw.
- Commands and names ignore the case of ASCII letters. The history lasts for one session.
- A bill is refused if it's a device, if it has no sites, or if it has the same name twice among its
  sites, jumpers and points.
- The adapter has two seconds to reply, plus the time that the line needs.
- A reply that's late or garbled is a miss. Each `measure`, `scan` and probe gets two retries in
  all, and a third miss gives that miss's error. Nothing else is retried.
- A retry starts again from the first request, on the line that's already open. Its notice goes to
  standard output, and nothing else is printed or asked again.
- However one reply is spoiled, even if it's cut off, late and garbled at once, it's one miss at
  most, and costs the next command nothing.
