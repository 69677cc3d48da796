# Notes

## Open questions about the spec
None. The owner has decided these:
1. A reading has one split at most, although SPEC.md speaks of several. The ambiguity is in the
   arrangements.
2. The arrangements that fit are those with the fewest faults, among all that agree with the
   answers.
3. The adapter's protocol and the bill's format stand as README.md gives them, and a reply has to
   begin its line.
4. A device that's in place may be silent. Each jumper switches one device.
5. A bit that's wrong in the same way in both readings can't be noticed, so rule 6 doesn't cover it.
6. The limit of 1,000,000 bits stands.

## Rules that must always hold
1. The length that I'm told is the number of shifts after which the pattern first came back,
   whatever the devices held before.
2. Every split that fits my reading is listed, and no other. An identity starts only at a one bit
   with 32 bits remaining.
3. No listed arrangement contradicts the reading, or an answer that I've given about this board.
4. A device is named missing, silent or extra only when every remaining arrangement agrees.
   Otherwise I'm told that the result is ambiguous.
5. The guided questions come to an end, and each of them rules something out.
6. A scan that went wrong is reported, and never turned into a diagnosis.
7. If a board's only fault is one missing or silent device, and my answers are true, no result ever
   names another fault, however early I ask for it.
8. A result names a site missing only if I've said that it has no device, and silent only if I've
   said that it has one.

## Other rules
- The length is in bits, so an identity counts 32 and a bypass 1.
- A chain that's longer than `--max-bits` is given no length and no reading, whatever it holds.
- A scan fails if a device keeps its old bits at a capture. `measure` still gives the length.
- A missing device, a silent device in any site, a wrong device in a site, a device in a spare site
  and a device in no site are one fault each.
- Missing and silent are different arrangements, each with its own number, and neither is preferred.
- `show` gives a silent site `-` under Chain, and its fault.
- An unlisted device beside an empty or a silent site is shown after it, since nothing tells the two
  orders apart.
- Each scan starts over without the earlier answers, and says so. One that fails leaves no reading.
- A `measure` that finds another length than the reading's drops the reading and the answers, and
  says so. One that finds the same length, or fails, keeps them.
- Answers that can't all be true are kept, and nothing is listed or named until one is changed.
- Answering a question again replaces its answer. `undo` then leaves it unanswered.
- Questions about sites come before any that need the chain to be traced. Among them, the one that
  comes closest to halving the arrangements is asked. A skipped one comes back at the next `ask`.
- The menu of `show` has the first 20 arrangements, and says so if there are more.
- A terminal that's refused as the adapter's line keeps its settings. One that's used stays raw.
- Commands and names ignore the case of ASCII letters. The history lasts for one session.
- A bill is refused if it's a device, if it's empty, or if it has the same site or jumper twice.
- The adapter has two seconds to reply, plus the time that the line needs. No request is retried.
