# Notes

## Open questions about the spec
1. **Can a reading really be split in more than one way?** SPEC.md says that it can, but its own
   rules don't allow it. A one bit can only start an identity, and a zero bit can only be a bypass,
   so a reading of the measured length has one split or none. The console follows the rules. What
   is ambiguous is which device of the bill gave which code, since all bypass bits look alike, and
   the arrangements list that. If the bus has a feature that allows a second split, such as a bypass
   that can read one, the spec has to say so.
2. **Which arrangements "fit"?** Any reading can be explained by "every listed device is missing,
   and all of these are extra", so nothing could be named before every socket had been checked. The
   console keeps the arrangements with the fewest faults among those that agree with the answers.
   If an answer rules them all out, it moves on to those with more. So faults that hide each other,
   such as a missing bypass device beside an extra one, are only found if the technician checks.
   And a name can be wrong: if U2's device was put in U1's socket, the result is "U1 is missing",
   with no question asked. The alternative is to ask about each named site before giving a result.
3. **What does the adapter speak, and what does a bill of materials look like?** SPEC.md gives
   neither, so both are made up here, and README.md describes them. No real adapter has been tried.
   A reply has to begin its line, so a stray byte before it costs a scan, with "the adapter didn't
   reply". If the real one prints a prompt, or noise as it starts, that needs another rule.
4. **Does looking at a site show whether its device is on the chain?** The console assumes so: an
   empty site passes the chain through, and a full socket or a jumper that's set means a device that
   answers. A device that's in place but takes no part would mislead it into blaming others. Each
   jumper is taken to switch one device.
5. **How much noise does a scan have to notice?** SPEC.md doesn't say, and its identities have no
   check bits. The console reads the chain twice, and takes each device to give the same code at
   every capture. A bit that's wrong in the same way both times looks like the device's own, so rule
   6 can't cover it.
6. **How long can a chain be?** SPEC.md gives no limit. `--max-bits` stops at 1,000,000, which is
   over 31,000 identities and takes some six minutes to measure at 115,200 baud. A longer chain
   would need that raised.

## Rules that must always hold
1. The length that I'm told is the number of shifts after which the pattern first came back,
   whatever the devices held before.
2. Every split that fits my reading is listed, and no other. An identity starts only at a one bit
   with 32 bits remaining.
3. No listed arrangement contradicts the reading, or an answer that I've given about this board.
4. A device is named missing or extra only when every remaining arrangement agrees. Otherwise I'm
   told that the result is ambiguous.
5. The guided questions come to an end, and each of them rules something out.
6. A scan that went wrong is reported, and never turned into a diagnosis.

## Other rules
- The length is in bits, so an identity counts 32 and a bypass 1.
- A chain that's longer than `--max-bits` is given no length and no reading, whatever it holds.
- A scan fails if a device keeps its old bits at a capture. `measure` still gives the length.
- A missing device, a wrong device in a site, a device in a spare site and a device in no site are
  one fault each.
- An unlisted device beside an empty site is shown after it, since nothing tells the two orders apart.
- Each scan starts over without the earlier answers, and says so. One that fails leaves no reading.
- A `measure` that finds another length than the reading's drops the reading and the answers, and
  says so. One that finds the same length, or fails, keeps them.
- Answers that can't all be true are kept, and nothing is listed or named until one is changed.
- Answering a question again replaces its answer. `undo` then leaves it unanswered.
- Questions about sites come before any that need the chain to be traced. Among them, the one that
  comes closest to halving the arrangements is asked. A skipped one comes back at the next `ask`.
- The menu of `show` has the first 20 arrangements, and says so if there are more.
- A terminal that's refused as the adapter's line keeps its settings. One that's used stays raw.
- Commands and names ignore the case of ASCII letters. The history lasts for one session.
- A bill is refused if it's a device, if it's empty, or if it has the same site or jumper twice.
- The adapter has two seconds to reply, plus the time that the line needs. No request is retried.
