# Notes

## Open questions about the spec
1. **Can a reading really be split in more than one way?** SPEC.md says that it can, but its own
   rules don't allow it. A one bit can only start an identity, and a zero bit can only be a bypass,
   so a reading of the measured length has one split or none. The console follows the rules. What
   is ambiguous is which device of the bill gave which code, since all bypass bits look alike, and
   the arrangements list that. If the bus has a feature that allows a second split, such as a bypass
   that can read one, the spec has to say so.
2. **Which arrangements "fit"?** Any reading can be explained by "every listed device is missing,
   and all of these are extra", so nothing could be named before every socket had been checked. The
   console keeps the arrangements with the fewest faults among those that agree with the answers.
   If an answer rules them all out, it moves on to those with more. So faults that hide each other,
   such as a missing bypass device beside an extra one, are only found if the technician checks.
3. **What does the adapter speak, and what does a bill of materials look like?** SPEC.md gives
   neither, so both are made up here, and README.md describes them. No real adapter has been tried.

## Rules that must always hold
1. The length that I'm told is the number of shifts after which the pattern first came back,
   whatever the devices held before.
2. Every split that fits my reading is listed, and no other. An identity starts only at a one bit
   with 32 bits remaining.
3. No listed arrangement contradicts the reading, or an answer that I've given about this board.
4. A device is named missing or extra only when every remaining arrangement agrees. Otherwise I'm
   told that the result is ambiguous.
5. The guided questions come to an end, and each of them rules something out.
6. A scan that went wrong is reported, and never turned into a diagnosis.
