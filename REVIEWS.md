# Reviews

## 2027-01-07, at f1cf97c
Two small bugs. Neither gives a wrong diagnosis. The only wrong ones that were seen are the first
three points for the owner, below.

What was tried, all through the built program on pseudo-terminals:
- About 2,000 random sessions on boards of up to seven sites, against a new brute-force model. They
  had wrong answers, leads on the wrong point, garbled replies and `undo`. The lists, the results,
  and the choice of each question and point all agreed.
- 1,500 boards with up to three breaks, stuck at one or zero, where the devices above a break still
  give their codes. Each stretch was right, as were `answers` and `undo`.
- Replies that are late, doubled, cut off, noisy or `ERR`, a line that takes no output, two consoles
  on one line, and files that aren't serial lines. A flooded line didn't hang it in 13 runs.
- Odd bills, the edges of `--max-bits` and `--baud`, and a bill of 1,000,000 sites (8 s to scan).
- At a terminal: the menu, a narrow window, typing ahead, Ctrl-C, Ctrl-D and redirected output.

### Bugs
**1. A reply that's both late and cut off uses up two retries.**
- Input: examples/points.bom, any sound chain, and `measure`. The adapter waits 2.5 s before its
  third reply, and sends only the first 20 bytes of it. Every other reply is whole, and is sent at
  once. In test/serial_line.py, that's `Stumbling(CODES, lambda text: delayed(text)[:20])`.
- Right answer: one notice, and then the length. If the 15th reply is spoiled in the same way too,
  two notices and then the length. NOTES.md says that a reply which stops short of its line's end
  "is one miss, and doesn't spoil the next reply".
- What it did: with one such reply, it printed two notices. With both, it printed two notices and
  `Error: the adapter didn't reply; check its cable and --baud.` The next `measure` then began with
  a notice, though all of its own replies were good.

**2. On a long bill, an answer that contradicts a probe takes up to a minute and gigabytes.**
- Input: the bill is `TP0 point`, and then 4,095 sites of `bypass`. The chain has one extra bypass,
  between the output and TP0. Type `scan`, `probe TP0`, `yes`, `check device 1`, and by mistake
  `yes`.
- Right answer: the error that no arrangement fits, in a moment. The board has one fault, and
  README.md says that time and memory grow with the sites times the faults. With `no` as the last
  answer, the whole session takes 0.1 s and 14 MB.
- What it did: it gave that error after 14 s, in 1.8 GB. A further `check` took 13 s more. With
  8,191 sites and `--max-bits 8192`, it took 70 s and 7.2 GB, against 0.2 s for `no`.

### For the owner to decide
These follow README.md and NOTES.md, or neither covers them, but they could mislead a technician.
1. **A lead with no contact gets a sound stretch named.** With examples/points.bom broken between
   TP1 and TP2, and a lead that touches nothing, `bisect` ends with `Result: the chain is broken
   between TP4 and the input, at U6.` Nothing warns that no probe was ever live.
2. **A lead that was left on a point before the console started gets a good device named.** On a
   sound examples/points.bom with the lead on TP1, `scan`, `ask` and a true `yes` give
   `Result: U1 is fitted but silent.` Should the first scan ask about the lead, if there are points?
3. **Two faults can pass for none.** With `U1 bypass socket` and `X2 spare socket`, a chip that's in
   X2 instead of U1 gives `Result: the chain matches the bill.` No question is asked.
4. **On a broken chain, the advice goes in a circle.** Just after `scan` has suggested `bisect`,
   `result`, `ask`, and `stop` at the first point all say `there's no reading; type scan first`.
5. **Ctrl-C during a scan ends the console,** though at a prompt it only discards the line. It also
   leaves a pseudo-terminal, such as the simulated adapter's, marked exclusive.
