# Reviews

## 2027-01-07, at f1cf97c
Two small bugs. Neither gives a wrong diagnosis. The only wrong ones that were seen are the first
three points for the owner, below.

What was tried, all through the built program on pseudo-terminals:
- About 2,000 random sessions on boards of up to seven sites, against a new brute-force model. They
  had wrong answers, leads on the wrong point, garbled replies and `undo`. The lists, the results,
  and the choice of each question and point all agreed.
- 1,500 boards with up to three breaks, stuck at one or zero, where the devices above a break still
  give their codes. Each stretch was right, as were `answers` and `undo`.
- Replies that are late, doubled, cut off, noisy or `ERR`, a line that takes no output, two consoles
  on one line, and files that aren't serial lines. A flooded line didn't hang it in 13 runs.
- Odd bills, the edges of `--max-bits` and `--baud`, and a bill of 1,000,000 sites (8 s to scan).
- At a terminal: the menu, a narrow window, typing ahead, Ctrl-C, Ctrl-D and redirected output.

### Bugs
**1. A reply that's both late and cut off uses up two retries.**
- Input: examples/points.bom, any sound chain, and `measure`. The adapter waits 2.5 s before its
  third reply, and sends only the first 20 bytes of it. Every other reply is whole, and is sent at
  once. In test/serial_line.py, that's `Stumbling(CODES, lambda text: delayed(text)[:20])`.
- Right answer: one notice, and then the length. If the 15th reply is spoiled in the same way too,
  two notices and then the length. NOTES.md says that a reply which stops short of its line's end
  "is one miss, and doesn't spoil the next reply".
- What it did: with one such reply, it printed two notices. With both, it printed two notices and
  `Error: the adapter didn't reply; check its cable and --baud.` The next `measure` then began with
  a notice, though all of its own replies were good.

**2. On a long bill, an answer that contradicts a probe takes up to a minute and gigabytes.**
- Input: the bill is `TP0 point`, and then 4,095 sites of `bypass`. The chain has one extra bypass,
  between the output and TP0. Type `scan`, `probe TP0`, `yes`, `check device 1`, and by mistake
  `yes`.
- Right answer: the error that no arrangement fits, in a moment. The board has one fault, and
  README.md says that time and memory grow with the sites times the faults. With `no` as the last
  answer, the whole session takes 0.1 s and 14 MB.
- What it did: it gave that error after 14 s, in 1.8 GB. A further `check` took 13 s more. With
  8,191 sites and `--max-bits 8192`, it took 70 s and 7.2 GB, against 0.2 s for `no`.

### For the owner to decide
These follow README.md and NOTES.md, or neither covers them, but they could mislead a technician.
1. **A lead with no contact gets a sound stretch named.** With examples/points.bom broken between
   TP1 and TP2, and a lead that touches nothing, `bisect` ends with `Result: the chain is broken
   between TP4 and the input, at U6.` Nothing warns that no probe was ever live.
2. **A lead that was left on a point before the console started gets a good device named.** On a
   sound examples/points.bom with the lead on TP1, `scan`, `ask` and a true `yes` give
   `Result: U1 is fitted but silent.` Should the first scan ask about the lead, if there are points?
3. **Two faults can pass for none.** With `U1 bypass socket` and `X2 spare socket`, a chip that's in
   X2 instead of U1 gives `Result: the chain matches the bill.` No question is asked.
4. **On a broken chain, the advice goes in a circle.** Just after `scan` has suggested `bisect`,
   `result`, `ask`, and `stop` at the first point all say `there's no reading; type scan first`.
5. **Ctrl-C during a scan ends the console,** though at a prompt it only discards the line. It also
   leaves a pseudo-terminal, such as the simulated adapter's, marked exclusive.

## 2027-01-07, at 4fbbd4e
A second look at the same code, where the review above didn't look. One small bug, which is close to
its bug 1 and gives no wrong diagnosis. Its two bugs and five points are still open.

What was tried, all through the built program on pseudo-terminals, and not on a real serial line:
- 1,808 random sessions on boards of 17 to 90 sites, with up to nine points and five faults of any
  kind, against a new model. Every count, and each choice of a question or a point, agreed with it.
- An adapter that's absent at the start, is replugged, or is behind a link that changes between
  commands. A line paced at 1,200 baud, noise inside a reply, and a 3 s suspension during `measure`.
- Bills with odd names, encodings and line ends. Input and output that are closed, full or piped in
  from another console. A chain with no devices, and a board that changes during a session.
- At a terminal: the history, filtering the menu, pasting, Ctrl-Z, `TERM=dumb` and a hang-up.
- `ask` to its end on 4,096 sites (7 ms an answer), the wrong board's bill (5 s for 4,096 sites and
  128 identities), and three faults in 100,000 sites (5 s).

### Bugs
**1. A reply that's both garbled and cut off can use up two retries, even if it's on time.**
- Input: examples/points.bom, a sound chain, and `measure`. In the adapter's third reply, noise
  turns the 21st byte into a line feed, and nothing comes after the 40th. Every other reply is good.
  In test/serial_line.py, that's `Stumbling(CODES, lambda text: text[:20] + "\n" + text[21:40])`.
- Right answer: one notice, and then the length. If the 15th reply is spoiled in the same way too,
  two notices and then the length. NOTES.md says that a reply which stops short of its line's end
  "is one miss, and doesn't spoil the next reply".
- What it did: with one such reply, it printed two notices. With both, it printed two notices and
  `Error: the adapter's reply was garbled.`, and the exit code was 1. The line feed alone, or the
  cut alone, costs just one retry.

### For the owner to decide
These follow README.md and NOTES.md, or neither covers them, but they could mislead a technician.
1. **A chip that's absent from a site with a jumper is called fitted.** The bill is `U1 0x4BA00477`
   and `U2 bypass jumper JP1`. JP1 is fitted, but U2 was never soldered on. `ask` only asks about
   JP1, and a true `yes` gives `Result: U2 is fitted but silent.` Likewise, `check` on an empty
   spare whose bridge is open says that it `holds a silent device`. Rules 7 and 8 only hold if a
   jumper's site always has its chip. Should the console ask about the chip too?
2. **One extra device can be reported as a break.** The bill has 4,096 sites of `bypass`, with a
   point after each 1,024, and the options are the defaults. The chain is sound, but has an extra
   0x4BA00477 after U5. `scan` suggests `bisect`, which ends with `Result: the chain is broken
   between the output and TP1024`. Only the scan's error mentions `--max-bits`. It also happens with
   40 sites and `--max-bits 40`, where `--max-bits 72` names the extra device.
3. **One stuck scan of a sound board gets a site named.** With examples/points.bom, the output reads
   as stuck during `scan`, as with a loose cable, and the fault then clears. `bisect` finds TP2 and
   TP1 live, and gives `Result: the chain is broken between the output and TP1, at U1.` Should it
   suggest another scan when no point was dead?
4. **A `yes` before the lead is moved gets a good device named.** With examples/points.bom, U3
   silent and the lead still on the output, TP3 sees all 5 devices. `bisect` ends with `All
   arrangements agree that device 1 (0x4BA00477) is extra.` Nothing warns that one fault has become
   several.
5. **`result` can say that the chain matches after `measure` has read otherwise.** Scan a sound
   board, and swap it for one whose U1 has another identity. `measure` reads the new codes but only
   compares the length, and `result` still says `the chain matches the bill`. It says so even after
   a `measure` has found the output stuck.
6. **A `scan` that never reaches the adapter loses every answer and probe.** With the adapter
   unplugged, it says that it's starting over, and then that it can't open the line. `undo` doesn't
   bring them back.
7. **An identity with a digit left out is accepted.** With `0x0362D93` for `0x0362D093` in
   examples/points.bom, a sound board gives `Result: U6 is replaced by a wrong device.` Should the
   bill need all eight digits?
