# Broken chain bisection console

A console for a board whose test chain doesn't match its bill of materials. It measures the chain
through the bench adapter, reads the devices' codes, lists the arrangements that fit, and asks about
sockets and jumpers until it can name what's missing, silent or extra. If the board has test points,
it can probe those too, and find where a chain is broken. NOTES.md has its rules.

## Running it

    stet build
    tmp/main BILL DEVICE [--baud 115200] [--max-bits 4096]

`--max-bits` is the longest chain to look for, up to 1,000,000. To try it with a simulated adapter:

    python3 test/fake_adapter.py tmp/adapter 0x4BA00477 bypass bypass 0x0362D093 &
    tmp/main examples/board.bom tmp/adapter

```text
The bill lists 6 sites. Type scan to begin, or help.
chain> scan
The chain is 66 bits long.
One split fits the reading, with 4 devices:
  device 1: 0x4BA00477
  device 2: bypass
  device 3: bypass
  device 4: 0x0362D093
6 arrangements remain:
  1. U4 is missing
  2. U4 is fitted but silent
  3. U3 is missing
  4. U3 is fitted but silent
  5. U2 is missing
  6. U2 is fitted but silent
Result: ambiguous.
  In doubt: U2, U3, U4.
Type ask to narrow it down.
chain> ask
Is socket U2 empty? [yes/no/skip/stop] no
5 arrangements remain.
Is a device fitted at U3, with jumper JP1 fitted? [yes/no/skip/stop] no
1 arrangement remains.
Result: U3 is missing.
```

`help` lists the other commands: `measure`, `check`, `probe`, `bisect`, `answers`, `undo`, `list`,
`show`, `result` and `quit`. Commands and answers can also be piped in, one to a line. The exit code
is 1 if the last `scan` or `measure` failed, and 2 for a bad option or bill, or input that can't be
read.

Time and memory grow with the number of sites times the number of faults. A bill of 4,096 sites with
a few faults takes a moment. With half of 4,096 bypass devices missing, it takes 45 s and 4.6 GB.
Refusing an answer or a probe that contradicts the others is about as quick as taking a true one.

## If the adapter misses a reply
If a reply doesn't come in time, or is garbled, the console prints
`No good reply from the adapter; trying again.` and starts that measurement or scan again from its
first request. It doesn't repeat any question.

- **Each `measure`, `scan` and probe gets two retries in all,** as does each probe in `bisect`. If
  they're enough, the misses don't affect the exit code.
- One spoiled reply costs one retry at most, however it's spoiled, if the later ones are good and on
  time.
- A third miss ends it in an error. For an adapter that has gone quiet, that takes about 6 s at
  115,200 baud.
- Nothing else is retried: an `ERR` reply, a line that can't be opened or is disconnected, a stuck
  output, or any other error about the chain.

## Probing test points
With the adapter's return lead on a test point, it sees only the devices between the input and that
point: those below it in the bill. `probe TP1` scans there, and `bisect` offers the most useful
points one after another. Probes count as answers. To try it on a board whose U3 is silent:

    python3 test/fake_adapter.py tmp/adapter 0x4BA00477 TP1 bypass TP2 TP3 \
      bypass bypass TP4 0x0362D093 &
    tmp/main examples/points.bom tmp/adapter

Before each yes, move the simulated lead from another terminal, as in `echo TP3 > tmp/adapter.lead`.
`echo > tmp/adapter.lead` puts it back on the output. After `scan` has listed 8 arrangements:

```text
chain> bisect
Is the return lead on TP3? [yes/no/skip/stop] yes
TP3 sees 3 devices.
4 arrangements remain.
Is the return lead on TP2? [yes/no/skip/stop] yes
TP2 sees 3 devices.
2 arrangements remain.
Result: ambiguous.
  In doubt: U3.
chain> ask
Is a device fitted at U3? [yes/no/skip/stop] yes
1 arrangement remains.
Result: U3 is fitted but silent.
```

If a scan finds the output stuck, each point is live or dead instead. Put `open` between the two
bypasses after TP3 in the adapter's command, and `bisect` ends with
`Result: the chain is broken between TP3 and TP4, at U4, U5.`

The limits:
- **A lead with no contact reads as dead.** So while no recorded probe is live, a stretch is
  followed by `No point has been live, so check the return lead first.` A lead that only loses
  contact at some points gets no warning. If a stretch looks sound, probe its dead end again.
- **Only the break nearest the input is found.** Mend it, and scan again for the next.
- An output or a point that stays at zero only counts as stuck if the bill's devices, each at its
  longest code, fit in `--max-bits`.
- With a reading, a lead on the wrong point looks like more faults. `undo` withdraws that probe.
- If a point sees fewer devices than one below it in the bill, even an adjacent one, they can't both
  be true. Both are kept, and nothing is listed or named until you `undo` one or probe it again.

With 4,096 sites, a point after each and a few faults, a probe takes under 0.1 s besides its scan.
A lead that's 2,000 points off counts as 4,000 faults, and takes 25 s and 4.9 GB.

## What a result means
- `U3 is missing` means that the site has no device: nothing is soldered there, its socket is empty,
  its jumper is open or its bridge is fitted.
- `U3 is fitted but silent`, or `spare X6 holds a silent device`, means that a device is there but
  adds no bits. The chain passes through as it does through an empty site.

A reading can't tell those apart, so neither is named until you've answered for that site. If
several sites could hold the silent device, no question can pick one out, though a probe between
them can. `ask` then ends, and the result is ambiguous and gives the sites in doubt.

**The result is the explanation with the fewest faults.** So two faults that imitate one, such as a
chip moved to the next socket, are reported as that one until you `check` the other site. Faults
that don't change the reading, such as a silent device in a spare, also need `check`.

## Other limits
- **The console assumes that the lead starts on the output, and has been moved before each yes.** If
  it's somewhere else, a good device can be named.
- **A loose cable, or a chain longer than `--max-bits`, can pass for a break.**
- **Two faults can cancel out,** and the chain is then said to match the bill.
- `measure` only compares the length, so `result` is always about the last `scan`.
- Every `scan` drops the answers, even one that can't reach the adapter.
- An identity in the bill may have fewer than eight digits, so a dropped digit isn't noticed.
- Ctrl-C during a scan ends the console.

## The bill of materials
Each line is `NAME CODES [MOUNT]` for one site, starting with the one nearest the chain's output, as
in examples/board.bom. `#` starts a comment.

- CODES is an identity such as `0x4BA00477`, or `bypass`, or several of those with commas between
  them if the device may give any. It's `spare` for a site that should have no device on the chain.
- MOUNT is `socket`, or `jumper JP1` if fitting JP1 puts the device on the chain, or `bridge JP2` if
  fitting JP2 takes it off. Leave it out for a soldered device.

A line such as `TP1 point` puts a test point there, as in examples/points.bom. Points may be first,
last or adjacent, and they aren't sites.

## The adapter's protocol
The line has eight data bits, no parity, one stop bit and no flow control. A request is one line
that begins with a tag, and its reply begins with the same tag. Other lines are ignored. A
reply that was cut off may leave its line unfinished, so after each request that fails, one reply is
accepted with other bytes in front of it.

| Request | Reply | What the adapter does |
|-|-|-|
| `TAG CAPTURE` | `TAG OK` | Has each device load its identity, lowest bit nearest the output, or its bypass bit |
| `TAG SHIFT 0110` | `TAG OK 1000` | Shifts in 1 to 256 bits, leftmost first, and gives the bit that came out at each shift |
| either | `TAG ERR reason` | Reports that it couldn't |

## What's proved, and what's only tested
The proofs hold for chains and bills of any size. They don't show that the console never panics or
hangs, which is only tested. So are reading the bill, which commands print what, the error messages
and the exit code.

### Measuring and reading
`measure` and `scan` make three passes through the chain, each a capture and then a run of shifts.
The first flushes it and looks for the pattern. The other two read it, with opposite bits behind the
codes. A *sound* chain is a shift register that loads the same bits at every capture. Proved:
- Given the bits that came back, the length is the number of shifts after which the pattern first
  returns.
- A length or a reading that's given for a sound chain is its own, whatever its devices hold. One
  that's longer than `--max-bits` gets neither. Any other gets both, unless the adapter fails.
- However badly noise spoils one of the three passes, a chain within `--max-bits` gets its own
  length and reading, or an error.
- A length or a reading only comes from a try in which no request failed.
- Only a miss leads to another try, and there are three tries at most. A miss is only reported as an
  error on the third.
- Arrangements only come from the latest scan, and only if that succeeded. They're dropped when
  `measure` gives another length.
- The split that's found fits the reading, no other split does, and one is found if any fits.

Only tested, against simulated adapters:
- What happens inside a pass: the serial line, the requests, the replies and their time limit.
- What counts as a miss: that a late or garbled reply does, and an `ERR` or a disconnection doesn't.
  The proofs don't say that one bad reply costs just one try, or that the notice is printed.
- Troubles that outlast a pass: a stuck output, and a chain that ignores a capture.

Each scan checks as it runs that the pattern returns cleanly and that its two readings agree. A bit
that's wrong in the same way in both readings can't be noticed.

### Arrangements and the result
Proved:
- Each listed arrangement accounts for every site and device in order, contradicts no recorded
  answer or probe, and has the fewest faults of all that do so. If none is said to fit, none does.
- Each such arrangement has exactly one number in the list, the count is exact, and no two have the
  same faults. Each line of a page gives the faults of the arrangement with its number.
- A site is blamed just when it lacks its device, has a silent or a wrong one, or is a spare that
  has one. A device is blamed just when it's in no site.
- The printed result names a fault just when every remaining arrangement has it. It says that it's
  ambiguous if they disagree, and then gives the sites and devices that they disagree on. Otherwise
  it just gives the faults.
- It names a site missing only if the recorded answer is that it has no device, and silent only if
  the answer is that it has one.
- If a board's only fault is one missing or silent device, and the recorded answers and probes are
  true, it names no other fault.
- Each number from 1 to the count, however large, picks its own arrangement for `list` and `show`.

These proofs use the code's own definition of an arrangement. That it covers what's really on the
board is proved if just one device is missing or silent. For other boards it's only tested, against
the model below.

Also only tested: the words for each fault and for the count, the layout of a list and of an
ambiguous result, the table from `show`, and that a contradiction is found quickly.

### Questions and answers
Proved:
- Each guided question is about a site or a device that hasn't been answered for, so they run out.
  Either answer rules out an arrangement and keeps another. While such a question is left and hasn't
  been skipped, one is chosen.
- A line counts as yes or no just when it's `y`, `yes`, `n` or `no`. What's recorded is what that
  means for the question as it was worded: yes means that the site has a device, except that an
  empty socket has none. The question about a jumper or a bridge asks about the chip too.
- When `answers` or `undo` repeats a question, the recorded answer is turned back into the same yes
  or no.
- Recording or withdrawing an answer leaves the others alone, and what remains is never out of date.

Only tested: reading a typed line and ignoring its spaces and case, which question is best, which
answers `answers` shows and `undo` withdraws, and that `ask` puts each chosen question in turn. So
is that each question's words get the right result for a site with or without its chip and jumper.

### Probes
Proved:
- A probe only scans once you've said that the lead is on the point. After that, `scan` and
  `measure` don't run until you've said that it's back on the output.
- A probe that ends in an error changes no answer. No probe counts as a failed scan for the exit
  code.
- With a reading, a probe records how many devices it read, and only if they're the reading's last
  ones.
- While one recorded point sees fewer devices than one below it in the bill, no arrangement remains
  and no result is printed. True probes of a board with one missing or silent device never do that.
- With a reading, each point that `bisect` chooses is new, so they run out, and whatever it sees
  rules out a remaining arrangement.
- With a broken chain, a point is only recorded as live if its scan succeeded, and as dead if its
  scan was stuck. A point that sees a sound chain within `--max-bits` is never recorded as dead.
- If the output is dead and the recorded probes are true, a stretch is found and has a break in it,
  however many there are. It's just the places where the break nearest the input could be.
- While there's a reading, or a broken chain to probe, no command says to `type scan first`.
- A stretch that's printed is followed by the warning about the lead just if no recorded probe is
  live.
- With a broken chain, each point that `bisect` chooses is new and inside the stretch, so either
  outcome shortens it. While an unskipped one is left there, one is chosen.

Only tested:
- That a command which needs a reading advises `bisect` on a broken chain.
- That a probe is recorded for the point that you were asked about, and which sites the bill puts
  above that point.
- That a real break gives a stuck scan, and when staying at zero counts as stuck.
- The names of the points and sites that are printed for a stretch.
- Which point is best, that a useful one isn't passed over when there's a reading, and that `bisect`
  offers each chosen point in turn.

### The models in the tests
On boards of up to five sites, the arrangements, the verdict, the questions and the points that are
offered are compared with a model that tries every placing. So are whole generated sessions, by just
the lines that are typed and printed. The questions and probes are also tried on generated boards of
up to 20 sites, the result on boards of up to 24 with one missing or silent device, broken chains
with up to 255 points and five breaks, and scans with ten kinds of mishap, such as a lost clock or a
garbled reply. Retries are tried with up to three misses of five kinds, in any of the passes. The
serial line is tried with a reply that has any mix of noise, line feeds, cuts and lateness.
