# Broken chain bisection console

This is a console for a technician who repairs boards whose devices sit on a daisy-chained test bus.
When a board's chain doesn't match its bill of materials, the console reads the chain through the
bench adapter, and asks about sockets and jumpers until it can name the device that's missing,
silent or extra. If the board has test points, it can probe those too, and find where a chain is
broken.

The console and this page use these words:
- A **site** is a place on the board for one device. The **bill** lists the sites in order.
- A device answers with its 32-bit **identity**, or else with a **bypass**, which is one zero bit.
  All bypasses look alike, which is why a missing one is hard to find. A **silent** device is
  fitted, but adds no bits.
- A **reading** is the bits that the chain gives out. Its **split** is the devices that they stand
  for.
- An **arrangement** is one way that those devices could sit in the sites. Each way in which it
  differs from the bill is a **fault**.

## Writing a bill
A bill is a text file with a line for each site, such as examples/board.bom:

```text
# Nearest the chain's output first
U1  0x4BA00477
U2  bypass      socket
U3  bypass      jumper JP1
U4  bypass      bridge JP2
U5  0x0362D093
X6  spare       socket
```

Each line is `NAME CODES [MOUNT]`, and `#` starts a comment.
- CODES is an identity or `bypass`, or several of those with commas between them if the device may
  give any. It's `spare` for a site that should have no device on the chain.
- MOUNT is `socket`, or `jumper JP1` if fitting JP1 puts the device on the chain, or `bridge JP2` if
  fitting JP2 takes it off. Leave it out for a soldered device.

A line such as `TP1 point` puts a test point there, as in examples/points.bom. Points may be first,
last or adjacent, and they aren't sites.

## Finding a fault
Build the console with `stet build`, and start it with a bill and the adapter's serial line, as
`tmp/main BILL DEVICE`. `--baud` sets the line's speed, which is 115200 by default. `--max-bits` is
the longest chain to look for, which is 4096 by default.

To try it without a board, run these from the project's folder. They simulate an adapter, with a
board that has lost one of its three bypass devices.

```sh
stet build
python3 test/fake_adapter.py tmp/adapter 0x4BA00477 bypass bypass 0x0362D093 &
sleep 1
tmp/main examples/board.bom tmp/adapter
```

Then type `scan` and `ask`, and answer no twice:

```text
The bill lists 6 sites. Type scan to begin, or help.
chain> scan
The chain is 66 bits long.
One split fits the reading, with 4 devices:
  device 1: 0x4BA00477
  device 2: bypass
  device 3: bypass
  device 4: 0x0362D093
6 arrangements remain:
  1. U4 is missing
  2. U4 is fitted but silent
  3. U3 is missing
  4. U3 is fitted but silent
  5. U2 is missing
  6. U2 is fitted but silent
Result: ambiguous.
  In doubt: U2, U3, U4.
Type ask to narrow it down.
chain> ask
Is socket U2 empty? [yes/no/skip/stop] no
5 arrangements remain.
Is a device fitted at U3, with jumper JP1 fitted? [yes/no/skip/stop] no
1 arrangement remains.
Result: U3 is missing.
```

Type `quit` to leave, and then `kill $!` to stop the simulated adapter. `help` lists the other
commands: `measure`, `check`, `probe`, `bisect`, `answers`, `undo`, `list`, `show` and `result`.
Commands and answers can also be piped in, one to a line. The exit code is 1 if the last `scan` or
`measure` failed, and 2 for a bad option or bill, or input that can't be read.

### What a result means
The arrangements that remain are those with the fewest faults, among all that agree with your
answers. The result names a fault when all of them have it, and otherwise gives the sites in doubt.
- `U3 is missing` means that the site has no device: nothing is soldered there, its socket is empty,
  its jumper is open or its bridge is fitted.
- `U3 is fitted but silent`, or `spare X6 holds a silent device`, means that a device is there, but
  the chain passes through as it does through an empty site.

A reading can't tell those apart, so neither is named until you've answered for that site. If
several sites could hold the silent device, no question can pick one out, though a probe between
them can. `ask` then ends with an ambiguous result.

## Probing test points
With the adapter's return lead on a test point, it sees only the devices between the input and that
point, which are those below it in the bill. `probe TP1` scans there, and `bisect` offers the most
useful points one after another. Probes count as answers. This simulates a board whose U3 is silent:

```sh
python3 test/fake_adapter.py tmp/adapter 0x4BA00477 TP1 bypass TP2 TP3 \
  bypass bypass TP4 0x0362D093 &
sleep 1
tmp/main examples/points.bom tmp/adapter
```

Type `scan`, which lists 8 arrangements, and go on as below. Before each yes about the lead, move
the simulated one from another terminal, as in `echo TP3 > tmp/adapter.lead`. To put it back on the
output, run `echo > tmp/adapter.lead`.

```text
chain> bisect
Is the return lead on TP3? [yes/no/skip/stop] yes
TP3 sees 3 devices.
4 arrangements remain.
Is the return lead on TP2? [yes/no/skip/stop] yes
TP2 sees 3 devices.
2 arrangements remain.
Result: ambiguous.
  In doubt: U3.
chain> ask
Is a device fitted at U3? [yes/no/skip/stop] yes
1 arrangement remains.
Result: U3 is fitted but silent.
```

If a scan finds the output stuck, the chain is taken to be broken, and each probe finds its point
live or dead. The result is then the **stretch** of the chain that has the break. Put `open` between
the two bypasses after TP3 in the adapter's command, and `bisect` ends with
`Result: the chain is broken between TP3 and TP4, at U4, U5.`

## If the adapter misses a reply
A reply that's late or garbled is a **miss**. The console prints
`No good reply from the adapter; trying again.` and starts again from its first request, without
repeating any question. Each `measure`, `scan` and probe gets two retries in all, and if they're
enough, the exit code isn't affected. A third miss is an error, which for a quiet adapter takes
about 6 s at 115,200 baud. Nothing else is retried, such as an `ERR` reply, a line that can't be
opened or is disconnected, or an error about the chain.

## Limits
**A result is only the simplest explanation.**
- Two faults can cancel out, and the chain is then said to match the bill. Two can also imitate one,
  as when a chip is moved to the next socket. Use `check` on the other site to find those, or a
  fault that doesn't change the reading, such as a silent device in a spare.
- A bit that's wrong in the same way in both of a scan's two readings can't be noticed.
- An identity in the bill may have fewer than eight digits, so a dropped digit isn't noticed.

**The console trusts you about the lead.**
- It assumes that the lead starts on the output, and has been moved before each yes. A lead that's
  elsewhere looks like more faults, and can get a good device named. `undo` withdraws a probe.
- On a broken chain, a lead with no contact reads as dead. The console warns you while no probe is
  live, but not if the lead only loses contact at some points. If a stretch looks sound, probe its
  dead end again.

**A break isn't always what it seems.**
- Only the break nearest the input is found. Mend it, and scan again for the next.
- A loose cable, or a chain longer than `--max-bits`, can pass for a break. An output or a point
  that stays at zero only counts as stuck if the bill's devices, each at its longest code, fit in
  `--max-bits`.

**A session is about one scan.**
- `measure` only compares the length, so `result` is always about the last `scan`.
- Every `scan` drops the answers, even one that can't reach the adapter.
- Ctrl-C during a scan ends the console.

**Time and memory grow with the number of sites times the number of faults.**
- `--max-bits` goes up to 1,000,000.
- With 4,096 sites and a few faults, a result takes a moment, and a probe takes under 0.1 s besides
  its scan. Refusing an answer that contradicts the others is about as quick as taking a true one.
- With half of 4,096 bypass devices missing, it takes 45 s and 4.6 GB. A lead that's 2,000 points
  off counts as 4,000 faults, and takes 25 s and 4.9 GB.

## What's proved, and what's only tested
In short, these are proved for chains and bills of any size:
- A length or a reading that you're given for a sound chain is its own.
- No listed arrangement contradicts the reading or a recorded answer, and a fault is only named when
  every remaining arrangement has it.
- If one missing or silent device is all that's wrong, true answers never get another one blamed.
- If the probes of a broken chain are true, the stretch that they leave has a break in it.

Talking to the adapter, reading the bill, choosing the best question or point, most of the wording
and the exit code are only tested. So is that the console never panics or hangs. The tests use
simulated adapters, and no real serial line. The rest of this section gives the details.

**Measuring.** A scan or a `measure` makes three passes: one to find a known pattern, and two to
read the chain. A *sound* chain is a shift register that loads the same bits at every capture.
- It's proved that the length is the number of shifts after which the pattern first returns, and
  that a sound chain is read just if it's within `--max-bits`, unless the adapter fails. Noise in
  one pass can give such a chain an error, but no wrong length or reading. The split that's found is
  the only one that fits, and arrangements only come from the latest scan, until `measure` gives
  another length. Only a miss is retried, twice at most, and no reading comes from a try with one.
- Each scan checks as it runs that the pattern returns cleanly and that its two readings agree.
- What happens inside a pass is only tested, including what counts as a miss and that one spoiled
  reply costs one retry at most. So are a stuck output and a chain that ignores a capture.

**Arrangements and the result.**
- It's proved that the arrangements are just those that fit with the fewest faults, that their count
  is exact, and that each has its own number and its own faults. The printed result names every
  fault that they share, and gives just the sites and devices that they disagree on. It only calls a
  site missing or silent if the recorded answer bears that out.
- These proofs use the code's own definition of an arrangement. That it covers what's really on the
  board is proved for one missing or silent device, and otherwise only tested. So are the words for
  each fault, the layout of what's printed, and that a contradiction is found quickly.

**Questions.**
- It's proved that each guided question is new, that either answer rules out an arrangement and
  keeps another, and that one is chosen while any such is left unskipped. A yes or a no is recorded
  and repeated as the question's words mean it, and leaves the other answers alone.
- Reading a typed line, that `ask` puts each chosen question, and which answers `answers` shows and
  `undo` withdraws are only tested. So is that the words suit a real site of each mount.

**Probes.**
- It's proved that a probe only scans after a yes, and that `scan` and `measure` then wait for the
  lead to be back. A probe whose scan fails changes no answer, and none changes the exit code. Each
  point that's chosen for `bisect` is new, and rules something out whatever it sees.
- With a reading, it's proved that a probe only records a count of the reading's last devices, and
  that nothing is named while a point sees fewer than one below it.
- With a broken chain, it's proved that a point is only recorded as live after a good scan, and as
  dead after a stuck one, which a sound chain within `--max-bits` never gives. The stretch is just
  the places where the break nearest the input could be, and a point inside it is chosen if any is
  left. The warning about the lead follows just if no probe is live.
- It's proved that no command is refused with `type scan first` while there's a reading or a broken
  chain. That a real break gives a stuck scan, that a probe is recorded for the point that you were
  asked about, which points `bisect` offers and skips, and the names in a stretch are only tested.

On boards of up to five sites, the tests compare the arrangements, questions, probes and whole
generated sessions with a model that tries every placing. They also try longer generated boards,
broken chains, glitches at any shift, and replies that are spoiled in any mix of ways.

## The adapter's protocol
The line has eight data bits, no parity, one stop bit and no flow control. A request is one line
that begins with a tag, and its reply begins with the same tag. Other lines are ignored. A reply
that was cut off may leave its line unfinished, so each request that fails lets one later reply
follow other bytes on its line.

| Request | Reply | What the adapter does |
|-|-|-|
| `TAG CAPTURE` | `TAG OK` | Has each device load its identity, lowest bit nearest the output, or its bypass bit |
| `TAG SHIFT 0110` | `TAG OK 1000` | Shifts in 1 to 256 bits, leftmost first, and gives the bit that came out at each shift |
| either | `TAG ERR reason` | Reports that it couldn't |

## Changing the program
NOTES.md has the rules that a change has to keep. Start reading at src/session.stet, which leads to
the commands, or at src/arrangement.stet, which defines what the search looks for. The tests of each
command are in src/scenes/, and the scripts in test/ run the built console on pseudo-terminals. To
check a change, run `stet prove --thorough`, and then `stet test --thorough --scripts`.
