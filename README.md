# Broken chain bisection console

A console for a board whose test chain doesn't match its bill of materials. It measures the chain
through the bench adapter, reads the devices' codes, lists the arrangements that fit, and asks about
sockets and jumpers until it can name what's missing or extra. NOTES.md has the open questions.

## Running it

    stet build
    tmp/main BILL DEVICE [--baud 115200] [--max-bits 4096]

`--max-bits` is the longest chain to look for. To try it with a simulated adapter:

    python3 test/fake_adapter.py tmp/adapter 0x4BA00477 bypass bypass 0x0362D093 &
    tmp/main examples/board.bom tmp/adapter

```text
The bill lists 6 sites. Type scan to begin, or help.
chain> scan
The chain is 66 bits long.
One split fits the reading, with 4 devices:
  device 1: 0x4BA00477
  device 2: bypass
  device 3: bypass
  device 4: 0x0362D093
3 arrangements remain:
  1. U4 is missing
  2. U3 is missing
  3. U2 is missing
Result: ambiguous.
  In doubt: U2, U3, U4.
Type ask to narrow it down.
chain> ask
Is socket U2 empty? [yes/no/skip/stop] no
2 arrangements remain.
Is jumper JP1 fitted? [yes/no/skip/stop] no
1 arrangement remains.
Result: U3 is missing.
```

`help` lists the other commands: `measure`, `check`, `answers`, `undo`, `list`, `show`, `result` and
`quit`. Commands and answers can also be piped in, one to a line. The exit code is 1 if the last
`scan` or `measure` failed, and 2 for a bad option or bill.

## The bill of materials
Each line is `NAME CODES [MOUNT]` for one site, starting with the one nearest the chain's output, as
in examples/board.bom. `#` starts a comment.

- CODES is an identity such as `0x4BA00477`, or `bypass`, or several of those with commas between
  them if the device may give any. It's `spare` for a site that should have no device on the chain.
- MOUNT is `socket`, or `jumper JP1` if fitting JP1 puts the device on the chain, or `bridge JP2` if
  fitting JP2 takes it off. Leave it out for a soldered device.

## The adapter's protocol
The line has eight data bits, no parity, one stop bit and no flow control. A request is one line
that begins with a tag, and its reply begins with the same tag. Other lines are ignored.

| Request | Reply | What the adapter does |
|-|-|-|
| `TAG CAPTURE` | `TAG OK` | Has each device load its identity, lowest bit nearest the output, or its bypass bit |
| `TAG SHIFT 0110` | `TAG OK 1000` | Shifts in 1 to 256 bits, leftmost first, and gives the bit that came out at each shift |
| either | `TAG ERR reason` | Reports that it couldn't |

## What's proved, and what's only tested
These are proved for all inputs:
- Given the bits that came back, the length is the number of shifts after which the pattern first
  returns. A pattern that returns cleanly is never refused.
- The split that's found fits the reading, no other split does, and one is found if any fits.
- Each listed arrangement accounts for every site and device in order, contradicts no recorded
  answer, and has the fewest faults of all that do so. If none is said to fit, none does.
- A fault is named only if every remaining arrangement has it. If any of them has a fault that isn't
  named, the result is ambiguous.
- Recording or withdrawing an answer leaves the others alone, and what remains is never out of date.

These are only tested:
- Against a model that tries every placing: what counts as a fault, that every remaining arrangement
  is counted and listed once, that a fault they all share is named, and that each question rules
  something out and true answers lead to the true faults.
- Against simulated adapters: flushing and reading the chain, the protocol and the serial line.
- Reading the bill, the commands, and all wording, including what a yes means for each question.

Each scan checks as it runs that the pattern returns cleanly and that two readings agree.
