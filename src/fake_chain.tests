// A board's chain, as the fake adapter in bench.tests finds it.
import io

// What the return lead is given, wherever it is.
pub type View =
  | bits(List<Bool>)  // The devices load these at each capture.
  | stuck(at_one: Bool)
  | ignores_captures(List<Bool>)            // They start with these, and keep what's shifted in.
  | dead_cell(List<Bool>, at: Size)         // Only this one bit of the chain does that.
  | swapped(List<Bool>, later: List<Bool>)  // The board is swapped before the third capture.
  | in_file(Path)                           // The test writes the bits there, as digits.

pub type Glitch =
  | flips_output
  | flips_input
  | loses_clock
  | doubles_clock
  | sticks_at_zero
  | sticks_at_one
  | misses_capture

// A glitch that happens once, at its first chance after this many shifts.
pub data Mishap { glitch: Glitch, after_shifts: Int }

// `mishap` is none once it has happened. `held` has the bit nearest the output first.
pub data FakeChain {
  view: View = :bits([]),
  mishap: Mishap? = none,
  held: List<Bool> = [],
  captures: Int = 0,
  shifts: Int = 0,
}

pub fn FakeChain.capture(edit self) {
  if not @happens(:misses_capture) { @held = @loaded() }
  @captures += 1
}

fn FakeChain.loaded(self) -> List<Bool> {
  match @view {
    :bits(bits) => bits
    :stuck(_) => @held
    :ignores_captures(bits) => if @captures == 0 { bits } else { @held }
    :dead_cell(bits, at) => {
      var loaded = copy bits
      if @captures > 0 { loaded[at] = @held[at] }
      loaded
    }
    :swapped(bits, later) => if @captures < 2 { bits } else { later }
    :in_file(file) => {
      digits = io.read(file) catch _ { panic("the test has written the file") }
      digits.map(digit => digit == '1')
    }
  }
}

// Returns the bit that comes out.
pub fn FakeChain.shift(edit self, input: Bool) -> Bool {
  if @happens(:sticks_at_zero) { @view = :stuck(false) }
  if @happens(:sticks_at_one) { @view = :stuck(true) }
  if @happens(:doubles_clock) { _ = @clock(input) }
  received = input != @happens(:flips_input)
  bit = if @happens(:loses_clock) { @held.first() else received } else { @clock(received) }
  output = bit != @happens(:flips_output)
  @shifts += 1
  if @view is :stuck(at_one) { at_one } else { output }
}

fn FakeChain.clock(edit self, input: Bool) -> Bool {
  @held.push(input)
  @held.remove(0)
}

fn FakeChain.happens(edit self, glitch: Glitch) -> Bool {
  due = @mishap else return false
  if due.glitch != glitch or @shifts < due.after_shifts { return false }
  @mishap = none
  true
}
