// A reading is the bits that the chain gives out after a capture, in the order that they arrive.
// This module splits it into the codes of the devices.

pub const identity_bits = 32

pub type Identity = u32 where it % 2 == 1

// What one device puts into a reading.
pub type Code = bypass | identity(Identity)

pub fn Code.width(self) -> Int {
  if self is :bypass { 1 } else { identity_bits }
}

pub Code is Shown {
  fn text(self) -> Text {
    match self {
      :bypass => "bypass"
      :identity(identity) => "0x{identity.hex(8).upper_ascii()}"
    }
  }
}

// Returns the number that the bits stand for. The lowest bit comes first.
spec fn value_of(bits: [Bool]) -> Int {
  claim 0 <= result

  lowest = bits.first() else return 0
  2 * value_of(bits[1..]) + if lowest { 1 } else { 0 }
}

// Whether the bits from `at` on begin with this code.
spec fn starts_at(bits: [Bool], at: Int, code: Code) -> Bool {
  match code {
    :bypass => 0 <= at < bits.size and not bits[at]
    :identity(identity) =>
      0 <= at <= bits.size - 32 and bits[at] and identity == value_of(bits[at..at + 32])
  }
}

// Whether these codes, one after another, are exactly the bits from `at` on.
pub spec fn is_split(bits: [Bool], at: Int, codes: [Code]) -> Bool {
  first = codes.first() else return at == bits.size
  starts_at(bits, at, first)
    and is_split(bits, at + if first is :bypass { 1 } else { 32 }, codes[1..])
}

fn identity_of(bits: [Bool]) -> Identity {
  require bits.size == identity_bits, bits[0]
  claim result == value_of(bits)

  var value = 0
  for bit in reverse bits {
    value = 2 * value + if bit { 1 } else { 0 }
  }

  u32(value)
}

// Returns the split that fits the reading, or none if there isn't one. There's never a second,
// because the first bit of a code says which kind it is.
pub fn split(bits: [Bool]) -> List<Code>? {
  claim if result is some(codes) { is_split(bits, 0, codes) }
  claim every codes: List<Code> {
    if is_split(bits, 0, codes) { result == codes }
  }

  var codes = List<Code>(), at = 0
  while at < bits.size {
    invariant every whole: List<Code> {
      is_split(bits, 0, whole)
        == (codes.is_prefix_of(whole) and is_split(bits, at, whole[codes.size..]))
    }

    if not bits[at] {
      codes.push(:bypass)
      at += 1
    } else if bits.size - at >= identity_bits {
      codes.push(:identity(identity_of(bits[at..at + identity_bits])))
      at += identity_bits
    } else {
      return none
    }
  }

  codes
}

// Returns the length in bits of the reading that these codes were split from.
pub fn length_of(codes: [Code]) -> Int {
  claim every bits: List<Bool> {
    if is_split(bits, 0, codes) { result == bits.size }
  } by {
    widths_add_up(bits, 0, codes)
  }

  codes.sum(code => code.width())
}

proof fn widths_add_up(bits: [Bool], at: Int, codes: [Code]) {
  decreases codes.size
  claim if is_split(bits, at, codes) { at + codes.sum(code => code.width()) == bits.size }

  if codes.first() is some(first) { widths_add_up(bits, at + first.width(), codes[1..]) }
}
