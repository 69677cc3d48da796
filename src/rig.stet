// The equipment on the bench: the adapter, and its return lead.
import ./adapter { Adapter }
import ./bill { TestPoint }
import ./chain { MaxBits, Measurement }
import ./keyboard { Reply }
import ./reading { Code }
import ./refusal { Refusal }
import ./retries

// `is_lead_on_point` is whether the technician last said that the lead is on a test point.
pub type Rig {
  adapter: Adapter,
  pub readonly max_bits: MaxBits,
  pub readonly is_lead_on_point: Bool = false,
}

pub fn Rig.new(take adapter: Adapter, max_bits: MaxBits) -> Rig { Rig { adapter, max_bits } }

// Returns whether the return lead is on the output, and asks if it has been moved.
pub fn Rig.confirm_output(edit self) -> Bool {
  claim if succeeds { result == not @is_lead_on_point }
  claim identical(self, Rig { ..old self, is_lead_on_point: @is_lead_on_point })
  claim if old @is_lead_on_point and not @is_lead_on_point {
    last keyboard.ask(words) returned :yes and words == "Is the return lead on the output?"
  }

  if @is_lead_on_point and keyboard.ask("Is the return lead on the output?") is :yes {
    @is_lead_on_point = false
  }

  not @is_lead_on_point
}

// Asks whether the return lead is on this point, and remembers a yes.
pub fn Rig.confirm_point(edit self, point: TestPoint) -> Reply {
  claim before keyboard.ask(words) { words == "Is the return lead on {point.name}?" }
  claim if succeeds { last keyboard.ask returned reply and reply == result }
  claim @is_lead_on_point == (old @is_lead_on_point or keyboard.ask returned :yes)

  reply = keyboard.ask("Is the return lead on {point.name}?")
  if reply is :yes { @is_lead_on_point = true }
  reply
}

// Measures and reads whatever is between the input and the return lead.
pub fn Rig.measure(edit self) -> Measurement { retries.measure(edit @adapter, @max_bits) }

// Splits what the rig has read. Bits that have no split are printed, and refused.
pub fn devices_in(bits: [Bool]) -> List<Code> {
  reading.split(bits) else {
    Console.print("The reading is {adapter.digits(bits)}")
    fail Refusal {
      reason: "no split fits, since a one bit starts an identity with fewer than 32 bits remaining",
    }
  }
}
