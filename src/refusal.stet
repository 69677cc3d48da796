// Why a command couldn't be carried out, and what to try next.
pub data Refusal { reason: Text, advice: Text? = none }

// A scan would throw a reading or a broken chain away, so this advice is only for having neither.
pub spec fn Refusal.advises_scan(self) -> Bool { @reason == "there's no reading; type scan first" }

pub const no_reading = Refusal { reason: "there's no reading; type scan first" }

pub const output_stuck = Refusal {
  reason: "the output is stuck, so there's no reading; type bisect to probe for the break",
}

pub const no_answer = Refusal { reason: "there's no answer to withdraw" }
