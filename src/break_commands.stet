// What the commands do after a scan has found the output stuck.
import io
import ./bill { Bill, TestPoint }
import ./broken_chain { BrokenChain, shows_break }
import ./chain { is_sound_chain }
import ./command { Inquiry }
import ./refusal { Refusal, no_answer, output_stuck }
import ./rig { Rig, devices_in }
import ./wording

pub fn run(edit broken: BrokenChain, edit rig: Rig, bill: Bill, inquiry: Inquiry) {
  claim if fails Refusal(refusal) { not refusal.advises_scan() }

  match inquiry {
    :probe(point) => probe(edit broken, edit rig, bill, point)
    :bisect => bisect(edit broken, edit rig, bill)
    :answers => print_answers(broken)
    :undo => undo(edit broken, bill)
    :result => print_result(broken, bill)
    :ask | :check_site(_) | :check_device(_) | :list(_) | :show(_) => fail output_stuck
  }
}

fn probe(edit broken: BrokenChain, edit rig: Rig, bill: Bill, point: TestPoint) {
  if rig.confirm_point(point) is not :yes { return }
  test_liveness(edit broken, edit rig, bill, point)
  print_result(broken, bill)
}

fn bisect(edit broken: BrokenChain, edit rig: Rig, bill: Bill) {
  var unskipped = copy bill.points
  while broken.next_point(unskipped) is some(point) {
    match rig.confirm_point(point) {
      :yes => test_liveness(edit broken, edit rig, bill, point)
      :no | :skip => unskipped.retain(other => other != point)
      :stop => break
    }
  }

  print_result(broken, bill)
}

// The lead has to be on the point.
fn test_liveness(edit broken: BrokenChain, edit rig: Rig, bill: Bill, point: TestPoint) {
  claim if succeeds {
    last is_live_at_lead returned found and broken.probes.get(point) == found
  }

  // Nothing is recorded or lost without a good scan.
  claim if fails { identical(broken, old broken) }

  is_live = is_live_at_lead(edit rig, bill)
  Console.print(wording.liveness(point, is_live))
  broken.record_probe(point, is_live)
}

fn is_live_at_lead(edit rig: Rig, bill: Bill) -> Bool {
  claim if succeeds and result {
    last chain.measure returned found and found.reading is not none
  }

  claim if succeeds and not result {
    any chain.measure failed chain.Problem(problem) { shows_break(problem, bill, rig.max_bits) }
  }

  // A sound chain within the limit is never taken for a dead one.
  claim every captured: List<Bool> {
    if succeeds and is_sound_chain(captured) and captured.size <= rig.max_bits { result }
  }

  bits = rig.measure().agreed_reading() catch chain.Problem(problem) {
    if shows_break(problem, bill, rig.max_bits) { return false }
    fail problem
  }

  _ = devices_in(bits)  // Bits that have no split fail a probe, as they do a scan.
  true
}

fn print_answers(broken: BrokenChain) {
  for point, is_live in broken.probes { Console.print(wording.liveness(point, is_live)) }
  if broken.probes.is_empty() { Console.print(wording.no_answers) }
}

fn undo(edit broken: BrokenChain, bill: Bill) {
  last = broken.probes.entry_list().last() else fail no_answer
  Console.print("Withdrawn: {wording.liveness(last.key, last.value)}")
  broken.withdraw(last.key)
  if not broken.probes.is_empty() { print_result(broken, bill) }
}

fn print_result(broken: BrokenChain, bill: Bill) {
  // What's printed is the conclusion from the probes as they now stand.
  claim if succeeds {
    wording.break_conclusion(bill, broken) is some(text) and io.printed() == text.bytes + ['\n']
  }

  claim succeeds == (not broken.probes.is_empty() and broken.stretch() is not none)
  claim if fails { Console.print never called }
  claim if fails Refusal(refusal) { not refusal.advises_scan() }

  if broken.probes.is_empty() { fail output_stuck }  // A stuck output alone is no diagnosis.
  conclusion = wording.break_conclusion(bill, broken) else fail Refusal {
    reason: "no break fits your answers, since a live point is above a dead one; see answers, and then undo or probe one",
  }

  Console.print(conclusion)
}
