// The commands, and what the names and numbers in them stand for.
import big { Nat }
import ./arrangement { Evidence }
import ./bill { Bill, TestPoint }
import ./refusal { Refusal }
import ./remaining { Remaining }

pub const help = """
  measure          measure the chain's length
  scan             measure and read the chain, and list the arrangements that fit
  ask              answer questions until none is left that would narrow it down
  check SITE       answer the question about one site, even if it isn't in doubt
  check device N   do the same for a device of the reading
  probe POINT      scan with the return lead on a test point
  bisect           probe one point after another, while that would narrow it down
  answers          list your answers and probes
  undo             withdraw your last answer or probe
  list [N]         list the remaining arrangements, from number N on
  show [N]         lay out arrangement N site by site, or one from a menu
  result           name what's missing, silent or extra, or where the chain is broken
  help             show this
  quit             leave
  """

// The caller deals with `quit` and with a blank line.
pub type Command = measure | scan | help | inquiry(Inquiry)

// A command about what the last scan found. A number is kept as it was typed, since only a reading
// can say what it stands for.
pub type Inquiry =
  | ask
  | check_site(site: Size)
  | check_device(number: Text)
  | probe(TestPoint)
  | bisect
  | answers
  | undo
  | list(number: Text?)
  | show(number: Text?)
  | result

pub fn parse(words: [Str], bill: Bill) -> Command {
  match words {
    ["measure"] => :measure
    ["scan"] => :scan
    ["help"] => :help
    else => :inquiry(parse_inquiry(words, bill))
  }
}

fn parse_inquiry(words: [Str], bill: Bill) -> Inquiry {
  match words {
    ["ask"] => :ask
    ["check", name] => :check_site(site_named(bill, name))
    ["check", "device", number] => :check_device(number)
    ["probe", name] => :probe(point_named(bill, name))
    ["bisect"] => :bisect
    ["answers"] => :answers
    ["undo"] => :undo
    ["list"] => :list(none)
    ["list", number] => :list(number)
    ["show"] => :show(none)
    ["show", number] => :show(number)
    ["result"] => :result
    else => fail Refusal { reason: "that isn't a command; type help to list them" }
  }
}

fn site_named(bill: Bill, name: Str) -> Size {
  bill.sites.find_where(listed => listed.name.equals_no_case_ascii(name))
    else fail Refusal { reason: "the bill has no site named {name}" }
}

fn point_named(bill: Bill, name: Str) -> TestPoint {
  bill.points.first_where(listed => listed.name.equals_no_case_ascii(name))
    else fail Refusal { reason: "the bill has no test point named {name}" }
}

// Turns a number as it's printed, counting from 1, into a position.
fn parse_position(number: Str) -> Nat? {
  (try Nat.parse_decimal(number, max_digits: number.size)).checked_sub(Nat.from_u64(1))
}

pub fn arrangement_numbered(remaining: Remaining, number: Str) -> Nat {
  // Each number from 1 to the count stands for the arrangement at that place in the list.
  claim every typed: Nat {
    if number == decimal(typed.value()) {
      succeeds == (1 <= typed.value() <= remaining.count().value())
        and if succeeds { result.value() == typed.value() - 1 }
    }
  }

  if parse_position(number) is some(position) and position.compare(remaining.count()) < 0 {
    return position
  }

  fail Refusal { reason: "no arrangement is numbered {number}" }
}

pub fn device_numbered(evidence: Evidence, number: Str) -> Size {
  if parse_position(number)?.to_u64() is some(device) and device < u64(evidence.codes.size) {
    return Int(device)
  }

  fail Refusal { reason: "no device is numbered {number}" }
}
