// What a result may blame, in terms of the board itself. These don't rest on what counts as an
// arrangement, so they can't be met by leaving the true one out.
import ./arrangement {
  Evidence, Fault, Move, Stage, Step, Walk, all_have, are_probes_in_order, fault_count, fits,
  has_fault, is_remaining, is_on_its_side, is_walk, may_hold, stage_after,
}

// Whether the technician's answer for the site bears the fault out, if a reading alone can't.
pub spec fn is_confirmed(evidence: Evidence, fault: Fault) -> Bool {
  match fault {
    :missing(site) => evidence.answers.get(:has_device(site)) == false
    :silent(site) => evidence.answers.get(:has_device(site)) == true
    else => true
  }
}

// How many devices the chain has before this site, if each listed one but that at `lost` is on it.
spec fn devices_before(evidence: Evidence, lost: Int, site: Int) -> Int {
  decreases site

  if not (0 < site <= evidence.sites.size) { return 0 }
  is_on_chain = site - 1 != lost and evidence.sites[site - 1].codes.size > 0
  devices_before(evidence, lost, site - 1) + if is_on_chain { 1 } else { 0 }
}

// Whether the reading, the answers and the probes are true of a board that's as its bill says,
// except that the site `lost` gives the chain nothing. That site may or may not have a device.
pub spec fn has_only_lost(evidence: Evidence, lost: Size) -> Bool {
  lost < evidence.sites.size
    and evidence.codes.size == devices_before(evidence, lost, evidence.sites.size)
    and (every device: Size { evidence.answers.get(:is_listed(device)) != false })
    and (every point, seen in evidence.probes {
      point.sites_above <= evidence.sites.size
        and seen == evidence.codes.size - devices_before(evidence, lost, point.sites_above)
    })
    and every site in 0..evidence.sites.size { site == lost or is_as_listed(evidence, lost, site) }
}

spec fn is_as_listed(evidence: Evidence, lost: Size, site: Size) -> Bool {
  listed = evidence.sites.get(site) else return false
  answer = evidence.answers.get(:has_device(site))
  if listed.codes.size == 0 { return answer != true }
  answer != false
    and evidence.codes.get(devices_before(evidence, lost, site)) is some(code)
    and listed.codes.has(code)
}

// The first `count` steps of the arrangement that such a board really has.
spec fn true_steps(evidence: Evidence, lost: Size, count: Int) -> [Step] {
  require has_only_lost(evidence, lost), 0 <= count <= evidence.sites.size
  decreases count
  claim is_walk(evidence, result) and result.size == count
  claim stage_after(evidence, result, count) is Stage { site, device, follows_unlisted: false }
    and site == count
    and device == devices_before(evidence, lost, count)
  claim fault_count(evidence, result) <= if lost < count { 1 } else { 0 }
  claim every fault: Fault {
    if has_fault(evidence, result, fault) { fault == :missing(lost) or fault == :silent(lost) }
  }

  if count == 0 { return [] }
  earlier = true_steps(evidence, lost, count - 1)
  site = count - 1
  move: Move = if site != lost and evidence.sites[site].codes.size > 0 {
    :holds
  } else if evidence.answers.get(:has_device(site)) == true {
    :silent
  } else {
    :empty
  }

  proof devices_add_up(evidence, lost, count, evidence.sites.size)
  prove if move is :holds {
    may_hold(evidence, site, devices_before(evidence, lost, site))
  } by {
    true_probes_allow(evidence, lost, site)
  }

  earlier + [Step { from: stage_after(evidence, earlier, site), move }]
}

proof fn devices_add_up(evidence: Evidence, lost: Size, site: Int, later: Int) {
  require 0 <= site <= later <= evidence.sites.size
  decreases later
  claim devices_before(evidence, lost, site) <= devices_before(evidence, lost, later)

  if site < later { devices_add_up(evidence, lost, site, later - 1) }
}

// A device that's in its site is on the right side of each point.
proof fn true_probes_allow(evidence: Evidence, lost: Size, site: Size) {
  require has_only_lost(evidence, lost), site < evidence.sites.size
  require site != lost, evidence.sites[site].codes.size > 0
  claim every point, seen in evidence.probes {
    is_on_its_side(evidence, site, devices_before(evidence, lost, site), point, seen)
  } by {
    // The count of devices never falls along the bill, and it rises at this site.
    if point.sites_above <= site {
      devices_add_up(evidence, lost, point.sites_above, site)
    } else {
      devices_add_up(evidence, lost, site + 1, point.sites_above)
    }
  }
}

// True probes never contradict each other, since the count of devices never falls along the bill.
pub proof fn true_probes_are_in_order(evidence: Evidence, lost: Size) {
  claim if has_only_lost(evidence, lost) { are_probes_in_order(evidence) }
}

// `known` is any remaining arrangement.
pub proof fn blames_only_the_lost(evidence: Evidence, known: [Step], lost: Size, fault: Fault) {
  require is_remaining(evidence, known)
  claim if has_only_lost(evidence, lost) and all_have(evidence, fault) {
    fault == :missing(lost) or fault == :silent(lost)
  }

  if not (has_only_lost(evidence, lost) and all_have(evidence, fault)) { return }
  truth = Walk { steps: true_steps(evidence, lost, evidence.sites.size) }
  prove fits(evidence, truth.steps)
  prove fault_count(evidence, known) >= 1

  // The true arrangement has one fault at most, so none has fewer, and it has whatever all have.
  prove is_remaining(evidence, truth.steps)
}
