// Finds out in one pass that the answers and probes contradict each other. The search alone would
// only learn that from its last and largest round.
part of distances

// Whether the devices that are said to be listed can't each be given a site, in order. Nothing else
// rules out every walk, since any other device may be unlisted, and any site empty or silent.
fn Distances.runs_out_of_sites(self) -> Bool {
  claim if result { fewest_from(@evidence, start) is none }

  // Each takes the last site that it can, which leaves the most for those before it.
  var taken = @evidence.sites.size
  for device in reverse 0..@evidence.codes.size {
    // A walk that has passed the site last taken has left too few for the devices that are done.
    invariant is_too_late(@evidence, taken + 1, device)

    if @evidence.answers.get(:is_listed(device)) != true { continue }
    site = @last_site_for(device, taken)
    spec first = if site is some(found) { found + 1 } else { 0 }
    prove every from: Stage {
      if from.site >= first and from.device <= device { fewest_from(@evidence, from) is none }
    } by {
      cannot_get_past(@evidence, device, first, taken, from)
    }

    taken = site else return true
  }

  false
}

// Returns the last site before `end` that the answers and probes let hold this device.
fn Distances.last_site_for(self, device: Size, end: Size) -> Size? {
  require device < @evidence.codes.size, end <= @evidence.sites.size
  claim if result is some(site) { site < end }
  claim every site in 0..end {
    if can_hold(@evidence, site, device) { result is some(last) and site <= last }
  }

  for site in reverse 0..end {
    if @windows[site].has(device) and @evidence.answers.get(:has_device(site)) != false {
      return site
    }
  }

  none
}

// The rest of this file proves that the shortcut never hides an arrangement.

spec fn can_hold(evidence: Evidence, site: Size, device: Size) -> Bool {
  is_possible(evidence, Step { from: Stage { site, device }, move: :holds })
}

// Whether no walk can end that has reached this site, and hasn't passed this device.
spec fn is_too_late(evidence: Evidence, site: Int, device: Int) -> Bool {
  every from: Stage {
    if from.site >= site and from.device <= device { fewest_from(evidence, from) is none }
  }
}

// A listed device has to be held, and from `first` on, any site that could hold it is too late.
proof fn cannot_get_past(evidence: Evidence, device: Size, first: Size, end: Size, from: Stage) {
  require device < evidence.codes.size, evidence.answers.get(:is_listed(device)) == true
  require is_too_late(evidence, end + 1, device + 1)
  require every site in first..end { not can_hold(evidence, site, device) }
  decreases evidence.sites.size - from.site + evidence.codes.size - from.device
  claim if from.site >= first and from.device <= device { fewest_from(evidence, from) is none }

  holds = Step { from, move: :holds }
  empty = Step { from, move: :empty }
  unlisted = Step { from, move: :unlisted }
  if evidence.has_room_for(holds) { cannot_get_past(evidence, device, first, end, holds.to()) }
  if evidence.has_room_for(empty) { cannot_get_past(evidence, device, first, end, empty.to()) }
  if evidence.has_room_for(unlisted) {
    cannot_get_past(evidence, device, first, end, unlisted.to())
  }
}
