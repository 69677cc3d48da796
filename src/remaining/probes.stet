// How a probe at each test point would divide the remaining arrangements.
part of remaining

// Returns, for each test point, how many arrangements the worst outcome of a probe there would
// keep.
pub fn Remaining.most_kept(self, points: [TestPoint]) -> List<Nat> {
  claim result.size == points.size

  ways_to = @ways_to()
  points.map(point => @most_kept_at(point.sites_above, ways_to))
}

// An outcome says which device is the first that the point sees. The arrangements that it keeps are
// each way to place the earlier devices above the point, with each way to place the rest below it.
//
// A walk gets to `site` just after the last device that a site above holds. If unlisted devices
// come next, it also fits the outcomes that put those above the point, so its ways are carried past
// them. An outcome at which no walk arrives only keeps some of those that the one before it keeps.
fn Remaining.most_kept_at(self, site: Size, ways_to: Map<Stage, Nat>) -> Nat {
  var most = Nat.zero(), ways_above = Nat.zero()
  Window { first, end } = @distances.devices_at(site)
  for device in first..end {
    if ways_to.get(Stage { site, device }) is some(arriving) {
      ways_above = ways_above.add(arriving)
      kept = ways_above.mul(ways_at(@ways_from, Stage { site, device }))
      if kept.compare(most) > 0 { most = kept }
    }

    if not @distances.can_pass_over(site, device) { ways_above = Nat.zero() }
  }

  most
}

// Whether the arrangements disagree on what the point sees, so that no outcome would keep them all.
pub fn Remaining.disagree_at(self, point: TestPoint) -> Bool {
  claim result == is_worth_probing(@evidence(), point)

  device_count = @evidence().codes.size
  var last_above = -1, first_below = device_count
  for at, step in @steps {
    invariant every seen in 0..=device_count {
      fits_probe(@evidence(), @steps[..at], point, seen)
        == (last_above < device_count - seen <= first_below)
    }

    if step.move is not :holds { continue }
    if step.from.site < point.sites_above {
      last_above = max(last_above, step.from.device)
    } else {
      first_below = min(first_below, step.from.device)
    }
  }

  prove every seen in 0..=device_count {
    rules_out_any(@evidence(), point, seen) == not fits_probe(@evidence(), @steps, point, seen)
  } by {
    rules_out_if_a_step_strays(self, point, seen)
  }

  // If they agree, this is an outcome that keeps them all.
  prove if last_above < first_below {
    not rules_out_any(@evidence(), point, device_count - first_below)
  }

  first_below <= last_above
}
