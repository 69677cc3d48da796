// What a result may blame, in terms of the board itself. These don't rest on what counts as an
// arrangement, so they can't be met by leaving the true one out.
import ./arrangement { Evidence, Fault }

// Whether the technician's answer for the site bears the fault out, if a reading alone can't.
pub spec fn is_confirmed(evidence: Evidence, fault: Fault) -> Bool {
  match fault {
    :missing(site) => evidence.answers.get(:has_device(site)) == false
    :silent(site) => evidence.answers.get(:has_device(site)) == true
    else => true
  }
}

// How many devices the chain has before this site, if each listed one but that at `lost` is on it.
spec fn devices_before(evidence: Evidence, lost: Int, site: Int) -> Int {
  decreases site

  if not (0 < site <= evidence.sites.size) { return 0 }
  is_on_chain = site - 1 != lost and evidence.sites[site - 1].codes.size > 0
  devices_before(evidence, lost, site - 1) + if is_on_chain { 1 } else { 0 }
}

// Whether the reading and the answers are true of a board that's as its bill says, except that the
// site `lost` gives the chain nothing. That site may or may not have a device.
pub spec fn has_only_lost(evidence: Evidence, lost: Size) -> Bool {
  lost < evidence.sites.size
    and evidence.codes.size == devices_before(evidence, lost, evidence.sites.size)
    and (every device: Size { evidence.answers.get(:is_listed(device)) != false })
    and every site in 0..evidence.sites.size { site == lost or is_as_listed(evidence, lost, site) }
}

spec fn is_as_listed(evidence: Evidence, lost: Size, site: Size) -> Bool {
  listed = evidence.sites.get(site) else return false
  answer = evidence.answers.get(:has_device(site))
  if listed.codes.size == 0 { return answer != true }
  answer != false
    and evidence.codes.get(devices_before(evidence, lost, site)) is some(code)
    and listed.codes.has(code)
}
