// A family's findings, packed to wait until their rows are printed. From one sea level to the next
// they mostly stay the same, or a few sections join a list, so only the changes are kept.
import ./findings { Findings }
import ./positions { Positions }
import ./readings
import ./safety { Verdict }
import ./units { Clearance }

// What a row says before its lists. The clearance is in millimeters.
pub data Brief { verdict: Verdict, first_too_close: u32?, weakest: u32, clearance: i32 }

pub fn Brief.of(found: Findings, required: Clearance) -> Brief {
  claim result.verdict == found.margin.verdict(required), Int(result.weakest) == found.weakest
  claim result.first_too_close.map(i => Size(i)) == found.first_too_close
  claim 0 <= found.margin.clearance - Int(result.clearance) * 1000 < 1000

  Brief {
    verdict: found.margin.verdict(required),
    first_too_close: found.first_too_close.map(i => u32(i)),
    weakest: u32(found.weakest),
    clearance: i32(readings.clearance_millimeters(found.margin.clearance)),
  }
}

pub type History {
  // The first member's lists.
  overtopped: Positions,
  flagged: Positions,

  // Each of these is twice the position of a section that joins or leaves a list, plus 1 if that's
  // the flagged list.
  flips: List<u32>,
  versions: List<Version>,
  changes: u64,  // a bit for each member that starts a version
}

type Version { brief: Brief, flip_count: u32 }

// `findings_of` returns a member's findings.
pub fn History.new(size: Size, required: Clearance, findings_of: fn(Size) -> Findings) -> History {
  require 1 <= size <= 64

  first = findings_of(0)
  var flips = List<u32>(), changes: u64 = 1, last = copy first
  var versions: List<Version> = [Version { brief: Brief.of(first, required), flip_count: 0 }]
  for member in 1..size {
    found = findings_of(member)
    last.overtopped.each_difference(found.overtopped, i => flips.push(u32(2 * i)))
    last.flagged.each_difference(found.flagged, i => flips.push(u32(2 * i + 1)))
    version = Version { brief: Brief.of(found, required), flip_count: u32(flips.size) }
    if versions.last() != version {
      versions.push(version)
      changes |= u64(1) << member
    }

    last = found
  }

  // The copies have no spare room.
  History {
    overtopped: first.overtopped,
    flagged: first.flagged,
    flips: copy flips[..],
    versions: copy versions[..],
    changes,
  }
}

// Returns a member's brief, and sets the two lists to its own.
pub fn History.recall(
  self,
  member: Size,
  edit overtopped: Positions,
  edit flagged: Positions,
) -> Brief {
  require member < 64

  version = @versions[(@changes <<% (63 - member)).count_ones() - 1]
  overtopped.copy_from(@overtopped)
  flagged.copy_from(@flagged)
  for flip in @flips[..Int(version.flip_count)] {
    if flip % 2 == 0 { overtopped.flip(flip / 2) } else { flagged.flip(flip / 2) }
  }

  version.brief
}
