// A download plan, as the office sends it to a ship.
import bytes { Bytes }
import ./checked
import ./editions { Digest, Edition }
import ./planner { Part, total_size }

// The start of an edition's digest. With its length, it takes 16 bytes of a plan's file.
pub type Fingerprint = [u8; 15]

pub fn fingerprint_of(digest: Digest) -> Fingerprint {
  claim result[..] == digest[..15]

  var fingerprint: Fingerprint = [0; 15]
  for at in 0..fingerprint.size { fingerprint[at] = digest[at] }
  fingerprint
}

// The ship may be past `start` by the time that the plan comes, so it has a fingerprint of each
// edition after that, up to its end. An earlier release's plan has none.
pub data Plan { start: Edition, steps: List<Part>, fingerprints: List<Fingerprint> = [] }

pub Plan is Bytes { is_saved = true }

pub fn Plan.is_late_for(self, held: Size) -> Bool { @start.number < held }

// Returns the steps that a ship which holds this edition skips, and those that are left.
pub fn Plan.split_at(self, held: Size) -> (List<Part>, List<Part>) {
  if not @is_late_for(held) { return ([], @steps) }
  (@steps.filter(step => step.to <= held), @steps.filter(step => step.to > held))
}

// Whether the plan shows that its office has other rows under this edition's number. It shows
// nothing of an edition that's before its start, or that it has no fingerprint of.
pub fn Plan.contradicts(self, edition: Edition) -> Bool {
  if edition.number < @start.number { return false }
  if edition.number == @start.number { return edition != @start }

  theirs = @fingerprints.get(edition.number - @start.number - 1) else return false
  theirs != fingerprint_of(edition.digest)
}

pub fn Plan.encode(self) -> List<u8> { checked.encode(self) }

pub fn Plan.decode(file: [u8]) -> Plan? { checked.decode<Plan>(file) }

pub fn Plan.describe(self) -> Text {
  final = @steps.last() else return "edition {@start.number} needs no download\n"
  cost = "{total_size(@steps)} bytes in {@steps.size.with_noun("step", "steps")}"
  var text = "edition {@start.number} to {final.to}: {cost}\n"
  for step in @steps { text.add("  {step}: {step.size} bytes\n") }
  text
}
