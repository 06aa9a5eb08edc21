// A download plan, as the office sends it to a ship.
import bytes { Bytes }
import ./checked
import ./editions { Edition }
import ./planner { Part, total_size }

// Only a ship that holds `start` can follow it.
pub data Plan { start: Edition, steps: List<Part> }

pub Plan is Bytes { is_saved = true }

pub fn Plan.encode(self) -> List<u8> { checked.wrap(bytes.encode(self)) }

pub fn Plan.decode(file: [u8]) -> Plan? { bytes.try_decode<Plan>(try checked.unwrap(file)) }

pub fn Plan.describe(self) -> Text {
  final = @steps.last() else return "edition {@start.number} needs no download\n"
  cost = "{total_size(@steps)} bytes in {@steps.size.with_noun("step", "steps")}"
  var text = "edition {@start.number} to {final.to}: {cost}\n"
  for step in @steps { text.add("  {step}: {step.size} bytes\n") }
  text
}
