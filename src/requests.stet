// What a ship asks the office to send.
import bytes { Bytes }
import ./checked
import ./planner { Part }
import ./plans { Plan }
import ./runs { Run, covers, gaps_between, size_of }

// It names no ship and no edition, so it never expires. A step that lacks nothing is left out.
pub data Request { wanted: List<Wanted> }

// The bytes that one step lacks.
pub data Wanted { part: Part, gaps: List<Run> } where gaps.all(gap => gap.end <= part.size)

pub Request is Bytes { is_saved = true }

pub spec fn Request.asks_for(self, part: Part, at: Int) -> Bool {
  any step in @wanted { step.part == part and covers(step.gaps, at) }
}

pub fn Request.of_plan(plan: Plan) -> Request {
  claim every part: Part, at: Int {
    result.asks_for(part, at) == (plan.steps.has(part) and 0 <= at < part.size)
  }

  Request { wanted: plan.steps.map(part => Wanted { part, gaps: gaps_between(0, part.size, []) }) }
}

// Returns how many bytes it asks for.
pub fn Request.size(self) -> Int { @wanted.sum(step => size_of(step.gaps)) }

pub fn Request.encode(self) -> List<u8> {
  claim Request.decode(result) == self

  checked.encode(self)
}

pub fn Request.decode(file: [u8]) -> Request? { checked.decode<Request>(file) }
