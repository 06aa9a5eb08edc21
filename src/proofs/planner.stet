// Why the plan is the smallest: no single part improves on the table of ways onward, so by
// induction no route does.
part of planner

// Each entry names a kept part and counts the bytes from there to the latest edition.
spec fn are_real_ways(onward: [Onward?], kept: [Part], latest: Int) -> Bool {
  0 <= latest
    and onward.size == latest + 1
    and is_within(onward, latest, 0)
    and every edition in 0..=latest {
      if onward[edition] is some(way) {
        if way.step is some(step) {
          kept.has(step)
            and step.from == edition
            and step.to <= latest
            and onward[step.to] is some(rest)
            and way.bytes == step.size + rest.bytes
        } else {
          edition == latest and way.bytes == 0
        }
      }
    }
}

spec fn is_within(onward: [Onward?], edition: Int, bytes: Int) -> Bool {
  0 <= edition < onward.size and onward[edition] is some(way) and way.bytes <= bytes
}

// Beginning with this part is no better than what the table has.
spec fn is_no_gain(onward: [Onward?], part: Part) -> Bool {
  part.to < onward.size
    and if onward[part.to] is some(rest) { is_within(onward, part.from, part.size + rest.bytes) }
}

spec fn can_do_within(onward: [Onward?], held: Int, bytes: Int) -> Bool {
  is_within(onward, held, bytes) or is_within(onward, 0, bytes)
}

proof fn no_route_is_cheaper(onward: [Onward?], kept: [Part], route: [Part], held: Int, goal: Int) {
  require is_within(onward, goal, 0), every part in kept { is_no_gain(onward, part) }
  require is_route(route, kept, held, goal)
  claim can_do_within(onward, held, bytes_of(route))

  if route.first() is some(step) { no_route_is_cheaper(onward, kept, route[1..], step.to, goal) }
}
