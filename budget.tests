import ./nodes { Node }

pub fn span(start: Size, end: Size, gain: Int) -> Candidate {
  Candidate { node: Node { start, end, depth: 0 }, gain }
}

// One wide rule gains 10. Two narrow ones gain less than that, and three gain more.
fn plateau() -> List<Candidate> {
  [span(0, 1, 4), span(2, 3, 4), span(3, 4, 4), span(0, 4, 10)]
}

fn planned(candidates: [Candidate], limit: Int) -> Plan {
  best_plan(candidates, limit, Int.max_value())
}

expect planned([], 5) == Plan { gains: [0], chosen: [] }
expect planned(plateau(), 0) == Plan { gains: [0], chosen: [] }

test "a rule that adds nothing isn't spent" {
  expect planned(plateau(), 2) == Plan { gains: [0, 10], chosen: [span(0, 4, 10)] }
}

test "the search goes on past a rule that adds nothing" {
  expect planned(plateau(), each(3, 4, Int.max_value()))
    == Plan { gains: [0, 10, 10, 12], chosen: [span(0, 1, 4), span(2, 3, 4), span(3, 4, 4)] }
}

test "a node that only ties with its child isn't taken" {
  expect planned([span(0, 1, 4), span(0, 2, 4)], 1).chosen == [span(0, 1, 4)]
}

test "the best are found among more candidates than a word has bits" {
  candidates = List.filled_by(200, at => span(at, at + 1, 1 + at * 7 % 200))
  best = planned(candidates, 3)
  expect best.gains == [0, 200, 399, 597]
  expect best.chosen == candidates.filter(candidate => candidate.gain >= 198)
}

test "the best gain of all takes the fewest rules that have it" {
  expect rules_needed([]) == 0 and rules_needed(plateau()) == 3
  expect rules_needed([span(0, 1, 4), span(1, 2, 4), span(0, 2, 8)]) == 1
}
