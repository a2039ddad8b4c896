fn plateau() -> Costs { Costs([12, 1, 1, 0]) }

expect [0, 1, 2, 3, Int.max_value()].map(rules => plateau().at(rules)) == [12, 1, 1, 0, 0]
expect [1, 2, 3, Int.max_value()].map(rules => plateau().saving_at(rules)) == [11, 0, 1, 0]
expect plateau().most() == 3 and plateau().least() == 0
expect plateau().plus(5) == Costs([17, 6, 6, 5])
