// No way of sharing a budget saves more than the largest savings of the two halves do.

part of scores
