part of negotiation

proof fn outlines_match(a: Depot, at_a: [Proposal], b: Depot, at_b: [Proposal], neighbor: Str) {
  require leave_same_freedom(a, at_a, b, at_b, neighbor)
  claim if outline_of(a, at_a, a.shared_with(neighbor)) returns first {
    if outline_of(b, at_b, b.shared_with(neighbor)) returns second { first == second }
  } by {
    outline.shows_only_the_freedom(
      combine(a, at_a),
      known_events(a.shared_with(neighbor)),
      combine(b, at_b),
      known_events(b.shared_with(neighbor)),
    )
  }
}
