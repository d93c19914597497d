// The numbers of arrivals and of tails, so that a test of their bounds needn't trust `exceed`.
pub fn counts(prerequisites: Prerequisites) -> (Int, Int) {
  (prerequisites.arrivals_added, prerequisites.tails.size)
}
