import ./prerequisites { counts }

// Whether the backlog's jobs, the arrivals and the tails are each within the bound in NOTES.md.
pub fn is_waiting_work_bounded(volume: Volume) -> Bool {
  (arrivals, tails) = counts(volume.prerequisites)
  [volume.backlog.jobs.size, arrivals, tails].all(count => count <= 4 * volume.cache.capacity)
}
