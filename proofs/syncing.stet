// How what a summary lacks bears on what its store would say to a version.

part of versions

pub proof fn lacking_means_unknown<T: Owned>(
  summary: Summary,
  theirs: Versions<T>,
  ours: Versions<T>,
  version: Version<T>,
) {
  require summary.is_of(theirs)

  claim every entry in 0..ours.clocks.size {
    if ours.is_version(entry, version) {
      summary.lacks(ours, entry)
        == (summary.start <= version.record < summary.end and not theirs.knows(version))
    }
  } by {
    if ours.is_version(entry, version) {
      prove every clock in 0..summary.owners.size {
        every at in 0..theirs.clocks.size {
          if theirs.has_clock(at, summary.clocks, summary.owners, clock) {
            ours.is_included_in(entry, summary.clocks, clock)
              == theirs.clocks.includes(at, version.counters)
          }
        }
      }
    }
  }
}

pub proof fn known_stays_known<T: Owned>(
  now: Versions<T>,
  before: Versions<T>,
  version: Version<T>,
) {
  require before.knows(version)
  require every was in 0..before.clocks.size {
    any entry in 0..now.clocks.size { now.supersedes(entry, before, was) }
  }

  claim now.knows(version)
  claim version.record < now.records() and now.clocks.knows_copies(version.counters)
}

pub proof fn like_summaries_agree<T: Owned>(summary: Summary, other: Summary, store: Versions<T>) {
  require summary.is_like(other), other.is_of(store)

  claim summary.is_of(store)

  prove every entry in 0..store.clocks.size {
    every clock in 0..summary.owners.size {
      store.has_clock(entry, summary.clocks, summary.owners, clock)
        == store.has_clock(entry, other.clocks, other.owners, clock)
    }
  }
}
