// Why merging keeps every job, and leaves no two runs that would be cheaper as one.
part of merging

// Each group will be printed as one run, and no two would be cheaper as one.
pub spec fn are_merged(groups: [List<Job>], paper: Paper, setup: Setup) -> Bool {
  (every group in groups { not tariff.is_dearer_shared(group, paper, setup) })
    and every j in 0..groups.size {
      every i in 0..j { not are_cheaper_as_one(groups[i], groups[j], paper, setup) }
    }
}
