// Why the planner leaves nothing out. Each need that it sees is supplied before the call that saw
// it returns, and nothing that it has found is ever taken back.
part of ancestry

spec fn has_name(forms: [Pattern], name: [Char]) -> Bool {
  any form in forms { form.has_name(name) }
}

spec fn calls_for(need: Need, name: [Char]) -> Bool {
  has_name(need.forms, name) and not need.spared.has(name)
}

spec fn Job.wants(self, name: [Char]) -> Bool { has_name(@wanted, name) and not @spared.has(name) }

spec fn Planner.asks_for(self, reading: Size, name: [Char]) -> Bool {
  any need in @seen { need.reading == reading and calls_for(need, name) }
}

// Whether the write is needed, and all that goes into one of its files has been asked for.
spec fn Planner.has_followed(self, survey: Survey, write: Size, made: List<Char>) -> Bool {
  opaque
  @found.writes.has(write)
    and (@has_met_circle or every step: Step {
      if step.write == write and step.made == made and step.is_real(survey) {
        @asks_for(step.reading, step.name)
      }
    })
}

spec fn Planner.has_made(self, survey: Survey, job: Job) -> Bool {
  opaque
  every made: List<Char> {
    if job.wants(made) { @has_followed(survey, job.write, made) }
  }
}

// Whether each write that may give the need one of its names has been followed.
spec fn Planner.has_traced(self, survey: Survey, need: Need) -> Bool {
  opaque
  every name: List<Char> {
    every write: Size {
      if calls_for(need, name) and may_give(survey, @ignored, write, need.reading, name) {
        @has_followed(survey, write, name)
      }
    }
  }
}

spec fn Planner.has_supplied(self, survey: Survey, need: Need) -> Bool {
  @found.settles(survey, need) and @has_traced(survey, need)
}

spec fn Planner.includes(self, before: Planner) -> Bool {
  @ignored == before.ignored
    and (if before.has_met_circle { @has_met_circle })
    and (every need in before.seen { @seen.has(need) })
    and (every write in before.found.writes { @found.writes.has(write) })
    and (every file in before.found.originals { @found.originals.has(file) })
    and every need in before.found.missing { @found.missing.has(need) }
}

// Whether nothing that was missing is dropped, and all that's added lacks an original.
spec fn only_adds(survey: Survey, before: [Need], after: [Need]) -> Bool {
  (every need in before { after.has(need) })
    and every need in after { before.has(need) or need.lacks_original(survey) }
}

// Whether it has all that it had before, and has supplied each need that it has seen since.
spec fn Planner.grows_from(self, survey: Survey, before: Planner) -> Bool {
  opaque
  @includes(before)
    and (every need in @seen { before.seen.has(need) or @has_supplied(survey, need) })
    and every need in @found.missing {
      before.found.missing.has(need) or need.lacks_original(survey)
    }
}

proof fn staying_followed(survey: Survey, before: Planner, after: Planner) {
  require after.includes(before)
  claim every write: Size {
    every made: List<Char> {
      if before.has_followed(survey, write, made) { after.has_followed(survey, write, made) }
    }
  }
}

proof fn staying_made(survey: Survey, before: Planner, after: Planner) {
  require after.grows_from(survey, before)
  claim after.includes(before)
  claim every job: Job {
    if before.has_made(survey, job) { after.has_made(survey, job) }
  }
}

proof fn staying_supplied(survey: Survey, before: Planner, after: Planner, need: Need) {
  require after.includes(before), before.has_supplied(survey, need)
  claim after.has_supplied(survey, need)

  staying_followed(survey, before, after)
  unfold before.has_traced(survey, need)
  unfold after.has_traced(survey, need)
}

proof fn growing(survey: Survey, first: Planner, second: Planner, third: Planner) {
  require second.grows_from(survey, first), third.grows_from(survey, second)
  claim third.grows_from(survey, first)

  unfold third.grows_from(survey, second)
  prove every need in second.seen { first.seen.has(need) or third.has_supplied(survey, need) } by {
    staying_supplied(survey, second, third, need)
  }

  unfold third.grows_from(survey, first)
}

proof fn seeing_nothing_new(survey: Survey, before: Planner, after: Planner) {
  require after.includes(before),
    after.seen == before.seen,
    after.found.missing == before.found.missing
  claim after.grows_from(survey, before)
}

// Once every need is supplied, a chain can't get out of what was found.
proof fn following_a_chain(planner: Planner, survey: Survey, result_name: [Char], chain: [Step]) {
  require not planner.has_met_circle, is_chain(survey, planner.ignored, result_name, chain)
  require every need in planner.seen { planner.has_supplied(survey, need) }
  require planner.has_followed(survey, chain[0].write, chain[0].made)

  spec last = chain[chain.size - 1]
  claim planner.found.writes.has(last.write) and planner.asks_for(last.reading, last.name)

  prove last.is_real(survey)
  if chain.size > 1 {
    earlier = chain[chain.size - 2]
    following_a_chain(planner, survey, result_name, chain[..chain.size - 1])
    prove may_give(survey, planner.ignored, last.write, earlier.reading, earlier.name)
    prove every need in planner.seen {
      if need.reading == earlier.reading and calls_for(need, earlier.name) {
        planner.has_followed(survey, last.write, last.made)
      }
    } by {
      unfold planner.has_traced(survey, need)
    }
  }
}

proof fn reaching_its_writes(planner: Planner, survey: Survey, step: Step) {
  require planner.asks_for(step.reading, step.name),
    every need in planner.seen { planner.has_supplied(survey, need) }
  claim every write: Size {
    if may_give(survey, planner.ignored, write, step.reading, step.name) {
      planner.found.writes.has(write)
    }
  }
}

proof fn accounting(planner: Planner, survey: Survey, result_name: [Char]) {
  require not planner.has_met_circle,
    every need in planner.seen { planner.has_supplied(survey, need) }
  require every write in 0..survey.writes.size {
    every made: List<Char> {
      if made == result_name and survey.writes[write].admits(made) {
        planner.has_followed(survey, write, made)
      }
    }
  }

  claim planner.found.is_complete(survey, planner.ignored, result_name)

  prove every chain: List<Step> {
    if is_chain(survey, planner.ignored, result_name, chain) {
      planner.found.accounts_for(survey, planner.ignored, chain[chain.size - 1])
    }
  } by {
    following_a_chain(planner, survey, result_name, chain)
    reaching_its_writes(planner, survey, chain[chain.size - 1])
  }
}

// A need is seen and settled first, and its jobs are done afterward.
proof fn supplying(
  survey: Survey,
  first: Planner,
  settled: Planner,
  last: Planner,
  need: Need,
  jobs: [Job],
) {
  require settled.includes(first), settled.seen.has(need), settled.found.settles(survey, need)
  require every each in settled.seen { each == need or first.seen.has(each) }
  require every each in settled.found.missing {
    first.found.missing.has(each) or each.lacks_original(survey)
  }

  require last.grows_from(survey, settled), every job in jobs { last.has_made(survey, job) }
  require every name: List<Char> {
    every write: Size {
      if calls_for(need, name) and may_give(survey, first.ignored, write, need.reading, name) {
        any job in jobs { job.write == write and job.wants(name) }
      }
    }
  }

  claim last.grows_from(survey, first) and last.seen.has(need)

  unfold last.grows_from(survey, settled)
  prove every job in jobs {
    every made: List<Char> {
      if job.wants(made) { last.has_followed(survey, job.write, made) }
    }
  } by {
    unfold last.has_made(survey, job)
  }

  prove last.ignored == first.ignored
  prove every name: List<Char> {
    every write: Size {
      if calls_for(need, name) and may_give(survey, first.ignored, write, need.reading, name) {
        last.has_followed(survey, write, name)
      }
    }
  }

  prove last.has_traced(survey, need) by { unfold last.has_traced(survey, need) }
  prove last.found.settles(survey, need)
  unfold last.grows_from(survey, first)
}

pub proof fn staying_complete(
  survey: Survey,
  ignored: Set<Feed>,
  result_name: [Char],
  before: Ancestry,
  after: Ancestry,
) {
  require before.is_complete(survey, ignored, result_name)
  require after.writes == before.writes, after.originals == before.originals
  require every need in before.missing { after.missing.has(need) }
  claim after.is_complete(survey, ignored, result_name)

  prove every need: Need {
    if before.settles(survey, need) { after.settles(survey, need) }
  }
}
