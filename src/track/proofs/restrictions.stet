// What the helpers of `allowed_speeds` and `current` claim, and why that adds up to their own
// claims.
part of restrictions

spec fn is_limit_of(limit: Limit, defect: Defect, policy: Policy, now: Moment) -> Bool {
  not defect.is_cleared()
    and allows(defect, policy, now) == limit.speed
    and limit.stretch.from == max(policy.line.from, defect.window.from - policy.margin)
    and limit.stretch.to == min(policy.line.to, defect.window.to + policy.margin)
}

spec fn is_lowest_imposed(
  meter: Int,
  speed: Int,
  defects: [Defect],
  policy: Policy,
  now: Moment,
) -> Bool {
  speed <= policy.line_speed
    and (every defect in defects {
      every other: Int {
        if imposes(defect, policy, now, meter, other) { speed <= other }
      }
    })
    and (speed == policy.line_speed
      or any defect in defects { imposes(defect, policy, now, meter, speed) })
}

proof fn has_each_slow_section(restrictions: [Restriction], sections: [Limit], line_speed: Int) {
  require are_slow_sections(restrictions, sections, line_speed)
  claim every section in sections {
    every meter: Int, speed: Int {
      if section.stretch.has(meter) and section.speed <= speed < line_speed {
        holds_to(restrictions, meter, speed)
      }
    }
  }
}

spec fn is_cause(job: Job, register: Register, now: Moment, stretch: Stretch, speed: Int) -> Bool {
  register.defects.get(job.defect) is some(defect)
    and slows_to(defect, register.policy, now, stretch) is some(limit)
    and job.role == (if limit == speed { Role.governs } else { Role.underlies })
    and would_clear(job.tasks, defect)
}

// There's one job for each of the first `count` defects that slows the stretch, and no other.
spec fn are_causes(
  jobs: [Job],
  count: Int,
  register: Register,
  now: Moment,
  section: Limit,
) -> Bool {
  jobs.all_distinct(job => job.defect)
    and (every job in jobs {
      job.defect < count and is_cause(job, register, now, section.stretch, section.speed)
    })
    and every index, defect in register.defects {
      index >= count
        or slows_to(defect, register.policy, now, section.stretch) is none
        or has_job_for(jobs, index)
    }
}

spec fn is_mask(job: Job, defects: [Defect], causes: [Job]) -> Bool {
  defects.get(job.defect) is some(defect)
    and job.role is :masks
    and job.tasks == [Task.repair(defect.at, defect.due)]
    and not has_job_for(causes, job.defect)
    and any cause in causes {
      defects.get(cause.defect) is some(other) and may_mask(defect, other)
    }
}

spec fn has_masks_of(cause: Job, defects: [Defect], causes: [Job], masks: [Job]) -> Bool {
  defects.get(cause.defect) is some(other) and every index, defect in defects {
    not may_mask(defect, other) or has_job_for(causes, index) or has_job_for(masks, index)
  }
}

// There's one job for each other defect that may mask one of the causes, and no other.
spec fn are_masks(jobs: [Job], defects: [Defect], causes: [Job]) -> Bool {
  jobs.all_distinct(job => job.defect)
    and (every job in jobs { is_mask(job, defects, causes) })
    and every cause in causes { has_masks_of(cause, defects, causes, jobs) }
}

proof fn causes_and_masks_are_the_work(
  restriction: Restriction,
  register: Register,
  now: Moment,
  section: Limit,
  causes: [Job],
  masks: [Job],
) {
  require restriction.stretch == section.stretch, restriction.speed == section.speed
  require are_causes(causes, register.defects.size, register, now, section),
    are_masks(masks, register.defects, causes)
  require is_permutation(restriction.jobs, causes + masks)
  claim has_its_work(restriction, register, now)

  permutation_distinct(restriction.jobs, causes + masks, job => job.defect)
  prove every job in restriction.jobs { causes.has(job) or masks.has(job) }
  prove every job in causes { restriction.jobs.has(job) }
}

// It has each open one among the first `count` defects, under its kind, and no other.
spec fn lists_open(by_kind: Map<Text, List<Size>>, defects: [Defect], count: Int) -> Bool {
  (every kind, indexes in by_kind {
    every index in indexes {
      defects.get(index) is some(defect) and defect.status is :open and defect.kind == kind
    }
  })
    and every index, defect in defects {
      index >= count
        or defect.status is not :open
        or (by_kind.get(defect.kind) is some(indexes) and indexes.has(index))
    }
}

spec fn has_rising_windows(indexes: [Size], defects: [Defect]) -> Bool {
  every later in 0..indexes.size {
    every earlier in 0..later {
      defects.get(indexes[earlier]) is some(first)
        and defects.get(indexes[later]) is some(second)
        and first.window.from <= second.window.from
        and first.window.to <= second.window.to
    }
  }
}
