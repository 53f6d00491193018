// The speeds that a register's defects allow, and the work that would lift each restriction.
import ./defect { Defect, readings_in }
import ./policy { Policy, Reading, Speed }
import ./register { Register }
import ./speeds { Limit }
import ./stretch { Meter, Stretch }

// A stretch with one speed, which is below the line speed. Once all of its jobs are done, it's back
// at the line speed.
pub data Restriction { stretch: Stretch, speed: Speed, jobs: List<Job> }

pub data Job {
  defect: Size,  // An index among the register's defects.
  role: Role,
  tasks: List<Task>,
}

pub type Role =
  | governs    // It sets the restriction's speed.
  | underlies  // It has a milder limit here, which would remain.
  | masks      // Its findings could fall in another job's window, and spoil the measurement.

pub type Task = repair(at: Meter, due: Moment) | measure(Stretch)

// The defect hasn't cleared, its grade has this speed, and the meter is within the margin of it.
spec fn imposes(defect: Defect, policy: Policy, meter: Int, speed: Int) -> Bool {
  defect.status is not :cleared(_)
    and defect.grade < policy.grades.size
    and policy.grades[defect.grade].speed is some(limit)
    and limit == speed
    and defect.window.from - policy.margin <= meter <= defect.window.to + policy.margin
}

fn limit_for(defect: Defect, policy: Policy) -> Limit? {
  if defect.is_cleared() { return none }

  speed = try policy.grades[defect.grade].speed
  Limit { stretch: policy.line.around(defect.window, policy.margin), speed }
}

// Returns the speed that's allowed on every part of the line, in order.
pub fn allowed_speeds(register: Register) -> List<Limit> {
  claim speeds.divides(result, register.policy.line.from, register.policy.line.to)

  // No train is let over a defect faster than its grade allows.
  claim every section in result {
    every defect in register.defects {
      every meter: Int, speed: Int {
        if section.stretch.has(meter) and imposes(defect, register.policy, meter, speed) {
          section.speed <= speed
        }
      }
    }
  }

  // No train is slowed without a defect that calls for just that speed.
  claim every section in result {
    section.speed <= register.policy.line_speed
      and every meter in section.stretch.from..=section.stretch.to {
        section.speed == register.policy.line_speed or any defect in register.defects {
          imposes(defect, register.policy, meter, section.speed)
        }
      }
  }

  policy = register.policy
  limits = register.defects.filter_map(defect => limit_for(defect, policy))
  speeds.profile(policy.line, policy.line_speed, limits)
}

// No train passes a finding faster than its size allows, until its defect has cleared.
pub proof fn speeds_answer_findings(
  register: Register,
  defect: Defect,
  size: Reading,
  rank: Int,
  meter: Int,
) {
  require register.defects.has(defect),
    readings_in(defect.history).has(size),
    defect.window.has(meter)
  require register.policy.calls_for(rank, defect.kind, size)
  claim every section in allowed_speeds(register) {
    if section.stretch.has(meter) and register.policy.grades[rank].speed is some(limit) {
      section.speed <= limit
    }
  }

  prove policy.never_eases(register.policy.grades)
  prove rank <= defect.grade < register.policy.grades.size
  prove if register.policy.grades[rank].speed is some(limit) {
    register.policy.grades[defect.grade].speed is some(speed)
      and speed <= limit
      and imposes(defect, register.policy, meter, speed)
  }
}

// Returns what still has to be done to clear a defect, in order.
pub fn tasks_for(defect: Defect) -> List<Task> {
  match defect.status {
    :open => [:repair(defect.at, defect.due), :measure(defect.window)]
    :repaired(_) => [:measure(defect.window)]
    :cleared(_) => []
  }
}

// Each is a section of the line that's below the line speed, with the same speed, and in order.
spec fn are_slow_sections(restrictions: [Restriction], sections: [Limit], line_speed: Int) -> Bool {
  slow = sections.filter(section => section.speed < line_speed)
  restrictions.size == slow.size and every place, section in slow {
    restrictions[place].stretch == section.stretch and restrictions[place].speed == section.speed
  }
}

spec fn holds_to(restrictions: [Restriction], meter: Int, speed: Int) -> Bool {
  any restriction in restrictions {
    restriction.stretch.has(meter) and restriction.speed <= speed
  }
}

proof fn has_each_slow_section(restrictions: [Restriction], sections: [Limit], line_speed: Int) {
  require are_slow_sections(restrictions, sections, line_speed)
  claim every section in sections {
    every meter: Int, speed: Int {
      if section.stretch.has(meter) and section.speed <= speed < line_speed {
        holds_to(restrictions, meter, speed)
      }
    }
  }

  prove every section in sections {
    section.speed >= line_speed or sections.filter(each => each.speed < line_speed).has(section)
  }
}

// Returns the restrictions in order along the line.
pub fn current(register: Register) -> List<Restriction> {
  claim are_slow_sections(result, allowed_speeds(register), register.policy.line_speed)

  // Wherever a defect calls for less than the line speed, a restriction says so.
  claim every defect in register.defects {
    every meter: Int, speed: Int {
      if register.policy.line.has(meter) and imposes(defect, register.policy, meter, speed) {
        speed >= register.policy.line_speed or holds_to(result, meter, speed)
      }
    }
  }

  whole_line = allowed_speeds(register)
  proof speeds.covers_in_order(whole_line, register.policy.line.from, register.policy.line.to)
  sections = whole_line.filter(section => section.speed < register.policy.line_speed)
  unrepaired = Unrepaired(register.defects)

  var restrictions = List<Restriction>()
  for place, causes in causes_of(sections, register) {
    invariant restrictions.size == place
    invariant every done, restriction in restrictions {
      restriction.stretch == sections[done].stretch and restriction.speed == sections[done].speed
    }

    section = sections[place]
    var jobs = causes + unrepaired.masking(causes)
    jobs.sort_by(job => (Int(job.role), job.defect))
    restrictions.push(Restriction { stretch: section.stretch, speed: section.speed, jobs })
  }

  proof has_each_slow_section(restrictions, whole_line, register.policy.line_speed)
  restrictions
}

// For each section, returns a job for each defect that holds some of it below the line speed.
fn causes_of(sections: [Limit], register: Register) -> List<List<Job>> {
  claim result.size == sections.size

  var causes = List.filled(sections.size, List<Job>())
  for index, defect in register.defects {
    limit = limit_for(defect, register.policy) else continue
    if limit.speed >= register.policy.line_speed { continue }

    first = sections.partition_point(section => section.stretch.to < limit.stretch.from)
    end = sections.partition_point(section => section.stretch.from <= limit.stretch.to)
    for place in first..end {
      role: Role = if sections[place].speed == limit.speed { :governs } else { :underlies }
      causes[place].push(Job { defect: index, role, tasks: tasks_for(defect) })
    }
  }

  causes
}

// The indexes of the open defects of each kind, in order of position.
type Unrepaired { defects: [Defect], by_kind: Map<Text, List<Size>> }

fn Unrepaired.new(defects: [Defect]) -> Unrepaired {
  var by_kind = Map<Text, List<Size>>()
  for index, defect in defects {
    if defect.status is :open { by_kind.get_or_insert(defect.kind, []).push(index) }
  }

  for _, edit indexes in by_kind { indexes.sort_by_int(index => defects[index].at) }
  Unrepaired { defects, by_kind }
}

// Returns a repair for each other open defect that could be mistaken for one of the causes.
fn Unrepaired.masking(self, causes: [Job]) -> List<Job> {
  var listed = Set.of(causes.map(job => job.defect)), jobs = List<Job>()
  for cause in causes {
    for index in @overlapping(@defects[cause.defect]) {
      if listed.has(index) { continue }

      listed.add(index)
      neighbor = @defects[index]
      jobs.push(Job { defect: index, role: :masks, tasks: [:repair(neighbor.at, neighbor.due)] })
    }
  }

  jobs
}

// One kind has one tolerance, so its windows are in the same order as its positions.
fn Unrepaired.overlapping(self, defect: Defect) -> [Size] {
  indexes = @by_kind.get(defect.kind) else return []
  first = indexes.partition_point(index => @defects[index].window.to < defect.window.from)
  end = indexes.partition_point(index => @defects[index].window.from <= defect.window.to)
  indexes[first..end]
}
