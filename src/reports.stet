// Writes what a register holds as text for people.
import printf
import time
import unicode
import ./track/defect { Defect, Event, Status }
import ./track/fitting { Fitting }
import ./track/grading { Assessment }
import ./track/policy { Policy, Rank, Speed }
import ./track/register { Register }
import ./track/restrictions { Role, Task }
import ./track/stretch { Length }

pub fn speed_table(register: Register, now: Moment, shortest: Length?) -> Text {
  sections = match shortest {
    some(length) => restrictions.smoothed_speeds(register, now, length)
    none => restrictions.allowed_speeds(register, now)
  }

  var rows: List<List<Text>> = [["from", "to", "km/h"]]
  for section in sections {
    rows.push(["{section.stretch.from}", "{section.stretch.to}", "{section.speed}"])
  }

  unicode.format_table(rows, [:right, :right, :right])
}

pub fn restriction_list(register: Register, now: Moment) -> Text {
  var report = ""
  for restriction in restrictions.current(register, now) {
    add_line(edit report, "{restriction.stretch}: {speed_text(restriction.speed)}")
    for job in restriction.jobs {
      defect = register.defects[job.defect]
      grade = grade_text(register.policy, defect.grade(register.policy), defect.assessment)
      add_line(edit report, "  {title(job.defect, defect)} is {grade}, and {role_text(job.role)}")
      if defect.clamp_at(now) is some(clamp) { add_line(edit report, "    {clamp_text(clamp)}") }
      for task in job.tasks { add_line(edit report, "    {task_text(task, now)}") }
    }
  }

  if report.is_empty() { "No restrictions.\n" } else { report }
}

// Lists every defect that hasn't cleared, even if it restricts nothing, in order of deadline.
pub fn work_list(register: Register, now: Moment) -> Text {
  var report = ""
  for index in register.defects.sorted_indexes((a, b) => a.due < b.due) {
    defect = register.defects[index]
    if defect.is_cleared() { continue }

    grade = grade_text(register.policy, defect.grade(register.policy), defect.assessment)
    add_line(edit report, "{title(index, defect)} is {grade}")
    if defect.clamp_at(now) is some(clamp) { add_line(edit report, "  {clamp_text(clamp)}") }
    for task in restrictions.tasks_for(defect) { add_line(edit report, "  {task_text(task, now)}") }
  }

  if report.is_empty() { "No work.\n" } else { report }
}

pub fn histories(register: Register) -> Text {
  var report = ""
  for index, defect in register.defects {
    add_line(edit report, "{title(index, defect)} is {status_text(defect.status)}")
    for entry in defect.history {
      event = event_text(register.policy, entry.event)
      add_line(edit report, "  {time_text(entry.time)} {entry.record}: {event}")
    }
  }

  if report.is_empty() { "No defects.\n" } else { report }
}

// Lists the defects whose clamps hold, soonest to lapse first. A repaired one's doesn't lapse, so
// those come last.
pub fn clamp_list(register: Register, now: Moment) -> Text {
  var lapsing = List<(Moment, Text)>(), lasting = List<Text>()
  for index, defect in register.defects {
    clamp = defect.clamp_at(now) else continue
    line = "{title(index, defect)}: {easing_text(clamp)}"
    if clamp.until is some(until) {
      own = register.policy.grades[defect.grade(register.policy)].speed
        else panic("only a grade with a speed is eased")
      lapsing.push((until, "{line}, then {speed_text(own)}"))
    } else {
      lasting.push(line)
    }
  }

  lapsing.sort_by(((until, _)) => until)
  var report = ""
  for (_, line) in lapsing { add_line(edit report, line) }
  for line in lasting { add_line(edit report, line) }

  if report.is_empty() { "No clamps.\n" } else { report }
}

// Names come from the input, and one with a line break could otherwise forge a line of the report.
fn add_line(edit report: Text, line: Str) {
  report.add(printf.replace_control_chars(line))
  report.push('\n')
}

fn title(index: Size, defect: Defect) -> Text { "D{index + 1} {defect.kind} at {defect.at} m" }

fn speed_text(speed: Speed) -> Text {
  if speed == 0 { "closed" } else { "{speed} km/h" }
}

// Returns a grade and the reasons for it, such as "major (minor by size, growing)".
fn grade_text(policy: Policy, grade: Rank, why: Assessment) -> Text {
  var reasons: List<Text> = ["{policy.grades[why.band].name} by size"]
  if why.is_clustered { reasons.push("clustered") }
  if why.is_growing { reasons.push("growing") }
  if why.is_recurring { reasons.push("recurring") }
  if grade > why.grade(policy) { reasons.push("held from earlier") }

  name = policy.grades[grade].name
  if reasons.size == 1 { name } else { "{name} ({reasons.join(", ")})" }
}

table role_text(role: Role) -> Str {
  :governs   => "sets this speed"
  :underlies => "has a milder limit here"
  :masks     => "could spoil the measurement"
}

table status_text(status: Status) -> Str {
  :open        => "open"
  :repaired(_) => "waiting for a clean measurement"
  :cleared(_)  => "cleared"
}

fn event_text(policy: Policy, event: Event) -> Text {
  match event {
    :found(_, at, size) => "found at {at} m, size {size.text().without_trailing_zeros()}"
    :graded(grade, why) => "graded {grade_text(policy, grade, why)}"
    :clamped(until) => "clamped until {time_text(until)}"
    :clamp_failed => "clamp failed"
    :repaired => "repaired"
    :cleared => "measured clean"
  }
}

fn clamp_text(clamp: Fitting) -> Text { "clamped for {easing_text(clamp)}" }

fn easing_text(clamp: Fitting) -> Text {
  end = clamp.until.map(until => time_text(until)) else "it's measured"
  "{speed_text(clamp.speed)} until {end}"
}

fn task_text(task: Task, now: Moment) -> Text {
  match task {
    :repair(_, due) if now > due => "repair by {time_text(due)} (overdue)"
    :repair(_, due) => "repair by {time_text(due)}"
    :measure(stretch) => "measure {stretch} clean"
  }
}

fn time_text(moment: Moment) -> Text { "{time.Timestamp.of(moment)}" }
