// Builds a register from records that were filed in any order.
import json { Json }
import ./policy { Name, Policy }
import ./records { Repair, Run }
import ./register { Register }

pub data Records { runs: List<Run> = [], repairs: List<Repair> = [] }

pub Records is Json

pub fn Records.append(edit self, take other: Records) {
  @runs.append(take other.runs)
  @repairs.append(take other.repairs)
}

// Returns the id of a record that's later than `time`, if there is one.
pub fn Records.find_after(self, time: Moment) -> Name? {
  if @runs.first_where(run => run.time > time) is some(run) { return run.id }
  if @repairs.first_where(repair => repair.time > time) is some(repair) { return repair.id }
  none
}

pub fn Records.drop_after(edit self, time: Moment) {
  @runs.retain(run => run.time <= time)
  @repairs.retain(repair => repair.time <= time)
}

type Record = run(read Run) | repair(read Repair)

// A run comes before a repair of the same time, so that the repair can be of what it found.
fn Record.order(self) -> (Moment, Int, Str) {
  match self {
    :run(run) => (run.time, 0, run.id)
    :repair(repair) => (repair.time, 1, repair.id)
  }
}

pub fn Records.replay(self, take policy: Policy) -> Register {
  var in_order = @runs.map(run => Record.run(run)) + @repairs.map(repair => Record.repair(repair))
  in_order.sort_by(record => record.order())

  var register = Register(policy)
  for record in in_order {
    match record {
      :run(run) => register.record_run(run)
      :repair(repair) => register.record_repair(repair)
    }
  }

  register
}
