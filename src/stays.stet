// Where a job has been. Each time that it's in a printer's line is a *stay*.

// A stay that has ended. `end` is the job's confirmed count as it left that printer's line.
pub data Stay { printer: Text, end: Int }
