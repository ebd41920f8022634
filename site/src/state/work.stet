// The plan that's open, and its report.
import ../rules/examples
import ../rules/report { Report }

pub var plan = examples.tema_gate
pub live report = Report(@plan)
pub live tightest = @report.tightest()

pub fn traveled_at(step: Size) -> F64 { @report.curve.stations[step].traveled }
