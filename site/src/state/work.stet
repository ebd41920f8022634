// The plan that's open, and its report.
import ../rules/examples
import ../rules/report { Report }

pub var plan = examples.tema_gate
pub live report = Report(@plan)
