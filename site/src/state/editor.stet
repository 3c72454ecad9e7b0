// The plan that's open, and what follows from it.
import ../rules/examples
import ../rules/survey { Survey }

pub var plan = examples.valley()

pub live ground = @plan.ground
pub live survey = Survey.of(@plan)
