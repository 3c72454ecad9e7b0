// The plan that's open, and what follows from it. It's kept in the browser.
import storage
import ../rules/examples
import ../rules/survey { Survey }

live saved = storage.slot("plan", examples.valley())

pub live plan = @saved.value
pub live ground = @plan.ground
pub live survey = Survey.of(@plan)
pub live is_saved_plan_unreadable = @saved.is_unreadable
