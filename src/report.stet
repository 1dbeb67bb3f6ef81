// Words the daemon's answers for staff.
import ./spool { Spool }

pub fn status(state: Spool) -> Text { "Paper: {state.paper else "not known"}\n" }
