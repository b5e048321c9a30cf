// Reports, carries and pages of the retest list are the slow work. All audits share a few turns for
// it, so that no number of requests can take all of the database's connections or the cores.
import error
import server/slots

// These leave most of the 16 connections free, and half of the turns for other accounts.
const max_running = 4
const max_running_per_account = 2
const max_wait = 30s

// Waits for one of the server's turns, and holds it while `work` runs. Fails with 503 if none
// comes.
pub fn with_turn<R>(work: fn() -> R fails error.Error) -> R {
  slots.run_when_free("turns", () => max_running, max_wait, max_running_per_account, work)
    else fail error.unavailable("Too many reports are being made.", code: "busy")
}
