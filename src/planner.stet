// Turns the layout that the search finds into the finished plan, and states what holds of that.
import ./draft { Draft }
import ./holdings
import ./orchard { Orchard }
import ./plan { Plan }
import ./search
import ./waste

const max_attempts = 40

fn finish(site: Orchard, layout: Draft) -> Plan {
  made = waste.trim(Plan(site, layout.trees))
  if holdings.has_unfilled_spot(made) { panic("given rows get all that their variety lacks") }
  made
}

fn plain_plan(site: Orchard, attempts: Int) -> Plan {
  finish(site, search.without_backups(site, attempts))
}

pub fn lay_out(site: Orchard, attempts: Int = max_attempts) -> Plan {
  claim identical(result.site, site)

  // No extra tree is ordered unless some tree needs it for cover or backup.
  claim every at in 0..result.cells.size { not waste.is_wasted(result, at) }

  // A given row has an empty spot only if its variety's given rows hold all that it lacked.
  claim every at in 0..result.cells.size { not holdings.is_unfilled(result, at) }

  // Asking for a backup never leaves more trees uncovered than the same orchard gets with none.
  claim if not site.needs_backup() { identical(result, plain_plan(site, attempts)) }
  claim if site.needs_backup() {
    result.uncovered_count() <= plain_plan(site.without_backups(), attempts).uncovered_count()
  }

  if not site.needs_backup() { return plain_plan(site, attempts) }
  plain = plain_plan(site.without_backups(), attempts)
  made = finish(site, search.with_backups(site, plain, attempts))
  if made.uncovered_count() > plain.uncovered_count() { panic("backups never cost cover") }
  made
}
