# Accessibility Audit Rollups

An HTTP service, on Postgres, that rolls accessibility findings up into criteria and user journeys,
and tells a client what to repair first. SPEC.md has the brief, and NOTES.md has the rules.
