# Notice reconciler

Gathers service-disruption notices from several feeds, and tells readers which are active for a
route. SPEC.md describes it, and NOTES.md has its rules.
