# duties

Finds conflicting duties in a draft fisheries treaty. SPEC.md has the brief, and NOTES.md the rules.
