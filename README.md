# Turns Carried by Hand

A library, called from C, that resolves the turns of a coastal trading game. SPEC.md is the brief, and NOTES.md has the rules.
