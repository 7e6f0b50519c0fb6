# fingerpaint

A library that smears finger paint for a game written in C. SPEC.md says what it's to do, and NOTES.md has its rules.
