# Print Now or Keep Blank

An HTTP service on Postgres that tracks a print shop's blank shirts, and decides which are safe to print ahead. SPEC.md describes it, and NOTES.md has its rules.
