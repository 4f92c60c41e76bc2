# damm
Check characters for ticket numbers, by Damm's method. SPEC.md says what the package is for.
