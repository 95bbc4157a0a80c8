# Vineyard Degree Day Backfiller

An HTTP service that works out growing degree days and frost hours for each block of a vineyard.
SPEC.md says what it's for, and NOTES.md lists its rules.
