# An Eye With Known Answers
A simulated observer for testing eye-tracking software, as a library for C. SPEC.md says what it's for.
