# Notes Between Two Versions
An HTTP service that publishes release notes, and tells a customer the net changes between any two
versions. SPEC.md has the brief, and NOTES.md the rules.
