# Worn paper tape recovery

A server that recovers a punched tape from several faulty readings. SPEC.md has the brief.
