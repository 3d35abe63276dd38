# Baseline Window Archive

An HTTP service on Postgres that stores each release's metric windows, and compares each canary window with a baseline. SPEC.md describes it.
