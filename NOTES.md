# Notes

## Open questions
- **Can a canary be compared with its own release?** The spec compares a canary with "the old version", but doesn't repeat that where it lists what the baseline must match. Here a release is one version, and its own baseline windows are passed over, since comparing a version with itself would hide a regression.
- **What makes a window a baseline?** The pipeline says so, window by window. So a release has canary windows while it's on trial, and baseline windows once it's the old version. Release names are never ranked, and an earlier canary window is never used as a baseline.
- **Which of two equally near baselines wins?** The spec doesn't say. Here it's the one whose release name sorts last by bytes, so the order of arrival doesn't matter.

## Rules that must always hold
1. My canary is only compared with a baseline window of the same service and metric, with its traffic mix and length, that ended no later than it started.
2. The baseline is the nearest such window. My canary is reported as unpaired exactly when there is none.
3. The differences that I'm shown are the canary's figures minus the baseline's. A figure that's missing is never taken for zero.
4. Two windows of one release and metric never overlap, even if pipelines store them at the same moment.
5. Nobody outside my team sees or changes its windows, and my searches, counts and pages come out as if other teams' services didn't exist.
6. Windows that my pipeline was told are stored stay stored, once each. If it was refused, none of that batch is stored.
