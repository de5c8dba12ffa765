# Notes

## Open questions
- **Which trace format?** The spec names none. It's VCD (IEEE 1364), which every simulator writes.
- **What if a sample is both ignored and illegal?** Illegal wins, since a run that wrongly passes is worse than one that wrongly fails. So an illegal combination fails the run even while another of the group's signals is in an ignored bin.
- **Is a combination illegal while another of the group's signals is in no bin?** No. That sample matches no cross bin, so only a signal's own illegal bin can fail it. To watch two signals whatever a third does, give them a group of their own.

## Rules that must always hold
1. A sampled value is counted in the one bin whose ranges hold it, or in none. No two bins of a signal overlap.
2. A cross bin's count is the number of samples whose signals all fell into its bins.
3. A run that hits an illegal bin never passes, and its report names that sample's time and values.
4. Ignored and illegal bins, and cross bins that contain one, never count toward the hit or total figures of coverage.
5. A project's totals are the sum of its accepted runs' counts. No run is lost or counted twice, whatever crashes or is sent again, and a failed run adds nothing.
6. A runner's key can upload to its own project and do nothing else. Nobody outside a project sees or changes it.
