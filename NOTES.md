# Notes

## Open questions about the spec
- **When do levels "agree"?** Two levels of a slowly settling integral can match by luck. So a digit counts once the last three levels agree on it, or the last two agree on it and on ten digits more.
- **May a limit be infinite?** The spec speaks of distances from the endpoints, so limits are finite.
- **What if the formula has no value at a sample inside the interval,** as `sin(x)/x` has none at 0? That's an error which names the place, and no sample is skipped.

## Rules that must always hold
1. The formula is never evaluated exactly at an endpoint.
2. No sample is evaluated twice at the same precision, and each level reuses all the earlier samples.
3. Reversing the limits changes only the sign.
4. If successive levels fail to settle, the result is labeled unresolved.
5. Rounding never passes for agreement: a digit that it could have changed isn't counted.
6. A sample keeps its precision however near it is to an endpoint, even one that isn't 0.
