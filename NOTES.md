# Notes

## Open questions about the spec
- What if a wave leaves an estimate wrong by less than a unit in its last digit, so that it prints rightly by luck? The probes can't tell that from a wrong digit, so rule 10 outranks rule 11 there: it takes more levels, and so more than twice the time, or is unresolved if they run out. At 10 digits, that's about one in a hundred of the waves `exp(-x^2)*cos(k*x)^2`, and it grows with fewer digits.
- Should an open tail count no digits at all? For now they're the digits of the part that was sampled, and are labeled unresolved. So `x^(0.2*20)` from -0.0006 to 1, which has no value below 0, gets 17 digits of 0.2, though the rest would change the last.

## Rules that must always hold
1. The formula is never evaluated exactly at a limit or a point.
2. The formula is never evaluated twice at one place at the same precision, and each level reuses all the earlier samples.
3. Reversing the limits changes only the sign, and the order of the points changes no answer.
4. If successive levels fail to settle, the result is labeled unresolved.
5. Rounding never passes for agreement: a digit that it could have changed isn't counted.
6. A sample keeps its precision however near it is to an endpoint, even one that isn't 0.
7. Symmetry earns no digits. No integral is resolved, as a number or as zero, merely because its mirrored samples cancel.
8. Pieces never vouch for each other. No digit, and no zero, is earned because their errors or divergences cancel.
9. A bare number is, character for character, the estimate that the same arguments give without `--bare`, and takes no longer to find.
10. Levels that share their samples never vouch for each other alone. No digit is counted, resolved or not, and no zero is declared, unless the probes agree on it.
11. The probes change no estimate of a smooth integral that the levels have right, singular ends included, and at most double its time.
12. Over the whole line, adding `--split 0` changes nothing, unless another point can't be told from 0.
13. Trouble that isn't out in a tail is never blamed on an end, and no part of the range is dropped for it.
14. Writing the same number with more zeros, or with an exponent, changes no result.

## Other rules
- Sampling starts at level 3, and nothing is resolved before level 5. By default it gives up at level 12, or one later for each doubling of the digits from 256 on.
- A digit counts once the last three levels agree on it, or the last two agree on it and on ten digits more. The probes only have to agree on the digit itself.
- A result with no digits that isn't zero takes no probes. A probe at which the formula has no value is an error, as any sample inside the interval is.
- An integral that's more than 2N + 20 digits below the integral of the formula's absolute value, with N digits asked for, is printed as 0 with a bound and no digits. It counts as resolved. If the levels have already agreed on all N digits of it by then, those are printed instead, and less cancellation than that still gets all N. The bound goes by the last level's samples.
- The levels have to agree on the formula's odd part about the interval's middle too, so mirrored poles or kinks are unresolved, as they'd be with a limit moved. An even formula has no such part.
  - A number needs that agreement down to its own last digit. At the last level, it's enough that the odd part is still settling fast, and has the digits that it would need with a limit moved.
  - Zero needs only those: N digits of what the formula's absolute value adds up to in the outer fortieth at each end, or 2N + 20 digits of the whole of it.
- It stops as soon as the levels agree, and has no option to look harder for what the samples miss. So `1 + exp(-(x-420)^2)` from 0 to 1000 is resolved to 10 digits as 1000 and not 1001.77. And at 50 digits `1 + 1e-80/x` from 0 to 1 is resolved as 1, since its terms are still falling at the last sample.
- An estimate with no agreed digit is shown to one digit. It has an exponent if it's below 0.0001, or would need zeros before the point that aren't significant.
- The estimate is rounded, and not the true integral, so the last digit may go either way if the integral is very near a tie.
- Each tail is sampled to within 10^-(N + 10) of the interval's width from its end, however small its terms are. It goes further while they're large enough to matter, or lose less than an eighth of their size at each step of level 3. Where rounding hides a step, the latest one that it doesn't hide counts. So a tail that can't be followed until it falls is unresolved, even if it's faint.
- A sample gets up to about 16 times the first precision, or 64 words if that's more. A formula that cancels beyond that, even `x - x`, is unresolved.
- A sample comes no nearer to an endpoint other than 0 than about 128 times the first precision, or 1,024 words if that's more. So `(1-x)^-0.99` is resolved at 1, while a power much closer to -1 is only resolved at 0. A function's value only has the sample's precision, so `(1-sqrt(x))^-0.99` at 1 and `(e-x)^-0.99` at `e` are unresolved.
- Sizes run from 2^-(2^40) to 2^(2^40). A value that overflows can still be divided by, or negated and passed to `exp`. Any other overflow leaves the integral unresolved if it's out in a tail. That's so even if only a part of the formula overflows, except in an infinite tail.
- An overflow that isn't out in a tail is an error that names the place, whether or not a limit is infinite. So `exp(x)` from 0 to `inf` is unresolved, but it exits with 3 from 1e13, where even the first sample overflows, and so does `exp(exp(x))` from 0, which overflows at 27. README.md's fortieth is t = 1, which is nearer to 1/41.
- A sample inside the interval at which the formula has no value, as `sin(x)/x` has none at 0, is an error that names the place. No sample is skipped.
- Equal limits, such as `inf` and `inf`, give 0 with no samples. Limits that no precision can tell apart, such as `log(4)` and `2*log(2)`, are unresolved.
- If neither limit has a value, their order doesn't change the error: "has no real value" comes before "is singular or lost in rounding", and that before "overflows".
- Numbers are exact, so `0.1` is a tenth at every precision. `^` (or `**`) groups to the right and binds tighter than a minus sign, `log` is the natural logarithm, and `0^0` is 1.
- A negative base needs an exponent that's exactly whole in binary arithmetic, which `1/0.1` isn't. Under a root, a value that rounding can't tell from 0 is taken not to be negative.
- At most a million digits can be asked for, a written exponent is at most 10^11, and a formula nests at most 2,000 deep.

### Infinite limits
- A limit may be `inf`, `+inf` or `-inf`. Anywhere else, as in `2*inf` or `(inf)`, it's a mistake. The 0 at which the whole line is split is a point like any other.
- On the whole line, a piece between two points is sampled to within 10^-(N + 10) of each, however wide it is. A peak at a far point may then need a higher `--max-level`, or a second point near it.
- A piece with an infinite limit has its middle sample at a distance of 1 from its finite end, and mirrors the distance d to 1/d. Its finite tail is sampled as if its width were 1. So `log(x)/(x^2-1)` from 0 to `inf` needs `--split 1`.
- An infinite tail is sampled at least 10^(N + 10) out from its piece's finite end, and further by the rule for any tail.
- If overflow or underflow in a part of the formula hides its value first, that tail ends there, provided its terms are already falling and too small to matter. Otherwise the integral is unresolved, or is an error if that place isn't out in the tail. So it is if the whole formula is known to overflow, or if a sample that was taken further out matters.
- A value that's still known to be below 2^-(2^30), as `exp(-x)` always is far out, isn't hidden. Nor does rounding end a tail.

### Points and pieces
- From both sides, a point is treated as an endpoint. The rules above on levels, tails and the odd part apply to each piece.
- A point that's outside the range, infinite or without a value is a mistake, whose message names `--split`. That's so between equal limits too, and even if another point can't be told from a limit.
- A point that equals a limit or another point is ignored. One that can't be told from either leaves the integral unresolved, with no samples.
- `digits` are the total's, and zero goes by the formula's absolute value over the whole range. A piece only has to be good to the total's last digit, but with n pieces its errors count n times.
- A piece that's good enough takes no more levels. `level` is the highest that any piece reached, the samples are added up, and `--max-level` applies to each piece.
- An open tail in any piece leaves the total unresolved, however small the piece is. The reason names the lowest one, and at a point it says `toward x = 0`, writing the place as errors do.

### The number alone
- With `--bare`, standard output is the estimate alone, on one line. An integral that's resolved as zero is `0`, without its bound, and so is one between equal limits.
- An unresolved estimate is printed too, and exits with 1. Its label and reason then go to standard error, as `integrate: unresolved: …`. A resolved one writes nothing there.
- `--bare` changes no error and no exit code. If the output is lost, that's the only message, even for an unresolved estimate.
