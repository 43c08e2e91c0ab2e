# Notes

## Open questions about the spec
- Should both of a piece's tails be checked when both are open? Only the lower one is, which falls short of rule 13. So `exp(-x)*sqrt(exp(1e4/(x-3)^4))/x` from 0 to `inf` is unresolved for its pole at 0, and the range beyond its overflow at 3 is dropped, while its mirror image exits with 3. Mending that would change an exit code, so it's left for the owner.

## Rules that must always hold
1. The formula is never evaluated exactly at a limit or a point.
2. The formula is never evaluated twice at one place at the same precision, and each level reuses all the earlier samples.
3. Reversing the limits changes only the sign, and the order of the points changes no answer. That goes for errors too.
4. If successive levels fail to settle, the result is labeled unresolved.
5. Rounding never passes for agreement: a digit that it could have changed isn't counted.
6. A sample keeps its precision however near it is to an endpoint, even one that isn't 0.
7. Symmetry earns no digits. No integral is resolved, as a number or as zero, merely because its mirrored samples cancel.
8. Pieces never vouch for each other. No digit, and no zero, is earned because their errors or divergences cancel.
9. A bare number is, character for character, the estimate that the same arguments give without `--bare`, and takes no longer to find.
10. Levels that share their samples never vouch for each other alone. No digit is counted, resolved or not, and no zero is declared, unless the probes agree on it.
11. The probes change no estimate of a smooth integral that the levels have right, singular ends included, and at most double its time. Rule 10 outranks that limit on the time: an estimate that only prints rightly by luck takes more levels, or is unresolved.
12. Over the whole line, adding `--split 0` changes nothing, unless another point can't be told from 0.
13. Trouble that isn't out in a tail is never blamed on an end, and no part of the range is dropped for it.
14. Writing the same number with more zeros, or with an exponent, changes no result.

## Other rules
These are the ones that neither SPEC.md nor README.md gives. N is the number of digits asked for.

### Formulas and arguments
- Numbers are exact, so `0.1` is a tenth at every precision. `^` (or `**`) groups to the right and binds tighter than a minus sign, `log` is the natural logarithm, and `0^0` is 1.
- A negative base needs an exponent that's exactly whole in binary arithmetic, which `1/0.1` isn't. Under a root, a value that rounding can't tell from 0 is taken not to be negative.
- At most a million digits can be asked for, a written exponent is at most 10^11, and a formula nests at most 2,000 deep.
- `inf` is a mistake anywhere but as a whole limit, so `2*inf` and `(inf)` are.
- Equal limits, such as `inf` and `inf`, give 0, and a point that equals a limit or another point is ignored. Two that no precision can tell apart, such as `log(4)` and `2*log(2)`, leave the integral unresolved. Neither that nor the 0 takes any samples.
- A point that's outside the range, infinite or without a value is a mistake, whose message names `--split`. That's so between equal limits too, and even if another point can't be told from a limit.
- If neither limit has a value, "has no real value" comes before "is singular or lost in rounding", and that before "overflows".

### Levels and digits
- Sampling starts at level 3. By default a piece gives up at level 12, or one later for each doubling of the digits from 256 on.
- A piece only has to be good to the total's last digit, and then takes no more levels.
- An integral that's resolved as zero has no digits, and its bound goes by the last level's samples of the whole range. If the levels have already agreed on all N digits of it by then, those are printed instead. Less cancellation than zero's still gets all N.
- A number needs each piece's odd part to settle down to the number's own last digit. At the last level, it's enough that the odd part is still settling fast, and has the digits that it would need with a limit moved.
- Zero only needs those digits of the odd part: N of what the formula's absolute value adds up to in the outer fortieth at each end, or 2N + 20 of the whole of it.
- A result with no digits that isn't zero takes no probes.

### Precision
- A sample gets up to about 16 times the first precision, or 64 words if that's more. A formula that cancels beyond that, even `x - x`, is unresolved.
- A sample comes no nearer to an endpoint other than 0 than about 128 times the first precision, or 1,024 words if that's more. So `(1-x)^-0.99` is resolved at 1, while a power much closer to -1 is only resolved at 0. A function's value only has the sample's precision, so `(1-sqrt(x))^-0.99` at 1 and `(e-x)^-0.99` at `e` are unresolved.
- Sizes run from 2^-(2^40) to 2^(2^40). A value that overflows can still be divided by, or negated and passed to `exp`. Any other overflow, even in a part of the formula, leaves the sample without a value.

### Tails
- A piece with an infinite limit has its middle sample at a distance of 1 from its finite end, and mirrors the distance d to 1/d. So `log(x)/(x^2-1)` from 0 to `inf` needs `--split 1`.
- A finite tail is sampled to within 10^-(N + 10) of its piece's width from its end, however small its terms are. An infinite piece counts as 1 wide, and so does any wider piece of the whole line. A peak at a far point may then need a higher `--max-level`, or a second point near it.
- Any tail goes further while its terms are large enough to matter, or lose less than an eighth of their size at each step of level 3. Where rounding hides a step, the latest one that it doesn't hide counts. So a tail that can't be followed until it falls is unresolved, even if it's faint.
- A sample that overflow or underflow hides only ends an infinite tail if the terms are already falling and too small to matter, and no sample that was taken further out matters. A value that's still known to be below 2^-(2^30), as `exp(-x)` always is far out, isn't hidden. Nor does rounding end a tail.
- No sample or probe is skipped for having no value. Unless it's out in a tail or ends one, it's an error that names the place. So `exp(x)` from 0 to `inf` is unresolved, but it exits with 3 from 1e13, where even the first sample overflows, and so does `exp(exp(x))` from 0, which overflows at 27. README.md's fortieth is t = 1, which is nearer to 1/41.
- An open tail in any piece leaves the total unresolved, however small the piece is. The reason names the lowest one, and at a point it says `toward x = 0`, writing the place as errors do.

### Output
- An estimate with no agreed digit is shown to one digit. It has an exponent if it's below 0.0001, or would need zeros before the point that aren't significant.
- The estimate is rounded, and not the true integral, so the last digit may go either way if the integral is very near a tie.
- With `--bare`, a resolved result writes nothing to standard error. If the output is lost, that's the only message, even for an unresolved estimate.
