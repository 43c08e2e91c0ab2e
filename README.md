# integrate

Evaluates definite integrals to hundreds of digits by tanh-sinh quadrature, including ones whose
curves shoot upward at an endpoint, or that run to infinity. It has its own multiword floats and
functions.

    $ stet build -o tmp/integrate
    $ tmp/integrate '1/sqrt(1-x^2)' -1 1
    estimate: 3.1415926535897932384626433832795028841971693993751
    digits:   50
    status:   resolved
    level:    5 (679 samples)

    $ tmp/integrate --digits 30 'sqrt(tan(x))' 0 pi/2
    estimate: 2.22144146907918312350794049503
    digits:   30
    status:   resolved
    level:    5 (572 samples)

    $ tmp/integrate 'exp(-x^2)' -inf inf
    estimate: 1.7724538509055160272981674833411451827975494561224
    digits:   50
    status:   resolved
    level:    8 (7394 samples)

    $ tmp/integrate --split 0 'log(abs(x))' -1 1
    estimate: -2.0000000000000000000000000000000000000000000000000
    digits:   50
    status:   resolved
    level:    5 (1132 samples)

    $ tmp/integrate '1/x' 0 1
    estimate: 8e11
    digits:   0
    status:   unresolved: the samples don't die away toward the lower end, so it may diverge
    level:    5 (1032 samples)

A formula has `x`, numbers such as `2.5e-7`, `pi`, `e`, `+ - * / ^`, parentheses and the functions
`abs sqrt cbrt exp expm1 log ln log1p sin cos tan asin acos atan sinh cosh tanh`. A limit is a
formula without `x`, or else `inf`, `+inf` or `-inf`. Numbers with the same value, such as `0.1`,
`.10` and `10e-2`, are the same number.

`--split POINT` cuts the range at a kink, a peak or a singularity, and may be repeated in any order.
A point is a formula without `x`, such as `-pi/2`, and from both sides it's treated as an endpoint.
The whole line is always split at 0 too, or else at a given point that can't be told from 0, such as
`sin(pi)`. The four lines describe the total: `digits` are its own, however much the pieces cancel,
`level` is the highest that any piece reached, and the samples are added up.

`--digits N` (or `-d N`, 50 by default) sets how many significant digits to find. Level N has a
spacing of 2^-N, and `--max-level N` sets the one at which a piece gives up. `digits` is how many
digits successive levels agree on, up to the number asked for, and the estimate is rounded to that
many.

**No digit is counted, and no zero declared, until samples off the levels' grid agree on it too.**
Each level's samples are among the next one's, so a fast wave that's in step with them can make all
the levels agree on a wrong number. So before there's an answer, each gap between the last level's
samples gets a *probe*, 0.382 of the way across, unless the terms are negligible from there to an
end. If the probes add up to something else, it goes on to the next level, or is unresolved. They're
in the count of samples, which they nearly double.

The exit code is 0 if the integral is resolved, 1 if it's unresolved, 2 for a mistake in the
arguments, 3 if the formula has no value at a sample inside the interval, and 4 if output was lost.

Where overflow, underflow or rounding leaves a sample without a value, what happens goes by the
place. **It's out in a tail only if it's within a fortieth of its piece's width from an end, and no
sample nearer to that end has a value** that can be told from 0. In an infinite piece, it has to be
more than 40 from the finite end, or less than 1/40.
- In a tail, it leaves the integral unresolved, as for `exp(1/x)` from 0 to 1. Any digits are then
  those of the part that was sampled.
- Anywhere else, it exits with 3 and names the place, as for `exp(1/(x-0.4)^4)`.
- Wherever it is, it does no harm if it only hides an infinite tail that has already died away (see
  below).

`--bare` prints the estimate alone, for scripts. This one writes a table of values:

    for n in 1 2 3; do
      ref=$(tmp/integrate --bare -d 20 "exp(-x^$n)" 0 inf) || exit
      echo "$n $ref"
    done > table.txt

    $ cat table.txt
    1 1.0000000000000000000
    2 0.88622692545275801365
    3 0.89297951156924921122

Check the exit code, as `|| exit` does there. An unresolved estimate is printed too, and may have no
correct digit. It exits with 1, and `integrate: unresolved:` and the reason go to standard error.

A bare `0` may stand for an integral that's tiny beside its formula, and not exactly zero: more than
2N + 20 digits below the integral of its absolute value, for N digits. So `1e200*x+1` from -1 to 1
is `0`, and not 2. Without `--bare`, the four lines give its bound, as in `resolved as zero, to
within 1e81`.

On four cores, a typical integral takes 0.1 s to 300 digits and a second or two to 1,000. To 5,000
it takes some minutes, and up to about 2 GB: 310 s and 1.9 GB for `1/sqrt(1-x^4)` from 0 to 1. A
formula that fades as fast as an exponential takes more levels: `exp(-x^2)` over the whole line
takes about 1 s to 300 digits and 24 s to 1,000.

Agreement is evidence and not proof: a spike that's narrow enough to fall between all the samples
goes unseen. So does a singularity that only shows nearer to an end than the samples go, as in
`1 + 1e-80/x` at 50 digits. Poles that are too faint to show in the digits asked for may go unseen
too: at 50 digits, `exp(x) + 1e-80*tan(x)` from -2 to 2 is resolved, and `x + 1e-80*tan(x)` is
resolved as zero. Split the interval at any spike, kink or singularity inside it.

The probes have a limit too. A wave with m periods to a gap, for m up to 1,000, may show in them at
only 1/m² of its size, so one that's faint enough to spoil just the last few digits can get past.
And where a wave is far too fast for the samples, the levels and the probes can all agree by luck,
on a digit or two: of 1,800 waves that were tried with `-d 1`, one was wrong.

Asking for more digits looks harder. `1+exp(-(x-420)^2)` from 0 to 1000 is resolved as 1000 at 10
digits, but at 50 it finds its bump and gives 1001.77, which `--max-level 13` then resolves.

An infinite range has three limits of its own:
- **Slowly fading waves** stay unresolved, as `sin(x)/x` and `cos(x)/(1+x^2)` do from 0 to `inf`.
- **Anything beyond an overflow** goes unseen. A tail is sampled at least 10^(N + 10) out, for N
  digits, unless overflow or underflow in a part of the formula hides its value first, as it does
  `exp(x)/(1+exp(x))^2` from about 4e11 on. If the terms have died away by then, the tail ends
  there, so adding `exp(x-1e13)` to that formula changes nothing. If they haven't, or the whole
  formula is known to overflow, as `exp(-x)+exp(x-1e13)` is, the integral isn't resolved.
- **A peak far from every limit and point needs a point of its own.** Over the whole line,
  `exp(-x^2)+exp(-(x-1e6)^2)` is resolved as if it had only its first peak, unless it's given
  `--split 1e6`.

## How it works
- **Every number carries a bound on its error** (src/ball.stet, on src/float.stet and
  src/words.stet). A sample whose error matters, as `(1-cos(x))/x^2` has near 0, is taken again at
  twice the precision.
- **A sample is a distance from an endpoint** (src/sampler.stet). Its `x` is made long enough to
  hold both the endpoint and that distance (src/interval.stet), so `1-x^2` or `cos(x)` gets the
  distance back whole, even when it's 1e-700.
- **Samples are kept by position** (src/ledger.stet), so each level only adds those in between.
  src/survey.stet finds what a level needs, src/verdict.stet counts the agreed digits, and
  src/quadrature.stet goes from level to level. src/probe.stet checks the last one.
- **Symmetry earns no digits.** Mirrored samples cancel a formula's odd part out of the sum, so
  src/survey.stet measures how that part changes from the same samples, and it has to settle too.
  So `tan(x)` from -2 to 2 is unresolved, as it is from -2 to 2.1.
- **Each piece has its own samples and levels** (src/split.stet). src/total.stet adds up only their
  estimates, and judges each piece's errors by themselves against that total.
- **Toward infinity,** a sample is e^(pi sinh t) from its piece's finite end. src/blur.stet tells a
  value that overflow or underflow hides from one that more precision may mend.

## What's proved, checked and tested
**It isn't proved that a resolved estimate is near the true integral.** The proofs are about what
the samples show, and they can agree on a wrong number, as in the cases above. It's also taken on
trust that a tail goes on falling past its end, even a hidden one, so that the terms there add up to
less than its last one.

A sample's *term* is the formula's value times its weight, with a bound on its error. A *change* is
the difference between two levels' estimates, and N is the number of digits asked for.

The proofs take the terms as given, and follow them to the result in exact numbers
(src/amount.stet). They're about runs that end without a panic. The code on either side is only
tested: that it hands over the right formula, pieces and options, and that it puts the result's
digits, status and bound into the four lines, with the exit codes above. Longer lemmas are in
src/proofs/.

**Proved:**
- **No sample is evaluated twice at one precision.** A sample is only taken again if it has no term,
  or too wide an error bound, and then at a higher precision.
- **Each piece starts where the one before it stops,** and the first at the lower limit.
- **Reversing the limits changes only the sign** of the estimate, and any error but one of syntax
  stays the same. A negative number is written as its opposite is, after a minus sign.
- **The order of the points changes no result** and no error.
- **`--bare` changes no result,** nor any error in a formula, a limit or a point, and the integral
  is still found just once. Unless the output is lost, it's what the first of the four lines has
  after `estimate: `, and an unresolved one has its label written to standard error.
- **A level's error bound covers** every term's error, all the rounding in the sum, and each tail's
  last term. Its last two changes are never understated.
- **A digit is only counted if the levels agree on it.** The error bound and the last change are
  each below a quarter of a unit in that digit. So is the change before, unless the last change is
  ten digits smaller still.
- **No digit or zero comes from samples until every piece has been compared with its probes.** Their
  sum, with all their errors, is within a quarter of a unit in that digit of the piece's estimate,
  or for zero 2N + 20 digits down. No probe is skipped for having no value, and they never change
  the estimate. Where the probes go is only tested.
- **Zero is only declared** if the estimate, its error and the last change are each 2N + 20 digits
  below the level's figure for the integral of the formula's absolute value. Its bound is more than
  those three put together.
- **The odd part has to settle too,** before samples give a number or zero. Its last two changes
  must pass the test for a digit, though they may be 256 and 16 times as large. It's enough to pass
  for N digits of the estimate, for N digits of the part near the ends, or for zero's 2N + 20. An
  unresolved result's digits pass that test too. Changes that are within those factors of the
  estimate's own never alter a verdict.
- **Pieces never vouch for each other.** Each of n pieces has to pass those four tests by itself,
  against the total, with its own errors and changes counted n times. So all the error bounds
  together, with the rounding in the total, are at most a quarter of a unit in any digit that's
  counted. So are all the last changes together.
- **Samples only give a resolved result** if it has all N digits or is zero, and every piece has
  reached level 5 and has a term for every sample from end to end. Only a hidden sample that closes
  a tail needs no term. Any other result from samples is unresolved.
- **A tail isn't cut off early.** It passes every term that's been found to matter, and goes at
  least a set distance. Only a sample that overflow or underflow hides can close it sooner. Then
  the term before must be negligible and not known to have stopped falling, and no sample further
  out may be known to overflow.
- **Only trouble that's out in a tail cuts a side short,** at t = 1 or beyond, and with no term
  further out at that level that's known not to be 0. A hidden sample that leaves a tail open is
  given the same test at the end. That it's given it in every piece is only tested.
- **Adding, subtracting, rounding and scaling by a power of two** keep the exact answer within the
  error bound, and so does replacing a number that's too small to keep with 0. Bounds on a number's
  size, and arithmetic on the bounds, round to the safe side.

**Checked on every sample:** `x`, with its whole error bound, lies strictly between the ends of its
piece, with theirs. It's proved that this check passes no other `x`, and that no sample gets round
it.

**Only tested:**
- That the terms and the limits are right, within their error bounds. That takes in multiplication
  and division, against exact integers, and the functions, against mpmath's digits and identities.
  It also takes in an underflow inside `exp`, or from dividing by a value that overflowed.
- That each sample gets an `x` of its own, and that those near an endpoint keep their precision.
- That every point inside the range ends a piece, so that the formula is never evaluated there, and
  that the last piece ends at the upper limit. Which points are mistakes, or are ignored.
- That the whole line is split at 0, and that numbers with the same value are parsed alike.
- That there's a probe in each gap, that fast waves show in them, and that they cost less than the
  levels. Which of them need less precision.
- Which samples are hidden: only those in an infinite tail, and never for rounding alone.
- The distance that a tail has to go, and which terms matter: the large ones, and those in a tail
  that isn't falling.
- The figures for the integral of the formula's absolute value over all the pieces, and for its part
  near a piece's ends.
- The figures for the odd part's changes: that mirrored poles show in them, that an even formula
  doesn't, and that a smooth one is still resolved.
- That the bounds are tight enough for an integral to be resolved at all, and that each sample
  that's asked for is evaluated. Whole integrals are compared with closed forms at up to 1,000
  digits.
- Equal limits, limits or points that are too close to tell apart, and which order of the limits is
  positive.
- That trouble which is out in a tail leaves the integral unresolved, and the place that an error
  names.
- That an error in the arguments or at a sample leaves standard output empty.
- Parsing, the digits that are printed, and the reason that's given for an unresolved result.
