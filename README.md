# integrate

This command evaluates definite integrals to hundreds of digits. It's for someone who needs
reference values, for example to test a math library. It handles curves that shoot upward at an
endpoint, and ranges that run to infinity.

It samples the formula by tanh-sinh quadrature, and halves the spacing at each *level* until the
levels agree. That's strong evidence but not proof, so read [Limits](#limits) before you rely on a
number.

## Finding an integral
Build the command, and then give it a formula in `x` and two limits.

    $ stet build -o tmp/integrate
    $ tmp/integrate '1/sqrt(1-x^2)' -1 1
    estimate: 3.1415926535897932384626433832795028841971693993751
    digits:   50
    status:   resolved
    level:    5 (679 samples)

`digits` is how many significant digits the levels agree on, and the estimate is rounded to that
many. The status is `resolved` if that's all that you asked for. The last line says how much work it
took.

`--digits N` (or `-d N`) asks for N digits in place of the usual 50. On the rest of this page, N is
the number of digits asked for.

    $ tmp/integrate --digits 30 'sqrt(tan(x))' 0 pi/2
    estimate: 2.22144146907918312350794049503
    digits:   30
    status:   resolved
    level:    5 (572 samples)

A formula may have `x`, numbers such as `2.5e-7`, `pi`, `e`, `+ - * / ^`, parentheses and the
functions `abs sqrt cbrt exp expm1 log ln log1p sin cos tan asin acos atan sinh cosh tanh`. Numbers
with the same value, such as `0.1`, `.10` and `10e-2`, are the same number. A limit is a formula
without `x`, or else `inf`, `+inf` or `-inf`.

    $ tmp/integrate 'exp(-x^2)' -inf inf
    estimate: 1.7724538509055160272981674833411451827975494561224
    digits:   50
    status:   resolved
    level:    8 (7394 samples)

### Kinks, peaks and singularities
Split the range at any of these that lies inside it, with `--split POINT`.

    $ tmp/integrate --split 0 'log(abs(x))' -1 1
    estimate: -2.0000000000000000000000000000000000000000000000000
    digits:   50
    status:   resolved
    level:    5 (1132 samples)

A point is a formula without `x`, such as `-pi/2`, and from both sides it's treated as an endpoint.
You may give several, in any order. The whole line always has a point at 0 too, unless you give one
that can't be told from 0, such as `sin(pi)`.

The points cut the range into *pieces*, and the four lines describe the total. Its `digits` are its
own, however much the pieces cancel, `level` is the highest that any piece reached, and the samples
are added up.

### The number alone
`--bare` prints the estimate alone, for scripts. This loop writes a table of values.

    $ for n in 1 2 3; do
        ref=$(tmp/integrate --bare -d 20 "exp(-x^$n)" 0 inf) || exit
        echo "$n $ref"
      done > table.txt
    $ cat table.txt
    1 1.0000000000000000000
    2 0.88622692545275801365
    3 0.89297951156924921122

Check the exit code, as `|| exit` does there. An unresolved estimate is printed too, and may have no
correct digit. Then `integrate: unresolved:` and the reason go to standard error.

### When there's no answer
If the levels don't settle, the result is labeled unresolved, with a reason.

    $ tmp/integrate '1/x' 0 1
    estimate: 8e11
    digits:   0
    status:   unresolved: the samples don't die away toward the lower end, so it may diverge
    level:    5 (1032 samples)

If the reason is that the levels still disagree, split the range, or allow more levels.
`--max-level L` sets the one at which each piece gives up, and level L has a spacing of 2^-L.

| Exit code, with or without `--bare` | What it means |
|-|-|
| 0 | The integral is resolved. |
| 1 | It's unresolved. |
| 2 | There's a mistake in the arguments. |
| 3 | The formula has no value at a sample inside the range. |
| 4 | The output was lost. |

### How long it takes
On four cores, a typical integral takes 0.1 s to 300 digits and a second or two to 1,000. To 5,000
it takes some minutes, and up to about 2 GB: 310 s and 1.9 GB for `1/sqrt(1-x^4)` from 0 to 1. A
formula that fades as fast as an exponential takes more levels: `exp(-x^2)` over the whole line
takes about 1 s to 300 digits and 24 s to 1,000.

## Limits
### A resolved answer can be wrong
The command stops as soon as its samples agree, and has no option to look harder for what they miss.
Asking for more digits does look harder, and so does a point at the right place.
- **A narrow spike can fall between all the samples.** `1+exp(-(x-420)^2)` from 0 to 1000 is
  resolved as 1000 at 10 digits. At 50 it finds the bump and gives 1001.77, which `--max-level 13`
  then resolves.
- **A peak far from every limit and point needs a point of its own.** Over the whole line,
  `exp(-x^2)+exp(-(x-1e6)^2)` is resolved as if it had only its first peak, unless it's given
  `--split 1e6`. The same happens to a peak at 1000.
- **A faint singularity can go unseen.** At 50 digits, `1 + 1e-80/x` from 0 to 1 is resolved as 1,
  since its pole only shows nearer to the end than the samples go. `exp(x) + 1e-80*tan(x)` from -2
  to 2 is resolved too, and `x + 1e-80*tan(x)` is resolved as zero.
- **A low `--max-level` can resolve what diverges,** as 5 does `1+1e60*x+tan(x)` from -2 to 2.
- **A fast wave can get past the probes,** which are the extra samples that check the levels. A wave
  with m periods between two samples, for m up to 1,000, may show in them at only 1/m² of its size.
  So a faint one can spoil the last few digits. And where a wave is far too fast for the samples,
  they can all agree by luck on a digit or two: of 1,800 waves that were tried with `-d 1`, one was
  wrong.
- **In an infinite range, anything beyond an overflow goes unseen.** The samples go at least
  10^(N + 10) out from the piece's finite end, unless overflow or underflow in a part of the formula
  hides its value first. That happens to `exp(x)/(1+exp(x))^2` from about 4e11 on. If the terms have
  died away by then, the samples end there, so adding `exp(x-1e13)` to that formula changes nothing.
- **A zero may not be exactly zero.** An integral is called zero if it's more than 2N + 20 digits
  below the integral of the formula's absolute value. So `1e200*x+1` from -1 to 1 is `0`, and not 2.
  The status gives a bound, as in `resolved as zero, to within 1e81`, but `--bare` leaves that out.

### Some integrals are unresolved
- **A slowly fading wave gets few digits, or none.** From 0 to `inf`, `sin(x)/x` stays unresolved,
  and `cos(x)/(1+x^2)` is rightly resolved at up to 3 digits, but not at more.
- **A formula that overflows toward an end is unresolved,** as `exp(1/x)` is from 0 to 1, and
  `exp(-x)+exp(x-1e13)` from 0 to `inf`. So is one that's hidden before its terms have died away.
- **The digits of a result that's cut short near an end are those of the part that was sampled.**
  `x^(0.2*20)` from -0.0006 to 1 has no value below 0. It's unresolved with 17 digits of 0.2, though
  the rest would change the last.
- **Trouble at a piece's lower end can mask trouble inside it.** From 0 to `inf`,
  `exp(-x)*sqrt(exp(1e4/(x-3)^4))/x` is unresolved for its pole at 0. The overflow at 3 isn't
  reported, and the range beyond it is left out.

### Time, memory and output
- **Nothing bounds the memory that a high `--max-level` takes.** `abs(x-0.3)` from 0 to 1 takes
  1.7 GB at 18.
- **A slowly fading wave is slow to be called unresolved.** `sin(x)/x^1.1` from 1 to `inf` has taken
  from 25 s to 50 s at 300 digits.
- **`--help` exits with 101,** and not 4, if its output is lost.

## How it works
NOTES.md has the rules that must always hold, and the finer ones that this page leaves out.

- **Every number carries a bound on its error** (src/ball.stet, on the multiword floats of
  src/float.stet and src/words.stet). A sample whose error matters, as `(1-cos(x))/x^2` has near 0,
  is taken again at twice the precision.
- **A sample is a distance from an endpoint** (src/sampler.stet). The samples are evenly spaced in a
  variable t, which crowds them toward both ends. Toward infinity, one is e^(pi sinh t) from its
  piece's finite end. Its `x` is made long enough to hold both the endpoint and that distance
  (src/interval.stet), so `1-x^2` or `cos(x)` gets the distance back whole, even when it's 1e-700.
- **Each piece has its own samples and levels.** src/quadrature.stet is the entry point. It has
  src/split.stet cut the range, and src/levels.stet go from level to level, within the limits that
  src/goal.stet sets. src/answer.stet defines the result.
- **Samples are kept by position** (src/ledger.stet), so each level only adds those in between.
  src/survey.stet finds what a level needs to meet its plan (src/plan.stet), src/piece.stet takes
  those samples, and the survey adds them up.
- **Each piece's errors are judged by themselves against the total** (src/total.stet), and
  src/verdict.stet counts the agreed digits.
- **Symmetry earns no digits.** Mirrored samples cancel a formula's odd part out of the sum, so
  src/survey.stet measures how that part changes from the same samples, and it has to settle too.
  So mirrored poles or kinks are unresolved: `tan(x)` is from -2 to 2, as it is from -2 to 2.1.

### Probes
No digit is counted, and no zero declared, until samples off the levels' grid agree on it too
(src/probe.stet). Each level's samples are among the next one's, so a fast wave that's in step with
them can make all the levels agree on a wrong number. So before there's an answer, each gap between
the last level's samples gets a *probe*, 0.382 of the way across, unless the terms are negligible
from there to an end. If the probes add up to something else, the piece goes on to the next level,
or is unresolved. They're in the count of samples, which they nearly double.

### Tails
A *tail* is the run of samples toward one end of a piece (src/tail.stet). Where overflow, underflow
or rounding leaves a sample without a value, what happens goes by the place. It's out in a tail only
if it's within a fortieth of its piece's width from an end, and no sample nearer to that end has a
value that can be told from 0. In an infinite piece, it has to be more than 40 from the finite end,
or less than 1/40.
- Out in a tail, it leaves that tail *open*, and the integral is unresolved.
- Anywhere else, the command exits with 3 and names the place, as for `exp(1/(x-0.4)^4)`.
- Wherever it is, it does no harm if it only *hides* an infinite tail that has already died away.
  src/blur.stet tells a value that overflow or underflow hides from one that more precision may
  mend.

## What's proved, checked and tested
**It isn't proved that a resolved estimate is near the true integral.** The proofs are about what
the samples show, and they can agree on a wrong number, as in the cases above. It's also taken on
trust that a tail goes on falling past its end, even a hidden one, so that the terms there add up to
less than its last one.

A sample's *term* is the formula's value times its weight, with a bound on its error. A *change* is
the difference between two levels' estimates.

The proofs take the terms as given, and follow them to the result in exact numbers
(src/amount.stet). They're about runs that end without a panic. The code on either side is only
tested. It has to hand over the right formula, pieces and options, and put the result's digits,
status and bound into the four lines, with the exit codes above. Longer lemmas are in src/proofs/.

### Proved
- **No sample is evaluated twice at one precision.** A sample is only taken again if it has no term,
  or too wide an error bound, and then at a higher precision.
- **Each piece starts where the one before it stops,** and the first at the lower limit.
- **Reversing the limits changes only the sign** of the estimate, and any error but one of syntax
  stays the same. A negative number is written as its opposite is, after a minus sign.
- **The order of the points changes no result** and no error.
- **`--bare` changes no result,** nor any error in a formula, a limit or a point, and the integral
  is still found just once. Unless the output is lost, it's what the first of the four lines has
  after `estimate: `, and an unresolved one has its label written to standard error.
- **A level's error bound covers** every term's error, all the rounding in the sum, and each tail's
  last term. Its last two changes are never understated.
- **A digit is only counted if the levels agree on it.** The error bound and the last change are
  each below a quarter of a unit in that digit. So is the change before, unless the last change is
  ten digits smaller still.
- **No digit or zero comes from samples until every piece has been compared with its probes.** Their
  sum, with all their errors, is within a quarter of a unit in that digit of the piece's estimate,
  or for zero 2N + 20 digits down. No probe is skipped for having no value, and they never change
  the estimate. Where the probes go is only tested.
- **Zero is only declared** if the estimate, its error and the last change are each 2N + 20 digits
  below the level's figure for the integral of the formula's absolute value. Its bound is more than
  those three put together.
- **The odd part has to settle too,** before samples give a number or zero. Its last two changes
  must pass the test for a digit, though they may be 256 and 16 times as large. It's enough to pass
  for N digits of the estimate, for N digits of the part near the ends, or for zero's 2N + 20. An
  unresolved result's digits pass that test too. Changes that are within those factors of the
  estimate's own never alter a verdict.
- **Pieces never vouch for each other.** Each of n pieces has to pass those four tests by itself,
  against the total, with its own errors and changes counted n times. So all the error bounds
  together, with the rounding in the total, are at most a quarter of a unit in any digit that's
  counted. So are all the last changes together.
- **Samples only give a resolved result** if it has all N digits or is zero, and every piece has
  reached level 5 and has a term for every sample from end to end. Only a hidden sample that closes
  a tail needs no term. Any other result from samples is unresolved.
- **A tail isn't cut off early.** It passes every term that's been found to matter, and goes at
  least a set distance. Only a sample that overflow or underflow hides can close it sooner. Then
  the term before must be negligible and not known to have stopped falling, and no sample further
  out may be known to overflow.
- **Only trouble that's out in a tail cuts a side short,** at t = 1 or beyond, and with no term
  further out at that level that's known not to be 0. A hidden sample is the exception, since its
  tail may yet close. But there's no result until the sample that each piece blames for an open tail
  has passed that test. A piece whose tails are both open only blames the lower one.
- **Adding, subtracting, rounding and scaling by a power of two** keep the exact answer within the
  error bound, and so does replacing a number that's too small to keep with 0. Bounds on a number's
  size, and arithmetic on the bounds, round to the safe side.

### Checked on every sample
A sample's `x`, with its whole error bound, lies strictly between the ends of its piece, with
theirs. It's proved that this check passes no other `x`, and that no sample gets round it.

### Only tested
- The terms and the limits are right, within their error bounds. That takes in an underflow inside
  `exp`, or from dividing by a value that overflowed. Multiplication and division are tested against
  exact integers, and the functions against mpmath's digits and identities.
- Each sample gets an `x` of its own, and those near an endpoint keep their precision.
- Every point inside the range ends a piece, so the formula is never evaluated there, and the last
  piece ends at the upper limit. The right points are refused as mistakes, or are ignored.
- The whole line is split at 0, and numbers with the same value are parsed alike.
- There's a probe in each gap, and fast waves show in them. They cost less than the levels, and the
  right ones get less precision.
- Samples are only hidden in an infinite tail, and never for rounding alone.
- A tail has to go the right distance. The terms that matter are the large ones, and those in a tail
  that isn't falling.
- The figures are right for the integral of the formula's absolute value over all the pieces, and
  for its part near a piece's ends.
- Mirrored poles show in the figures for the odd part's changes, an even formula doesn't, and a
  smooth one is still resolved.
- The bounds are tight enough for an integral to be resolved at all, and each sample that's asked
  for is evaluated. Whole integrals are compared with closed forms at up to 1,000 digits.
- Equal limits give 0, limits or points that are too close to tell apart are unresolved, and the
  right order of the limits is positive.
- Trouble that's out in a tail leaves the integral unresolved, and an error names the right place.
- An error in the arguments or at a sample leaves standard output empty.
- Formulas are parsed rightly, the right digits are printed, and an unresolved result has the right
  reason.

### Running the checks
`stet prove --thorough` checks the proofs, and `stet test --thorough --scripts` runs the tests. A
module's tests are beside it, those of whole integrals are by topic in src/topics/, and the scripts
in test/ run the built command. slow/whole_line.sh is run by hand, as its first lines say.
