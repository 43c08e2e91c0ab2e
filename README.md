# integrate

Evaluates definite integrals to hundreds of digits by tanh-sinh quadrature, including ones whose
curves shoot upward at an endpoint. It has its own multiword floats and functions.

    $ stet build -o tmp/integrate
    $ tmp/integrate '1/sqrt(1-x^2)' -1 1
    estimate: 3.1415926535897932384626433832795028841971693993751
    digits:   50
    status:   resolved
    level:    5 (343 samples)

    $ tmp/integrate --digits 30 'sqrt(tan(x))' 0 pi/2
    estimate: 2.22144146907918312350794049503
    digits:   30
    status:   resolved
    level:    5 (295 samples)

    $ tmp/integrate '1/x' 0 1
    estimate: 8e11
    digits:   0
    status:   unresolved: the samples don't die away toward the lower end, so it may diverge
    level:    5 (1033 samples)

A formula has `x`, numbers such as `2.5e-7`, `pi`, `e`, `+ - * / ^`, parentheses and the functions
`abs sqrt cbrt exp expm1 log ln log1p sin cos tan asin acos atan sinh cosh tanh`. A limit is a
formula without `x`. For a range from 0 to infinity, put `x/(1-x)` for `x`, divide by `(1-x)^2` and
integrate from 0 to 1.

`--digits N` (or `-d N`, 50 by default) sets how many significant digits to find. Level N has a
spacing of 2^-N, and `--max-level N` sets the one at which to give up. `digits` is how many digits
successive levels agree on, up to the number asked for, and the estimate is rounded to that many.

The exit code is 0 if the integral is resolved, 1 if it's unresolved, 2 for a mistake in the
arguments, 3 if the formula has no value somewhere inside the interval, and 4 if output was lost.

On four cores, a typical integral takes 0.05 s to 300 digits, under a second to 1,000, and a minute
and 550 MB to 5,000.

Agreement is evidence and not proof: a spike that's narrow enough to fall between all the samples
goes unseen. Split the interval at any spike, kink or singularity inside it.

## How it works
- **Every number carries a bound on its error** (src/ball.stet, on src/float.stet and
  src/words.stet). A sample whose error matters, as `(1-cos(x))/x^2` has near 0, is taken again at
  twice the precision.
- **A sample is a distance from an endpoint** (src/sampler.stet). Its `x` is made long enough to hold
  both the endpoint and that distance (src/interval.stet), so `1-x^2` or `cos(x)` gets the distance
  back whole, even when it's 1e-700.
- **Samples are kept by position** (src/ledger.stet), so each level only adds those in between.
  src/survey.stet finds what a level needs, src/verdict.stet counts the agreed digits, and
  src/quadrature.stet goes from level to level.

## What's proved, checked and tested
**Proved:**
- Each request for a sample is at a higher precision than every earlier request for that sample.
  That the formula is evaluated once for each request is only tested.
- Given the error bounds that a level reports, the verdict counts no digit unless the last change
  between levels and the rounding error are each below a quarter of a unit in that digit. It's
  "resolved" only with all the digits that were asked for, or with an estimate that's negligible
  beside the formula's own size, and never while a tail is still open. Any other verdict is labeled
  "unresolved". Working out those bounds is only tested.

**Checked on every sample:** `x`, with its whole error bound, lies strictly between the endpoints
before the formula is evaluated.

**Only tested:**
- Reversing the limits changes only the sign.
- Each level reuses all the earlier samples, and samples near an endpoint keep their precision.
- The arithmetic and its error bounds, against exact integers. The functions, against mpmath's
  digits and identities.
- Parsing and printing, and whole integrals against closed forms at up to 1,000 digits.
