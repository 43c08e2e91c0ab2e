# Reviews

## 2027-01-09, at a2036c1

### Bug: a smooth, fast wave is "resolved" to a wrong number, with every digit claimed

    $ integrate 'exp(-x^2)*cos(50*x)^2' -20 20
    estimate: 1.0958249125652278431723484724389628513356553322223
    digits:   50
    status:   resolved
    level:    9 (4655 samples)

It exits with 0. The right answer is `0.88622692545275801364908374167057259139877472806119`. Over the
whole line the integral is sqrt(pi)/2 * (1 + e^-2500), and less than 1e-174 of it lies beyond 20.
The formula has no spike, kink or pole. The program itself gives
the right answer with `-d 100`, with `--split 0`, or from `-inf` to `inf`. `--max-level 16` changes
nothing.

These are resolved too, and exit with 0:

| Arguments | Right answer | Printed |
|-|-|-|
| `'exp(-x^2)*cos(50*x)^2' -20 21` | 0.886226925… | 1.739252260…, 50 digits |
| `--bare 'exp(-x^2)*cos(80*x)' -100 100` | sqrt(pi) e^-1600 = 2.4e-695, or zero | 0.704379568…, 50 digits |
| `-d 300 'exp(-x^2)*cos(160*x)' -100 100` | sqrt(pi) e^-6400 = 5.8e-2780, or zero | 0.045228309…, 300 digits |
| `-d 10 'exp(-x^2)*cos(25*x)^2' -10 10` | 0.8862269255 | 1.454692770 |
| `-d 2 'abs(sin(x))' 0 '170*pi'` | 3.4e2 | 3.7e2 |
| `-d 1 'sin(x)^2' 0 830` | 4e2 (414.76) | 3e2 |

It isn't rare. With the default options, `exp(-x^2)*cos(k*x)^2` from -20 to 20 is resolved and wrong
for 37 of the whole numbers k from 1 to 100: 24, 39 to 61, and 88 to 100. Some go wrong only in
later digits, where nobody would notice: k = 45 gives 0.886226925452**85**… for 0.886226925452**75**….

The levels do agree, so no claim is broken. But this is a wrong reference value, given without
warning, for an ordinary Fourier integral. None of the exceptions in README.md and NOTES.md (a narrow
spike, a faint singularity or pole, a far peak, an overflow) covers it.

### For the owner to decide
README.md or NOTES.md names each of these gaps. I saw each one, and it could hurt a user.
- **A bare `0` may not be zero.** `--bare -d 10 'cos(24*x)*exp(-x^2)' -inf inf` prints `0` for
  5.13e-63, and `--bare '1e200*x+1' -1 1` prints `0` for 2. Both exit with 0 and show no bound, so
  the 0 goes into a table as if it were exact. Only NOTES.md gives the rule for zero.
- **A missed peak is resolved.** `-d 10 '1+exp(-(x-420)^2)' 0 1000` gives 1000 for 1001.77. A peak
  needn't be as far out as README's 1e6: `'exp(-x^2)+exp(-(x-1000)^2)' -inf inf` gives half the answer.
- **Some integrals that diverge are resolved.** `'1+1e-80/x' 0 1` gives 1, and `'x+1e-60*tan(x)' -2 2`
  gives zero "to within 1e-119". `'exp(1e-13*x^2)*exp(-x)' 0 inf` gives 50 digits, though it's
  unresolved when written as `exp(1e-13*x^2-x)`.
- **A lower `--max-level` can turn unresolved into resolved.** `'1+1e60*x+tan(x)' -2 2` diverges, and
  is unresolved at `--max-level 6`. At `--max-level 5` it's 4, to 50 digits.
- **One decimal, written in two ways, isn't equal to itself.** `--bare x 0.1 0.10` exits with 1, "too
  close to tell apart", though `x 0.5 0.50` gives 0. So does `--split 0.10 'abs(x-0.1)' 0.1 1`. A loop
  over `seq 0.1 0.05 1` writes 0.10.
- **An unresolved bare number is still printed,** as `8e11` is for `1/x` from 0 to 1. That's the open
  question in NOTES.md.

### What else I tried, and found no bug in
- 6,000 drawn derivatives, over finite and infinite ranges, with and without points, against their
  antiderivatives in mpmath. None panicked or took 20 s. Of 2,467 that were resolved, 2,436 matched,
  26 had no usable reference, and in 5 the antiderivative itself jumps.
- 4,710 kinks, poles and waves at 1 to 6 digits, against closed forms. Three were wrong, all of them
  waves as above. `cos(x)/(1+x^2)` from 0 to `inf` is resolved, correctly, at 2 and 3 digits, though
  README.md says that it stays unresolved.
- Very large and very small limits and scales, overflow in tails, singular ends such as `log(2)` at
  up to 1,000 digits, odd arguments and text, and a full or closed standard output.
- A formula of 50,000 terms, one nested to the limit, a number of 100,000 digits, 1,999 points, and
  an integral to 2,000 digits. Each took under 5 s.

## 2027-01-09, a second look, at e264bf1

The code hasn't changed, so the wave above is still resolved to a wrong number, and that's still the
worst bug. The two below are lesser ones: each is labeled unresolved, and exits with 1.

### Bug: an overflow in the middle of the range is often reported as one at an end

    $ integrate 'exp(1/(x-0.4)^4)' 0 1
    estimate: 2e6852753597
    digits:   0
    status:   unresolved: the formula overflows toward the lower end
    level:    8 (2331 samples)

It should exit with 3, leave standard output empty, and say that the formula overflows near x = 0.4.
TICKET.md and NOTES.md make it a rule that an overflow that isn't out in a tail is an error that
names the place. This formula only overflows within about 0.001 of 0.4. At the lower end it's 9e16,
and from 0 to 0.39 it's resolved, so the message sends the user to the wrong place. With 0.3 in place
of 0.4, the program does exit with 3.

- Of the 81 places 0.10, 0.11, … 0.90, there are 34 that go wrong in this way, 0.47 and 0.53 among them.
- `--bare 'exp(tan(x)^4)' 0 2` prints `7e1451291669` and blames the upper end. It overflows at pi/2.
- `'exp(-x)*exp(1/(x-3)^4)' 0 inf` blames the upper end, where it dies away. It overflows at 3.

### Bug: half of the range is dropped, and the other half's digits are counted

    $ integrate 'x^(1/0.1)' -1 1
    estimate: 0.09090909
    digits:   7
    status:   unresolved: the samples don't die away toward the lower end, so it may diverge
    level:    5 (188 samples)

NOTES.md says that numbers are exact, so this is x^10, and the right answer is 2/11 = 0.181818…. If
the program can't tell that the exponent is whole, then no sample below 0 has a value, and NOTES.md
says that such a sample is an error that names the place, and that none is skipped. From -2 to 1 it
does give that error, and exits with 3. Here it gives seven digits of the integral from 0 to 1, none
of which is right, and says that a polynomial may diverge. `'x^(0.2*100)' -1 1.5` likewise has nine
digits, 237.518338, for 237.565957.

### For the owner to decide
- **A needless `--split` can turn unresolved into resolved and wrong.** NOTES.md says that a piece
  that's good enough takes no more levels. `'exp(-x^2)+exp(-(x-450)^2)' 0 1000` finds both peaks: it's
  unresolved with 19 right digits of 2.6586…, and resolved at `--max-level 13`. With `--split 20` it's
  0.8862…, to 50 digits, and exits with 0, even at `--max-level 16`.
- **A point takes away the whole line's split at 0.** `'exp(-x^2)+exp(-abs(x-1000))' -inf inf`, split
  at its kink with `--split 1000`, is resolved as 2, and is really 3.7724…. README.md's example gives
  both points, but doesn't say that the peak at 0 is the one that's lost.
- **A slowly fading wave can take many minutes to be called unresolved.** `'sin(x)/x^1.1' 1 inf` takes
  25 s at 300 digits and 68 s at 500, and finds no digit. At 1,000 I stopped it after 8 minutes, while
  `sin(x)/x` took 22 s. A kink can be slow too: `-d 300 '(abs(x)+x)^0.1' -1 2` takes 61 s.
- **Nothing bounds the memory that `--max-level` takes,** though the status line says to raise it, and
  30 is allowed. `'abs(x-0.3)' 0 1` takes 0.8 GB at level 18 and 3.3 GB at 20. I went no higher.
- **`--help` to a full disk exits with 101,** and not with the 4 that README.md gives for lost output.

### What else I tried, and found no bug in
- 24,000 drawn formulas, limits and points, with constants at the edges of the float range and at
  word boundaries. None panicked, and one took over 10 s. Of the 7,700 that were resolved quickly,
  none was contradicted by asking for 40 more digits.
- 27,000 resolved answers against mpmath, at 1 to 200 digits: nested functions of awkward constants,
  as the formula or as a limit, and beta integrals with singular ends at such limits. All matched.
- 5,640 integrals that cancel, by each number of digits up to and past the 2N + 20 at which they're
  zero, with points and infinite limits. Each had all its digits, or was zero within its bound.
- `(1-x)^-0.99` at each of 1 to 129 digits, and three integrals at 3,000 and 5,000 digits against
  closed forms. `sqrt(tan(x))` to 5,000 took 68 s and 510 MB, about as README.md says.
- Other ways to write options, one core against four, and a full or closed standard error.
