# Reviews

## 2027-01-09, at a2036c1

### Bug: a smooth, fast wave is "resolved" to a wrong number, with every digit claimed

    $ integrate 'exp(-x^2)*cos(50*x)^2' -20 20
    estimate: 1.0958249125652278431723484724389628513356553322223
    digits:   50
    status:   resolved
    level:    9 (4655 samples)

It exits with 0. The right answer is `0.88622692545275801364908374167057259139877472806119`. Over the
whole line the integral is sqrt(pi)/2 * (1 + e^-2500), and less than 1e-174 of it lies beyond 20.
The formula has no spike, kink or pole. The program itself gives
the right answer with `-d 100`, with `--split 0`, or from `-inf` to `inf`. `--max-level 16` changes
nothing.

These are resolved too, and exit with 0:

| Arguments | Right answer | Printed |
|-|-|-|
| `'exp(-x^2)*cos(50*x)^2' -20 21` | 0.886226925… | 1.739252260…, 50 digits |
| `--bare 'exp(-x^2)*cos(80*x)' -100 100` | sqrt(pi) e^-1600 = 2.4e-695, or zero | 0.704379568…, 50 digits |
| `-d 300 'exp(-x^2)*cos(160*x)' -100 100` | sqrt(pi) e^-6400 = 5.8e-2780, or zero | 0.045228309…, 300 digits |
| `-d 10 'exp(-x^2)*cos(25*x)^2' -10 10` | 0.8862269255 | 1.454692770 |
| `-d 2 'abs(sin(x))' 0 '170*pi'` | 3.4e2 | 3.7e2 |
| `-d 1 'sin(x)^2' 0 830` | 4e2 (414.76) | 3e2 |

It isn't rare. With the default options, `exp(-x^2)*cos(k*x)^2` from -20 to 20 is resolved and wrong
for 37 of the whole numbers k from 1 to 100: 24, 39 to 61, and 88 to 100. Some go wrong only in
later digits, where nobody would notice: k = 45 gives 0.886226925452**85**… for 0.886226925452**75**….

The levels do agree, so no claim is broken. But this is a wrong reference value, given without
warning, for an ordinary Fourier integral. None of the exceptions in README.md and NOTES.md (a narrow
spike, a faint singularity or pole, a far peak, an overflow) covers it.

### For the owner to decide
README.md or NOTES.md names each of these gaps. I saw each one, and it could hurt a user.
- **A bare `0` may not be zero.** `--bare -d 10 'cos(24*x)*exp(-x^2)' -inf inf` prints `0` for
  5.13e-63, and `--bare '1e200*x+1' -1 1` prints `0` for 2. Both exit with 0 and show no bound, so
  the 0 goes into a table as if it were exact. Only NOTES.md gives the rule for zero.
- **A missed peak is resolved.** `-d 10 '1+exp(-(x-420)^2)' 0 1000` gives 1000 for 1001.77. A peak
  needn't be as far out as README's 1e6: `'exp(-x^2)+exp(-(x-1000)^2)' -inf inf` gives half the answer.
- **Some integrals that diverge are resolved.** `'1+1e-80/x' 0 1` gives 1, and `'x+1e-60*tan(x)' -2 2`
  gives zero "to within 1e-119". `'exp(1e-13*x^2)*exp(-x)' 0 inf` gives 50 digits, though it's
  unresolved when written as `exp(1e-13*x^2-x)`.
- **A lower `--max-level` can turn unresolved into resolved.** `'1+1e60*x+tan(x)' -2 2` diverges, and
  is unresolved at `--max-level 6`. At `--max-level 5` it's 4, to 50 digits.
- **One decimal, written in two ways, isn't equal to itself.** `--bare x 0.1 0.10` exits with 1, "too
  close to tell apart", though `x 0.5 0.50` gives 0. So does `--split 0.10 'abs(x-0.1)' 0.1 1`. A loop
  over `seq 0.1 0.05 1` writes 0.10.
- **An unresolved bare number is still printed,** as `8e11` is for `1/x` from 0 to 1. That's the open
  question in NOTES.md.

### What else I tried, and found no bug in
- 6,000 drawn derivatives, over finite and infinite ranges, with and without points, against their
  antiderivatives in mpmath. None panicked or took 20 s. Of 2,467 that were resolved, 2,436 matched,
  26 had no usable reference, and in 5 the antiderivative itself jumps.
- 4,710 kinks, poles and waves at 1 to 6 digits, against closed forms. Three were wrong, all of them
  waves as above. `cos(x)/(1+x^2)` from 0 to `inf` is resolved, correctly, at 2 and 3 digits, though
  README.md says that it stays unresolved.
- Very large and very small limits and scales, overflow in tails, singular ends such as `log(2)` at
  up to 1,000 digits, odd arguments and text, and a full or closed standard output.
- A formula of 50,000 terms, one nested to the limit, a number of 100,000 digits, 1,999 points, and
  an integral to 2,000 digits. Each took under 5 s.
