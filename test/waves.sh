#!/bin/sh
# Runs the built program on waves that are too fast for the first levels.
set -eu
. "$(dirname "$0")/helpers.sh"

# The integral is sqrt(pi)/2 * (1 + e^(-k^2)), whose second part is too small to show from 11 on.
for k in $(seq 11 100); do
  check '0 0.88622692545275801364908374167057259139877472806119' \
    --bare "exp(-x^2)*cos($k*x)^2" -20 20
done

check '0 3.4e2' --bare -d 2 'abs(sin(x))' 0 '170*pi'

# These are 2.4e-695 and 5.8e-2780, and the levels run out before they can be shown to be zero.
check '1 *digits:   0?status:   unresolved*' 'exp(-x^2)*cos(80*x)' -100 100
check '1 *digits:   0?status:   unresolved*' -d 300 'exp(-x^2)*cos(160*x)' -100 100
