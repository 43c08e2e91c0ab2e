#!/bin/sh
# Runs the built program on infinite ranges and on pieces, at hundreds of digits, and compares every
# digit with a closed form. The expected digits are from mpmath.
set -eu
. "$(dirname "$0")/helpers.sh"

zeros() { printf "%0$1d" 0; }

resolves 1000 'x^4*exp(x)/(exp(x)-1)^2' 0 inf <<END
  25.975757609067316596384088716988029666594022846049445784391429170658894788487252317365831
  262600798013591779533793025817950017717789681088382768084353189260970106803541860088703828
  529635828206566501652149264970014810681888383124826017593825604864188537407080110867082888
  027901371252703046757300040791607171576492770974937396319509412027759850941184482903684107
  890443292739883572715189539342125803492779428541579397812023639719743910959155329649197253
  586176105951549133851804260601126806126033917298475429431546447066070313760869925200720474
  946620803435997610576499559537141786298109757587125190146317986134232243715695594104312200
  119316589312710519682686222006345309211181596453120674466332595047835330109257067529120725
  110376441224719734288857484061006568815078611822007763711813191014694435612286110234761684
  171871764971766068818283804656611923702910641104991336201683067951292902304867840378485582
  701525907962667458646447746157766210163800713337524661272708637176706940208664230168578644
  52827377805
END

resolves 300 'exp(-2*cosh(x))*cosh(x)' 0 inf <<END
  0.1398658818165224272845988070354110238872345848415155303844420543185617664053986392938997
  136781717525761165342250370761221110859632436943965194199010610970264493098296015165990893
  888347055661017918538746274731317393476723369670405735864129938640337244458380402079001949
  89849293032188322099741697867835
END

resolves 300 'exp(-(x-1000)^2)' -inf inf --split 1000 <<END
  1.7724538509055160272981674833411451827975494561223871282138077898529112845910321813749506
  567385446654162268236242825706662361528657244226025250937096027870684620376986531051228499
  251730289508262289320953792679628001746390153514797205167001901852340185854469744949126403
  1392177552590621640541933250091
END

echo "-1.$(zeros 299)" | resolves 300 'exp(-x)*log(exp(-x))' 0 inf
echo "100.$(zeros 297)" | resolves 300 '(1+x)^-1.01' 0 inf
echo "-2.$(zeros 299)" | resolves 300 'log(abs(x))' -1 1 --split 0
echo "2.$(zeros 299)e-60" | resolves 300 'x/abs(x)+1e-60' -1 1 --split 0
echo "1.$(zeros 299)" | resolves 300 'abs(x)+x' -1 1 --split 0

check '0 *resolved as zero, to within 1e-619*' -d 300 'x*exp(-x^2)' -inf inf
check '1 *digits:   0?status:   unresolved*' -d 300 'x/(1+x^2)' -inf inf
check '1 *digits:   0?status:   unresolved*' -d 300 '1+tan(x)' -2 2 --split 0
check '1 *unresolved: the formula overflows*' -d 300 'exp(-x)+exp(x-1e13)' 0 inf

# Slow waves, and a formula with a thousand kinks.
check '1 *unresolved*' 'sin(x)/x' 0 inf
check '1 *unresolved*' 'cos(x)/(1+x^2)' -inf inf
kinks=$(awk 'BEGIN { for (k = 999; k > 0; k--) print "--split", k "*pi" }')
echo "2000.$(zeros 46)" | resolves 50 'abs(sin(x))' 0 '1000*pi' $kinks
