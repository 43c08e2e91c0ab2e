#!/bin/sh
# Runs the built program on infinite ranges and on pieces, at hundreds of digits, and compares every
# digit with a closed form. The expected digits are from mpmath.
set -eu

# check EXIT_CODE LINES ARGUMENTS..., where the output has to start with those lines.
check() {
  expected_code=$1
  expected=$2
  shift 2
  code=0
  output=$("$PROGRAM" "$@") || code=$?
  case "$code $output" in
    "$expected_code "$expected*) ;;
    *) echo "wrong answer for $*: exit code $code, $output"; exit 1 ;;
  esac
}

# resolves DIGITS ARGUMENTS..., with the expected estimate on standard input.
resolves() {
  lines=$(printf 'estimate: %s\ndigits:   %s\nstatus:   resolved\nlevel:' "$(tr -d ' \n')" "$1")
  check 0 "$lines" --digits "$@"
}

zeros() { printf "%0$1d" 0; }

resolves 1000 'exp(-x^2)' -inf inf <<END
  1.7724538509055160272981674833411451827975494561223871282138077898529112845910321813749506
  567385446654162268236242825706662361528657244226025250937096027870684620376986531051228499
  251730289508262289320953792679628001746390153514797205167001901852340185854469744949126403
  139217755259062164054193325009063984076137334774751534336679897893658518364087954511651617
  387600590673934317913328098548462481849020546548521956132515616474675150427387610561079961
  271072100603720444836723652966137080943234988316684242138457096091204204277857780686947665
  700052183056851254133966369446541815107166938833219429293570622688652244205421499480499207
  564863988748385059306402182140292858112330649789452036211490789622873894032459781985131348
  712665125062932600446563821096750268124969305954204615607619522173915250702077927580990543
  329006622230676144696612481887430699788352050614644438541853079735742571791856359597499599
  522638492422038891039664064472939728413450430021405642334330392617561341763363200170376541
  63476320669
END

resolves 1000 'x/sinh(x)' -inf inf <<END
  4.9348022005446793094172454999380755676568497036203953132066746881100224112096026215008867
  018592761159120129568870115720388861740610150233638053088389925988304951999281032878152857
  530206164201643904346763846710824698332857595222693676308897069101291302908467062577960241
  549094366350165381333355521794754357520501628942682976381788764189613416593725432022731770
  625134868647834791671139290750031826135477362454298780363346323763895026426682261033349041
  320794843855286639446458734507727550346272162285182248280862689643038030040729862946146162
  071200221479906809072068533888890973698291515854283163947853767039958572615794631860572319
  141322164264018964251740476169497519842873047426730045088714661028995179586789102328790209
  658434115010980734496352103071484817330028999201758210682715249922668608682786202318384244
  381307561495135299690051497234430908581304900654382650185300791845993381430025399682341613
  348657841835877794855993764876481974581577697245977419385343605653949332877954932681828153
  81815440306
END

resolves 1000 'x^4*exp(x)/(exp(x)-1)^2' 0 inf <<END
  25.975757609067316596384088716988029666594022846049445784391429170658894788487252317365831
  262600798013591779533793025817950017717789681088382768084353189260970106803541860088703828
  529635828206566501652149264970014810681888383124826017593825604864188537407080110867082888
  027901371252703046757300040791607171576492770974937396319509412027759850941184482903684107
  890443292739883572715189539342125803492779428541579397812023639719743910959155329649197253
  586176105951549133851804260601126806126033917298475429431546447066070313760869925200720474
  946620803435997610576499559537141786298109757587125190146317986134232243715695594104312200
  119316589312710519682686222006345309211181596453120674466332595047835330109257067529120725
  110376441224719734288857484061006568815078611822007763711813191014694435612286110234761684
  171871764971766068818283804656611923702910641104991336201683067951292902304867840378485582
  701525907962667458646447746157766210163800713337524661272708637176706940208664230168578644
  52827377805
END

resolves 300 'exp(-2*cosh(x))*cosh(x)' 0 inf <<END
  0.1398658818165224272845988070354110238872345848415155303844420543185617664053986392938997
  136781717525761165342250370761221110859632436943965194199010610970264493098296015165990893
  888347055661017918538746274731317393476723369670405735864129938640337244458380402079001949
  89849293032188322099741697867835
END

resolves 300 'exp(-(x-1000)^2)' -inf inf --split 1000 <<END
  1.7724538509055160272981674833411451827975494561223871282138077898529112845910321813749506
  567385446654162268236242825706662361528657244226025250937096027870684620376986531051228499
  251730289508262289320953792679628001746390153514797205167001901852340185854469744949126403
  1392177552590621640541933250091
END

echo "-1.$(zeros 299)" | resolves 300 'exp(-x)*log(exp(-x))' 0 inf
echo "100.$(zeros 297)" | resolves 300 '(1+x)^-1.01' 0 inf
echo "-2.$(zeros 299)" | resolves 300 'log(abs(x))' -1 1 --split 0
echo "2.$(zeros 299)e-60" | resolves 300 'x/abs(x)+1e-60' -1 1 --split 0
echo "1.$(zeros 299)" | resolves 300 'abs(x)+x' -1 1 --split 0

check 0 '*resolved as zero, to within 1e-619' -d 300 'x*exp(-x^2)' -inf inf
check 1 '*digits:   0?status:   unresolved' -d 300 'x/(1+x^2)' -inf inf
check 1 '*digits:   0?status:   unresolved' -d 300 '1+tan(x)' -2 2 --split 0
check 1 '*unresolved: the formula overflows' -d 300 'exp(-x)+exp(x-1e13)' 0 inf

# Slow waves, and a formula with a thousand kinks.
check 1 '*unresolved' 'sin(x)/x' 0 inf
check 1 '*unresolved' 'cos(x)/(1+x^2)' -inf inf
kinks=$(awk 'BEGIN { for (k = 999; k > 0; k--) print "--split", k "*pi" }')
echo "2000.$(zeros 46)" | resolves 50 'abs(sin(x))' 0 '1000*pi' $kinks
