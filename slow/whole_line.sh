#!/bin/sh
# Runs the built program over the whole line to 1,000 digits, which is too slow for the gate. Run it
# as PROGRAM=tmp/integrate slow/whole_line.sh. The expected digits are from mpmath.
set -eu
. "$(dirname "$0")/../test/helpers.sh"

resolves 1000 'exp(-x^2)' -inf inf <<END
  1.7724538509055160272981674833411451827975494561223871282138077898529112845910321813749506
  567385446654162268236242825706662361528657244226025250937096027870684620376986531051228499
  251730289508262289320953792679628001746390153514797205167001901852340185854469744949126403
  139217755259062164054193325009063984076137334774751534336679897893658518364087954511651617
  387600590673934317913328098548462481849020546548521956132515616474675150427387610561079961
  271072100603720444836723652966137080943234988316684242138457096091204204277857780686947665
  700052183056851254133966369446541815107166938833219429293570622688652244205421499480499207
  564863988748385059306402182140292858112330649789452036211490789622873894032459781985131348
  712665125062932600446563821096750268124969305954204615607619522173915250702077927580990543
  329006622230676144696612481887430699788352050614644438541853079735742571791856359597499599
  522638492422038891039664064472939728413450430021405642334330392617561341763363200170376541
  63476320669
END

resolves 1000 'x/sinh(x)' -inf inf <<END
  4.9348022005446793094172454999380755676568497036203953132066746881100224112096026215008867
  018592761159120129568870115720388861740610150233638053088389925988304951999281032878152857
  530206164201643904346763846710824698332857595222693676308897069101291302908467062577960241
  549094366350165381333355521794754357520501628942682976381788764189613416593725432022731770
  625134868647834791671139290750031826135477362454298780363346323763895026426682261033349041
  320794843855286639446458734507727550346272162285182248280862689643038030040729862946146162
  071200221479906809072068533888890973698291515854283163947853767039958572615794631860572319
  141322164264018964251740476169497519842873047426730045088714661028995179586789102328790209
  658434115010980734496352103071484817330028999201758210682715249922668608682786202318384244
  381307561495135299690051497234430908581304900654382650185300791845993381430025399682341613
  348657841835877794855993764876481974581577697245977419385343605653949332877954932681828153
  81815440306
END
