#!/bin/sh
# Runs the built program at hundreds of digits, and compares every digit with a closed form. The
# expected digits are from mpmath. Most of the integrals are from Bailey, Jeyabalan and Li's suite.
set -eu
. "$(dirname "$0")/helpers.sh"

# resolves_both_ways DIGITS FORMULA FROM TO, with the expected estimate on standard input. Reversing
# the limits has to change only the sign.
resolves_both_ways() {
  resolves "$@"
  opposite=$(echo "$output" | sed 's/^estimate: /&-/; s/^estimate: --/estimate: /')
  check "0 $opposite" --digits "$1" "$2" "$4" "$3"
}

resolves_both_ways 1000 '1/sqrt(1-x^2)' -1 1 <<END
  3.1415926535897932384626433832795028841971693993751058209749445923078164062862089986280348
  253421170679821480865132823066470938446095505822317253594081284811174502841027019385211055
  596446229489549303819644288109756659334461284756482337867831652712019091456485669234603486
  104543266482133936072602491412737245870066063155881748815209209628292540917153643678925903
  600113305305488204665213841469519415116094330572703657595919530921861173819326117931051185
  480744623799627495673518857527248912279381830119491298336733624406566430860213949463952247
  371907021798609437027705392171762931767523846748184676694051320005681271452635608277857713
  427577896091736371787214684409012249534301465495853710507922796892589235420199561121290219
  608640344181598136297747713099605187072113499999983729780499510597317328160963185950244594
  553469083026425223082533446850352619311881710100031378387528865875332083814206171776691473
  035982534904287554687311595628638823537875937519577818577805321712268066130019278766111959
  09216420199
END

resolves_both_ways 1000 'log(-log(x))' 1 0 <<END
  0.5772156649015328606065120900824024310421593359399235988057672348848677267776646709369470
  632917467495146314472498070824809605040144865428362241739976449235362535003337429373377376
  739427925952582470949160087352039481656708532331517766115286211995015079847937450857057400
  299213547861466940296043254215190587755352673313992540129674205137541395491116851028079842
  348775872050384310939973613725530608893312676001724795378367592713515772261027349291394079
  843010341777177808815495706610750101619166334015227893586796549725203621287922655595366962
  817638879272680132431010476505963703947394957638906572967929601009015125195950922243501409
  349871228247949747195646976318506676129063811051824197444867836380861749455169892792301877
  391072945781554316005002182844096053772434203285478367015177394398700302370339518328690001
  558193988042707411542227819716523011073565833967348717650491941812300040654693142999297779
  569303100503086303418569803231083691640025892970890985486825777364288253954925873629596133
  298574739302
END

resolves_both_ways 300 'e^x*cos(x)' 0 pi/2 <<END
  1.9052386904826758277365178333519165631950854373322674700104077446212759524457910683743523
  832919416773286411113678495646311016728603231719927927766759590446980485196040527787010036
  870516454041099334338500675891311536478648600647321738646130668407766923728523436958426130
  9533603843261694172908627579296
END

resolves_both_ways 300 'atan(sqrt(2+x^2))/((1+x^2)*sqrt(2+x^2))' 0 1 <<END
  0.5140418958900707613976297395768828716309218441271245117923619466781273345010002730730090
  314436745954075013496757303720873839764646890649337297196707283957115099166591774258140922
  659396475437671240036121234032377572743005999502363924615510111364717844052965319018537525
  16136399649480889388889120018695
END

resolves_both_ways 300 'sqrt(x)/sqrt(1-x^2)' 0 1 <<END
  1.1981402347355922074399224922803238782272126632156515582636749529464052141439156708358855
  564897933893759072250972437622759288775397035280307656021697649672783870543041718873877355
  629063532093911521660691088669156563562802268663215657539261152893587579334170597533955003
  3475188744093077236559329118850
END

resolves_both_ways 300 'log(cos(x))' 0 pi/2 <<END
  -1.088793045151801065250344449118806973669291850184643147162897626597154274588370993215164
  480805331512528807067046678466389038275218301885501748015739638033208354306398902900085594
  241828542310963591445370660726023127015955425916345915993755144714047287872356608139598638
  70243283917322582043549049800143
END

resolves_both_ways 300 'sqrt(tan(x))' 0 pi/2 <<END
  2.2214414690791831235079404950303468493073108446878451115426978034782173965497369552876634
  673823826186817051063426143956821797992591728137461876731798372075116396394098779387665567
  268305506532610638265097387212743605377051585542263547408014248919655372225509346674685188
  4562511838314344826392295361691
END

resolves_both_ways 300 'exp(-(1/x-1)^2/2)/x^2' 0 1 <<END
  1.2533141373155002512078826424055226265034933703049691583149617881711468273039209874732979
  191890286330580049863326019398224331618090633680904789278279830739659567177402290618655686
  639021565099694013235751172327524492129011647069313898343418065168379119220905780392450478
  0002068757513764582573061292193
END

resolves_both_ways 300 '(3-x)^-0.99' 1 3 <<END
  100.69555500567188088326982141132397854535407405341259051168656964887105974087030025255827
  827631333722908158160857148534344012233193291411228058249641443268336500649821316291594690
  183759920154612534944148869680506175894866284635377249311346894963680937006523836332568534
  0508865157254332728362649476800
END

resolves_both_ways 300 '(1-cos(x))/x^2' 0 1 <<END
  0.4863853762353227323422899212661562615446483753560340181415520289477874313152696826066539
  891689238005585957165584889990608795056815875467453271214573003832324243972398257572232068
  436639226735754369213609197073252572278250012426155920773810734747391301458892168761119515
  10777458349415131824419757452696
END
