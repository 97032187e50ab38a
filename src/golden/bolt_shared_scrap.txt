# A rebuilt engine's scrap is shared by weight.
$ tmp/main --seed 3
== THE SALVAGE YARD: town 3 ====================================================
It's 1985, and you hold the lease on a cramped scrapyard until the end of 1999.
Bid on wrecks, sell their parts to callers, and crush what you have no room for.
The makers share more parts than they admit, and today's best sellers will all
break down one day.
Type help to learn the trade, or jump in with: bid 1 250

== Week 1 of 60: Winter 1985 ===================================================
GAZETTE  Last year's favorite was the Okuda Quartz. A mechanic swears he's seen
         the Corvane Zonda's mirror in some Okuda.

CALL  From   Car                 Wants     Offer  Waits  Leads
   1  Abbot  '72 Halden Swift    engine     $785  2 wk   on lot 1
   2  Okoro  '76 Halden Tern     headlamp    $80  2 wk
   3  Voss   '77 Corvane Cirrus  radiator   $116  1 wk
   4  Zale   '77 Corvane Solano  radiator   $148  2 wk
   5  Eng    '81 Halden Wren     radiator   $222  no

LOT  Wreck               Good parts    In town  Scrap  Guide  Story
  1  '69 Halden Swift    E.s . .rh D.    5       $116   $163  worn out
  2  '70 Okuda Jasper    .as . .rh Dm   12       $149   $207  worn out
  3  '70 Halden Swift    .as . Nrh D.    5       $100   $145  worn out
  4  '71 Corvane Vortex  Ea. G Nrh Dm    0       $136   $202  worn out

The yard is empty. Room on the stacks: A 3, B 3, C 3, D 3

The shelf is empty. Room on the shelf: 10

[$1,500, 12 hours left] Rent is $150. The crusher pays $163 a tonne.
> bid 1 210 A
Sold! Uma Roth's '69 Halden Swift is yours, on top of stack A.
[$1,290, 12 hours left]
> bid 3 190 B
Sold! Yuki Lund's '70 Halden Swift is yours, on top of stack B.
[$1,100, 12 hours left]
> pull nose B
The nose with radiator and headlamp goes on the shelf, at S1.
[$1,100, 9 hours left]
> pull radiator S1
The radiator goes on the shelf, at S2.
[$1,100, 8 hours left]
> bolt radiator S1
You bolt the '70 Halden Swift's radiator onto the nose at S1.
[$1,100, 7 hours left]
> pull engine A
The engine with starter goes on the shelf, at S2.
[$1,100, 3 hours left]
> bolt alternator S2
You bolt the '70 Halden Swift's alternator onto the engine at S2.
[$1,100, 1 hour left]
> crush S2
The engine with alternator and starter goes for $29 as scrap.
[$1,129, 1 hour left]
> books
WRECK             Bought  Paid  Parts  Scrap  Profit  Now at
'69 Halden Swift  '85     $210     $0    $28   -$182  A
'70 Halden Swift  '85     $190     $0     $1   -$189  S1 B

Starting cash  $1,500
Parts sold         $0
Scrap             $29
Wrecks          -$400
Manuals            $0
Rent               $0
CASH           $1,129
> quit

== The yard closes: Winter 1985 ================================================
You hand in the keys, and the crusher takes what's left.

WRECK             Bought  Paid  Parts  Scrap  Profit
'70 Halden Swift  '85     $190     $0    $99    -$91
'69 Halden Swift  '85     $210     $0   $116    -$94

You made 0 sales, 0 of them to another model's owner.
Your notebook holds 0 of the makers' 157 swaps.

Starting cash  $1,500
Parts sold         $0
Scrap            $215
Wrecks          -$400
Manuals            $0
Rent            -$150
CASH           $1,165
