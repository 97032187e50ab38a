# A rebuilt engine's price is shared between two wrecks.
$ tmp/main --seed 3
== THE SALVAGE YARD: town 3 ====================================================
It's 1985, and you hold the lease on a cramped scrapyard until the end of 1999.
Bid on wrecks, sell their parts to callers, and crush what you have no room for.
The makers share more parts than they admit, and today's best sellers will all
break down one day.
Type help to learn the trade, or jump in with: bid 1 250

== Week 1 of 60: Winter 1985 ===================================================
GAZETTE  Last year's favorite was the Okuda Quartz. A mechanic swears he's seen
         the Corvane Zonda's mirror in some Okuda.

CALL  From   Car                 Wants     Offer  Waits  Leads
   1  Abbot  '72 Halden Swift    engine     $785  2 wk   on lot 1
   2  Okoro  '76 Halden Tern     headlamp    $80  2 wk
   3  Voss   '77 Corvane Cirrus  radiator   $116  1 wk
   4  Zale   '77 Corvane Solano  radiator   $148  2 wk
   5  Eng    '81 Halden Wren     radiator   $222  no

LOT  Wreck               Good parts    In town  Scrap  Guide  Story
  1  '69 Halden Swift    E.s . .rh D.    5       $116   $163  worn out
  2  '70 Okuda Jasper    .as . .rh Dm   12       $149   $207  worn out
  3  '70 Halden Swift    .as . Nrh D.    5       $100   $145  worn out
  4  '71 Corvane Vortex  Ea. G Nrh Dm    0       $136   $202  worn out

The yard is empty. Room on the stacks: A 3, B 3, C 3, D 3

The shelf is empty. Room on the shelf: 10

[$1,500, 12 hours left] Rent is $150. The crusher pays $163 a tonne.
> bid 1 210 A
Sold! Uma Roth's '69 Halden Swift is yours, on top of stack A.
[$1,290, 12 hours left]
> bid 3 190 B
Sold! Yuki Lund's '70 Halden Swift is yours, on top of stack B.
[$1,100, 12 hours left]
> pull engine A
The engine with starter goes on the shelf, at S1.
[$1,100, 8 hours left]
> bolt alternator B S1
You bolt the '70 Halden Swift's alternator onto the engine at S1.
[$1,100, 6 hours left]
> look
== Week 1 of 60: Winter 1985 ===================================================
GAZETTE  Last year's favorite was the Okuda Quartz. A mechanic swears he's seen
         the Corvane Zonda's mirror in some Okuda.

CALL  From   Car                 Wants     Offer  Waits  Leads
   1  Abbot  '72 Halden Swift    engine     $785  2 wk   FITS S1
   2  Okoro  '76 Halden Tern     headlamp    $80  2 wk   try A B
   3  Voss   '77 Corvane Cirrus  radiator   $116  1 wk   try A B
   4  Zale   '77 Corvane Solano  radiator   $148  2 wk   try A B
   5  Eng    '81 Halden Wren     radiator   $222  no     try A B

LOT  Wreck               Good parts    In town  Scrap  Guide  Story
  2  '70 Okuda Jasper    .as . .rh Dm   12       $149   $207  worn out
  4  '71 Corvane Vortex  Ea. G Nrh Dm    0       $136   $202  worn out

YARD  Hull              Good parts    In town  Scrap  Earned
A     '69 Halden Swift  ... . .rh D.    5        $88      $0
B     '70 Halden Swift  ..s . Nrh D.    5        $98      $0
Room on the stacks: A 2, B 2, C 3, D 3

SHELF  From              Part                                In town
S1     '69 Halden Swift  engine with alternator and starter    5
Room on the shelf: 9

[$1,100, 6 hours left] Rent is $150. The crusher pays $163 a tonne.
> sell 1
Omar Abbot pays $785 for the engine with alternator and starter from the '69
Halden Swift.
[$1,885, 6 hours left]
> books
WRECK             Bought  Paid  Parts  Scrap  Profit  Now at
'69 Halden Swift  '85     $210   $631     $0    $421  A
'70 Halden Swift  '85     $190   $154     $0    -$36  B

LATEST SALES
  Winter 1985: $785 for the '69 Halden Swift's engine

Starting cash  $1,500
Parts sold       $785
Scrap              $0
Wrecks          -$400
Manuals            $0
Rent               $0
CASH           $1,885
> quit

== The yard closes: Winter 1985 ================================================
You hand in the keys, and the crusher takes what's left.

WRECK             Bought  Paid  Parts  Scrap  Profit
'69 Halden Swift  '85     $210   $631    $88    $509
'70 Halden Swift  '85     $190   $154    $98     $62

You made 1 sale, 0 of them to another model's owner.
Your notebook holds 0 of the makers' 157 swaps.

Starting cash  $1,500
Parts sold       $785
Scrap            $186
Wrecks          -$400
Manuals            $0
Rent            -$150
CASH           $1,921
