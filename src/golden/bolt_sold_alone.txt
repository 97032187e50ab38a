# A component that's bolted on twice and sold by itself pays its own wreck.
$ tmp/main --seed 516
== THE SALVAGE YARD: town 516 ==================================================
It's 1985, and you hold the lease on a cramped scrapyard until the end of 1999.
Bid on wrecks, sell their parts to callers, and crush what you have no room for.
The makers share more parts than they admit, and today's best sellers will all
break down one day.
Type help to learn the trade, or jump in with: bid 1 250

== Week 1 of 60: Winter 1985 ===================================================
GAZETTE  Last year's favorite was the Corvane Squall. A mechanic swears he's
         seen the Corvane Solano's headlamp in some Halden.

CALL  From  Car                 Wants     Offer  Waits  Leads
   1  Gill  '70 Corvane Breeze  starter    $100  2 wk   on lot 1, 2
   2  Cole  '70 Corvane Breeze  nose       $474  1 wk   on lot 1, 2, 3
   3  Tran  '72 Halden Swift    door       $293  1 wk
   4  Shah  '75 Okuda Flint     radiator   $156  1 wk
   5  Lund  '78 Okuda Flint     headlamp   $100  2 wk

LOT  Wreck               Good parts    In town  Scrap  Guide  Story
  1  '70 Corvane Breeze  Eas G N.. .m    9       $154   $248  worn out
  2  '72 Corvane Breeze  E.s G N.h ..    9       $153   $239  side crash
  3  '72 Corvane Breeze  Ea. G Nr. Dm    9       $158   $267  worn out
  4  '74 Halden Plover   .as G Nr. .m   10        $87   $161  worn out

The yard is empty. Room on the stacks: A 3, B 3, C 3, D 3

The shelf is empty. Room on the shelf: 10

[$1,500, 12 hours left] Rent is $150. The crusher pays $134 a tonne.
> bid 1 311 A
Sold! Yuki Webb's '70 Corvane Breeze is yours, on top of stack A.
[$1,189, 12 hours left]
> bid 3 335 B
Sold! Sue Quinn's '72 Corvane Breeze is yours, on top of stack B.
[$854, 12 hours left]
> pull engine B
The engine with alternator goes on the shelf, at S1.
[$854, 8 hours left]
> pull starter A
The starter goes on the shelf, at S2.
[$854, 7 hours left]
> bolt starter S1
You bolt the '70 Corvane Breeze's starter onto the engine at S1.
[$854, 6 hours left]
> pull starter S1
The starter goes on the shelf, at S2.
[$854, 5 hours left]
> bolt starter S2 S1
You bolt the '70 Corvane Breeze's starter onto the engine at S1.
[$854, 4 hours left]
> sell 1
Nell Gill pays $100 for the starter from the '70 Corvane Breeze.
[$954, 4 hours left]
> books
WRECK               Bought  Paid  Parts  Scrap  Profit  Now at
'70 Corvane Breeze  '85     $311   $100     $0   -$211  A
'72 Corvane Breeze  '85     $335     $0     $0   -$335  S1 B

LATEST SALES
  Winter 1985: $100 for the '70 Corvane Breeze's starter

Starting cash  $1,500
Parts sold       $100
Scrap              $0
Wrecks          -$646
Manuals            $0
Rent               $0
CASH             $954
> quit

== The yard closes: Winter 1985 ================================================
You hand in the keys, and the crusher takes what's left.

WRECK               Bought  Paid  Parts  Scrap  Profit
'70 Corvane Breeze  '85     $311   $100   $153    -$58
'72 Corvane Breeze  '85     $335     $0   $158   -$177

You made 1 sale, 0 of them to another model's owner.
Your notebook holds 0 of the makers' 261 swaps.

Starting cash  $1,500
Parts sold       $100
Scrap            $311
Wrecks          -$646
Manuals            $0
Rent            -$150
CASH           $1,115
