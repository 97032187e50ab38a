Sold! Yuki Webb's '70 Corvane Breeze is yours, on top of stack A.
[$1,189, 12 hours left]
Sold! Sue Quinn's '72 Corvane Breeze is yours, on top of stack B.
[$854, 12 hours left]
The engine with alternator goes on the shelf, at S1.
[$854, 8 hours left]
The starter goes on the shelf, at S2.
[$854, 7 hours left]
You bolt the '70 Corvane Breeze's starter onto the engine at S1.
[$854, 6 hours left]
The starter goes on the shelf, at S2.
[$854, 5 hours left]
You bolt the '70 Corvane Breeze's starter onto the engine at S1.
[$854, 4 hours left]
Nell Gill pays $100 for the starter from the '70 Corvane Breeze.
[$954, 4 hours left]
WRECK               Bought  Paid  Parts  Scrap  Profit  Now at
'70 Corvane Breeze  '85     $311   $100     $0   -$211  A
'72 Corvane Breeze  '85     $335     $0     $0   -$335  S1 B

LATEST SALES
  Winter 1985: $100 for the '70 Corvane Breeze's starter

Starting cash  $1,500
Parts sold       $100
Scrap              $0
Wrecks          -$646
Manuals            $0
Rent               $0
CASH             $954

== The yard closes: Winter 1985 ================================================
You hand in the keys, and the crusher takes what's left.

WRECK               Bought  Paid  Parts  Scrap  Profit
'70 Corvane Breeze  '85     $311   $100   $153    -$58
'72 Corvane Breeze  '85     $335     $0   $158   -$177

You made 1 sale, 0 of them to another model's owner.
Your notebook holds 0 of the makers' 261 swaps.

Starting cash  $1,500
Parts sold       $100
Scrap            $311
Wrecks          -$646
Manuals            $0
Rent            -$150
CASH           $1,115
