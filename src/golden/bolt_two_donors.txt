Sold! Yuki Webb's '70 Corvane Breeze is yours, on top of stack A.
[$1,189, 12 hours left]
Sold! Vic Haas's '72 Corvane Breeze is yours, on top of stack B.
[$889, 12 hours left]
Sold! Sue Quinn's '72 Corvane Breeze is yours, on top of stack C.
[$554, 12 hours left]
The nose goes on the shelf, at S1.
[$554, 9 hours left]
You bolt the '72 Corvane Breeze's radiator onto the nose at S1.
[$554, 7 hours left]
You bolt the '72 Corvane Breeze's headlamp onto the nose at S1.
[$554, 5 hours left]
WRECK               Bought  Paid  Parts  Scrap  Profit  Now at
'72 Corvane Breeze  '85     $300     $0     $0   -$300  S1 B
'70 Corvane Breeze  '85     $311     $0     $0   -$311  S1 A
'72 Corvane Breeze  '85     $335     $0     $0   -$335  S1 C

Starting cash  $1,500
Parts sold         $0
Scrap              $0
Wrecks          -$946
Manuals            $0
Rent               $0
CASH             $554
Ada Cole pays $474 for the nose with radiator and headlamp from the '70 Corvane
Breeze.
[$1,028, 5 hours left]

== The yard closes: Winter 1985 ================================================
You hand in the keys, and the crusher takes what's left.

WRECK               Bought  Paid  Parts  Scrap  Profit
'70 Corvane Breeze  '85     $311   $243   $148     $80
'72 Corvane Breeze  '85     $335   $141   $157    -$37
'72 Corvane Breeze  '85     $300    $90   $152    -$58

You made 1 sale, 0 of them to another model's owner.
Your notebook holds 0 of the makers' 261 swaps.

Starting cash  $1,500
Parts sold       $474
Scrap            $457
Wrecks          -$946
Manuals            $0
Rent            -$150
CASH           $1,335
