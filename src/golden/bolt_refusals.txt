Sold! Yuki Lund's '70 Halden Swift is yours, on top of stack A.
[$1,310, 12 hours left]
Sold! Uma Roth's '69 Halden Swift is yours, on top of stack A.
[$1,100, 12 hours left]
Write it as: bolt PART [PLACE] SLOT. For example: bolt starter A S1
Write it as: bolt PART [PLACE] SLOT. For example: bolt starter A S1
Only a part that an assembly carries can be bolted on.
Only a part that an assembly carries can be bolted on.
There's nothing at S1.
The engine with starter goes on the shelf, at S1.
[$1,100, 8 hours left]
There's no good nose at S1.
That engine has its starter already.
A1 is buried. Move or crush the top of stack A first.
You have no alternator at hand that's known to fit.
There's nothing at B.
There's no good alternator at A.
Only a part that an assembly carries can be bolted on.
There's no good nose at S1.
The door goes on the shelf, at S2.
[$1,100, 6 hours left]
The radiator goes on the shelf, at S3.
[$1,100, 5 hours left]
The headlamp goes on the shelf, at S4.
[$1,100, 4 hours left]
The crane swings the '69 Halden Swift onto stack B.
[$1,100, 3 hours left]
The starter goes on the shelf, at S5.
[$1,100, 2 hours left]
The radiator goes on the shelf, at S6.
[$1,100, 1 hour left]
That takes 2 hours, and you have 1 left this week.

== The yard closes: Winter 1985 ================================================
You hand in the keys, and the crusher takes what's left.

WRECK             Bought  Paid  Parts  Scrap  Profit
'70 Halden Swift  '85     $190     $0    $98    -$92
'69 Halden Swift  '85     $210     $0   $113    -$97

You made 0 sales, 0 of them to another model's owner.
Your notebook holds 0 of the makers' 157 swaps.

Starting cash  $1,500
Parts sold         $0
Scrap            $211
Wrecks          -$400
Manuals            $0
Rent            -$150
CASH           $1,161
