Sold! Uma Roth's '69 Halden Swift is yours, on top of stack A.
[$1,290, 12 hours left]
Sold! Yuki Lund's '70 Halden Swift is yours, on top of stack B.
[$1,100, 12 hours left]
The nose with radiator and headlamp goes on the shelf, at S1.
[$1,100, 9 hours left]
The radiator goes on the shelf, at S2.
[$1,100, 8 hours left]
You bolt the '70 Halden Swift's radiator onto the nose at S1.
[$1,100, 7 hours left]
The engine with starter goes on the shelf, at S2.
[$1,100, 3 hours left]
You bolt the '70 Halden Swift's alternator onto the engine at S2.
[$1,100, 1 hour left]
The engine with alternator and starter goes for $29 as scrap.
[$1,129, 1 hour left]
WRECK             Bought  Paid  Parts  Scrap  Profit  Now at
'69 Halden Swift  '85     $210     $0    $28   -$182  A
'70 Halden Swift  '85     $190     $0     $1   -$189  S1 B

Starting cash  $1,500
Parts sold         $0
Scrap             $29
Wrecks          -$400
Manuals            $0
Rent               $0
CASH           $1,129

== The yard closes: Winter 1985 ================================================
You hand in the keys, and the crusher takes what's left.

WRECK             Bought  Paid  Parts  Scrap  Profit
'70 Halden Swift  '85     $190     $0    $99    -$91
'69 Halden Swift  '85     $210     $0   $116    -$94

You made 0 sales, 0 of them to another model's owner.
Your notebook holds 0 of the makers' 157 swaps.

Starting cash  $1,500
Parts sold         $0
Scrap            $215
Wrecks          -$400
Manuals            $0
Rent            -$150
CASH           $1,165
