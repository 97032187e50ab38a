Write it as: bid LOT DOLLARS [STACK]. For example: bid 2 250 A
Write it as: bid LOT DOLLARS [STACK]. For example: bid 2 250 A
Write it as: bid LOT DOLLARS [STACK]. For example: bid 2 250 A
Write it as: bid LOT DOLLARS [STACK]. For example: bid 2 250 A
Write it as: bid LOT DOLLARS [STACK]. For example: bid 2 250 A
Write it as: bid LOT DOLLARS [STACK]. For example: bid 2 250 A
Write it as: bid LOT DOLLARS [STACK]. For example: bid 2 250 A
That takes $2,000, and you have $1,500.
That takes $1,000,000, and you have $1,500.
Sold! Cleo Quinn's '79 Corvane Zonda is yours, on top of stack B.
[$250, 12 hours left]

== The yard closes: Winter 1985 ================================================
You hand in the keys, and the crusher takes what's left.

WRECK              Bought    Paid  Parts  Scrap   Profit
'79 Corvane Zonda  '85     $1,250     $0    $93  -$1,157

You made 0 sales, 0 of them to another model's owner.
Your notebook holds 0 of the makers' 207 swaps.

Starting cash   $1,500
Parts sold          $0
Scrap              $93
Wrecks         -$1,250
Manuals             $0
Rent             -$150
CASH              $193
