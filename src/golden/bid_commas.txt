# A bid with a stray comma is a mistake, and costs nothing.
$ tmp/main --seed 7
== THE SALVAGE YARD: town 7 ====================================================
It's 1985, and you hold the lease on a cramped scrapyard until the end of 1999.
Bid on wrecks, sell their parts to callers, and crush what you have no room for.
The makers share more parts than they admit, and today's best sellers will all
break down one day.
Type help to learn the trade, or jump in with: bid 1 250

== Week 1 of 60: Winter 1985 ===================================================
GAZETTE  Corvane unveils the Norther, an "all-new" wagon. Okuda unveils the
         Quartz, an "all-new" compact. Last year's favorite was the Halden
         Raven. A mechanic swears he's seen the Corvane Zonda's alternator in
         some Halden.

CALL  From   Car                Wants   Offer  Waits  Leads
   1  Moss   '76 Okuda Flint    engine   $745  1 wk
   2  Okoro  '78 Corvane Zonda  door     $317  2 wk   on lot 3
   3  Lund   '81 Halden Raven   door     $299  1 wk

LOT  Wreck              Good parts    In town  Scrap  Guide  Story
  1  '73 Halden Swift   Eas G Nrh Dm   23       $165   $342  worn out
  2  '75 Corvane Zonda  .as G Nrh ..   43        $90   $177  side crash
  3  '79 Corvane Zonda  .a. G Nrh Dm   43        $93   $192  rear crash

The yard is empty. Room on the stacks: A 3, B 3, C 3, D 3

The shelf is empty. Room on the shelf: 10

[$1,500, 12 hours left] Rent is $150. The crusher pays $138 a tonne.
> bid 3 12,50
Write it as: bid LOT DOLLARS [STACK]. For example: bid 2 250 A
> bid 3 2,50 B
Write it as: bid LOT DOLLARS [STACK]. For example: bid 2 250 A
> bid 3 ,250
Write it as: bid LOT DOLLARS [STACK]. For example: bid 2 250 A
> bid 3 250,
Write it as: bid LOT DOLLARS [STACK]. For example: bid 2 250 A
> bid 3 1,,250
Write it as: bid LOT DOLLARS [STACK]. For example: bid 2 250 A
> bid 3 1,2500
Write it as: bid LOT DOLLARS [STACK]. For example: bid 2 250 A
> bid 3 1250,000
Write it as: bid LOT DOLLARS [STACK]. For example: bid 2 250 A
> bid 3 2,000
That takes $2,000, and you have $1,500.
> bid 3 1,000,000
That takes $1,000,000, and you have $1,500.
> bid 3 $1,250 B
Sold! Cleo Quinn's '79 Corvane Zonda is yours, on top of stack B.
[$250, 12 hours left]
> ^D

== The yard closes: Winter 1985 ================================================
You hand in the keys, and the crusher takes what's left.

WRECK              Bought    Paid  Parts  Scrap   Profit
'79 Corvane Zonda  '85     $1,250     $0    $93  -$1,157

You made 0 sales, 0 of them to another model's owner.
Your notebook holds 0 of the makers' 207 swaps.

Starting cash   $1,500
Parts sold          $0
Scrap              $93
Wrecks         -$1,250
Manuals             $0
Rent             -$150
CASH              $193
