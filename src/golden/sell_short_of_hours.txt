# With no time to pull the best part, `sell` doesn't settle for a cheaper one.
$ tmp/main --seed 186
== THE SALVAGE YARD: town 186 ==================================================
It's 1985, and you hold the lease on a cramped scrapyard until the end of 1999.
Bid on wrecks, sell their parts to callers, and crush what you have no room for.
The makers share more parts than they admit, and today's best sellers will all
break down one day.
Type help to learn the trade, or jump in with: bid 1 250

== Week 1 of 60: Winter 1985 ===================================================
GAZETTE  Halden unveils the Wren, an "all-new" wagon. Corvane unveils the
         Cirrus, an "all-new" wagon. Last year's favorite was the Corvane
         Breeze. A mechanic swears he's seen the Halden Snipe's door in some
         Okuda.

CALL  From  Car                  Wants     Offer  Waits  Leads
   1  Judd  '72 Corvane Zonda    headlamp    $73  2 wk
   2  Yoon  '75 Halden Robin     nose       $559  2 wk
   3  Roth  '76 Okuda Agate      nose       $780  no     on lot 2, 3
   4  Haas  '77 Corvane Norther  nose       $474  2 wk

LOT  Wreck              Good parts    In town  Scrap  Guide  Story
  1  '71 Corvane Zonda  ... G Nr. D.    6        $87   $144  worn out
  2  '72 Okuda Agate    Eas G Nr. Dm   32       $158   $393  worn out
  3  '72 Okuda Agate    Ea. G Nrh D.   32       $157   $379  worn out
  4  '74 Halden Osprey  E.. . N.h .m   14       $142   $207  worn out

The yard is empty. Room on the stacks: A 3, B 3, C 3, D 3

The shelf is empty. Room on the shelf: 10

[$1,500, 12 hours left] Rent is $150. The crusher pays $133 a tonne.
> bid 3 474 A
Sold! Finn Zale's '72 Okuda Agate is yours, on top of stack A.
[$1,026, 12 hours left]
> bid 2 492 B
Sold! Tom Moss's '72 Okuda Agate is yours, on top of stack B.
[$534, 12 hours left]
> pull nose B
The nose with radiator goes on the shelf, at S1.
[$534, 9 hours left]
> pull gearbox A
The gearbox goes on the shelf, at S2.
[$534, 6 hours left]
> move B C
The crane swings the '72 Okuda Agate onto stack C.
[$534, 5 hours left]
> move C B
The crane swings the '72 Okuda Agate onto stack B.
[$534, 4 hours left]
> move B C
The crane swings the '72 Okuda Agate onto stack C.
[$534, 3 hours left]
> move C B
The crane swings the '72 Okuda Agate onto stack B.
[$534, 2 hours left]
> look
== Week 1 of 60: Winter 1985 ===================================================
GAZETTE  Halden unveils the Wren, an "all-new" wagon. Corvane unveils the
         Cirrus, an "all-new" wagon. Last year's favorite was the Corvane
         Breeze. A mechanic swears he's seen the Halden Snipe's door in some
         Okuda.

CALL  From  Car                  Wants     Offer  Waits  Leads
   1  Judd  '72 Corvane Zonda    headlamp    $73  2 wk   try A
   2  Yoon  '75 Halden Robin     nose       $559  2 wk   try A S1
   3  Roth  '76 Okuda Agate      nose       $780  no     FITS A S1
   4  Haas  '77 Corvane Norther  nose       $474  2 wk   try A S1

LOT  Wreck              Good parts    In town  Scrap  Guide  Story
  1  '71 Corvane Zonda  ... G Nr. D.    6        $87   $144  worn out
  4  '74 Halden Osprey  E.. . N.h .m   14       $142   $207  worn out

YARD  Hull             Good parts    In town  Scrap  Earned
A     '72 Okuda Agate  Ea. . Nrh D.   32       $148      $0
B     '72 Okuda Agate  Eas G ... Dm   32       $150      $0
Room on the stacks: A 2, B 2, C 3, D 3

SHELF  From             Part                In town
S1     '72 Okuda Agate  nose with radiator   32
S2     '72 Okuda Agate  gearbox              32
Room on the shelf: 8

[$534, 2 hours left] Rent is $150. The crusher pays $133 a tonne.
> sell 3
That takes 3 hours, and you have 2 left this week.
> sell 3 S1
Ivo Roth pays $630 for the nose with radiator from the '72 Okuda Agate.
[$1,164, 2 hours left]
> quit

== The yard closes: Winter 1985 ================================================
You hand in the keys, and the crusher takes what's left.

WRECK            Bought  Paid  Parts  Scrap  Profit
'72 Okuda Agate  '85     $492   $630   $150    $288
'72 Okuda Agate  '85     $474     $0   $157   -$317

You made 1 sale, 0 of them to another model's owner.
Your notebook holds 0 of the makers' 197 swaps.

Starting cash  $1,500
Parts sold       $630
Scrap            $307
Wrecks          -$966
Manuals            $0
Rent            -$150
CASH           $1,321
