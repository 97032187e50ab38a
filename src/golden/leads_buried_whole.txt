# A whole nose under a robbed one gets a second line, on `ring`'s list too.
$ tmp/main --seed 186
== THE SALVAGE YARD: town 186 ==================================================
It's 1985, and you hold the lease on a cramped scrapyard until the end of 1999.
Bid on wrecks, sell their parts to callers, and crush what you have no room for.
The makers share more parts than they admit, and today's best sellers will all
break down one day.
Type help to learn the trade, or jump in with: bid 1 250

== Week 1 of 60: Winter 1985 ===================================================
GAZETTE  Halden unveils the Wren, an "all-new" wagon. Corvane unveils the
         Cirrus, an "all-new" wagon. Last year's favorite was the Corvane
         Breeze. A mechanic swears he's seen the Halden Snipe's door in some
         Okuda.

CALL  From  Car                  Wants     Offer  Waits  Leads
   1  Judd  '72 Corvane Zonda    headlamp    $73  2 wk
   2  Yoon  '75 Halden Robin     nose       $559  2 wk
   3  Roth  '76 Okuda Agate      nose       $780  no     on lot 2, 3
   4  Haas  '77 Corvane Norther  nose       $474  2 wk

LOT  Wreck              Good parts    In town  Scrap  Guide  Story
  1  '71 Corvane Zonda  ... G Nr. D.    6        $87   $144  worn out
  2  '72 Okuda Agate    Eas G Nr. Dm   32       $158   $393  worn out
  3  '72 Okuda Agate    Ea. G Nrh D.   32       $157   $379  worn out
  4  '74 Halden Osprey  E.. . N.h .m   14       $142   $207  worn out

The yard is empty. Room on the stacks: A 3, B 3, C 3, D 3

The shelf is empty. Room on the shelf: 10

[$1,500, 12 hours left] Rent is $150. The crusher pays $133 a tonne.
> bid 3 474 A
Sold! Finn Zale's '72 Okuda Agate is yours, on top of stack A.
[$1,026, 12 hours left]
> bid 2 492 A
Sold! Tom Moss's '72 Okuda Agate is yours, on top of stack A.
[$534, 12 hours left]
> look
== Week 1 of 60: Winter 1985 ===================================================
GAZETTE  Halden unveils the Wren, an "all-new" wagon. Corvane unveils the
         Cirrus, an "all-new" wagon. Last year's favorite was the Corvane
         Breeze. A mechanic swears he's seen the Halden Snipe's door in some
         Okuda.

CALL  From  Car                  Wants     Offer  Waits  Leads
   1  Judd  '72 Corvane Zonda    headlamp    $73  2 wk   try (A1)
   2  Yoon  '75 Halden Robin     nose       $559  2 wk   try A (A1)
   3  Roth  '76 Okuda Agate      nose       $780  no     FITS A for $630
                                                         or (A1) for $780
   4  Haas  '77 Corvane Norther  nose       $474  2 wk   try A (A1)

LOT  Wreck              Good parts    In town  Scrap  Guide  Story
  1  '71 Corvane Zonda  ... G Nr. D.    6        $87   $144  worn out
  4  '74 Halden Osprey  E.. . N.h .m   14       $142   $207  worn out

YARD   Hull             Good parts    In town  Scrap  Earned
A      '72 Okuda Agate  Eas G Nr. Dm   32       $158      $0
 (A1)  '72 Okuda Agate  Ea. G Nrh D.   32       $157      $0
Room on the stacks: A 1, B 3, C 3, D 3

The shelf is empty. Room on the shelf: 10

[$534, 12 hours left] Rent is $150. The crusher pays $133 a tonne.
> next

== Week 2 of 60: Spring 1985 ===================================================
CALL  From  Car                  Wants       Offer  Waits  Leads
   1  Judd  '72 Corvane Zonda    headlamp      $73  1 wk   on lot 4
   2  Yoon  '75 Halden Robin     nose         $559  1 wk   on lot 5
   4  Haas  '77 Corvane Norther  nose         $474  1 wk   try A (A1)
   5  Diaz  '75 Corvane Vortex   alternator   $154  2 wk   try A (A1)
   6  Judd  '77 Corvane Norther  radiator     $162  1 wk   try A (A1)
   7  Webb  '78 Okuda Garnet     door         $270  1 wk   try A (A1)

LOT  Wreck              Good parts    In town  Scrap  Guide  Story
  1  '70 Halden Raven   .as . Nrh .m    2        $84   $115  worn out
  2  '70 Halden Raven   Eas . ... Dm    2       $102   $138  worn out
  3  '72 Corvane Zonda  E.s . Nr. ..    4       $104   $149  worn out
  4  '72 Corvane Zonda  .a. G Nrh .m    4        $92   $144  worn out
  5  '72 Halden Robin   .as G Nrh Dm   24        $98   $233  worn out

YARD   Hull             Good parts    In town  Scrap  Earned
A      '72 Okuda Agate  Eas G Nr. Dm   32       $170      $0
 (A1)  '72 Okuda Agate  Ea. G Nrh D.   32       $169      $0
Room on the stacks: A 1, B 3, C 3, D 3

The shelf is empty. Room on the shelf: 10

[$384, 12 hours left] Rent is $150. The crusher pays $143 a tonne.
> ring
CALL  From  Car              Wants  Offer  Waits  Leads
   3  Roth  '76 Okuda Agate  nose    $470  no     FITS A for $380
                                                  or (A1) for $470
> ring 3
Ivo Roth still needs the nose, and offers $470 this week.
[$384, 11 hours left]
> sell 3
Ivo Roth pays $380 for the nose with radiator from the '72 Okuda Agate.
[$764, 8 hours left]
> ^D

== The yard closes: Spring 1985 ================================================
You hand in the keys, and the crusher takes what's left.

WRECK            Bought  Paid  Parts  Scrap  Profit
'72 Okuda Agate  '85     $492   $380   $162     $50
'72 Okuda Agate  '85     $474     $0   $169   -$305

You made 1 sale, 0 of them to another model's owner.
Your notebook holds 0 of the makers' 197 swaps.

Starting cash  $1,500
Parts sold       $380
Scrap            $331
Wrecks          -$966
Manuals            $0
Rent            -$300
CASH             $945
