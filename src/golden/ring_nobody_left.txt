# A caller can't be rung back twice, or once their car has been scrapped.
$ tmp/main --seed 20
== THE SALVAGE YARD: town 20 ===================================================
It's 1985, and you hold the lease on a cramped scrapyard until the end of 1999.
Bid on wrecks, sell their parts to callers, and crush what you have no room for.
The makers share more parts than they admit, and today's best sellers will all
break down one day.
Type help to learn the trade, or jump in with: bid 1 250

== Week 1 of 60: Winter 1985 ===================================================
GAZETTE  Corvane unveils the Breeze, an "all-new" compact. Last year's favorite
         was the Okuda Opal. A mechanic swears he's seen the Halden Tern's
         alternator in some Okuda.

CALL  From  Car                 Wants     Offer  Waits  Leads
   1  Judd  '73 Halden Snipe    door       $426  no     on lot 1
   2  Voss  '73 Okuda Garnet    radiator   $214  no
   3  Webb  '73 Okuda Garnet    mirror     $109  no
   4  Tran  '74 Halden Osprey   radiator   $126  2 wk
   5  Yoon  '74 Halden Snipe    radiator   $112  2 wk   on lot 1
   6  Shah  '74 Corvane Vortex  nose       $418  2 wk
   7  Ito   '75 Corvane Vortex  nose       $573  1 wk
   8  Webb  '75 Corvane Vortex  headlamp    $96  1 wk

LOT  Wreck             Good parts    In town  Scrap  Guide  Story
  1  '69 Halden Snipe  Eas . Nrh Dm   17       $135   $260  worn out
  2  '70 Halden Robin  ..s . N.. .m    7        $67    $92  worn out
  3  '70 Corvane Gale  .as . N.h D.   14        $72   $132  worn out
  4  '71 Okuda Agate   ... G .rh D.    0       $115   $147  worn out
  5  '72 Halden Robin  .as G .rh D.    7        $76   $138  worn out

The yard is empty. Room on the stacks: A 3, B 3, C 3, D 3

The shelf is empty. Room on the shelf: 10

[$1,500, 12 hours left] Rent is $150. The crusher pays $120 a tonne.
> next

== Week 2 of 60: Spring 1985 ===================================================
CALL  From   Car                 Wants       Offer  Waits  Leads
   4  Tran   '74 Halden Osprey   radiator     $126  1 wk
   5  Yoon   '74 Halden Snipe    radiator     $112  1 wk
   6  Shah   '74 Corvane Vortex  nose         $418  1 wk
   7  Ito    '75 Corvane Vortex  nose         $573  no
   8  Webb   '75 Corvane Vortex  headlamp      $96  no
   9  Abbot  '73 Corvane Gale    alternator   $202  no
  10  Gill   '75 Halden Osprey   door         $317  2 wk
  11  Bassi  '77 Halden Tern     door         $231  1 wk
  12  Cole   '79 Halden Tern     gearbox      $642  no

LOT  Wreck                Good parts    In town  Scrap  Guide  Story
  1  '70 Halden Robin     ..s . .rh D.    5        $81   $107  worn out
  2  '71 Corvane Gale     ..s . ..h Dm   13        $80   $116  worn out
  3  '72 Halden Snipe     Eas . ... Dm   16       $155   $237  front crash
  4  '73 Halden Robin     .as . .rh Dm    5        $83   $119  worn out
  5  '81 Corvane Norther  Eas G Nr. Dm   29       $123   $223  rear crash

The yard is empty. Room on the stacks: A 3, B 3, C 3, D 3

The shelf is empty. Room on the shelf: 10

[$1,350, 12 hours left] Rent is $150. The crusher pays $146 a tonne.
> ring 2
Yuki Voss still needs the radiator, and offers $140 this week.
[$1,350, 11 hours left]
> next

== Week 3 of 60: Summer 1985 ===================================================
CALL  From   Car                 Wants     Offer  Waits  Leads
   4  Tran   '74 Halden Osprey   radiator   $126  no
   5  Yoon   '74 Halden Snipe    radiator   $112  no     on lot 3
   6  Shah   '74 Corvane Vortex  nose       $418  no     on lot 1
  10  Gill   '75 Halden Osprey   door       $317  1 wk
  11  Bassi  '77 Halden Tern     door       $231  no
  13  Okoro  '75 Corvane Vortex  nose       $540  1 wk   on lot 1
  14  Diaz   '78 Okuda Garnet    nose       $413  1 wk   on lot 5
  15  Zale   '78 Halden Osprey   mirror      $83  1 wk

LOT  Wreck               Good parts    In town  Scrap  Guide  Story
  1  '72 Corvane Vortex  .as . N.h Dm   10       $144   $202  worn out
  2  '72 Corvane Gale    E.s G Nr. Dm   11       $126   $234  worn out
  3  '72 Halden Snipe    .a. . Nr. D.   15       $143   $206  worn out
  4  '73 Corvane Gale    E.s G Nrh Dm   11       $126   $240  worn out
  5  '73 Okuda Garnet    ... G N.h .m   23       $147   $217  worn out
  6  '73 Halden Robin    ..s G .rh ..    4        $89   $125  worn out
  7  '77 Okuda Amber     Eas G ... Dm    6       $118   $183  front crash

The yard is empty. Room on the stacks: A 3, B 3, C 3, D 3

The shelf is empty. Room on the shelf: 10

[$1,200, 12 hours left] Rent is $150. The crusher pays $151 a tonne.
> ring 2
There's nobody to ring back on call 2.
> ring 9
There's nobody to ring back on call 9.
> ring
CALL  From  Car                 Wants     Offer  Waits  Leads
   7  Ito   '75 Corvane Vortex  nose       $470  no     on lot 1
   8  Webb  '75 Corvane Vortex  headlamp    $90  no     on lot 1
  12  Cole  '79 Halden Tern     gearbox    $380  no
> quit

== The yard closes: Summer 1985 ================================================
You hand in the keys, and the crusher takes what's left.

You made 0 sales, 0 of them to another model's owner.
Your notebook holds 0 of the makers' 218 swaps.

Starting cash  $1,500
Parts sold         $0
Scrap              $0
Wrecks             $0
Manuals            $0
Rent            -$450
CASH           $1,050
