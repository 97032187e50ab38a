
== Week 2 of 60: Spring 1985 ===================================================
CALL  From   Car                 Wants       Offer  Waits  Leads
   4  Tran   '74 Halden Osprey   radiator     $126  1 wk
   5  Yoon   '74 Halden Snipe    radiator     $112  1 wk
   6  Shah   '74 Corvane Vortex  nose         $418  1 wk
   7  Ito    '75 Corvane Vortex  nose         $573  no
   8  Webb   '75 Corvane Vortex  headlamp      $96  no
   9  Abbot  '73 Corvane Gale    alternator   $202  no
  10  Gill   '75 Halden Osprey   door         $317  2 wk
  11  Bassi  '77 Halden Tern     door         $231  1 wk
  12  Cole   '79 Halden Tern     gearbox      $642  no

LOT  Wreck                Good parts    In town  Scrap  Guide  Story
  1  '70 Halden Robin     ..s . .rh D.    5        $81   $107  worn out
  2  '71 Corvane Gale     ..s . ..h Dm   13        $80   $116  worn out
  3  '72 Halden Snipe     Eas . ... Dm   16       $155   $237  front crash
  4  '73 Halden Robin     .as . .rh Dm    5        $83   $119  worn out
  5  '81 Corvane Norther  Eas G Nr. Dm   29       $123   $223  rear crash

The yard is empty. Room on the stacks: A 3, B 3, C 3, D 3

The shelf is empty. Room on the shelf: 10

[$1,350, 12 hours left] Rent is $150. The crusher pays $146 a tonne.
June Judd still needs the door, and offers $260 this week.
[$1,350, 11 hours left]
Sold! Dev Novak's '72 Halden Snipe is yours, on top of stack A.
[$1,053, 11 hours left]
June Judd pays $260 for the door with mirror from the '72 Halden Snipe.
[$1,313, 9 hours left]

== Week 3 of 60: Summer 1985 ===================================================
CALL  From   Car                  Wants     Offer  Waits  Leads
   4  Tran   '74 Halden Osprey    radiator   $126  no
   5  Yoon   '74 Halden Snipe     radiator   $112  no     on lot 3
   6  Shah   '74 Corvane Vortex   nose       $418  no     on lot 1
  10  Gill   '75 Halden Osprey    door       $317  1 wk   on lot 6
  11  Bassi  '77 Halden Tern      door       $231  no
  13  Voss   '75 Corvane Gale     nose       $540  1 wk   on lot 2, 4
  14  Judd   '78 Halden Osprey    nose       $413  1 wk
  15  Moss   '78 Corvane Norther  headlamp   $107  1 wk

LOT  Wreck               Good parts    In town  Scrap  Guide  Story
  1  '72 Corvane Vortex  .as . N.h Dm   10       $144   $202  worn out
  2  '72 Corvane Gale    E.s G Nr. Dm   11       $126   $234  worn out
  3  '72 Halden Snipe    .a. . Nr. D.   15       $143   $206  worn out
  4  '73 Corvane Gale    E.s G Nrh Dm   11       $126   $240  worn out
  5  '74 Okuda Amber     ..s G .rh ..    6        $89   $125  worn out
  6  '77 Halden Osprey   Eas G ... Dm   30       $118   $235  front crash

YARD  Hull              Good parts    In town  Scrap  Earned
A     '72 Halden Snipe  Eas . ... ..   15       $155    $260
Room on the stacks: A 2, B 3, C 3, D 3

The shelf is empty. Room on the shelf: 10

[$1,163, 12 hours left] Rent is $150. The crusher pays $151 a tonne.
There's nobody to ring back on call 1.

== The yard closes: Summer 1985 ================================================
You hand in the keys, and the crusher takes what's left.

WRECK             Bought  Paid  Parts  Scrap  Profit
'72 Halden Snipe  '85     $297   $260   $155    $118

You made 1 sale, 0 of them to another model's owner.
Your notebook holds 0 of the makers' 218 swaps.

Starting cash  $1,500
Parts sold       $260
Scrap            $155
Wrecks          -$297
Manuals            $0
Rent            -$450
CASH           $1,168
