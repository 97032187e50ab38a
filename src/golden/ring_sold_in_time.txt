Sold! Omar Abbot's '69 Halden Snipe is yours, on top of stack A.
[$1,174, 12 hours left]
June Judd pays $426 for the door with mirror from the '69 Halden Snipe.
[$1,600, 10 hours left]

== Week 2 of 60: Spring 1985 ===================================================
CALL  From   Car                  Wants       Offer  Waits  Leads
   4  Tran   '74 Halden Osprey    radiator     $126  1 wk   try A
   5  Yoon   '74 Halden Snipe     radiator     $112  1 wk   FITS A
   6  Shah   '74 Corvane Vortex   nose         $418  1 wk   try A
   7  Ito    '75 Corvane Vortex   nose         $573  no     try A
   8  Webb   '75 Corvane Vortex   headlamp      $96  no     try A
   9  Abbot  '73 Corvane Gale     alternator   $202  no     on lot 4
  10  Judd   '73 Halden Snipe     door         $436  no     on lot 3
  11  Quinn  '75 Halden Tern      door         $317  2 wk
  12  Lund   '77 Halden Osprey    door         $231  1 wk
  13  Pike   '79 Corvane Norther  headlamp     $152  no     try A

LOT  Wreck             Good parts    In town  Scrap  Guide  Story
  1  '70 Halden Robin  ..s . .rh D.    6        $81   $112  worn out
  2  '71 Corvane Gale  ..s . ..h Dm   12        $80   $116  worn out
  3  '72 Halden Snipe  Eas . ... Dm   16       $155   $237  front crash
  4  '73 Corvane Gale  .as . .rh Dm   12        $83   $141  worn out
  5  '81 Okuda Opal    Eas G Nr. Dm   16       $123   $190  rear crash

YARD  Hull              Good parts    In town  Scrap  Earned
A     '69 Halden Snipe  Eas . Nrh ..   16       $159    $426
Room on the stacks: A 2, B 3, C 3, D 3

The shelf is empty. Room on the shelf: 10

[$1,450, 12 hours left] Rent is $150. The crusher pays $146 a tonne.
CALL  From  Car               Wants     Offer  Waits  Leads
   2  Voss  '73 Okuda Garnet  radiator   $140  no     try A
   3  Webb  '73 Okuda Garnet  mirror      $70  no
There's nobody to ring back on call 1.

== The yard closes: Spring 1985 ================================================
You hand in the keys, and the crusher takes what's left.

WRECK             Bought  Paid  Parts  Scrap  Profit
'69 Halden Snipe  '85     $326   $426   $159    $259

You made 1 sale, 0 of them to another model's owner.
Your notebook holds 0 of the makers' 218 swaps.

Starting cash  $1,500
Parts sold       $426
Scrap            $159
Wrecks          -$326
Manuals            $0
Rent            -$300
CASH           $1,459
