# A full yard takes no bid, and the crane has nowhere to put a hull.
$ tmp/main --seed 194
== THE SALVAGE YARD: town 194 ==================================================
It's 1985, and you hold the lease on a cramped scrapyard until the end of 1999.
Bid on wrecks, sell their parts to callers, and crush what you have no room for.
The makers share more parts than they admit, and today's best sellers will all
break down one day.
Type help to learn the trade, or jump in with: bid 1 250

== Week 1 of 60: Winter 1985 ===================================================
GAZETTE  Halden unveils the Tern, an "all-new" wagon. Corvane unveils the Gale,
         an "all-new" compact. Corvane unveils the Zonda, an "all-new" wagon.
         Last year's favorite was the Halden Osprey. A mechanic swears he's seen
         the Halden Osprey's alternator in some Okuda.

CALL  From   Car               Wants     Offer  Waits  Leads
   1  Bassi  '72 Okuda Agate   starter    $136  2 wk   on lot 1, 3
   2  Novak  '74 Okuda Garnet  engine     $640  1 wk
   3  Bassi  '75 Okuda Garnet  gearbox    $399  1 wk
   4  Haas   '75 Okuda Garnet  gearbox    $395  1 wk
   5  Cole   '76 Halden Finch  radiator   $155  2 wk

LOT  Wreck              Good parts    In town  Scrap  Guide  Story
  1  '71 Okuda Agate    .as . Nrh D.    6        $76   $130  worn out
  2  '71 Okuda Agate    .a. . N.h .m    6        $70   $101  worn out
  3  '72 Okuda Agate    .as G .rh D.    6        $78   $140  worn out
  4  '72 Okuda Agate    .a. . N.h Dm    6        $74   $117  worn out
  5  '78 Halden Osprey  Eas G Nrh Dm   23       $148   $236  rear crash

The yard is empty. Room on the stacks: A 3, B 3, C 3, D 3

The shelf is empty. Room on the shelf: 10

[$1,500, 12 hours left] Rent is $150. The crusher pays $124 a tonne.
> bid 1 163
Sold! Vic Ito's '71 Okuda Agate is yours, on top of stack A.
[$1,337, 12 hours left]
> sell 1
Ada Bassi pays $136 for the starter from the '71 Okuda Agate.
[$1,473, 11 hours left]
> bid 2 127
Sold! Edna Bassi's '71 Okuda Agate is yours, on top of stack B.
[$1,346, 11 hours left]
> bid 4 147
Sold! Vic Shah's '72 Okuda Agate is yours, on top of stack C.
[$1,199, 11 hours left]
> bid 3 176
Sold! Kofi Okoro's '72 Okuda Agate is yours, on top of stack D.
[$1,023, 11 hours left]
> next

== Week 2 of 60: Spring 1985 ===================================================
CALL  From   Car                Wants     Offer  Waits  Leads
   2  Novak  '74 Okuda Garnet   engine     $640  no     on lot 3
   3  Bassi  '75 Okuda Garnet   gearbox    $399  no     on lot 3
   4  Haas   '75 Okuda Garnet   gearbox    $395  no     on lot 3
   5  Cole   '76 Halden Finch   radiator   $155  1 wk   try A D
   6  Abbot  '77 Halden Osprey  radiator   $131  2 wk   on lot 6

LOT  Wreck              Good parts    In town  Scrap  Guide  Story
  1  '69 Okuda Jade     .as . .rh D.    0       $107   $133  worn out
  2  '70 Okuda Agate    .as . Nr. Dm    5        $71   $115  worn out
  3  '71 Okuda Garnet   Eas G N.h Dm   42       $139   $399  worn out
  4  '72 Halden Heron   Ea. G Nrh .m    0       $135   $193  worn out
  5  '74 Okuda Garnet   .a. . ..h ..   42       $101   $136  worn out
  6  '82 Halden Osprey  Eas G Nrh ..   22       $136   $211  side crash

YARD  Hull             Good parts    In town  Scrap  Earned
A     '71 Okuda Agate  .a. . Nrh D.    5        $70    $136
B     '71 Okuda Agate  .a. . N.h .m    5        $66      $0
C     '72 Okuda Agate  .a. . N.h Dm    5        $70      $0
D     '72 Okuda Agate  .as G .rh D.    5        $74      $0
Room on the stacks: A 2, B 2, C 2, D 2

The shelf is empty. Room on the shelf: 10

[$873, 12 hours left] Rent is $150. The crusher pays $117 a tonne.
> bid 3 499
Sold! Nell Haas's '71 Okuda Garnet is yours, on top of stack A.
[$374, 12 hours left]
> sell 2
Nell Novak pays $640 for the engine with alternator and starter from the '71
Okuda Garnet.
[$1,014, 8 hours left]
> sell 3
Edna Bassi pays $399 for the gearbox from the '71 Okuda Garnet.
[$1,413, 5 hours left]
> bid 2 144
Sold! Sue Pike's '70 Okuda Agate is yours, on top of stack B.
[$1,269, 5 hours left]
> bid 1 167
Sold! Vic Moss's '69 Okuda Jade is yours, on top of stack C.
[$1,102, 5 hours left]
> bid 5 171
Sold! Dev Ito's '74 Okuda Garnet is yours, on top of stack D.
[$931, 5 hours left]
> bid 4 242
Sold! Ada Voss's '72 Halden Heron is yours, on top of stack A.
[$689, 5 hours left]
> bid 6 264
Sold! Lois Judd's '82 Halden Osprey is yours, on top of stack B.
[$425, 5 hours left]
> next

== Week 3 of 60: Summer 1985 ===================================================
CALL  From   Car                  Wants     Offer  Waits  Leads
   5  Cole   '76 Halden Finch     radiator   $155  no     try A B C+
   6  Abbot  '77 Halden Osprey    radiator   $131  1 wk   FITS B
   7  Ito    '73 Okuda Garnet     starter    $133  2 wk   on lot 1
   8  Lund   '78 Corvane Norther  door       $304  1 wk   try C (A2) (B2)+

LOT  Wreck                Good parts    In town  Scrap  Guide  Story
  1  '71 Okuda Garnet     .as . Nrh .m   40       $110   $227  worn out
  2  '72 Okuda Agate      ... . ..h .m    4        $60    $68  worn out
  3  '72 Okuda Garnet     ... G .rh ..   40       $110   $201  worn out
  4  '74 Corvane Pampero  ... . Nrh .m    9        $67   $104  worn out
  5  '79 Halden Osprey    .a. G ... .m   21       $110   $139  front crash

YARD   Hull               Good parts    In town  Scrap  Earned
A      '72 Halden Heron   Ea. G Nrh .m    0       $136      $0
 (A2)  '71 Okuda Garnet   ... . N.h Dm   40       $110  $1,039
 (A1)  '71 Okuda Agate    .a. . Nrh D.    4        $71    $136
B      '82 Halden Osprey  Eas G Nrh ..   21       $137      $0
 (B2)  '70 Okuda Agate    .as . Nr. Dm    4        $72      $0
 (B1)  '71 Okuda Agate    .a. . N.h .m    4        $67      $0
C      '69 Okuda Jade     .as . .rh D.    0       $107      $0
 (C1)  '72 Okuda Agate    .a. . N.h Dm    4        $70      $0
D      '74 Okuda Garnet   .a. . ..h ..   40       $102      $0
 (D1)  '72 Okuda Agate    .as G .rh D.    4        $74      $0
Room on the stacks: A 0, B 0, C 1, D 1

The shelf is empty. Room on the shelf: 10

[$275, 12 hours left] Rent is $150. The crusher pays $118 a tonne.
> sell 6
Pia Abbot pays $131 for the radiator from the '82 Halden Osprey.
[$406, 11 hours left]
> bid 2 86
Sold! Ada Bassi's '72 Okuda Agate is yours, on top of stack C.
[$320, 11 hours left]
> bid 4 131
Sold! Walt Yoon's '74 Corvane Pampero is yours, on top of stack D.
[$189, 11 hours left]
> look
== Week 3 of 60: Summer 1985 ===================================================
CALL  From  Car                  Wants     Offer  Waits  Leads
   5  Cole  '76 Halden Finch     radiator   $155  no     try A D (A1)+
   7  Ito   '73 Okuda Garnet     starter    $133  2 wk   on lot 1
   8  Lund  '78 Corvane Norther  door       $304  1 wk   try (A2) (B2) (C1)+

LOT  Wreck              Good parts    In town  Scrap  Guide  Story
  1  '71 Okuda Garnet   .as . Nrh .m   40       $110   $227  worn out
  3  '72 Okuda Garnet   ... G .rh ..   40       $110   $201  worn out
  5  '79 Halden Osprey  .a. G ... .m   21       $110   $139  front crash

YARD   Hull                 Good parts    In town  Scrap  Earned
A      '72 Halden Heron     Ea. G Nrh .m    0       $136      $0
 (A2)  '71 Okuda Garnet     ... . N.h Dm   40       $110  $1,039
 (A1)  '71 Okuda Agate      .a. . Nrh D.    4        $71    $136
B      '82 Halden Osprey    Eas G N.h ..   21       $136    $131
 (B2)  '70 Okuda Agate      .as . Nr. Dm    4        $72      $0
 (B1)  '71 Okuda Agate      .a. . N.h .m    4        $67      $0
C      '72 Okuda Agate      ... . ..h .m    4        $60      $0
 (C2)  '69 Okuda Jade       .as . .rh D.    0       $107      $0
 (C1)  '72 Okuda Agate      .a. . N.h Dm    4        $70      $0
D      '74 Corvane Pampero  ... . Nrh .m    9        $67      $0
 (D2)  '74 Okuda Garnet     .a. . ..h ..   40       $102      $0
 (D1)  '72 Okuda Agate      .as G .rh D.    4        $74      $0
Room on the stacks: A 0, B 0, C 0, D 0

The shelf is empty. Room on the shelf: 10

[$189, 11 hours left] Rent is $150. The crusher pays $118 a tonne.
> bid 1 100
All your stacks are full. Crush something first.
> bid 1 100 A
Stack A is already 3 high.
> move A A
It's already on that stack.
> move A B
Stack B is already 3 high.
> crush A1
A1 is buried. Move or crush the top of stack A first.
> quit

== The yard closes: Summer 1985 ================================================
You hand in the keys, and the crusher takes what's left.

Your five best buys, and your three worst:
WRECK              Bought  Paid   Parts  Scrap  Profit
'71 Okuda Garnet   '85     $499  $1,039   $110    $650
'71 Okuda Agate    '85     $163    $136    $71     $44
'82 Halden Osprey  '85     $264    $131   $136      $3
'72 Okuda Agate    '85      $86      $0    $60    -$26
'71 Okuda Agate    '85     $127      $0    $67    -$60
'72 Okuda Agate    '85     $147      $0    $70    -$77
'72 Okuda Agate    '85     $176      $0    $74   -$102
'72 Halden Heron   '85     $242      $0   $136   -$106

You made 4 sales, 0 of them to another model's owner.
Your notebook holds 0 of the makers' 288 swaps.

Starting cash   $1,500
Parts sold      $1,306
Scrap           $1,072
Wrecks         -$2,317
Manuals             $0
Rent             -$450
CASH            $1,111
