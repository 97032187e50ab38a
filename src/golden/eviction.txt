# A sale pays off one debt, the next brings eviction, and no line is read after that.
$ tmp/main --seed 8
== THE SALVAGE YARD: town 8 ====================================================
It's 1985, and you hold the lease on a cramped scrapyard until the end of 1999.
Bid on wrecks, sell their parts to callers, and crush what you have no room for.
The makers share more parts than they admit, and today's best sellers will all
break down one day.
Type help to learn the trade, or jump in with: bid 1 250

== Week 1 of 60: Winter 1985 ===================================================
GAZETTE  Last year's favorite was the Halden Finch. A mechanic swears he's seen
         the Okuda Opal's nose in some Corvane.

CALL  From   Car                  Wants     Offer  Waits  Leads
   1  Haas   '70 Halden Heron     mirror      $75  1 wk   on lot 4
   2  Quinn  '74 Okuda Flint      nose       $446  1 wk
   3  Roth   '76 Corvane Pampero  starter    $104  2 wk   on lot 5
   4  Okoro  '77 Okuda Opal       door       $254  2 wk
   5  Judd   '78 Corvane Flurry   radiator   $140  1 wk
   6  Webb   '80 Halden Snipe     gearbox    $330  1 wk

LOT  Wreck                Good parts    In town  Scrap  Guide  Story
  1  '70 Halden Wren      .a. G N.h D.    5        $99   $150  worn out
  2  '70 Corvane Levant   Eas . .rh ..    1       $155   $190  worn out
  3  '71 Corvane Solano   ... . Nr. ..   18        $83   $121  worn out
  4  '71 Halden Heron     .a. G .rh Dm    8       $146   $206  worn out
  5  '76 Corvane Pampero  Eas G Nrh ..   35       $173   $369  side crash

The yard is empty. Room on the stacks: A 3, B 3, C 3, D 3

The shelf is empty. Room on the shelf: 10

[$1,500, 12 hours left] Rent is $150. The crusher pays $149 a tonne.
> bid 5 400 A
Sold! Ray Voss's '76 Corvane Pampero is yours, on top of stack A.
[$1,100, 12 hours left]
> n

== Week 2 of 60: Spring 1985 ===================================================
CALL  From   Car                  Wants       Offer  Waits  Leads
   1  Haas   '70 Halden Heron     mirror        $75  no
   2  Quinn  '74 Okuda Flint      nose         $446  no     try A
   3  Roth   '76 Corvane Pampero  starter      $104  1 wk   FITS A
   4  Okoro  '77 Okuda Opal       door         $254  1 wk
   5  Judd   '78 Corvane Flurry   radiator     $140  no     try A
   6  Webb   '80 Halden Snipe     gearbox      $330  no     try A
   7  Cole   '71 Corvane Levant   alternator   $231  no     try A

LOT  Wreck                Good parts    In town  Scrap  Guide  Story
  1  '69 Halden Heron     Eas G .rh D.    7       $132   $219  worn out
  2  '70 Halden Wren      Ea. . N.h Dm    4        $88   $145  worn out
  3  '70 Okuda Pearl      .a. . Nr. .m    0        $66    $89  worn out
  4  '72 Corvane Solano   E.s . .rh Dm   17        $83   $174  worn out
  5  '76 Corvane Pampero  Eas G Nrh Dm   34       $139   $351  rear crash

YARD  Hull                 Good parts    In town  Scrap  Earned
A     '76 Corvane Pampero  Eas G Nrh ..   34       $135      $0
Room on the stacks: A 2, B 3, C 3, D 3

The shelf is empty. Room on the shelf: 10

[$950, 12 hours left] Rent is $150. The crusher pays $116 a tonne.
> n

== Week 3 of 60: Summer 1985 ===================================================
CALL  From   Car                  Wants       Offer  Waits  Leads
   3  Roth   '76 Corvane Pampero  starter      $104  no     FITS A
   4  Okoro  '77 Okuda Opal       door         $254  no     on lot 5
   8  Shah   '72 Corvane Solano   mirror        $82  2 wk
   9  Gill   '74 Corvane Solano   engine       $759  1 wk   try A
  10  Tran   '78 Okuda Beryl      alternator   $202  no     try A
  11  Kemp   '81 Corvane Flurry   alternator   $161  1 wk   try A

LOT  Wreck                Good parts    In town  Scrap  Guide  Story
  1  '72 Halden Heron     ..s . ... Dm    6       $105   $127  worn out
  2  '72 Halden Wren      .as . N.. Dm    3        $71   $108  worn out
  3  '74 Okuda Flint      .as G ..h Dm    0       $115   $153  worn out
  4  '75 Corvane Pampero  .as G Nrh ..   33       $118   $248  side crash
  5  '85 Okuda Opal       Eas G Nrh Dm   36       $141   $264  rear crash

YARD  Hull                 Good parts    In town  Scrap  Earned
A     '76 Corvane Pampero  Eas G Nrh ..   33       $137      $0
Room on the stacks: A 2, B 3, C 3, D 3

The shelf is empty. Room on the shelf: 10

[$800, 12 hours left] Rent is $150. The crusher pays $118 a tonne.
> n

== Week 4 of 60: Fall 1985 =====================================================
CALL  From   Car                  Wants       Offer  Waits  Leads
   8  Shah   '72 Corvane Solano   mirror        $82  1 wk   on lot 1
   9  Gill   '74 Corvane Solano   engine       $759  no     try A
  11  Kemp   '81 Corvane Flurry   alternator   $161  no     try A
  12  Novak  '76 Corvane Pampero  starter      $191  no     FITS A

LOT  Wreck                Good parts    In town  Scrap  Guide  Story
  1  '71 Corvane Solano   ... . .rh Dm   16        $70   $114  worn out
  2  '76 Corvane Pampero  Eas G Nrh Dm   32       $154   $366  rear crash
  3  '82 Corvane Gust     Eas G .rh D.   13       $147   $205  side crash

YARD  Hull                 Good parts    In town  Scrap  Earned
A     '76 Corvane Pampero  Eas G Nrh ..   32       $150      $0
Room on the stacks: A 2, B 3, C 3, D 3

The shelf is empty. Room on the shelf: 10

[$650, 12 hours left] Rent is $150. The crusher pays $129 a tonne.
> n

== Week 5 of 60: Winter 1986 ===================================================
GAZETTE  Corvane unveils the Breeze, an "all-new" compact. Okuda unveils the
         Topaz, an "all-new" wagon. Last year's favorite was the Okuda Opal. A
         mechanic swears he's seen the Halden Lark's headlamp in some Corvane.

CALL  From   Car                  Wants     Offer  Waits  Leads
   8  Shah   '72 Corvane Solano   mirror      $82  no     on lot 2, 4
  13  Cole   '75 Corvane Pampero  starter    $152  no     FITS A
  14  Zale   '75 Halden Lark      mirror      $68  2 wk
  15  Bassi  '76 Corvane Pampero  radiator   $123  1 wk   FITS A
  16  Lund   '77 Corvane Pampero  gearbox    $421  2 wk   FITS A
  17  Diaz   '80 Halden Lark      door       $353  no

LOT  Wreck               Good parts    In town  Scrap  Guide  Story
  1  '72 Halden Heron    Ea. . N.h Dm    5       $128   $185  worn out
  2  '73 Corvane Solano  .a. . N.h .m   14        $66   $108  worn out
  3  '73 Halden Snipe    ..s . Nrh .m    8        $67    $99  worn out
  4  '74 Corvane Solano  ..s G Nrh Dm   14        $78   $175  worn out

YARD  Hull                 Good parts    In town  Scrap  Earned
A     '76 Corvane Pampero  Eas G Nrh ..   32       $135      $0
Room on the stacks: A 2, B 3, C 3, D 3

The shelf is empty. Room on the shelf: 10

[$500, 12 hours left] Rent is $150. The crusher pays $116 a tonne.
> n

== Week 6 of 60: Spring 1986 ===================================================
CALL  From   Car                  Wants     Offer  Waits  Leads
  14  Zale   '75 Halden Lark      mirror      $68  1 wk   on lot 3
  15  Bassi  '76 Corvane Pampero  radiator   $123  no     FITS A
  16  Lund   '77 Corvane Pampero  gearbox    $421  1 wk   FITS A
  18  Roth   '79 Okuda Opal       nose       $498  2 wk   try A

LOT  Wreck                Good parts    In town  Scrap  Guide  Story
  1  '72 Halden Wren      .as G .r. Dm    2        $86   $126  worn out
  2  '75 Corvane Pampero  Ea. . Nrh ..   31       $148   $280  worn out
  3  '80 Halden Lark      .as G ... Dm   11       $133   $185  front crash
  4  '83 Corvane Gust     E.s G Nrh .m   15       $158   $216  side crash

YARD  Hull                 Good parts    In town  Scrap  Earned
A     '76 Corvane Pampero  Eas G Nrh ..   31       $159      $0
Room on the stacks: A 2, B 3, C 3, D 3

The shelf is empty. Room on the shelf: 10

[$350, 12 hours left] Rent is $150. The crusher pays $137 a tonne.
> n

== Week 7 of 60: Summer 1986 ===================================================
CALL  From  Car                  Wants       Offer  Waits  Leads
  14  Zale  '75 Halden Lark      mirror        $68  no
  16  Lund  '77 Corvane Pampero  gearbox      $421  no     FITS A
  18  Roth  '79 Okuda Opal       nose         $498  1 wk   try A
  19  Kemp  '74 Corvane Pampero  alternator   $141  2 wk   FITS A
  20  Shah  '77 Okuda Opal       door         $314  1 wk
  21  Haas  '77 Corvane Flurry   alternator   $204  no     try A

LOT  Wreck                Good parts    In town  Scrap  Guide  Story
  1  '72 Halden Wren      .as . Nr. D.    1        $75   $107  worn out
  2  '73 Okuda Beryl      .as . .rh Dm    3        $70   $106  worn out
  3  '73 Corvane Pampero  ..s G N.h D.   30       $124   $255  worn out
  4  '74 Corvane Solano   Ea. G N.h Dm   13       $102   $223  worn out

YARD  Hull                 Good parts    In town  Scrap  Earned
A     '76 Corvane Pampero  Eas G Nrh ..   30       $143      $0
Room on the stacks: A 2, B 3, C 3, D 3

The shelf is empty. Room on the shelf: 10

[$200, 12 hours left] Rent is $150. The crusher pays $123 a tonne.
> n

== Week 8 of 60: Fall 1986 =====================================================
CALL  From  Car                  Wants       Offer  Waits  Leads
  18  Roth  '79 Okuda Opal       nose         $498  no     on lot 3
  19  Kemp  '74 Corvane Pampero  alternator   $141  1 wk   FITS A
  20  Shah  '77 Okuda Opal       door         $314  no
  22  Lund  '76 Corvane Solano   alternator   $111  2 wk   on lot 2
  23  Roth  '76 Corvane Pampero  starter       $97  2 wk   FITS A
  24  Moss  '77 Corvane Flurry   nose         $521  2 wk   try A
  25  Zale  '82 Okuda Opal       mirror        $79  2 wk

LOT  Wreck               Good parts    In town  Scrap  Guide  Story
  1  '72 Corvane Solano  ... G .rh D.   11        $67   $123  worn out
  2  '74 Corvane Solano  .a. . Nrh Dm   11        $66   $126  worn out
  3  '80 Okuda Opal      Eas G Nrh ..   37       $126   $231  side crash

YARD  Hull                 Good parts    In town  Scrap  Earned
A     '76 Corvane Pampero  Eas G Nrh ..   30       $126      $0
Room on the stacks: A 2, B 3, C 3, D 3

The shelf is empty. Room on the shelf: 10

[$50, 12 hours left] Rent is $150. The crusher pays $109 a tonne.
> n

== Week 9 of 60: Winter 1987 ===================================================
GAZETTE  Okuda unveils the Garnet, an "all-new" compact. Last year's favorite
         was the Corvane Gust. A mechanic swears he's seen the Corvane Solano's
         starter in some Okuda.

CALL  From   Car                  Wants       Offer  Waits  Leads
  19  Kemp   '74 Corvane Pampero  alternator   $141  no     FITS A
  22  Lund   '76 Corvane Solano   alternator   $111  1 wk   on lot 2
  23  Roth   '76 Corvane Pampero  starter       $97  1 wk   FITS A
  24  Moss   '77 Corvane Flurry   nose         $521  1 wk   try A
  25  Zale   '82 Okuda Opal       mirror        $79  1 wk
  26  Voss   '75 Corvane Pampero  radiator     $156  2 wk   FITS A
  27  Voss   '77 Corvane Pampero  starter       $88  1 wk   FITS A
  28  Diaz   '80 Corvane Flurry   radiator     $172  2 wk   try A
  29  Quinn  '80 Okuda Opal       mirror        $85  1 wk

LOT  Wreck               Good parts    In town  Scrap  Guide  Story
  1  '71 Corvane Levant  ... . Nrh D.    0       $127   $153  worn out
  2  '71 Corvane Solano  Eas G ... Dm    9       $105   $196  worn out
  3  '72 Corvane Solano  E.. . Nr. Dm    9       $101   $175  worn out
  4  '72 Halden Wren     .a. G .rh Dm    0        $85   $125  worn out
  5  '73 Okuda Beryl     E.. . Nrh D.    2       $101   $144  worn out
  6  '74 Halden Heron    Eas G .rh ..    4       $150   $213  worn out

YARD  Hull                 Good parts    In town  Scrap  Earned
A     '76 Corvane Pampero  Eas G Nrh ..   30       $157      $0
Room on the stacks: A 2, B 3, C 3, D 3

The shelf is empty. Room on the shelf: 10

[-$100, 12 hours left] Rent is $150. The crusher pays $135 a tonne.
YOU'RE IN DEBT. Raise $100 this week, or the landlord takes the yard.
> sell 19
Kofi Kemp pays $141 for the alternator from the '76 Corvane Pampero.
[$41, 11 hours left]
> n

== Week 10 of 60: Spring 1987 ==================================================
CALL  From   Car                  Wants       Offer  Waits  Leads
  22  Lund   '76 Corvane Solano   alternator   $111  no
  23  Roth   '76 Corvane Pampero  starter       $97  no     FITS A
  24  Moss   '77 Corvane Flurry   nose         $521  no     try A
  25  Zale   '82 Okuda Opal       mirror        $79  no     on lot 2
  26  Voss   '75 Corvane Pampero  radiator     $156  1 wk   FITS A
  27  Voss   '77 Corvane Pampero  starter       $88  no     FITS A
  28  Diaz   '80 Corvane Flurry   radiator     $172  1 wk   try A
  29  Quinn  '80 Okuda Opal       mirror        $85  no     on lot 2
  30  Webb   '75 Corvane Solano   nose         $455  2 wk   try A
  31  Bassi  '75 Halden Lark      nose         $564  2 wk   try A
  32  Ito    '75 Corvane Pampero  radiator     $194  no     FITS A
  33  Haas   '78 Corvane Pampero  nose         $549  2 wk   FITS A
  34  Bassi  '80 Okuda Opal       gearbox      $463  2 wk   on lot 2

LOT  Wreck                Good parts    In town  Scrap  Guide  Story
  1  '74 Corvane Pampero  ... . Nrh Dm   29       $140   $234  worn out
  2  '77 Okuda Opal       Eas G Nrh Dm   36       $177   $336  rear crash
  3  '86 Corvane Gust     Eas G .r. Dm   20       $169   $226  front crash

YARD  Hull                 Good parts    In town  Scrap  Earned
A     '76 Corvane Pampero  E.s G Nrh ..   29       $170    $141
Room on the stacks: A 2, B 3, C 3, D 3

The shelf is empty. Room on the shelf: 10

[-$109, 12 hours left] Rent is $150. The crusher pays $148 a tonne.
YOU'RE IN DEBT. Raise $109 this week, or the landlord takes the yard.
> n

== The yard closes: Spring 1987 ================================================
The landlord chains the gate over your debt, and the crusher takes what's left.

WRECK                Bought  Paid  Parts  Scrap  Profit
'76 Corvane Pampero  '85     $400   $141   $170    -$89

You made 1 sale, 0 of them to another model's owner.
Your notebook holds 0 of the makers' 164 swaps.
Your longest wait, of 2 years, ended in Winter 1987: $141 for the '76 Corvane
Pampero's alternator.

Starting cash   $1,500
Parts sold        $141
Scrap             $170
Wrecks           -$400
Manuals             $0
Rent           -$1,350
CASH               $61
> books
