# A row with four buried leads shows two, and fits in 80 columns.
$ tmp/main --seed 8818
== THE SALVAGE YARD: town 8818 =================================================
It's 1985, and you hold the lease on a cramped scrapyard until the end of 1999.
Bid on wrecks, sell their parts to callers, and crush what you have no room for.
The makers share more parts than they admit, and today's best sellers will all
break down one day.
Type help to learn the trade, or jump in with: bid 1 250

== Week 1 of 60: Winter 1985 ===================================================
GAZETTE  Corvane unveils the Pampero, an "all-new" wagon. Last year's favorite
         was the Okuda Flint. A mechanic swears he's seen the Corvane Norther's
         headlamp in some Okuda.

CALL  From   Car                  Wants        Offer  Waits  Leads
   1  Okoro  '73 Okuda Beryl      headlamp      $105  2 wk
   2  Diaz   '73 Corvane Gust     door          $247  2 wk   on lot 1
   3  Kemp   '74 Okuda Beryl      alternator    $157  2 wk
   4  Eng    '74 Corvane Gust     headlamp       $99  1 wk   on lot 1, 3, 5
   5  Abbot  '75 Halden Heron     starter       $198  no     on lot 7
   6  Novak  '75 Halden Heron     engine        $660  2 wk   on lot 7
   7  Okoro  '76 Corvane Norther  engine      $1,003  no

LOT  Wreck               Good parts    In town  Scrap  Guide  Story
  1  '70 Corvane Gust    .as G .rh D.   20       $134   $238  worn out
  2  '71 Halden Swift    E.s . ..h Dm    4       $145   $189  worn out
  3  '71 Corvane Gust    ..s . Nrh .m   20       $127   $192  worn out
  4  '72 Halden Swift    Eas . Nrh D.    4       $154   $220  worn out
  5  '73 Corvane Gust    Eas G Nrh ..   20       $159   $310  side crash
  6  '74 Corvane Gust    .a. G Nrh ..   20       $136   $234  worn out
  7  '80 Halden Heron    Eas G Nrh Dm   13       $164   $270  rear crash
  8  '80 Corvane Levant  Eas G ..h D.   32       $107   $252  side crash
  9  '81 Okuda Flint     Eas G Nrh .m   31       $112   $175  rear crash

The yard is empty. Room on the stacks: A 3, B 3, C 3, D 3

The shelf is empty. Room on the shelf: 10

[$1,500, 12 hours left] Rent is $150. The crusher pays $137 a tonne.
> bid 1 227 A
Sold! Milo Roth's '70 Corvane Gust is yours, on top of stack A.
[$1,273, 12 hours left]
> bid 3 169 A
Sold! June Bassi's '71 Corvane Gust is yours, on top of stack A.
[$1,104, 12 hours left]
> bid 2 210 A
Sold! Cleo Yoon's '71 Halden Swift is yours, on top of stack A.
[$894, 12 hours left]
> bid 5 326 B
Sold! Ivo Tran's '73 Corvane Gust is yours, on top of stack B.
[$568, 12 hours left]
> bid 6 218 B
Sold! Yuki Voss's '74 Corvane Gust is yours, on top of stack B.
[$350, 12 hours left]
> bid 4 183 B
Sold! Uma Bassi's '72 Halden Swift is yours, on top of stack B.
[$167, 12 hours left]
> look
== Week 1 of 60: Winter 1985 ===================================================
GAZETTE  Corvane unveils the Pampero, an "all-new" wagon. Last year's favorite
         was the Okuda Flint. A mechanic swears he's seen the Corvane Norther's
         headlamp in some Okuda.

CALL  From   Car                  Wants        Offer  Waits  Leads
   1  Okoro  '73 Okuda Beryl      headlamp      $105  2 wk   try A B (A2)+
   2  Diaz   '73 Corvane Gust     door          $247  2 wk   FITS (A1) for $180
   3  Kemp   '74 Okuda Beryl      alternator    $157  2 wk   try B (A1) (B2)+
   4  Eng    '74 Corvane Gust     headlamp       $99  1 wk   FITS (A2) (A1)+
   5  Abbot  '75 Halden Heron     starter       $198  no     on lot 7
   6  Novak  '75 Halden Heron     engine        $660  2 wk   on lot 7
   7  Okoro  '76 Corvane Norther  engine      $1,003  no     try B A (B1)

LOT  Wreck               Good parts    In town  Scrap  Guide  Story
  7  '80 Halden Heron    Eas G Nrh Dm   13       $164   $270  rear crash
  8  '80 Corvane Levant  Eas G ..h D.   32       $107   $252  side crash
  9  '81 Okuda Flint     Eas G Nrh .m   31       $112   $175  rear crash

YARD   Hull              Good parts    In town  Scrap  Earned
A      '71 Halden Swift  E.s . ..h Dm    4       $145      $0
 (A2)  '71 Corvane Gust  ..s . Nrh .m   20       $127      $0
 (A1)  '70 Corvane Gust  .as G .rh D.   20       $134      $0
B      '72 Halden Swift  Eas . Nrh D.    4       $154      $0
 (B2)  '74 Corvane Gust  .a. G Nrh ..   20       $136      $0
 (B1)  '73 Corvane Gust  Eas G Nrh ..   20       $159      $0
Room on the stacks: A 0, B 0, C 3, D 3

The shelf is empty. Room on the shelf: 10

[$167, 12 hours left] Rent is $150. The crusher pays $137 a tonne.
> ^D

== The yard closes: Winter 1985 ================================================
You hand in the keys, and the crusher takes what's left.

WRECK             Bought  Paid  Parts  Scrap  Profit
'72 Halden Swift  '85     $183     $0   $154    -$29
'71 Corvane Gust  '85     $169     $0   $127    -$42
'71 Halden Swift  '85     $210     $0   $145    -$65
'74 Corvane Gust  '85     $218     $0   $136    -$82
'70 Corvane Gust  '85     $227     $0   $134    -$93
'73 Corvane Gust  '85     $326     $0   $159   -$167

You made 0 sales, 0 of them to another model's owner.
Your notebook holds 0 of the makers' 205 swaps.

Starting cash   $1,500
Parts sold          $0
Scrap             $855
Wrecks         -$1,333
Manuals             $0
Rent             -$150
CASH              $872
