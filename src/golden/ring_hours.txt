# Ringing back needs an hour, but the list doesn't.
$ tmp/main --seed 109
== THE SALVAGE YARD: town 109 ==================================================
It's 1985, and you hold the lease on a cramped scrapyard until the end of 1999.
Bid on wrecks, sell their parts to callers, and crush what you have no room for.
The makers share more parts than they admit, and today's best sellers will all
break down one day.
Type help to learn the trade, or jump in with: bid 1 250

== Week 1 of 60: Winter 1985 ===================================================
GAZETTE  Last year's favorite was the Corvane Solano. A mechanic swears he's
         seen the Okuda Pearl's nose in some Halden.

CALL  From   Car                  Wants       Offer  Waits  Leads
   1  Pike   '73 Halden Raven     starter      $128  2 wk
   2  Webb   '74 Okuda Agate      alternator   $182  no
   3  Okoro  '75 Corvane Flurry   alternator   $200  no
   4  Haas   '75 Corvane Pampero  headlamp     $142  no
   5  Lund   '76 Corvane Pampero  door         $306  1 wk
   6  Yoon   '78 Corvane Pampero  alternator   $135  2 wk
   7  Pike   '79 Corvane Flurry   starter      $137  1 wk

LOT  Wreck               Good parts    In town  Scrap  Guide  Story
  1  '69 Halden Wren     Eas . Nrh Dm    3       $127   $196  worn out
  2  '71 Halden Wren     ... . N.h .m    3       $102   $122  worn out
  3  '71 Okuda Opal      Eas G Nrh Dm    4       $135   $223  worn out
  4  '83 Corvane Solano  Eas G Nrh ..   22        $92   $152  side crash

The yard is empty. Room on the stacks: A 3, B 3, C 3, D 3

The shelf is empty. Room on the shelf: 10

[$1,500, 12 hours left] Rent is $150. The crusher pays $113 a tonne.
> next

== Week 2 of 60: Spring 1985 ===================================================
CALL  From   Car                  Wants       Offer  Waits  Leads
   1  Pike   '73 Halden Raven     starter      $128  1 wk
   5  Lund   '76 Corvane Pampero  door         $306  no
   6  Yoon   '78 Corvane Pampero  alternator   $135  1 wk
   7  Pike   '79 Corvane Flurry   starter      $137  no     on lot 2
   8  Gill   '72 Okuda Opal       radiator     $116  2 wk
   9  Cole   '74 Halden Lark      engine       $871  no
  10  Frost  '75 Halden Lark      starter      $157  no
  11  Yoon   '77 Halden Lark      radiator     $137  2 wk
  12  Moss   '78 Halden Raven     door         $236  1 wk

LOT  Wreck               Good parts    In town  Scrap  Guide  Story
  1  '73 Okuda Agate     Eas . Nrh .m    6        $93   $165  worn out
  2  '79 Corvane Flurry  Eas G Nrh .m   12       $145   $255  side crash

The yard is empty. Room on the stacks: A 3, B 3, C 3, D 3

The shelf is empty. Room on the shelf: 10

[$1,350, 12 hours left] Rent is $150. The crusher pays $124 a tonne.
> bid 2 319
Sold! Edna Shah's '79 Corvane Flurry is yours, on top of stack A.
[$1,031, 12 hours left]
> pull engine A
The engine with alternator and starter goes on the shelf, at S1.
[$1,031, 8 hours left]
> pull gearbox A
The gearbox goes on the shelf, at S2.
[$1,031, 5 hours left]
> pull nose A
The nose with radiator and headlamp goes on the shelf, at S3.
[$1,031, 2 hours left]
> move A B
The crane swings the '79 Corvane Flurry onto stack B.
[$1,031, 1 hour left]
> ring 3
Nell Okoro still needs the alternator, and offers $130 this week.
[$1,031, 0 hours left]
> ring 2
That takes 1 hour, and you have 0 left this week.
> ring 1
There's nobody to ring back on call 1.
> ring
CALL  From  Car                  Wants       Offer  Waits  Leads
   2  Webb  '74 Okuda Agate      alternator   $130  no     on lot 1
   4  Haas  '75 Corvane Pampero  headlamp      $90  no     try S3
> sell 3
Nell Okoro pays $130 for the alternator from the '79 Corvane Flurry.
[$1,161, 0 hours left]
> ring 3
There's nobody to ring back on call 3.
> ^D

== The yard closes: Spring 1985 ================================================
You hand in the keys, and the crusher takes what's left.

WRECK               Bought  Paid  Parts  Scrap  Profit
'79 Corvane Flurry  '85     $319   $130   $143    -$46

You made 1 sale, 0 of them to another model's owner.
Your notebook holds 0 of the makers' 301 swaps.

Starting cash  $1,500
Parts sold       $130
Scrap            $143
Wrecks          -$319
Manuals            $0
Rent            -$300
CASH           $1,154
