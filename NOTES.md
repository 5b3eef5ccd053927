# Notes

## Open questions
None.

## Rules that must always hold
README.md's table of titles that can still be misread says which of these each kind limits.

1. A title with two plausible quantities gets no unit price until someone reviews it.
2. A unit price is the exact price divided by the exact amount, rounded once.
3. Changing case never puts a dot on an I or takes one off.
4. A fat content, a diaper size or a baby's weight is never taken for the amount that I'm buying.
5. An implausible result is always flagged.
6. A review that was confirmed isn't lost, and settles only the title that was reviewed.
7. Every title gets one answer, in order, from my own job's lists, even if another title is bad.
8. A length is never taken for the number of pieces that I'm buying.
9. Putting a product's measurements or its lettered size before its count doesn't change the count.
10. An amount that's stated as the total of a count is never multiplied by that count, unless I
    confirm the case.
11. A number within one of my terms is never taken for any part of the amount that I'm buying.
12. A title in which none of my terms matches gets the same reply as with no terms.
13. A term never adds, drops or changes a digit in the tidy title.
14. An item with a case count of 1 gets the same reply as with none.
15. A case count never changes the tidy title, the brand, or the reply to any other item.
16. A case count that equals the title's count multiplies nothing until I confirm it.
17. Of several sizes, none overrules the one that follows TOPLAM.

## Other rules
These are the rules that neither SPEC.md nor README.md gives. A "size" is a weight or a volume, a
"pack of" is a count such as 6'LI, and a "detail" is a number that only describes the goods.

### Choosing a quantity
- Only the category's unit and sizes choose between two readings, and never the price. Two implausible
  readings need a review, as two plausible ones do.
- A title needs a review if it has a number that nothing explains (SU 2 ŞİŞE 1 L, if ŞİŞE isn't a
  unit), or a quantity with no sure value (0 G, BEŞ KİLO).

### Numbers and units
- A comma or a dot is a decimal point, but 1.500 G is 1500 g, and 1,500 G needs a review.
- 1/2, 1/4 and 3/4 are fractions of any unit. 1/N, for N from 1 to 10, is a fraction of a unit of
  volume, and needs a review if that's inexact (1/3 LT). With no unit it needs a review too, unless
  the title's amount is a size (a bare KG will do, but not a bare LT), the goods are sold by the piece,
  or it's a length, an age or a numbered size (1/2 CM, 1/2 YAŞ, 1/2 BEDEN).
- A "pack of" may be in words up to 99 (ALTILI, ON İKİLİ). YÜZLÜ isn't one. Another number in words
  needs a review before a unit, X, PAKET, KUTU, ŞİŞE or KOLİ, and elsewhere is just a word.
- A letter with a number run on is a code (B12, A4). It needs a review if that number could begin an
  amount (M100 ADET, K6X330 ML).
- A bare KG, LT, ADET or DEMET means one of it. A bare L or PAKET doesn't. KG/ADET has both readings.
  The KİLO of KİLO KONTROL, KİLO ALDIRICI and the like is just a word.

### Counts
- The pack count of 30'LU eggs is 30, and that of 3X56 ADET is 3.
- A "pack of" beside a multipack of as many only repeats it, even in 6X200 ML 6'LI KOLİ. A count
  that's written any other way (2X160 G 2 PAKET, 6X200 ML 6 ADET) needs a review.
- Two counts with no X between them need a review (3 PAKET 56'LI). For a count of one and a larger
  count, a plus between them will do too, and so will the one directly following the other (30'LU
  1 ADET), but a measurement's times sign (55X60 CM) won't. Neither a multipack with a size (6X200 ML)
  nor a bare ADET is a count here.
- A number beside a times sign needs a review if it may not be a count, whatever another rule would
  make of the title (FOLYO 15 M X 2 EKONOMİK, GOFRET X5 TOPLAM 180 G). That's so of:
  - a number after the sign that may begin any detail but a length (40'LI X 7-14 KG, 12'Lİ X 2 KATLI,
    2X26 YIKAMA);
  - a bare number after the sign that would give a number of pieces, if a word follows it, even past a
    mark (2'Lİ X 500 GRM, X30 M BOY). A listed unit, PAKET, KUTU, ŞİŞE or KOLİ may follow it, and any
    word may follow a size times a count (200 ML X 6 ÇİLEKLİ); and
  - 2X before a word (2X PROTEİN), and 2 X or X2 before DAHA. 6 X PINAR SÜT is a count.

### Totals
- TOPLAM, TOPLAMDA and TOPLAMI mark a total. A size directly follows one even with a colon between.
  - In a title with one count and one plain size, the size is the total if it comes second and directly
    follows TOPLAM. The count is then the pack count, and the category can only flag it. With TOPLAM
    anywhere else, with TOPLAMDA or TOPLAMI, or with a rival bare KG or LT, it needs a review.
  - A title with a multipack, a bonus, a drained weight or several sizes is read without the word, so
    TOPLAM 6X50 ML is 300 ml. But it needs a review if its price would multiply what may be the total
    (6'LI TOPLAM 250+50 ML, TOPLAM 300 ML X 6).
  - If one of several sizes directly follows any of the three words, the title is read as that total, or
    else needs a review with that size among its candidates. A bare KG or LT is a second size here, but
    a bonus or a drained weight isn't.

### Bonuses and gifts
- A bonus after a plus is added (500+100 G, 3+1), and an offer such as 3 AL 2 ÖDE is ignored. A bonus
  that may be included already needs a review (%20 BEDAVA, %20 EKSTRA, +%20, HEDİYE DAHİL).
- An amount that may be another product's needs a review. That can be shown by a plus (500 ML + 200 ML
  KREM, 200 ML + 4 ADET, 850 G + SÜZME 460 G) or by a gift word (200 ML 4 ADET PİPET HEDİYE).

  The gift words are HEDİYE, HEDİYELİ, BEDAVA, ÜCRETSİZ and BONUS, which also mark what's just before
  them as free, and HEDİYESİ, HEDİYEDİR, BEDAVADIR and ÜCRETSİZDİR, which don't. So 1 KG + 500 G BEDAVA
  is added up, and 1 KG + 500 G BEDAVADIR needs a review. An amount here is a size, a count, a multipack
  or a drained weight, but not a bare KG or a detail. A title with a gift word needs a review if:
  - an amount comes before the gift word, and any word but PAKET after it, even a detail's;
  - its only amount is inside brackets, or anywhere after a plus, other than that of 4+ NUMARA, 15 KG+
    or a term such as 3+1; or
  - it has several amounts, unless they're one amount and one bonus that a plus adds to it, with no
    word but a listed unit between that bonus and the gift word.

### Weights that aren't the net weight
- A drained weight sets the unit price. It has to be 40% to 100% of the net weight, which also
  decides whether it's of one can or of the whole multipack. Otherwise the title needs a review.
- A weight after BRÜT isn't the amount. If it's less than the weight before it, though, it's a
  rival. A title's only weight needs a review if BRÜT follows it, with at most marks between them.
  A nutrient or a range doesn't count as a second weight.
- Less than 100 g before PROTEİN, KAFEİN or LİF is a nutrient, and more needs a review. Less than
  100 g after one of those, or on either side of YAĞ, needs a review too. 500 G YAĞ is a size.
- A range is never a quantity (7-14 KG, 1/3 KG, 7 İLE 14 KG, 15+ KG, 15 KG VE ÜSTÜ, 5 KG'A KADAR). Its
  mark is a hyphen, an en dash or a slash. Before kilograms an em dash, a minus or a tilde will do
  too, and after a unit (7KG-14KG) only a hyphen will. These may not be ranges, and need a review:
  - two sizes of which the second isn't the larger, or, unless they're kilograms, is over five times
    the first (210/140 G, 24/330 ML);
  - kilograms with only a sign (15 KG+, +15 KG, >15 KG), unless they're a bonus;
  - kilograms after MAX, MİN or EN FAZLA (even OMO MAX 5 KG), or in a title with a numbered BEDEN; and
  - a bare KG beside a range below 100 (even KARİDES 16-20 (KG)).

### Goods that are sold by the piece, and their details
- In goods that are sold by the piece, no weight or volume is a quantity, so none of the rules on
  weights above holds them. Diapers and bin bags are known by their names (BEZİ, BEZLERİ, ÇÖP TORBASI)
  in any category. A size before that name needs a review if a plus is between them, or the name is
  marked as free (DETERJAN 4 KG + TEMİZLİK BEZİ).
- Lengths joined by a times sign are a measurement, up to the last unit (55X60 CM, 30CMX15M). A
  count may be joined on at either end (15 M X 2, 2 ADET X 15 M), but 2 X 15 M is a measurement.
  After a lone length in centimeters or less, a bare number of two or more digits needs a review
  (55 CM X 60).
- One digit after BEDEN, NO or NUMARA is a numbered size, unless the wearer's size comes just before
  that word. So M BEDEN 2X30 ADET and MAXİ 4 BEDEN 2X30 ADET are 60 pieces. BEDEN after a lettered size
  explains no number at all, so M BEDEN 38 needs a review.
- The lettered sizes are XXS to XXXL, XSMALL to XLARGE, KÜÇÜK to BATTAL, TEK and STANDART. An L directly
  before BEDEN or BOY, even as L. BOY or L-BEDEN, is read as XL is, and never as liters. So 4X30 L BEDEN
  needs a review.
- An amount that may begin with a detail's number needs a review. That's so of:
  - one just after a word such as SPF or NO (SPF 50+50 ML, NO:12 X 500 G, OMEGA 3'LÜ);
  - a count that begins with the number of the diaper size just before it (MAXİ 4 X 40 ADET, MAXİ 4
    NO:4 X 30 ADET), unless it's written as 4'LÜ. YENİDOĞAN, MİNİ, MİDİ, MAXİ and JUNIOR are 1 to 5; and
  - a digit after a BEDEN that has no wearer's size before it, if a listed counting unit or a "pack of"
    ending follows (ÇOCUK BEDEN 3 ADET, BEDEN 3'LÜ).

### Brands and tidy titles
- Brands, units, categories and reviews match whatever their case, but I and İ differ. So LIPTON
  matches Lipton only as an alias, and a foreign word such as LIGHT becomes Lıght unless a term
  spells it. Only the server's own keywords, such as HEDIYE and SUZME, are also known without their
  Turkish letters.
- The brand is the first in the title, and the longest there. Its spaces and punctuation don't
  count. It explains only its own numbers, so 6 X 7UP 330 ML needs a review. So does an amount
  that's multiplied by the number in any listed brand (330 ML X 7UP, EGE 35 X 2 ADET).
- A tidy title keeps the supplier's words and digits in order, and spells the brand and the units as
  the lists do. A space is added where a term's spelling would run two words or two numbers together.

### Terms
- In a match, spaces beside a number or a mark don't count, and every kind of apostrophe reads as '.
  Of matches that overlap, the first in the title wins, then the longest, then the first in the list.
- A match takes all of a code or none of it, so B12, B 12 and B# match B12, but Vitamin B doesn't
  match VİTAMİN B12. It can't begin at an ending (the IN of PINAR'IN, the LU of 10 LU), and one that
  ends in a unit takes in that unit's dot. `#` never stands for ½.
- A match's numbers, with their units and endings inside it, neither set the amount nor hold the
  title. Its other words and marks still bear on the amount, as does a bare KG that's beside none of
  its numbers. A number in words is one of its numbers wherever we'd read it as one, but never for `#`
  or `bad_list`.
- A quantity that has one of a match's numbers and reaches outside it (M100 ADET with the term M100)
  holds the title, and isn't offered as a candidate. A bonus reaches outside if a plus joins it to its
  amount (500 G + 100 G HEDİYE with the term 100 G Hediye), but not in 500 G (100 G HEDİYE). A detail
  that reaches outside stays a detail, even a nutrient or a baby's weight. Either has its own entry in
  `numbers`, beside the match's.

### Case counts
- A null is no case count. Like a `pack_count`, a case count is written with no point, so 24.0 gets
  `bad_request`.
- A title's counts, which a case count may repeat, are its numbers that aren't a weight, a volume, a
  detail, the brand's or a term's. A sum has each part and the whole, so (5+1)X200 ML has 5 and 6. In
  a reviewed title, they include a number that nothing explains (the 6 of SODA 6 200 ML).
- A case over a billion is held with no `reason`, confirmed or not, even if it repeats a count.

### Reviews
- A review is of one title in one category, at any price, with any terms and any case count. The
  latest wins, and can still be flagged.
- Any token may review. The server keeps no queue, so the job shows held titles to someone.
