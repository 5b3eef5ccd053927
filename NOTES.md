# Notes

## Open questions
None.

## Rules that must always hold
README.md's table of titles that can still be misread says which of these each kind limits.

1. A title with two plausible quantities gets no unit price until someone reviews it.
2. A unit price is the exact price divided by the exact amount, rounded once.
3. Changing case never puts a dot on an I or takes one off.
4. A fat content, a diaper size or a baby's weight is never taken for the amount that I'm buying.
5. An implausible result is always flagged.
6. A review that was confirmed isn't lost, and settles only the title that was reviewed.
7. Every title gets one answer, in order, from my own job's lists, even if another title is bad.
8. A length is never taken for the number of pieces that I'm buying.
9. Putting a product's measurements or its lettered size before its count doesn't change the count.
10. An amount that's stated as the total of a count is never multiplied by that count, unless I
    confirm the case.
11. A number within one of my terms is never taken for any part of the amount that I'm buying.
12. A title in which none of my terms matches gets the same reply as with no terms.
13. A term never adds, drops or changes a digit in the tidy title.
14. An item with a case count of 1 gets the same reply as with none.
15. A case count never changes the tidy title, the brand, or the reply to any other item.
16. A case count that equals the title's count multiplies nothing until I confirm it.
17. Of several sizes, none overrules the one that follows TOPLAM.

## Other rules
- A count beside a size (4'LÜ 1 L) keeps both readings, unless the category's sizes rule one out.
- A "pack of" beside a multipack of as many only repeats it, even in 6X200 ML 6'LI KOLİ. A count
  that's written any other way (2X160 G 2 PAKET, 6X200 ML 6 ADET) needs a review.
- The price never chooses between two readings. Two implausible readings need a review too.
- So does any number that nothing explains (SU 2 ŞİŞE 1 L, if ŞİŞE isn't a unit), a quantity with no
  sure value (0 G, BEŞ KİLO), and two counts with no X between them (3 PAKET 56'LI).
- A count of one and a larger count need a review, unless a times sign or a plus is between them, or
  the one directly follows the other (30'LU 1 ADET). A measurement's times sign (55X60 CM) won't do.
  Neither a multipack with a size (6X200 ML) nor a bare ADET is a count here.
- After one count, one plain size that directly follows TOPLAM (a colon may come between) is the
  total, and the count is the pack count. The category can only flag it. With TOPLAM anywhere else,
  with TOPLAMDA or TOPLAMI, or with a rival bare KG or LT, such a count and size need a review.
- A title with a multipack, a bonus, a drained weight or several sizes is read without its TOPLAM,
  but needs a review if its price would multiply what may be the total (6'LI TOPLAM 250+50 ML,
  TOPLAM 300 ML X 6). TOPLAM 6X50 ML is 300 ml.
- If one of several sizes directly follows TOPLAM, TOPLAMDA or TOPLAMI (a colon may come between), the
  title needs a review unless it's read as that total, and that size is among the candidates. A bare
  KG or LT is a second size here, but a bonus or a drained weight isn't.
- A letter with a number run on is a code (B12, A4). It needs a review if that number could begin an
  amount (M100 ADET, K6X330 ML).
- A "pack of" may be in words up to 99 (ALTILI, ON İKİLİ). YÜZLÜ isn't one. Another number in words
  needs a review before a unit, X, PAKET, KUTU, ŞİŞE or KOLİ, and elsewhere is just a word.
- A comma or a dot is a decimal point, but 1.500 G is 1500 g, and 1,500 G needs a review.
- Before a unit of volume, 1/N, for N from 1 to 10, is that fraction of it, and needs a review if
  that's inexact (1/3 LT). With no unit it needs a review too, unless the title's amount is a weight
  or a volume (a bare KG will do, but not a bare LT), or the goods are sold by the piece. A length,
  an age or a numbered size (1/2 CM, 1/2 YAŞ, 1/2 BEDEN) needs none.
- 1/2, 1/4 and 3/4 are fractions of any unit. Other slashes, as in 1/3 KG, make ranges.
- Two weights or volumes with a slash or a dash are a range only if the second is the larger, and,
  unless they're kilograms, at most five times the first. Otherwise (210/140 G, 24/330 ML) they need
  a review, unless the goods are sold by the piece.
- A bonus after a plus is added (500+100 G, 3+1). One that may be included already (%20 BEDAVA,
  +%20, HEDİYE DAHİL), or be another product (500 ML + 200 ML KREM), needs a review. An offer such
  as 3 AL 2 ÖDE is ignored.
- A size and a count may be of two things, and need a review, if a plus is between them or the count
  is of a gift (200 ML + 4 ADET, 200 ML 4 ADET PİPET HEDİYE). So may 850 G + SÜZME 460 G.
- The gift words are HEDİYE, HEDİYELİ, BEDAVA, ÜCRETSİZ, BONUS, HEDİYESİ, HEDİYEDİR, BEDAVADIR and
  ÜCRETSİZDİR. An amount here is a size, a count, a multipack or a drained weight, but not a bare KG
  or a detail. A title with a gift word needs a review if:
  - an amount comes before the gift word, and any word but PAKET after it, even a detail's;
  - its only amount is inside brackets, or anywhere after a plus, other than that of 4+ NUMARA, 15 KG+
    or a term such as 3+1; or
  - it has several amounts, unless they're one amount and one bonus that a plus adds to it, with no
    word but a listed unit between that bonus and the gift word.
- A drained weight sets the unit price. It has to be 40% to 100% of the net weight, which also
  decides whether it's of one can or of the whole multipack. Otherwise the title needs a review.
- Less than 100 g before PROTEİN, KAFEİN or LİF is a nutrient, and more needs a review. Less than
  100 g after one of those, or on either side of YAĞ, needs a review too. 500 G YAĞ is a size.
- A weight after BRÜT isn't the amount. If it's less than the weight before it, though, it's a
  rival. A title's only weight needs a review if BRÜT follows it, with at most marks between them.
  A nutrient or a range doesn't count as a second weight. BRÜT doesn't hold goods that are sold by
  the piece.
- A bare KG, LT or ADET means one of it. A bare L or PAKET doesn't. KG/ADET has both readings.
  The KİLO of KİLO KONTROL, KİLO ALDIRICI and the like is just a word.
- A range, such as 7-14 KG, 7 İLE 14 KG, 15+ KG, 15 KG VE ÜSTÜ or 5 KG'A KADAR, is never a quantity.
  Kilograms with only a sign (15 KG+, +15 KG, >15 KG) need a review, unless they're a bonus or the
  goods are sold by the piece. So do those after MAX, MİN or EN FAZLA (even OMO MAX 5 KG), those in
  a title with a numbered BEDEN, and a bare KG beside a range below 100 (even KARİDES 16-20 (KG)).
- YENİDOĞAN, MİNİ, MİDİ, MAXİ and JUNIOR are sizes 1 to 5. A count just after one needs a review if
  it begins with that number (MAXİ 4 X 40 ADET), unless it's written as 4'LÜ.
- A number after a times sign needs a review if it may begin any detail but a length (40'LI X 7-14
  KG, 12'Lİ X 2 KATLI, 2X26 YIKAMA).
- So does a bare one that would give a number of pieces, if a word follows it, even past a mark
  (2'Lİ X 500 GRM, X30 M BOY). A listed unit, PAKET, KUTU, ŞİŞE or KOLİ may follow it, and any word
  may follow a weight or a volume times a count (200 ML X 6 ÇİLEKLİ). This holds a title that another
  rule would settle (FOLYO 15 M X 2 EKONOMİK, GOFRET X5 TOPLAM 180 G).
- So does an amount that may begin with a label's number (SPF 50+50 ML, NO:12 X 500 G, OMEGA 3'LÜ).
- So does 2X before a word (2X PROTEİN), and 2 X or X2 before DAHA. 6 X PINAR SÜT is a count.
- Lengths joined by a times sign are a measurement, up to the last unit (55X60 CM, 30CMX15M). A
  count may be joined on at either end (15 M X 2, 2 ADET X 15 M), but 2 X 15 M is a measurement.
  After a lone length in centimeters or less, a bare number of two or more digits needs a review
  (55 CM X 60). Any other is read as a count.
- BEDEN after a lettered size (XXS to XXXL, XSMALL to XLARGE, KÜÇÜK to BATTAL, TEK, STANDART) labels
  no number. So M BEDEN 2X30 ADET is 60 pieces, and nothing explains the 38 of M BEDEN 38. MAXİ 4
  BEDEN 2X30 ADET is 60 too, but MAXİ 4 NO:4 X 30 ADET needs a review. With no size before it, one
  digit after BEDEN, NO or NUMARA is a size. But after BEDEN, it needs a review if a listed counting
  unit or a "pack of" ending follows it (ÇOCUK BEDEN 3 ADET, BEDEN 3'LÜ).
- An L directly before BEDEN or BOY, even as L. BOY or L-BEDEN, is a lettered size and never liters.
  The title is read as it is with XL, so 4X30 L BEDEN needs a review.
- In goods that are sold by the piece, no weight or volume is a quantity. Diapers and bin bags are
  known by their names (BEZİ, BEZLERİ, ÇÖP TORBASI) in any category. A size before that name needs a
  review if a plus is between them, or the name is a gift's (DETERJAN 4 KG + TEMİZLİK BEZİ).
- The pack count of 30'LU eggs is 30, and that of 3X56 ADET is 3.
- Brands, units, categories and reviews match whatever their case, but I and İ differ. So LIPTON
  matches Lipton only as an alias, and a foreign word such as LIGHT becomes Lıght unless a term
  spells it. Only the server's own keywords, such as HEDIYE and SUZME, are also known without their
  Turkish letters.
- The brand is the first in the title, and the longest there. Its spaces and punctuation don't
  count. It explains only its own numbers, so 6 X 7UP 330 ML needs a review. So does an amount
  that's multiplied by the number in any listed brand (330 ML X 7UP, EGE 35 X 2 ADET).
- A tidy title keeps the supplier's words and digits in order, and spells the brand, the units and
  the terms as the lists do.
- A term matches entire words and numbers. Marks count, but spaces beside a number or a mark don't.
  So 7'li doesn't match 7Lİ or 7-Lİ, though every kind of apostrophe reads as '. Of matches that
  overlap, the first in the title wins, then the longest, then the first in the list.
- A match takes all of a code or none of it, so B12, B 12 and B# match B12, but Vitamin B doesn't
  match VİTAMİN B12. It can't begin at an ending (the IN of PINAR'IN, the LU of 10 LU), and one that
  ends in a unit takes in that unit's dot. `#` never stands for ½.
- A match is spelled as its term, unless it overlaps the brand. A space is added where that would
  run two words or two numbers together. A brand can begin at a match's start, but not later in it.
- A match's numbers, with their units and endings inside it, neither set the amount nor hold the
  title. Its other words and marks are read as usual, including a bare KG that's beside none of them.
  A number in words is one of its numbers wherever we'd read it as one, but never for `#` or
  `bad_list`.
- A title needs a review if a quantity has one of a match's numbers and reaches outside it (TOTAL 12
  X 75 ML, or M100 ADET with the term M100), and that quantity isn't offered as a candidate. A detail
  that reaches outside, even a nutrient or a baby's weight, is read as it is with no terms.
  Either has its own entry in `numbers`, beside the match's. A bonus reaches outside if a plus joins
  it to its amount (500 G + 100 G HEDİYE with the term 100 G Hediye), but not in 500 G (100 G HEDİYE).
- A case count multiplies the title's quantity, or the reviewer's, once that's been settled. It never
  chooses between readings. A null is no case count. Like a `pack_count`, it's written with no
  point, so 24.0 gets `bad_request`.
- A title's counts, which a case count may repeat, are its numbers that aren't a weight, a volume, a
  detail, the brand's or a term's. A sum has each part and the whole, so (5+1)X200 ML has 5 and 6. In
  a reviewed title, they include a number that nothing explains (the 6 of SODA 6 200 ML).
- A case count is held too, even after a review, if the case would come to one of the title's counts
  times what may be its total. A case over a billion is held with no `reason`, confirmed or not.
- An item that's held for its case count, or for a case over a billion, has the title's own readings
  as its candidates, since a review is of the title.
- A review is of one title in one category, at any price, with any terms and any case count. The
  latest wins, and can still be flagged, or held for its case count.
- Any token may review. The server keeps no queue, so the job shows held titles to someone.
