# Reviews
The owner has settled every bug and question in the two reviews of 2027-01-08. Those that weren't fixed
are in README.md's table of titles that can still be misread.

## 2027-01-08, at 5771524
I sent the built server about 350 handwritten titles, with and without terms and case counts. The bugs
below are all in how a title is read. These found nothing wrong:
- 150,000 random titles, each with and without a case count. None panicked or lost a digit, and each
  case's total and unit price matched exact arithmetic.
- Bad case counts, prices and UTF-8, a 3 MB line, and titles near 1,000 bytes (10 ms at worst).
- A stranger, a repeated review, and a kill while four callers were reviewing. All 64,652 confirmed
  reviews were there after the restart.

### Bugs, worst first
The units are g (GR), kg, ml, L (LT) and adet, with no brands, terms or categories sent. Each wrong
answer has the status `priced` and no flag, and isn't among README.md's known misreadings.

1. **A count before the size L is lost.** `HASTA BEZİ 4X30 L BEDEN`, under Sağlık, at 1200 lira.
   - Right: 120 pieces at 10.00, as `HASTA BEZİ L BEDEN 4X30 ADET` gets, or a review, as
     `HASTA BEZİ 4X30 M BEDEN` gets. L BEDEN is a diaper size, which SPEC.md says to tell from a quantity.
   - Got: 4 pieces at 300.00.
   - Also: `YUMURTA 2X15 L BOY`, under Yumurta, is 2 eggs and not 30. `YUMURTA 15 L BOY`, under
     Kahvaltılık, is 15 liters.
2. **A case's stated total is ignored, and one pack gets its price.** `SÜT 1 L (TOPLAM 12 L)`, under
   Süt, at 480 lira.
   - Right: 12000 ml at 40.00, or a review, as `SÜT 1 L (TOPLAM 4 L)` gets. NOTES.md has such a title
     read without its TOPLAM, but the title says that it totals 12 liters, which is an ordinary case of
     milk. SPEC.md gives no price to a title with two plausible quantities.
   - Got: 1000 ml at 480.00.
   - Also: `KOLA 6X330 ML KOLİ TOPLAM 7920 ML`, under Gazlı İçecek, at 480, is 1980 ml at 242.42, and
     not 7920 ml at 60.61.
3. **A gift of another product is added to the amount, if its name follows HEDİYE.**
   `BEBEK BEZİ 40'LI + 56'LI HEDİYE ISLAK MENDİL`, under Bebek Bezi, at 400 lira.
   - Right: a review, which NOTES.md requires where a bonus may be another product, and which
     `… + 56'LI ISLAK MENDİL HEDİYE` gets. These are 40 diapers at 10.00, with free wipes.
   - Got: 96 pieces at 4.17.
   - Also: `ÇAY 1 KG + 500 G HEDİYE ŞEKER`, under Çay, is 1500 g, and
     `ŞAMPUAN 500 ML + 200 ML BEDAVA SAÇ KREMİ`, under Bakım, is 700 ml.
4. **A gift's size sets the price, if the product has none.** `DİŞ FIRÇASI + 15 ML DİŞ MACUNU HEDİYE`,
   under Bakım, at 90 lira.
   - Right: a review, as `DİŞ FIRÇASI + DİŞ MACUNU 15 ML HEDİYE` gets. The price is a toothbrush's, and
     README.md says that a gift doesn't set the price.
   - Got: 15 ml at 6000.00 a liter.
   - Also: `DİŞ FIRÇASI 1 ADET (15 ML DİŞ MACUNU HEDİYELİ)` gets the same, and
     `TIRAŞ MAKİNESİ + 2 ADET YEDEK BAŞLIK HEDİYE` is 2 pieces.
5. **A number whose words are run together is dropped.** `UN YİRMİBEŞ KG`, under Un, at 600 lira.
   - Right: a review, which NOTES.md requires for a number in words before a unit, and which
     `UN YİRMİ BEŞ KG` gets. It's 25 kg at 24.00.
   - Got: 1000 g at 600.00.
   - Also: `KOLA İKİBUÇUK LT` is one liter and not 2.5, and `SU 500 ML ONİKİ ADET` is one bottle.
6. **A case count multiplies a stated total by the title's outer count.**
   `SÜT 4X6X200 ML TOPLAM 4800 ML`, under Süt, at 200 lira, with a `case_count` of 4.
   - Right: a review, as it gets with 24. The column may only repeat the title's four six-packs, which
     are 4800 ml at 41.67. The ticket alone would multiply, but README.md holds a case count that may
     repeat a total's count, and NOTES.md holds "one of the title's counts times what may be its total".
   - Got: 96 packs and 19200 ml, at 10.42.
   - Also: `SÜT 2X6'LI TOPLAM 12 L` with a case count of 2 is 24 liters.

### For the owner to decide
These follow the rules as they're written, but each can show a shopper a wrong price with no flag.
- **Should a case count that equals the title's own count be held?** `SÜT 6X200 ML` with 6 is 7200 ml,
  and `YUMURTA 30'LU` with 30 is 900 eggs. The job copies the supplier's column, so it can't know when
  to leave the count out. `SÜT TOPLAM 1200 ML` with 6 is 7200 ml too.
- **How should a reviewer settle an item that's held for its case count?** `SÜT 6'LI TOPLAM 1200 ML`
  with 6 offers one candidate, of 1200 ml. Confirming that prices it as 7200 ml, which is the answer
  that the hold was there to stop.
- **Should a category's limits choose a reading with no flag?** `TATLANDIRICI 300'LÜ 18 G`, under Şeker,
  is 5400 g, and `ÇAY 20'Lİ 18 G`, under Çay, is 360 g. Each box holds 18 g.
  `SÜT TOZU 400 G (4 LT SÜT YAPAR)`, under Süt, is 4 liters.
- **Should a count that looks like a range or a code be held?** `KOLA 330 ML 24/1` is one can, and
  `SU 500 ML K12` is one bottle.
- **Should more numbers that only describe the goods be held?** `KEDİ MAMASI 7+1,5 KG`, for cats over
  seven, is 8.5 kg. `A4 KAĞIT 80 GR/M2` is 80 g.
- **Should a term's number be held before KUTU or ŞİŞE?** With the term `Aptamil #`,
  `APTAMİL 2 KUTU 800 G` is 800 g if KUTU isn't a listed unit, while `APTAMİL 2 ADET 800 G` is held.
- **Are README.md's "Titles that can still be misread" acceptable?** I tried every row, and each is
  misread as it says. `PRİMA 4 NUMARA 11 KG`, under Bebek, breaks rule 4 of NOTES.md, and
  `BRANDA 2 M X 3` breaks rule 8.

## 2027-01-08, second review, at 08467a1
The code is as it was for the review above, so its bugs and questions still stand, and aren't repeated
here. I sent the built server over 500 more titles, with brands, terms, more units and the job's own
categories. These found nothing wrong:
- Prices in odd JSON forms, a repeated field, deep nesting, a request sent in two parts, and the
  extremes of a review's total.
- Four callers reviewing one title at once. Their 2,000 `previous` reviews made one unbroken chain.
- The data folder reached through a link, opened by a second server, or replaced while in use, and its
  files cut, changed or removed after a clean stop. The server kept every review, or refused to start
  or to save. If the journal is cut short by hand after a kill, the server starts with the reviews
  before the cut, and logs only a torn last line.
- Lists of 90,000 brands, 60,000 categories and 48,000 terms, each read in under a second. The slowest
  title took 4 seconds, against 32,768 terms that I built to overlap, which no real job would send.

### Bugs, worst first
The units are g (GR), kg (KİLO), ml, L (LT, LİTRE), adet and rulo, with no brands, terms or categories
unless they're named. Each wrong price has the status `priced` and no flag, and isn't among README.md's
known misreadings.

1. **One free bottle is counted once for every pack.** `KOLA 12'Lİ 330 ML + 1 LT HEDİYE`, under Gazlı
   İçecek, at 360 lira.
   - Right: a review, as `KOLA 12X330 ML + 1 LT HEDİYE` and `KOLA 330 ML 12'Lİ + 1 LT HEDİYE` get. Twelve
     cans and a free liter are 4960 ml, at 72.58.
   - Got: 15960 ml at 22.56.
   - Also: `SU 12'Lİ 500 ML + 500 ML HEDİYE`, under Su, is held, but its candidates are 12000 ml and
     1000 ml. The 6500 ml that `SU 12X500 ML + 500 ML HEDİYE` gets isn't offered.
2. **A count of one is overruled by another count.** `KOLA 330 ML 1 ADET (KOLİ İÇİ 24 ADET)`, under
   Gazlı İçecek, at 20 lira.
   - Right: a review, which NOTES.md requires for two counts with no X between them, and which the same
     title gets with `2 ADET`. This is one can, at 60.61.
   - Got: 24 packs and 7920 ml, at 2.53.
   - Also: `KAĞIT HAVLU 1 RULO = 6 RULO`, under Kağıt Havlu, is 6 rolls, while `2 RULO = 6 RULO` is held.
     `BEBEK BEZİ 1 ADET (40'LI PAKETTEN)`, under Bebek Bezi, is 40 diapers.
3. **The count of a gift multiplies the product, if the gift comes first or has two words.**
   `SÜT 200 ML 4 ADET RENKLİ PİPET HEDİYE`, under Süt, at 20 lira.
   - Right: a review, which NOTES.md requires where the count is of a gift, and which the title gets
     without RENKLİ. This is one carton, at 100.00.
   - Got: 800 ml at 25.00.
   - Also: `4 ADET PİPET HEDİYELİ SÜT 200 ML` gets the same, and
     `KOLA 330 ML 4 ADET CAM BARDAK HEDİYELİ`, under Gazlı İçecek, is four cans.
4. **BEZİ in a title overrules the job's own category, and its limits.** With the category
   `{"name":"Deterjan","unit":"g"}`, send `TEMİZLİK BEZİ HEDİYELİ DETERJAN 2X4 KG` under it, at 800 lira.
   - Right: 8000 g at 100.00, or a review, as it gets with the free cloth named last. NOTES.md knows a
     diaper by its name in any category, but this is detergent, and the job said that it's sold by weight.
   - Got: 2 pieces at 400.00, without `unexpected_unit`. Once it's reviewed as 8000 g, that right answer
     is flagged `unexpected_unit`.
   - Also: with `{"name":"Bakım","unit":"ml","max_unit_price":500}`, `BEBEK BEZİ PİŞİK KREMİ 2X100 ML` at
     200 lira is 2 pieces with no flag. `PİŞİK KREMİ 2X100 ML` is 1000.00 a liter, and flagged.
5. **The "per 100 g" of a fat or protein content is taken for the amount.** `YOĞURT 100 G'DA %3 YAĞ`,
   under Yoğurt, at 60 lira.
   - Right: no quantity, or a review, as `YOĞURT 100 G'DA 3 G YAĞ` gets. The title says "3% fat in 100 g",
     and gives no size. Rule 4 of NOTES.md keeps a fat content out of the amount.
   - Got: 100 g at 600.00.
   - Also: `YOĞURT 100 G'DA 10 G PROTEİN` gets the same, and `SÜT 6'LI (100 ML'DE 6 G PROTEİN)`, under
     Süt, is 600 ml.
6. **A count in words is dropped if it has an apostrophe.** `KOLA 330 ML ALTI'LI`, under Gazlı İçecek,
   at 120 lira.
   - Right: 1980 ml at 60.61, as `ALTILI` gets, or a review. README.md says that a count in words reads
     as its digits do, and those are written `6'LI`.
   - Got: one can, at 363.64.
   - Also: so are `ALTI LI` and `ON İKİ'Lİ`. `KOLA 330 ML YİRMİ-DÖRTLÜ` is 4 cans, and not 24.
7. **A number in an offer or a minimum order multiplies the size.** `KOLA 330 ML 3 ADET AL 2 ÖDE`, under
   Gazlı İçecek, at 30 lira.
   - Right: one can at 90.91, as `KOLA 330 ML 3 AL 2 ÖDE` gets, or a review. NOTES.md says that such an
     offer is ignored.
   - Got: 990 ml at 30.30.
   - Also: `KOLA 330 ML (EN AZ 6 ADET)` and `KOLA 330 ML 6 ADET VE ÜZERİ` are six cans, while
     `KOLA 330 ML 6 ADET ÜZERİ` is one.
8. **A gift of strained yogurt is taken for the drained weight.** `YOĞURT 1 KG SÜZME 500 G HEDİYE`, under
   Yoğurt, at 150 lira.
   - Right: a review, as it gets with a plus before SÜZME. The 500 g is marked as free, so this is 1 kg
     or 1.5 kg.
   - Got: 500 g at 300.00.
9. **A half is misread in two spellings.** `UN 1-1/2 KG`, under Un, at 60 lira.
   - Right: 1500 g at 40.00, or a review, as `UN 1 1/2 KG` and `KOLA 1-1/2 LT` get.
   - Got: 2000 g at 30.00.
   - Also: `PEYNİR YARIM (KG)`, under Peynir, is 1000 g, while `PEYNİR 1/2 (KG)` is held.
10. **A brand with digits rewrites a number that isn't the brand.** With the brands 555 and 3M, send
    `PEYNİR %55,5 YAĞLI 500 G`.
    - Right: `Peynir %55,5 Yağlı 500 g`, with no brand. A brand's punctuation doesn't count, but this
      comma is the decimal point of a fat content.
    - Got: `Peynir %555 Yağlı 500 g`, with the brand 555. The unit price is right.
    - Also: `STREÇ FİLM 30 CM X 3 M` is `Streç Film 30 CM x 3M`, with the brand 3M.

### For the owner to decide
These follow the rules as they're written, but each can show a shopper a wrong price with no flag.
- **Should a count that doesn't count the goods be held?** `UN YEDİLİ TAHIL 1 KG`, a seven-grain flour,
  is 7 kg under Un, and `DİŞ FIRÇASI ÜÇLÜ KORUMA` is 3 brushes. A term would settle each wording.
- **Should DÜZİNE by itself be a dozen?** `SU 500 ML DÜZİNE` is one bottle, even if the job lists düzine
  as 12 pieces. So is `TON BALIĞI 160 G İKİZ PAKET` one can.
- **Should a case or a packet be priced as a piece?** README.md says to list counting words. With koli
  and paket listed, `YUMURTA 1 KOLİ` is one egg, and `BEBEK BEZİ 4 NUMARA 2 PAKET` is two diapers.
- **Should two sides with no CM be held before a unit?** `ÇÖP TORBASI 80X110 KG`, which is bags sold by
  the kilogram, is 80 pieces. `PEÇETE 33X33 ADET` is 1,089.
- **May a term with `#` take a title's only size?** With the term `# g Protein`,
  `WHEY 900 G PROTEİN TOZU 2'Lİ` is 2 pieces. With `Aptamil #`, so is `APTAMİL 800 GRM 2'Lİ`, which is
  held without the term.
- **Should a number after a letter and a comma be held?** `SU O,5 LT`, with the letter O typed for a
  zero, is 5 liters.
