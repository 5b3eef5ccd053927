# Reviews

## 2027-01-08, at 5771524
I sent the built server about 350 handwritten titles, with and without terms and case counts. The bugs
below are all in how a title is read. These found nothing wrong:
- 150,000 random titles, each with and without a case count. None panicked or lost a digit, and each
  case's total and unit price matched exact arithmetic.
- Bad case counts, prices and UTF-8, a 3 MB line, and titles near 1,000 bytes (10 ms at worst).
- A stranger, a repeated review, and a kill while four callers were reviewing. All 64,652 confirmed
  reviews were there after the restart.

### Bugs, worst first
The units are g (GR), kg, ml, L (LT) and adet, with no brands, terms or categories sent. Each wrong
answer has the status `priced` and no flag, and isn't among README.md's known misreadings.

1. **A count before the size L is lost.** `HASTA BEZİ 4X30 L BEDEN`, under Sağlık, at 1200 lira.
   - Right: 120 pieces at 10.00, as `HASTA BEZİ L BEDEN 4X30 ADET` gets, or a review, as
     `HASTA BEZİ 4X30 M BEDEN` gets. L BEDEN is a diaper size, which SPEC.md says to tell from a quantity.
   - Got: 4 pieces at 300.00.
   - Also: `YUMURTA 2X15 L BOY`, under Yumurta, is 2 eggs and not 30. `YUMURTA 15 L BOY`, under
     Kahvaltılık, is 15 liters.
2. **A case's stated total is ignored, and one pack gets its price.** `SÜT 1 L (TOPLAM 12 L)`, under
   Süt, at 480 lira.
   - Right: 12000 ml at 40.00, or a review, as `SÜT 1 L (TOPLAM 4 L)` gets. NOTES.md has such a title
     read without its TOPLAM, but the title says that it totals 12 liters, which is an ordinary case of
     milk. SPEC.md gives no price to a title with two plausible quantities.
   - Got: 1000 ml at 480.00.
   - Also: `KOLA 6X330 ML KOLİ TOPLAM 7920 ML`, under Gazlı İçecek, at 480, is 1980 ml at 242.42, and
     not 7920 ml at 60.61.
3. **A gift of another product is added to the amount, if its name follows HEDİYE.**
   `BEBEK BEZİ 40'LI + 56'LI HEDİYE ISLAK MENDİL`, under Bebek Bezi, at 400 lira.
   - Right: a review, which NOTES.md requires where a bonus may be another product, and which
     `… + 56'LI ISLAK MENDİL HEDİYE` gets. These are 40 diapers at 10.00, with free wipes.
   - Got: 96 pieces at 4.17.
   - Also: `ÇAY 1 KG + 500 G HEDİYE ŞEKER`, under Çay, is 1500 g, and
     `ŞAMPUAN 500 ML + 200 ML BEDAVA SAÇ KREMİ`, under Bakım, is 700 ml.
4. **A gift's size sets the price, if the product has none.** `DİŞ FIRÇASI + 15 ML DİŞ MACUNU HEDİYE`,
   under Bakım, at 90 lira.
   - Right: a review, as `DİŞ FIRÇASI + DİŞ MACUNU 15 ML HEDİYE` gets. The price is a toothbrush's, and
     README.md says that a gift doesn't set the price.
   - Got: 15 ml at 6000.00 a liter.
   - Also: `DİŞ FIRÇASI 1 ADET (15 ML DİŞ MACUNU HEDİYELİ)` gets the same, and
     `TIRAŞ MAKİNESİ + 2 ADET YEDEK BAŞLIK HEDİYE` is 2 pieces.
5. **A number whose words are run together is dropped.** `UN YİRMİBEŞ KG`, under Un, at 600 lira.
   - Right: a review, which NOTES.md requires for a number in words before a unit, and which
     `UN YİRMİ BEŞ KG` gets. It's 25 kg at 24.00.
   - Got: 1000 g at 600.00.
   - Also: `KOLA İKİBUÇUK LT` is one liter and not 2.5, and `SU 500 ML ONİKİ ADET` is one bottle.
6. **A case count multiplies a stated total by the title's outer count.**
   `SÜT 4X6X200 ML TOPLAM 4800 ML`, under Süt, at 200 lira, with a `case_count` of 4.
   - Right: a review, as it gets with 24. The column may only repeat the title's four six-packs, which
     are 4800 ml at 41.67. The ticket alone would multiply, but README.md holds a case count that may
     repeat a total's count, and NOTES.md holds "one of the title's counts times what may be its total".
   - Got: 96 packs and 19200 ml, at 10.42.
   - Also: `SÜT 2X6'LI TOPLAM 12 L` with a case count of 2 is 24 liters.

### For the owner to decide
These follow the rules as they're written, but each can show a shopper a wrong price with no flag.
- **Should a case count that equals the title's own count be held?** `SÜT 6X200 ML` with 6 is 7200 ml,
  and `YUMURTA 30'LU` with 30 is 900 eggs. The job copies the supplier's column, so it can't know when
  to leave the count out. `SÜT TOPLAM 1200 ML` with 6 is 7200 ml too.
- **How should a reviewer settle an item that's held for its case count?** `SÜT 6'LI TOPLAM 1200 ML`
  with 6 offers one candidate, of 1200 ml. Confirming that prices it as 7200 ml, which is the answer
  that the hold was there to stop.
- **Should a category's limits choose a reading with no flag?** `TATLANDIRICI 300'LÜ 18 G`, under Şeker,
  is 5400 g, and `ÇAY 20'Lİ 18 G`, under Çay, is 360 g. Each box holds 18 g.
  `SÜT TOZU 400 G (4 LT SÜT YAPAR)`, under Süt, is 4 liters.
- **Should a count that looks like a range or a code be held?** `KOLA 330 ML 24/1` is one can, and
  `SU 500 ML K12` is one bottle.
- **Should more numbers that only describe the goods be held?** `KEDİ MAMASI 7+1,5 KG`, for cats over
  seven, is 8.5 kg. `A4 KAĞIT 80 GR/M2` is 80 g.
- **Should a term's number be held before KUTU or ŞİŞE?** With the term `Aptamil #`,
  `APTAMİL 2 KUTU 800 G` is 800 g if KUTU isn't a listed unit, while `APTAMİL 2 ADET 800 G` is held.
- **Are README.md's "Titles that can still be misread" acceptable?** I tried every row, and each is
  misread as it says. `PRİMA 4 NUMARA 11 KG`, under Bebek, breaks rule 4 of NOTES.md, and
  `BRANDA 2 M X 3` breaks rule 8.
