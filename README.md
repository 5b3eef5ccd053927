# Pack sizes from titles
Suppliers send a Turkish grocery app titles such as `PINAR SÜT %3,5 YAĞLI 6X200ML`, in which some
numbers give the quantity and others don't. This TCP server reads such titles, so that shoppers can
compare prices. For each one it returns a tidy title, the brand, the pack count, the total amount and
a price per kilogram, liter or piece. It flags a result that's implausible. If a title could mean two
quantities, the server holds it, which means that it gets no unit price until a person reviews it.

Its caller is the catalog job, which sends its lists of brands and units, and then streams its items.

## Running it
Build the server and start it:

    stet build
    TOKENS=ayla:replace-with-a-random-token DATA=data tmp/main --listen 127.0.0.1:7070

`TOKENS` lists the callers as `name:token,…`, and `DATA` is the folder where reviews are saved.
Nothing is encrypted, so keep the server on a private network. It admits one connection for each
352 MB of memory, since the largest lists can take half of that.

## An example
These lines sign in, send the two lists, and ask about two items. The second could be four liters or
one, so it's held, reviewed and sent again. Send them from another terminal, with `nc 127.0.0.1 7070`
for instance:

    {"op":"hello","token":"replace-with-a-random-token"}
    {"op":"brands","brands":[{"name":"Pınar"},{"name":"Lipton","aliases":["LIPTON"]}]}
    {"op":"units","units":[{"symbol":"ml","unit":"ml"},{"symbol":"L","aliases":["LT"],"amount":1000,"unit":"ml"}]}
    {"op":"item","id":"1","title":"PINAR SÜT %3,5 YAĞLI 6X200ML","category":"Süt","price":49.90}
    {"op":"item","id":"2","title":"KOLA 4'LÜ 1 LT","category":"Gazlı İçecek","price":150}
    {"op":"review","title":"KOLA 4'LÜ 1 LT","category":"Gazlı İçecek","pack_count":4,"total":4000,"unit":"ml"}
    {"op":"item","id":"2","title":"KOLA 4'LÜ 1 LT","category":"Gazlı İçecek","price":150}

The replies are:

    {"type":"ok"}
    {"type":"ok"}
    {"type":"ok"}
    {"type":"listing","id":"1","status":"priced","title":"Pınar Süt %3,5 Yağlı 6 x 200 ml","brand":"Pınar","quantity":{"pack_count":6,"total":1200,"unit":"ml"},"unit_price":41.58,"per":"l","flags":[],"numbers":[{"text":"%3,5","role":"fat"},{"text":"6X200ML","role":"size"}]}
    {"type":"listing","id":"2","status":"needs_review","title":"Kola 4'lü 1 L","candidates":[{"pack_count":4,"total":4000,"unit":"ml"},{"pack_count":4,"total":1000,"unit":"ml"}],"numbers":[{"text":"4'LÜ","role":"count"},{"text":"1 LT","role":"size"}]}
    {"type":"ok"}
    {"type":"listing","id":"2","status":"priced","title":"Kola 4'lü 1 L","quantity":{"pack_count":4,"total":4000,"unit":"ml"},"unit_price":37.50,"per":"l","flags":[],"reviewer":"ayla","numbers":[{"text":"4'LÜ","role":"count"},{"text":"1 LT","role":"size"}]}

## The protocol
Each line of JSON, in UTF-8, gets one line in reply, in order. You needn't wait for a reply before
you send more, but keep reading while you send. The last line needs no newline if you then close
your sending side. Ten idle minutes close the connection.

| `op` | Fields (`?` is optional) | What it does |
|-|-|-|
| `hello` | `token` | Signs in. Any other first line closes the connection. |
| `brands` | `brands`: `name`, `aliases?` | Replaces this connection's brands. Items need it, though it may be empty. |
| `units` | `units`: `symbol`, `aliases?`, `amount?`, `unit` | Replaces its units. Items need it. List counting words too, such as ADET and RULO. |
| `categories` | `categories`: `name`, `unit`, `min_size?`, `max_size?`, `min_unit_price?`, `max_unit_price?` | Says what's plausible, in place of the built-in limits below. It's optional. |
| `terms` | `terms`: `text`, `aliases?`, `categories?` | Replaces its terms, which are described below. It's optional. |
| `item` | `id?`, `title`, `category`, `price`, `case_count?`, `case_confirmed?` | Returns a listing. A case count is described below. |
| `review` | `title`, `category`, `pack_count?`, `total`, `unit` | Saves the true quantity of a supplier's title, for every connection. The reply has any `previous` review. |
| `forget_review` | `title`, `category` | Removes it again. |

A `unit` is `g`, `ml` or `piece`, and amounts are in that unit, above 0 and up to a billion, with up
to six decimal places. A category's sizes are those of one pack, or else the number of pieces. Prices
are in lira, from 0 to 10,000,000, with up to two places. A line may have 2 MiB, a title 1,000 bytes,
and a name, an id or any string of a term 200.

| A listing's `status` | Meaning |
|-|-|
| `priced` | It has a `quantity`, and a `unit_price` `per` `kg`, `l` or `piece`. |
| `flagged` | The same, but it's implausible. Its `flags` are among `unexpected_unit`, `size_too_small`, `size_too_large`, `total_too_large`, `unit_price_too_low` and `unit_price_too_high`. |
| `needs_review` | There's no unit price. `candidates` has any readings that were found. Send the item again after a `review`, or if it has a `reason`, see "Goods sold by the case". |
| `no_quantity` | The title gives no amount. A `review` can supply one. |

An error is `{"type":"error","code":…,"message":…}`, with the item's `id` if that could be read. The
codes are `bad_request`, `bad_list`, `missing_list`, `too_long`, `not_saved` and `maybe_saved`, after
which the stream goes on, and `unauthorized` and `busy`, which end it. Any request is safe to repeat.

NOTES.md says how titles are read.

## Goods sold by the case
If an item's price is for a whole case, give the case's count as its `case_count`. That's a whole
number from 1 to 1,000, and any other number, or a string, gets `bad_request`. After the lists in the
example above, send:

    {"op":"item","id":"3","title":"KOLA 330 ML","category":"Gazlı İçecek","price":480,"case_count":24}

The reply is:

    {"type":"listing","id":"3","status":"priced","title":"Kola 330 ml","quantity":{"pack_count":24,"total":7920,"unit":"ml"},"unit_price":60.61,"per":"l","flags":[],"numbers":[{"text":"330 ML","role":"size"}]}

- The title's `total` and `pack_count` are multiplied by the case count. For pieces, a case count
  above 1 becomes the pack count, so 12 of `YUMURTA 30'LU` are 360 pieces in 12 packs.
- A category's sizes judge the title's own quantity. The limits on the total and on the unit price
  judge the whole case.
- A review is of the title, so give it the title's quantity and not the case's. It's multiplied in
  the same way. `candidates` are the title's too.
- A title that needs a review, or has no quantity, gets the same reply as with no case count.
- The status is `needs_review` if the case's total or pack count would be over a billion.

Some suppliers copy the title's own count into that column. So an item that would be priced is held if
its case count is above 1 and equals a count in its title, its pack count or its number of pieces. For
a reviewed title, the last two are the reviewer's. It's also held if the case would come to a count
times what may be the title's total. This item repeats its title's 12:

    {"op":"item","title":"KOLA 12X330 ML","category":"Gazlı İçecek","price":240,"case_count":12}

So the reply is:

    {"type":"listing","status":"needs_review","reason":"case_count","title":"Kola 12 x 330 ml","candidates":[{"pack_count":12,"total":3960,"unit":"ml"}],"numbers":[{"text":"12X330 ML","role":"size"}]}

No other reply has a `reason`, and a `review` doesn't lift these holds. Send the item again:
- without its case count, if the column was a repeat; or
- with `"case_confirmed":true`, if the case is real. The count then multiplies even a stated total.
  That field does nothing else, and isn't remembered. False and null are as none, and any other value
  gets `bad_request`.

## Terms
A term teaches the server one of the trade's words. After the lists in the example above, send:

    {"op":"terms","terms":[{"text":"Light","aliases":["LIGHT"]},{"text":"# Saat","aliases":["#H"]},{"text":"Dana Eti"},{"text":"3+1","categories":["Kahve"]}]}
    {"op":"item","title":"LIGHT DEODORANT 72H 150 ML","category":"Bakım","price":90}

The replies are:

    {"type":"ok"}
    {"type":"listing","status":"priced","title":"Light Deodorant 72 Saat 150 ml","quantity":{"pack_count":1,"total":150,"unit":"ml"},"unit_price":600.00,"per":"l","flags":[],"numbers":[{"text":"72H","role":"term"},{"text":"150 ML","role":"size"}]}

- A term matches its text or an alias, as entire words and numbers, in any case, with I and İ
  distinct. `#` is any one number in digits. Marks count, so `7'li` needs the alias `7Lİ` to match
  that. A term with `categories` applies only in those.
- The tidy title spells a match as the term's `text`, unless it overlaps the brand. No brand begins
  partway through a match, so `DANA ETİ` isn't Eti's.
- A match's numbers only describe the product, even those in words, so don't list a real count such
  as `İkili` for its spelling. If one may be part of a quantity that goes on outside the match, as
  with `Total 12` in `TOTAL 12 X 75 ML`, the title needs a review.
- The reply is `bad_list`, and the old list stays, if a text or an alias has only numbers, `#` and
  spaces, or if an alias hasn't its text's numbers and `#`s in the same order.

With 5,000 terms, a title takes about a third longer than with none.

## The built-in limits
| Category | Smallest pack | Largest pack |
|-|-|-|
| Süt | 60 ml | 5 L |
| Ayran, Gazlı İçecek, Maden Suyu, Meyve Suyu | 150 ml | 5 L |
| Su, Sıvı Yağ | 100 ml | 20 L |
| Yoğurt | 30 g | 10 kg |
| Konserve | 40 g | 10 kg |
| Çay, Kahve | 1 g | 5 kg |
| Makarna | 50 g | 50 kg |
| Un, Bakliyat | 200 g | 50 kg |
| Yumurta, Tuvalet Kağıdı, Kağıt Havlu, Çöp Torbası | 1 piece | 200 pieces |
| Bebek Bezi | 1 piece | 500 pieces |
| Any other | 0.1 g, 1 ml or 1 piece | 50 kg, 25 L or 2,000 pieces |

A category is known by its whole name, so Süt Ürünleri is "any other". In all of them, a plausible
unit price is 1 to 100,000 lira a kilogram or liter, or 0.01 to 10,000 a piece. A total over 100 kg,
100 liters or 100,000 pieces is always flagged.

These sizes set the flags, and choose between readings: under Süt, `6'LI 200 ML` is 1200 ml, since a
sixth of 200 ml is too small, while `6'LI 600 ML` is held for review. They never replace a total
that's stated as in `6'LI TOPLAM 300 ML` or `1 L (TOPLAM 12 L)`.

An entry in the job's `categories` replaces the whole built-in one, and a limit that it leaves out
is that of "any other".

## Titles that can still be misread
These are the kinds that we know of. Each can get a wrong price with no flag, until a `review`
corrects it. The last column says which of NOTES.md's "Rules that must always hold" it limits: that
rule isn't kept for such a title. A dash is a wrong price that breaks none of them.

| Kind | Example | Read as | Limits |
|-|-|-|-|
| A case or two weights that could be a range | `GOFRET 24/40 G`, `UN 2/25 KG`, `MISIR 140/210 G` | A range, so 1 piece with ADET, 3 with 3'LÜ, and no quantity alone | 1 |
| Two numbers with no listed unit just after them | `MISIR 3'LÜ 210/140 GRM` | 3 pieces | 1 |
| Packs below the category's smallest, until the job sends its own sizes | Six bottles of 50 ml as `6'LI 300 ML`, under Süt | 1800 ml | 1 |
| Any other true reading that the category's limits rule out | `TATLANDIRICI 300'LÜ 18 G` under Şeker, `ÇAY 20'Lİ 18 G` under Çay, `SÜT TOZU 400 G (4 LT SÜT YAPAR)` under Süt | 5400 g, 360 g and 4 L | 1 |
| A total in other words, or as a multipack's last number | `6'LI TOP. 300 ML` under Süt, `6 X 300 ML TOPLAM` | 1800 ml | 1, 10 |
| A total beside another size, that doesn't directly follow TOPLAM | `SÜT 1 L TOPLAM HACİM 12 L` or `SÜT 1 L (12 L TOPLAM)`, under Süt | 1 L | 1, 17 |
| A case of multipacks, with both counts the same | `6X200 ML 6'LI KOLİ` | One six-pack | 1 |
| A case count that repeats a count that the title doesn't give, or that we can't read and the review left out. Leave it out, since a review is multiplied too | With a `case_count` of 6, `SÜT TOPLAM 1200 ML`, or `SU ALTI ŞİŞE 1 L` reviewed as 6000 ml with no `pack_count` | 7200 ml and 36 L | 10, 16 |
| A gift that has the title's only amount, with no plus or bracket before it | `DİŞ FIRÇASI 15 ML DİŞ MACUNU HEDİYELİ`, `DİŞ FIRÇASI HEDİYE 15 ML MACUN` | 15 ml | – |
| A gift with no gift word that we know | `DİŞ FIRÇASI + 15 ML MACUN PROMOSYONLU` | 15 ml | – |
| A percentage or a cloth that's marked as free by BEDAVADIR or HEDİYEDİR. With BEDAVA or HEDİYELİ, it's held | `ÇAY 500 G %20 BEDAVADIR`, `DETERJAN 2X4 KG TEMİZLİK BEZİ HEDİYEDİR` | 500 g and 2 pieces | 1, 5 |
| An added bin bag with a dash in its name. With a space, it's held | `JEL 2X4 KG + ÇÖP-TORBASI` | 2 pieces | 1, 5 |
| Other goods with BEZİ in their title, even if the job's category gives a unit | `TEMİZLİK BEZİ HEDİYELİ DETERJAN 2X4 KG`, `BEBEK BEZİ PİŞİK KREMİ 2X100 ML` | 2 pieces, without the category's limits, and a right review is flagged | 1, 5 |
| One from a case, where the one is a bare ADET, is in a multipack or directly follows the count | `KOLA 330 ML ADET (KOLİ İÇİ 24 ADET)`, `KOLA 1X330 ML (KOLİ İÇİ 24 ADET)`, `KOLA 330 ML KOLİ İÇİ 24 ADET 1 ADET` | 24 cans | 1 |
| A count in an offer or a minimum order | `KOLA 330 ML 3 ADET AL 2 ÖDE`, `KOLA 330 ML (EN AZ 6 ADET)` | 3 and 6 cans | 1 |
| A count that doesn't count the goods, until a term says so | `UN YEDİLİ TAHIL 1 KG` under Un, `DİŞ FIRÇASI ÜÇLÜ KORUMA` | 7 kg and 3 pieces | 1 |
| A count that looks like a range or a code | `KOLA 330 ML 24/1`, `SU 500 ML K12` | One can or bottle | 1 |
| A number in words that's run together, or has a mark or a space in it | `UN YİRMİBEŞ KG`, `SU 500 ML ONİKİ ADET`, `KOLA ALTILIX330 ML`, `KOLA 330 ML ALTI'LI`, `KOLA 330 ML YİRMİ-DÖRTLÜ` | 1 kg, one bottle, one can, one can and 4 cans | 1, 16 |
| DÜZİNE or İKİZ with no number | `SU 500 ML DÜZİNE`, `TON BALIĞI 160 G İKİZ PAKET` | One bottle or can | 1 |
| A case or a packet, if the job lists that word as a piece | `YUMURTA 1 KOLİ`, `BEBEK BEZİ 4 NUMARA 2 PAKET` | 1 egg and 2 diapers | – |
| A half after a dash, or before a unit in brackets | `UN 1-1/2 KG`, `PEYNİR YARIM (KG)` | 2 kg and 1 kg | 1 |
| The letter O for a zero | `SU O,5 LT` | 5 L | – |
| The size L with no BEDEN or BOY just after it | `HASTA BEZİ 4X30 L`, `YUMURTA 15 L` under Kahvaltılık | 4 pieces and 15 L | 1, 4 |
| A second side with no unit | `BRANDA 2 M X 3` | 3 pieces | 8 |
| Two sides with no CM, before a unit | `ÇÖP TORBASI 80X110 KG`, `PEÇETE 33X33 ADET` | 80 and 1,089 pieces | 8, 9 |
| A size times a number that isn't a count | `DETERJAN 1 KG X 10 ÖLÇEK`, or `330 ML X 7UP` if 7UP isn't a listed brand | 10 kg, seven cans | 1 |
| A unit in brackets, after a times sign and a number | `MAKARNA 2'Lİ X 500 (GR)` | 1000 pieces | 1 |
| A baby's weight, where neither the title nor the category names diapers | `PRİMA 11 KG` or `PRİMA 4 NUMARA 11 KG`, under Bebek | 11 kg | 4 |
| The "per 100 g" of a fat or protein content | `YOĞURT 100 G'DA %3 YAĞ` | 100 g | 4 |
| An age or a grade that's written like a weight | `KEDİ MAMASI 7+1,5 KG`, `A4 KAĞIT 80 GR/M2` | 8.5 kg and 80 g | 1 |
| A gross weight that's said twice, or apart from BRÜT | `1 KG BRÜT (1000 G)`, `1 KG TENEKE BRÜT` | 1 kg | – |
| A count whose first number could be a size | `FIRÇA NO:5 ADET`, `ÇOCUK BEDEN 3+1 ADET`, `ÇOCUK BEDEN 2X3 ADET` | 1, 1 and 3 pieces | 1 |
| A count or a size that a term's `#` takes | `APTAMİL 2 KUTU 800 G` with `Aptamil #`, if KUTU isn't listed. `WHEY 900 G PROTEİN TOZU 2'Lİ` with `# g Protein` | 800 g and 2 pieces | 1 |
| Digits that spell a brand, once their punctuation is dropped. A review doesn't correct this | `PEYNİR %55,5 YAĞLI 500 G` with the brand 555, `STREÇ FİLM 30 CM X 3 M` with 3M | That brand, and `%555 Yağlı` or `3M` in the tidy title. The price is right | – |

## What's proved, and what's tested
The server first decides what each number in a title is, such as a size, a count, a gift or a fat
content. **That step is only tested,** on examples and generated titles, since no real supplier's feed
was available. The proofs cover what it then does with those numbers, in any call that doesn't panic.
So a title can meet every rule below and still get a wrong price, as those in the table above do.

These rules are proved for a title that hasn't been reviewed. To be "priced" is to get a unit price,
flagged or not.
- A title is priced only by a quantity that its numbers give, and only if they give no other amount
  that fits the category's unit and sizes. A true amount that doesn't fit can lose to a wrong one.
- No number in digits is passed over. One that's taken for neither a quantity nor a description holds
  the title, unless it's within the brand or a term.
- A title with TOPLAM, one plain count and one plain size is priced only if it's written as in
  `6'LI TOPLAM 1200 ML`, and then by that size in that many packs. Of several sizes, one that's found
  directly after TOPLAM sets the price or is offered to the reviewer.
- No title, or unconfirmed case of one, is priced by a separate count times a size that was found to
  be a possible total. For a total that has a bonus, is drained or is in a multipack, that's only tested.
- No amount begins where a fat content, a diaper size or a range such as 7-14 KG was found. Goods that
  are known to be sold by the piece are never priced by a weight or a volume.
- The digits within a term that was found are no part of the quantity.
- With no case count, a title does get a price if it has one amount, or a count and its total, and its
  other numbers only describe it. This leaves out an amount that may be a gift's, and a title that also
  has a unit with no number.

These are proved for every item:
- A unit price is the kuruş nearest to the price divided by the amount, with a tie going up. Amounts are
  multiplied, divided and added exactly, though reading their digits is only tested.
- A priced result is flagged exactly when it's outside its category's unit or limits, has a unit price
  of 0, or is over 100 kg, 100 liters or 100,000 pieces.
- A case's total is exactly the title's times the case count. That count never changes the tidy title,
  the brand or the title's own quantity, and never gets a held title priced.
- An unconfirmed case count above 1 gets no price if it equals the pack count, the number of pieces or a
  count that was found in the title. Confirming the case lifts a hold for its count, and does nothing else.
- A title whose review was found is priced by the reviewer's quantity, unless its case is over a billion
  or is held for its count.
- Changing case keeps İ with i and I with ı. A tidy title keeps each I as it was, once any separately
  typed dot is joined on, except where the job's lists spell a brand, a unit or a term.
- A title in which no term is found gets the same listing as with no terms.
- The reply has the listing that was made from that item, with its own connection's lists.

It's also proved that no request is run before a valid token, and that a review is confirmed only after
the code that saves it was given what the reviewer sent, and finished with no error.

The rest is only tested:
- Tests cover finding the brand, the terms, a category's limits and a title's review, which flags a
  result gets, and the rest of a tidy title. The search for terms is compared with a slow model.
- They check that no title makes the server panic, that bad requests are refused, that replies are the
  right JSON in the right order, and that jobs don't see each other's lists.
- A simulation checks that a review settles only its own title and category, and that a confirmed one
  survives crashes, power cuts and a failing disk.
- The built server is run on the longest lines and titles, with eight jobs at once. Another test checks
  that the largest lists fit in a connection's memory.

To check all of this, run `stet prove --thorough` and then `stet test --thorough --scripts`.

## Finding your way in the code
`listing.of`, in src/listing.stet, has the main claims. It takes a title through these steps:
1. tokens.stet splits it into words, numbers, units and marks.
2. scan.stet says what each number means by itself, and context.stet says what it means beside the
   others. They call a module for each subject, such as gifts.stet or totals.stet. mentions.stet has the
   types that they share, and says how a new rule should hold a title.
3. readings.stet works out every quantity that the title may mean. stated.stet says the same for the
   claims, and is kept apart so that one slip can't change both.
4. verdict.stet prices the item or holds it, and tidy.stet rewrites its title.

src/listing_tests has a file of tests for each subject, and its jobs.tests has the lists that they use.
