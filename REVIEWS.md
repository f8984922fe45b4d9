# Reviews

Some of what's below has been mended since: bugs 1 and 8 of the first review, with its known fault and its gap on listed names in a row, and bugs 1, 2 and 10 of the second, with all of its bug 4 but `BOY-170`.

## 2027-01-08, at 606bed3
I tried about 300 hand-written listings on the built program: labels, bullets, codes, units, addresses, pasted HTML and the gaps that README.md and NOTES.md name. These found nothing:
- a second fix of 500,000 random lines, a tag put anywhere in 300,000 of them, and 20,000 scraps of broken markup;
- 418 patterns repeated 60,000 times, and a 10 MB description;
- input that's empty, cut short, linked, piped from casefix or starts with a BOM, and a full disk.

### Bugs, worst first
None of the wrong words below is listed as uncertain. `\n` is a newline.

1. **An ordinary sentence loses the capitals of its brands.**
   - Input: `Bu ürün ZARA, MANGO ve KOTON bedenleriyle uyumludur.`
   - Right: unchanged. SPEC.md leaves ordinary sentences alone, and NOTES.md calls one or two capital words in a row emphasis. A small `ve` parts these.
   - Got: `Bu ürün zara, mango ve koton bedenleriyle uyumludur.` So does `ZARA ve MANGO ile KOTON`, where no two are in a row.
2. **A comma before `<br>` and a newline ends the sentence, and a label's value with it.** That's how many web forms store a line break.
   - Input: `YAZAR: ORHAN PAMUK,<br>\nAYŞE KULİN`
   - Right: `Ayşe Kulin`, since by NOTES.md a line that ends with a comma runs on. It does with only the `<br>`, with only the newline, or inside a `<p>`.
   - Got: `Ayşe kulin`. Likewise `ÜRÜN HAFİF,<br />\r\nSAĞLAM VE ŞIKTIR` gives `Sağlam`.
3. **A letter by itself is made small, in a list of letters or an acronym.**
   - Input: `A-D-E-K VİTAMİNLERİ İÇERİR`, `SÜTYEN B-C-D-E-F KUP` and `ANAKART I/O PANELİ`
   - Right: the letters stay as typed. NOTES.md excepts only the E of E-POSTA and the Turkish O, and these are neither.
   - Got: `A-D-e-K vitaminleri içerir`, `Sütyen B-C-D-e-F kup` and `Anakart I/o paneli`.
4. **An abbreviation or a short word stays in capitals if a number follows its full stop.**
   - Input: `TAŞIMA KAPASİTESİ MAX.100 KG` and `DOĞAL SÜT.1 LT`
   - Right: `max.100 kg` and `süt.1 lt`, or at least a listing as `code`. `max.` is built in, and `MAX. 100 KG` and `MAKS.100 KG` come out right.
   - Got: `Taşıma kapasitesi MAX.100 kg` and `Doğal SÜT.1 lt`.
5. **The ending -i of a Turkish compound keeps its capital.**
   - Input: `KUR'AN-I KERİM VE RİSALE-İ NUR`
   - Right: `Kur'an-ı` and `risale-i`. The letter is the end of a shouting word, and doesn't stand by itself.
   - Got: `Kur'an-I kerim ve risale-İ nur`.
6. **An item has no capital after a bullet that's pasted from Word as a letter,** such as o, ü, v or Ø.
   - Input: `o ÜRÜN ÇOK GÜZEL\no KARGO ÇOK HIZLI`, or `<p><span style="font-family:Wingdings">ü </span>ÜRÜN ÇOK GÜZEL</p>`
   - Right: `Ürün` and `Kargo`, since SPEC.md finds sentence starts through improvised bullets.
   - Got: `o ürün çok güzel\no kargo çok hızlı`, and `ürün çok güzel`.
7. **The dot of a Roman ordinal is taken for a certain end of a sentence.**
   - Input: `TEMİZ II. EL TELEFON` and `YAZAR: SULTAN II. ABDÜLHAMİD HAN`
   - Right: `II. el`, as `2. EL` gives `2. el`, and `Abdülhamid Han`, since the value's sentence hasn't ended.
   - Got: `Temiz II. El telefon` and `Yazar: Sultan II. Abdülhamid han`.
8. **An e-mail address with an & changes.**
   - Input: `YAZIN: AR&GE@FIRMA.COM`
   - Right: the address stays exact, as SPEC.md says.
   - Got: `Yazın: ar&GE@FIRMA.COM`.

The known fault is still there: `SİYAH-GRİ-YENİ-38-beden KALEM` and `MARKA: 2ADET-SİYAH-MAVI-KALEM-SETI-38` change again on a second fix.

### For the owner to decide
These follow README.md or NOTES.md, but could hurt. The wrong words aren't listed unless that's said.
- **A link with an unusual ending is recased, which can break it.** `MODA.DEV/KATALOG` gives `moda.Dev/katalog`, and `FORMS.GLE/ABCDEF` gives `forms.GLE/abcdef`, with only GLE listed.
- **A model's letters are made small if they spell a unit or look like a word.** `ARÇELİK 7103 CM` gives `7103 cm`, `CASIO FX 82MS` gives `82ms`, `RYZEN 5 5600 G` gives `5600 g`, and `GALAXY S21 FE` gives `S21 fe`.
- **A value runs on through the next sentence after a company's abbreviation,** which is how most makers' names end. `ÜRETİCİ: KAYA LTD. ŞTİ. SERİN YERDE SAKLAYIN.` gives `Serin Yerde Saklayın.`, with only SERİN listed. `A.Ş.` and `H&M.` do the same.
- **An empty value takes the next line or row.** `MARKA: -\nÜRÜN ÇOK GÜZEL VE SAĞLAM` gives `Ürün Çok Güzel ve Sağlam`.
- **Some names still come out small.** `YAZAR: YRD. DOÇ. DR. AHMET KAYA` gives `ahmet kaya`, with only YRD listed. `YAZAR: HZ. MEVLANA CELALEDDİN` gives `celaleddin`, and `<td>YAZAR</td><td>:</td><td>ORHAN PAMUK</td>` gives `Orhan pamuk`.
- **Some shouting stays, listed as emphasis:** `Yazar: ORHAN PAMUK`, and the first sentence of `FİYATI 100 TL. Kargo bizden.`
- **Listed names don't part a row of capital words, even in small letters.** `Bu kılıf OPPO, Samsung, REALME, Apple, TECNO telefonlara uyar.` gives `oppo`, `realme` and `tecno`.
- **A postal address is recased.** `CUMHURİYET MAH GÜL SOK NO 5` gives `Cumhuriyet mAh gül sok no 5`.
- **Plain text and BBCode are read as HTML.** Nothing after the `<` of `BEDEN S<M OLANLAR İÇİN. KARGO BEDAVA` is fixed. `[SIZE=3]` becomes `[sıze=3]`, listed as `dotless_i`.
- **Smaller ones:** `55'LED TV` gives `55'led TV`, `İP KAMERA` gives `İp kamera`, and `2 - 5 G DESTEĞİ` gives `2 - 5 g desteği`.

## 2027-01-08, at f78c643
This is the same program, and I looked where the review above didn't. I tried about 280 hand-written listings: numbered lists, ordinals, abbreviations that are also words, slashes, odd marks and hidden text, and `--names` and `--words` files. These found nothing:
- 100,000 random lines with both kinds of list, each fixed twice, and written again with combining accents, references, `&nbsp;`, invisible characters and curly apostrophes;
- the line, column and fixed form of their 52,000 uncertain words;
- wrong options, lists that are missing, not UTF-8 or saved with a BOM and CRLF, and a list of 500,000 names.

### Bugs, worst first
None of the wrong words below is listed as uncertain. `\n` is a newline.

1. **An ordinary sentence is recased between two dots that have no space after them.**
   - Input: `Kutuda SETUP.EXE, README.TXT ve sürücü var.` and `Bu ürün TS.EN.ISO 9001 belgelidir.`
   - Right: unchanged, since SPEC.md leaves ordinary sentences alone. `Kutuda KILAVUZ.PDF ve SETUP.EXE var.` is.
   - Got: `Kutuda SETUP.Exe, readme.TXT ve sürücü var.` and `Bu ürün TS.En.ISO 9001 belgelidir.`
2. **Turkish loses its ı inside a `lang` that names no language,** such as the `X-NONE` that Word pastes, or `und`.
   - Input: `<span lang=X-NONE>KIRMIZI IŞIKLI AYAKKABI</span>`
   - Right: `Kırmızı ışıklı ayakkabı`, as with `lang=""`. SPEC.md excepts only phrases that are marked as foreign.
   - Got: `Kirmizi işikli ayakkabi`.
3. **A numbered item gets no capital if it starts with a word such as EL, CİLT, GÜN or KALİTE.**
   - Input: `1. SU GEÇİRMEZ\n2. EL YAPIMI\n3. CİLT DOSTU\n4. GÜN BOYU KONFOR`
   - Right: `3. Cilt dostu` and `4. Gün boyu konfor`. Each starts a line and carries on the count.
   - Got: `1. Su geçirmez\n2. El yapımı\n3. cilt dostu\n4. gün boyu konfor`. Only EL, which is right, is listed.
4. **A short word or a name stays in capitals if a hyphen or a slash joins it to a number.**
   - Input: `1-PAMUKLU\n2-ÜTÜ İSTEMEZ\n3-ÇİN MALI`, `KILIF IPHONE 13 PRO/14 PRO İÇİN` and `MANKEN ÖLÇÜSÜ: BOY-170 BEL-60`
   - Right: `2-Ütü`, `3-Çin` and `13 Pro/14 Pro`, as they come out with spaces, since Çin and Pro are built-in names. `BOY-170` should at least be listed as `code`, as `BASEN-90` is.
   - Got: `1-Pamuklu\n2-ÜTÜ istemez\n3-ÇİN malı`, `Kılıf iPhone 13 PRO/14 Pro için` and `Manken ölçüsü: BOY-170 BEL-60`.
5. **A fibre's code after a percentage is turned into a unit.**
   - Input: `KUMAŞ: %80 PA %20 ELASTAN`
   - Right: `%80 PA`. That's polyamide, and a percentage can't be in pascals.
   - Got: `Kumaş: %80 Pa %20 elastan`.
6. **A sentence that ends in AV or NO runs into the next, and that word gains a capital.**
   - Input: `KEYİFLİ BİR AV. ÜCRETSİZ KARGO.` and `ÇİZME 42 NO. KUTUSU YOK.`
   - Right: `bir av. Ücretsiz` and `Kutusu`, or at least a listing as `sentence_start`, as after `TEL.` The words mean a hunt and a shoe size here.
   - Got: `Keyifli bir Av. ücretsiz kargo.` and `Çizme 42 No. kutusu yok.`
7. **An ordinal's dot ends the sentence if the number has three digits, or if YY. follows.**
   - Input: `CUMHURİYET 100. YIL KUPASI`, `YAYINEVİ: 100. YIL ÜNİVERSİTESİ` and `OSMANLI 19. YY. GÜMÜŞ TEPSİ`
   - Right: `100. yıl kupası`, as `50. YIL` gives `50. yıl`. `Üniversitesi`, since the value's sentence hasn't ended. And `19. yy.`, which is its built-in form.
   - Got: `Cumhuriyet 100. Yıl kupası`, `Yayınevi: 100. Yıl üniversitesi` and `Osmanlı 19. Yy. gümüş tepsi`.
8. **Some common bullets don't start an item within a line:** √, », ⦁ and a picture that's an inline `<svg>`.
   - Input: `√ SU GEÇİRMEZ √ HIZLI KARGO`
   - Right: `√ Hızlı kargo`, as with a repeated dash or an `<img>`. SPEC.md finds sentence starts through improvised bullets.
   - Got: `√ Su geçirmez √ hızlı kargo`.
9. **A built-in abbreviation overrides a name from `--names` at the end of a sentence.**
   - Input: `MODELİ NIKE AIR MAX. ÜCRETSİZ KARGO`, with `Max` in the list
   - Right: `Max.`, as before a comma. README.md says that your names override the built-in ones.
   - Got: `Modeli Nike AIR max. ücretsiz kargo`. AIR and ÜCRETSİZ are listed, but not MAX.
10. **A built-in unit stays in capitals after a slash,** as in a fabric's or a paper's weight.
    - Input: `KUMAŞ 180 GR/M2`, or with `M²`
    - Right: `180 gr/m2`, since SPEC.md gives units their proper form.
    - Got: `Kumaş 180 gr/M2`.
11. **A suffix gets a capital after a sentence's first number, or after a curly ‘ in a value.**
    - Input: `2-Lİ SET`, `2.Sİ BEDAVA` and `YAZAR: ALİ‘NİN OĞLU`
    - Right: `2-li`, `2.si` and `Ali‘nin`. They're endings, and `ÜRÜN 2-Lİ SET` gives `2-li`.
    - Got: `2-Li set`, `2.Si bedava` and `Yazar: Ali‘Nin Oğlu`.

### For the owner to decide
These follow README.md or NOTES.md, but could hurt. The wrong words aren't listed unless that's said.
- **A wrong foreign mark spoils all the Turkish in it, with no warning.** Templates often have `<html lang="en">`, and Word pastes `lang="EN-US"`. Both give `Kirmizi işikli ayakkabi`, though its ş shows that it's Turkish.
- **Stock codes, coupons and placeholders that are made of words are recased.** `ÜRÜN KODU: 10-KAYA-XL` gives `10-kaya-XL`, `SKU: ABCD-EFGH` gives `abcd-efgh`, and `{{PRODUCT_NAME}}` gives `{{product_name}}`.
- **An ordinary sentence is recased between two emoji, or in one word of three parts.** `Ürünü ❤️ ÇOK ❤️ seveceksiniz.` gives `Çok`, and `Bu cihaz PLUG-AND-PLAY çalışır.` gives `plug-and-play`.
- **A name is missed if it's typed a little differently.** `KİTAP TÜRKÇEDİR` gives `türkçedir`, though that suffix takes no apostrophe, and `TÜRKİYEʼDE` with U+02BC gives `türkiyeʼde`. With `Dr. Oetker` listed, `DR.OETKER` gives `Dr.oetker`.
- **Of two listed names that differ only in a dot, the later one always wins.** With `Sıla` and then `Sila`, `SILA` gives `Sila`.
- **Roman numerals above XII can get an ı.** `XIX` gives `xıx` and `XIV` gives `xıv`, listed as `dotless_i`.
- **Smaller ones:** `BMW 730LI` gives `730lı`, `500 ML ℮ ŞİŞEDE` gives `℮ Şişede`, and with the starter list, `DIJITALDIR` gives `dijitaldır`.
