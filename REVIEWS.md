# Reviews

## 2027-01-08, at 606bed3
I tried about 300 hand-written listings on the built program: labels, bullets, codes, units, addresses, pasted HTML and the gaps that README.md and NOTES.md name. These found nothing:
- a second fix of 500,000 random lines, a tag put anywhere in 300,000 of them, and 20,000 scraps of broken markup;
- 418 patterns repeated 60,000 times, and a 10 MB description;
- input that's empty, cut short, linked, piped from casefix or starts with a BOM, and a full disk.

### Bugs, worst first
None of the wrong words below is listed as uncertain. `\n` is a newline.

1. **An ordinary sentence loses the capitals of its brands.**
   - Input: `Bu ürün ZARA, MANGO ve KOTON bedenleriyle uyumludur.`
   - Right: unchanged. SPEC.md leaves ordinary sentences alone, and NOTES.md calls one or two capital words in a row emphasis. A small `ve` parts these.
   - Got: `Bu ürün zara, mango ve koton bedenleriyle uyumludur.` So does `ZARA ve MANGO ile KOTON`, where no two are in a row.
2. **A comma before `<br>` and a newline ends the sentence, and a label's value with it.** That's how many web forms store a line break.
   - Input: `YAZAR: ORHAN PAMUK,<br>\nAYŞE KULİN`
   - Right: `Ayşe Kulin`, since by NOTES.md a line that ends with a comma runs on. It does with only the `<br>`, with only the newline, or inside a `<p>`.
   - Got: `Ayşe kulin`. Likewise `ÜRÜN HAFİF,<br />\r\nSAĞLAM VE ŞIKTIR` gives `Sağlam`.
3. **A letter by itself is made small, in a list of letters or an acronym.**
   - Input: `A-D-E-K VİTAMİNLERİ İÇERİR`, `SÜTYEN B-C-D-E-F KUP` and `ANAKART I/O PANELİ`
   - Right: the letters stay as typed. NOTES.md excepts only the E of E-POSTA and the Turkish O, and these are neither.
   - Got: `A-D-e-K vitaminleri içerir`, `Sütyen B-C-D-e-F kup` and `Anakart I/o paneli`.
4. **An abbreviation or a short word stays in capitals if a number follows its full stop.**
   - Input: `TAŞIMA KAPASİTESİ MAX.100 KG` and `DOĞAL SÜT.1 LT`
   - Right: `max.100 kg` and `süt.1 lt`, or at least a listing as `code`. `max.` is built in, and `MAX. 100 KG` and `MAKS.100 KG` come out right.
   - Got: `Taşıma kapasitesi MAX.100 kg` and `Doğal SÜT.1 lt`.
5. **The ending -i of a Turkish compound keeps its capital.**
   - Input: `KUR'AN-I KERİM VE RİSALE-İ NUR`
   - Right: `Kur'an-ı` and `risale-i`. The letter is the end of a shouting word, and doesn't stand by itself.
   - Got: `Kur'an-I kerim ve risale-İ nur`.
6. **An item has no capital after a bullet that's pasted from Word as a letter,** such as o, ü, v or Ø.
   - Input: `o ÜRÜN ÇOK GÜZEL\no KARGO ÇOK HIZLI`, or `<p><span style="font-family:Wingdings">ü </span>ÜRÜN ÇOK GÜZEL</p>`
   - Right: `Ürün` and `Kargo`, since SPEC.md finds sentence starts through improvised bullets.
   - Got: `o ürün çok güzel\no kargo çok hızlı`, and `ürün çok güzel`.
7. **The dot of a Roman ordinal is taken for a certain end of a sentence.**
   - Input: `TEMİZ II. EL TELEFON` and `YAZAR: SULTAN II. ABDÜLHAMİD HAN`
   - Right: `II. el`, as `2. EL` gives `2. el`, and `Abdülhamid Han`, since the value's sentence hasn't ended.
   - Got: `Temiz II. El telefon` and `Yazar: Sultan II. Abdülhamid han`.
8. **An e-mail address with an & changes.**
   - Input: `YAZIN: AR&GE@FIRMA.COM`
   - Right: the address stays exact, as SPEC.md says.
   - Got: `Yazın: ar&GE@FIRMA.COM`.

The known fault is still there: `SİYAH-GRİ-YENİ-38-beden KALEM` and `MARKA: 2ADET-SİYAH-MAVI-KALEM-SETI-38` change again on a second fix.

### For the owner to decide
These follow README.md or NOTES.md, but could hurt. The wrong words aren't listed unless that's said.
- **A link with an unusual ending is recased, which can break it.** `MODA.DEV/KATALOG` gives `moda.Dev/katalog`, and `FORMS.GLE/ABCDEF` gives `forms.GLE/abcdef`, with only GLE listed.
- **A model's letters are made small if they spell a unit or look like a word.** `ARÇELİK 7103 CM` gives `7103 cm`, `CASIO FX 82MS` gives `82ms`, `RYZEN 5 5600 G` gives `5600 g`, and `GALAXY S21 FE` gives `S21 fe`.
- **A value runs on through the next sentence after a company's abbreviation,** which is how most makers' names end. `ÜRETİCİ: KAYA LTD. ŞTİ. SERİN YERDE SAKLAYIN.` gives `Serin Yerde Saklayın.`, with only SERİN listed. `A.Ş.` and `H&M.` do the same.
- **An empty value takes the next line or row.** `MARKA: -\nÜRÜN ÇOK GÜZEL VE SAĞLAM` gives `Ürün Çok Güzel ve Sağlam`.
- **Some names still come out small.** `YAZAR: YRD. DOÇ. DR. AHMET KAYA` gives `ahmet kaya`, with only YRD listed. `YAZAR: HZ. MEVLANA CELALEDDİN` gives `celaleddin`, and `<td>YAZAR</td><td>:</td><td>ORHAN PAMUK</td>` gives `Orhan pamuk`.
- **Some shouting stays, listed as emphasis:** `Yazar: ORHAN PAMUK`, and the first sentence of `FİYATI 100 TL. Kargo bizden.`
- **Listed names don't part a row of capital words, even in small letters.** `Bu kılıf OPPO, Samsung, REALME, Apple, TECNO telefonlara uyar.` gives `oppo`, `realme` and `tecno`.
- **A postal address is recased.** `CUMHURİYET MAH GÜL SOK NO 5` gives `Cumhuriyet mAh gül sok no 5`.
- **Plain text and BBCode are read as HTML.** Nothing after the `<` of `BEDEN S<M OLANLAR İÇİN. KARGO BEDAVA` is fixed. `[SIZE=3]` becomes `[sıze=3]`, listed as `dotless_i`.
- **Smaller ones:** `55'LED TV` gives `55'led TV`, `İP KAMERA` gives `İp kamera`, and `2 - 5 G DESTEĞİ` gives `2 - 5 g desteği`.
