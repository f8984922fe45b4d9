# A starter list for casefix --words. A line with a final hyphen is a stem.
#
# Leave out any entry that would spoil an everyday word that's typed correctly. For example, kit-
# would spoil KITA, siz- SIZDIRMAZ and deniz- DENİZKIZI. Where a description has no Turkish letter,
# iş- would spoil ISI too. src/starter_list.tests tries such words.

# Foreign words
acrylic
active
aluminium
anti
antique
audio
baggy
basic
bikini-
business
cardigan
chic
chino
classic
collection
combi
crossfit
denim-
design
diamond
digital
edition
electric
elite
exclusive
fashion
fiber-
fit
fitness
gaming
hoodie
hybrid
indigo
inox
inverter
jogging
kids
king
light
limited
line
link-
lipstick
lite
living
magic
maxi
medium
micro
midi
mini
mix
mobile
music
night
office
official
online
optical
organic
original
oversize
piercing
pink
pixel
platinum
portable
premium
print
printer
professional
protein-
quick
retinol
ring
series
shirt
silver
size
skin
skinny
slim
special
spirit
stainless
stick
sticker
studio
sweatshirt
switch
titanium
tripod
tshirt
unisex
universal
video-
vintage
vision
white
wide
wireless

# Turkish words that sellers type without their dots
abiye-
akrilik-
aktif-
alışveriş-
alüminyum-
antibakteriyel-
bileklik-
bilezik-
bilgi-
bilgisayar-
bir
birlikte
bisiklet-
bitki-
biz
bizden
bize
bizim-
cihaz-
cildi
cildiniz-
cilt-
çekici-
çelik-
çeşit-
çiçek-
çift
çifti
çiftli
çizgi-
çizme-
dahil-
dakika-
dayanıklı-
değil-
değiş-
dekoratif-
deniz
deri-
desen-
desteği-
destek-
dijital-
dikiş-
dikkat
dikkatli-
direnç-
dizayn-
dizüstü-
düğme-
eğitim-
ekonomik-
elbise-
eldiven-
elektrik-
elektronik-
emici-
enerji-
ergonomik-
estetik-
etiket-
etki-
film-
filtre-
fiyat-
garanti-
geniş-
giyim-
giysi-
gömlek-
gönder-
görsel-
güven-
güzel-
hafif-
hakiki-
harika-
hediye-
hijyen-
hizmet-
iade-
içeri-
için
içinde-
iki
ikili
ikinci-
ile
iletişim-
imalat-
ince-
indirim-
işlem-
ithal-
iyi
kalite-
kapasite-
keyif-
kilit-
kilo-
kişilik-
kişisel-
kitap-
klasik-
koleksiyon-
kombin-
kozmetik-
kredi-
lastik-
lisans-
litre-
makine-
malzeme-
manyetik-
mavi-
memnuniyet-
metalik-
mevsim-
mikro-
minik-
minimal
mobil-
mobilya-
model-
müşteri-
organik-
orijinal-
orjinal-
otomatik-
özel-
özellik-
paket-
pil
pilli
plastik-
polyester-
pratik-
profesyonel-
rengi-
renk-
resim-
saatlik
sentetik-
seramik-
seri-
sertifika-
servis-
sessiz-
seti-
silikon-
sipariş-
sistem-
siyah-
siz
sizin
sizler-
stil-
şekil-
şifon-
tarih-
tedarik-
teknik-
teknoloji-
tekstil-
temiz-
tercih-
teslim-
tişört-
triko-
ücret-
üretil-
üretim-
ürün-
verim-
vitamin-
yeni
yenilen-
yenilik-
yerli-
yetişkin-
yüksek-
zarif-
zincir-

# Turkish words whose ı needn't be listed as uncertain
ağırlık-
akıllı-
alın
altın-
askılı-
ayakkabı-
bağlantı-
bakım-
baskı-
çıkış-
hızlı-
ışık-
kadın-
kalın
kalıp-
kılıf-
kırmızı-
kısa
kışlık-
kullanım-
kullanışlı-
sarı
sıcak-
sıfır-
şık
tasarım-
yazlık-
yıkama-
yıl
yıllık-

# Words whose endings break vowel harmony
ayarlanabilir-
çıkarılabilir-
idealdir
ithaldir
katlanabilir-
kullanabilir-
kullanılabilir-
metaldir
normaldir
olabilir-
orijinaldir
orijinali-
orjinaldir
saati-
taşınabilir-
yıkanabilir-
