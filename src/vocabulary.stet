// The built-in names and abbreviations, each in its proper form. A term that's also an everyday
// Turkish word, such as the brand Mavi, doesn't belong here.

pub const names = """
  Adidas, AirPods, Android, Apple, Arçelik, Asus, Beko, Bluetooth, Bosch, Braun, Canon, Casio,
  Dyson, Galaxy, GeForce, HiFi, Huawei, iMac, Intel, iOS, iPad, iPhone, Lenovo, Levi's, Li-ion,
  Lightning, Logitech, MacBook, microSD, Microsoft, Nike, Nikon, NiMH, Nokia, NVIDIA, Philips,
  PlayStation, Pro, Pro Max, Redmi, Samsung, Siemens, Sony, Tefal, Type-C, Vestel, Wi-Fi, WiFi,
  Windows, Xbox, Xiaomi,

  Alman, Almanya, Amerika, Anadolu, Ankara, Atatürk, Avrupa, Bursa, Çin, Fransa, Fransız, İngiliz,
  İngilizce, İstanbul, İtalya, İtalyan, İzmir, Japon, Japonya, Kore, Türk, Türkçe, Türkiye,

  AA, AAA, AB, ABD, ABS, AC, AI, AMD, AMOLED, AUX, CE, CPU, DPI, EFT, EUR, EVA, GPU, HDMI, HEPA,
  IBAN, IMEI, IP, IPS, ISBN, ISO, JPEG, LED, NVMe, OEM, OLED, OTG, PU, QLED, RAM, SATA, SIM kart,
  SKU, TPU, TSE, UHD, USB, USD, UV, VGA, 3G, 4G, 4.5G, 5G,

  CD, DC, DVD, FHD, FM, GPS, GSM, GTX, HD, HDD, HDR, HP, JBL, KDV, LCD, LG, LPG, MDF, NFC, PC, PDF,
  PTT, PVC, QR, RGB, RTX, SD, SMS, SPF, SSD, TV, XS, XL, XXL, XXXL,

  II, III, IV, VI, VII, VIII, IX, XI, XII,
  """

// With a dotted i these are everyday words, and not the names above that they look like.
pub const dotted_words = "ip"

// These lead up to another word, so their dot never ends a sentence.
pub const leading_abbreviations = """
  Av., bkz., Cad., Doç., Dr., Mah., maks., No., ort., örn., Prof., San., Tic., yakl.,
  """

// These may be the last word of a sentence.
pub const abbreviations = """
  ad., Apt., A.Ş., Ltd., max., min., pk., Sok., Şti., tel., vb., v.b., vd., vs., v.s., yy.,
  """

pub fn terms_in(list: Str) -> List<Str> {
  list.split(',').map(term => term.trim()).filter(term => not term.is_empty())
}
