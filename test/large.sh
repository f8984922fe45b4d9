#!/bin/sh
# Runs large and repetitive descriptions through the built program, $PROGRAM. Any step that took
# quadratic time would take many minutes on these.
set -eu

repeat() { yes "$1" | head -n "$2" | tr -d '\n'; }

repeat '<p>IŞIKLI <b>SİL</b>Gİ, 5 GR. <i lang=en>SLIM</i> SM-A52!</p>' 50000 > in
repeat '<p>Işıklı <b>sil</b>gi, 5 gr. <i lang=en>slim</i> SM-A52!</p>' 50000 > expected
timeout 60 "$PROGRAM" in > out 2> err
cmp expected out

for piece in 'I' 'AB-' 'A.' 'KALEM.' "ÖZ'Ü." '1,' '1X' '1X ' '3LU-' '&' 'A@' ' ' 'SLIM ' '<b>A</i>' '<div><i lang=en>' \
  '1 M ' '1 M-' 'XS/1 M/' 'PRO/1/' '1-ÜTÜ ' '1-ÇİN-' '1 - ' 'BAL 100,' '%100-' 'A+' 'A&' 'A.COM+' '@+' 'BAL 100 X ' '<div><li></li>' '<div><td></td>' \
  'gri-38-' 'Gri-2ADET-x1-' '2LI-MAVI-' '1GR/M2/' 'GR/' '1GR/M2-' '5 G/' '1 - 5 G ' '1 A X 5 G'
do
  repeat "$piece" 300000 > in
  timeout 60 "$PROGRAM" --json in > out || { echo "failed on many of '$piece'"; exit 1; }
done

# Each end tag has many elements still open inside it.
{ repeat '<b>' 300000; repeat '<i><span>' 300000; repeat '</b>A' 300000; } > in
timeout 60 "$PROGRAM" --json in > out

# A long word list, with a very long stem and many entries that tie.
{ seq 100000 399999 | tr 0-9 a-j; repeat 'i' 300000; printf -- '-\nslim-\nmicro-\n'; } > words
for a in i ı; do for b in i ı; do for c in i ı; do echo "$a$b$c-"; done; done; done >> words
repeat '<p>SL<b>IM</b>LI FIT</p>' 100000 > in
repeat '<p>Sl<b>im</b>li fıt</p>' 100000 > expected
timeout 60 "$PROGRAM" --words words in > out 2> err
cmp expected out

for piece in 'I' 'III ' 'SLIM' "SLIM'" '&MICRO' 'mavi-SLİMI-38-' '2LI-SLİMI-'
do
  repeat "$piece" 300000 > in
  timeout 60 "$PROGRAM" --words words --json in > out || { echo "failed on many of '$piece'"; exit 1; }
done

# Many labels, and then one value that runs on to the end.
repeat '<p>YAZAR: DR. İSMAİL <b>IR</b>MAK-ÖZ, RENK: MAVİ</p>' 50000 > in
repeat '<p>Yazar: Dr. İsmail <b>Ir</b>mak-Öz, renk: mavi</p>' 50000 > expected
timeout 60 "$PROGRAM" in > out 2> err
cmp expected out

for piece in 'IRMAK ' 'İPEK-' 'M. ' 'MARKA:' ':' '- ' "ÖZ'Ü-" 'E-POSTA:' 'mavi-GRİ-IRMAK-YENİ-38-' '2LI-İPEK_'
do
  { printf 'MARKA: '; repeat "$piece" 100000; printf 'SON:'; } > in
  timeout 60 "$PROGRAM" --json in > out || { echo "failed on a value of many '$piece'"; exit 1; }
done
