; The River family: an ancestor, two daughters and a granddaughter.

feature kind: consonant vowel
feature place: labial dental palatal velar glottal
feature manner: stop affricate fricative nasal liquid glide
feature height: high mid low
feature voiced
feature lateral
feature back
feature round
feature long

sound p: [consonant labial stop]
sound t: p[dental]
sound k: p[velar]
sound b: p[voiced]
sound d: t[voiced]
sound g: k[voiced]
sound tʃ: p[palatal affricate]
sound dʒ: tʃ[voiced]
sound f: p[fricative]
sound s: t[fricative]
sound x: k[fricative]
sound h: f[glottal]
sound v: f[voiced]
sound z: s[voiced]
sound m: b[nasal]
sound n: d[nasal]
sound ŋ: g[nasal]
sound r: d[liquid]
sound l: r[lateral]
sound w: b[glide]
sound j: w[palatal]

sound i: [vowel high]
sound e: i[mid]
sound a: i[low back]
sound u: i[back round]
sound o: u[mid]
sound y: u[-back]
sound ø: o[-back]
sound iː: i[long]
sound eː: e[long]
sound aː: a[long]
sound uː: u[long]
sound oː: o[long]
sound yː: y[long]
sound øː: ø[long]

class C: [consonant]
class V: [vowel]

nucleus: V
heavy: [long]
onsets: C, [stop] [liquid]
stress: penult if heavy else antepenult

language Old-River
word akula: water
word keluna: moon
word tamiːra: river
word patu: stone
word paːdo: road
word pado: foot
word skalinta: fish
word honta: hill
word ontu: egg
word mukiri: honey
word wetaːni: mother
word suːli: sun

language Coast from Old-River at 200
change 300 Loss of h: h > ∅
change 400 Palatalization: {k g} > {tʃ dʒ} / _ V[-back]
coin 450 "sun" + "stone": amber
change 500 Lenition: {[stop] [affricate] s} > [voiced] / V _ V
change 600 Syncope: V[posttonic -last-syllable] > ∅ / V C _ [liquid]
change 700 Prothesis: ∅ > e / # _ s C
change 800 Breaking: e[stressed open-syllable] > j e
change 800 Loss of length: V > [-long]
borrow 850 kapitan: captain
borrow 850 "moon" from Old-River: month
change 900 Apocope: V[-stressed] > ∅ / V (C) C _ # // C [liquid] _

language Island from Coast at 750
change 850 Glide hardening: w > v
borrow 900 wikita: sail
shift 950 "road": sea lane
lose 950 "river"
change 1000 Spirantization: {b d g} > {v z j} / V _
change 1100 Raising: V[mid -stressed] > [high]

language Highland from Old-River at 200
stress 300 Initial stress: first
change 400 The stop shift: [stop -voiced] > [fricative] // s _, [nasal] _
change 450 Devoicing: [stop] > [-voiced]
borrow 500 tunupi: iron
coin 550 ˈ"iron" + ki: smith
repeat 600 Umlaut: V[round] > [-back] / _ C* V[high -back]
change 700 Syncope: V[-stressed -long -last-syllable] > ∅ / V C _ C V
change 800 Nasal assimilation: [nasal] > [@place] / _ [stop @place]
change 900 Final reduction: V[-stressed] > e / _ #
