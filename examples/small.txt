feature kind: consonant vowel     ; a feature with several values
feature place: labial dental
feature height: high low
feature voiced                    ; one that's on or off

sound p: [consonant labial]
sound t: p[dental]                ; like p, but dental
sound b: p[voiced]
sound d: t[voiced]
sound a: [vowel low]
sound i: [vowel high]

class C: [consonant]
class V: [vowel]
nucleus: V
stress: penult

language Old
word pata: stone
word padi: foot

language West from Old at 100
change 200 Lenition: C > [voiced] / V _ V
borrow 300 tipi: tent
change 400 Apocope: V[-stressed] > ∅ / _ #

language East from Old at 100
stress 200: last
