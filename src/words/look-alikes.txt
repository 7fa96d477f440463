# Words that look like a known word with a regular ending, but aren't said that way. A listed
# spelling hides the regular form, so a word that has that sound too is listed with both.

# The -ed is a syllable.
uh k ax d = bad: CROOK-ed
eh ch ax d = bad: WRETCH-ed
ae g ax d = bad: RAG-ged; odd: JAG-ged
ah g ax d = odd: RUG-ged
aa g ax d = odd: DOG-ged
ey k ax d = odd: NA-ked
ey k r ax d = good: SA-cred
ah v ax d = good: be-LOV-ed
eh d = how: a-BED

# It is or it isn't, by the sense.
ey jh d = did: aged<age
ey jh ax d = other: AG-ed<age
er n d = did: learned<learn
er n ax d = other: LEARN-ed<learn
eh s t = done: blessed<bless
eh s ax d = other: BLESS-ed<bless
ow p t = did: moped<mope
ow p eh d = thing: MO-ped
eh g ax d = other: LEG-ged<leg
eh g d = other: legged<leg

# These verbs' forms would be taken from "sow" the pig, "cloth", "teeth", "wreath" and "secret".
ow = act: sow
ow dh = handle: clothe
iy dh = act: teethe; handle: wreathe
iy t = handle: se-CRETE

# The last consonant is voiced before the ending.
uw z d = done: ex-CUSED<excuse
uw z ax ng = other: ex-CUS-ing<excuse
uw s ax z = idea: ex-CUS-es+<excuse
uw z ax z = other: ex-CUS-es<excuse
aw z d = done: housed<house
aw z ax ng = other: HOUS-ing<house
aw z ax z = site: HOUS-es+<house
aw s ax z = site: HOUS-es+<house
aw dh d = other: mouthed<mouth
aw dh ax ng = other: MOUTH-ing<mouth

# The stress moves.
eh n t ax d = other: pre-SENT-ed<present
eh n t ax ng = other: pre-SENT-ing<present
eh k t ax d = done: per-FECT-ed<perfect
eh k t ax ng = other: per-FECT-ing<perfect
ey t ax d = other: e-LAB-o-Rat-ed<elaborate
ey t ax ng = other: e-LAB-o-Rat-ing<elaborate

# The -er adds no syllable.
ih m p l er = odd: SIM-pler<simple
eh n t l er = good: GEN-tler<gentle
ah m b l er = good: HUM-bler<humble
ey b l er = good: A-bler<able
ih t l er = odd: LIT-tler<little

# Another stem, or another sound of the stem, gives the same spelling.
ey s t ax d = done: PAST-ed<paste
ey s t ax ng = other: PAST-ing<paste
ow z ax z = other: CLOS-es<close
ah v z = beast: doves+<dove
iy d z = other: reads<read leads<lead; idea: leads+<lead
eh d z = other: leads<lead
eh d ax d = other: LEAD-ed<lead
ih ng ax ng = other: SING-ing<sing
ih n jh ax ng = other: SINGE-ing<singe
iy d = did: skied<ski
ih n d ax d = other: WIND-ed<wind
ay n d ax ng = other: WIND-ing<wind
uw n d z = trouble: wounds+<wound; other: wounds<wound
uw n d ax d = done: WOUND-ed<wound
uw n d ax ng = other: WOUND-ing<wound
ah t ax d = did: PUTT-ed
