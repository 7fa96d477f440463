# Spellings that are two words, with the sound that the other files don't give. This file is read
# last, so the other sound is the usual one in the middle of a line.
ey s = other: bass
uw t = other: mi-NUTE
iy d ax ng = other: READ-ing<read
eh d ax ng = place: READ-ing

# The noun is stressed at its start.
aa b jh eh k t = other: OB-ject
aa n s ow l = other: CON-sole
aa n t eh n t = other: CON-tent
aa n v er s = other: CON-verse
aa n v er t = other: CON-vert
ao r m eh n t = other: TOR-ment
ay jh eh s t = other: DI-gest
ah s p eh k t = other: SUS-pect
eh b ax l = other: REB-el
eh f y uw s = other: REF-use
eh k s p ao r t = other: EX-port
eh k s t r ae k t = other: EX-tract
ih n k r iy s = other: IN-crease
ih n s ah l t = other: IN-sult
iy jh eh k t = other: RE-ject
ow d uw s = other: PRO-duce
ow t eh s t = other: PRO-test

# The verb is stressed at its end.
eh k t = other: per-FECT
eh n t = other: pre-SENT
ih t = other: per-MIT

# These forms belong to just one of the two.
aa n t eh n t s = other: CON-tents<content
eh k t s = other: per-FECTS<perfect
eh n t ax d = other: con-TENT-ed<content tor-MENT-ed<torment
eh n t ax ng = other: con-TENT-ing<content tor-MENT-ing<torment
er s ax z = other: con-VERS-es<converse
ih n ax t s = idea: MIN-utes+<minute
iy d ax ng z = other: READ-ings
uw s ax z = other: pro-DUC-es<produce
uw z ax z = other: re-FUS-es<refuse
