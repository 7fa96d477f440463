# The small words take no regular endings, or "thes" and "haved" would be known. These are their
# real forms.
ae n d = done: canned<can
ae n d z = other: ands<and
ae n z = thing: cans+<can
ae n ax ng = other: CAN-ning<can
ae v z = other: haves<have
ae v ax ng = other: HAV-ing<have
aa f s = other: offs<off
aa f t = other: offed<off
aa f ax ng = other: OFF-ing<off
ao r z = other: yours<your
eh l d = other: welled<well
eh l z = site: wells+<well
eh l ax ng = other: WELL-ing<well
eh r z = other: where's
eh t s = other: gets<get
eh t ax ng = other: GET-ting<get
er z = other: hers<her
ih f s = other: ifs<if
ih l d = other: willed<will tilled<till stilled<still
ih l z = idea: wills+<will; other: wills<will tills<till stills<still
ih l ax ng = good: WILL-ing<will; other: TILL-ing<till STILL-ing<still
ih l ax ng l iy = how: WILL-ing-ly
ih n z = other: ins<in
ih r z = other: here's
ay l d = other: whiled<while
ay l z = other: whiles<while
ay l ax ng = other: WHIL-ing<while
ay z = other: whys<why
ow l d z = other: olds<old
ow z = other: noes<no
aw n d = done: downed<down
aw n z = other: downs<down
aw n ax ng = other: DOWN-ing<down
aw r z = other: ours<our
aw t s = other: outs<out
aw t ax d = other: OUT-ed<out
aw t ax ng = idea: OUT-ing
aw z = other: hows<how how's
ah n z = other: ones<one one's<one
ah p s = other: ups<up
ah p t = other: upped<up
ah p ax ng = other: UP-ping<up
ah s t s = other: musts<must
ah t s = other: buts<but
uw n er = how: SOON-er<soon
