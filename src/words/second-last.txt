# Words whose rhymes have two syllables.
ae b ax t = beast: RAB-bit; idea: HAB-it; man: AB-bot
ae b iy = beast: TAB-by; bad: SHAB-by FLAB-by CRAB-by; site: AB-bey; person: CAB-bie
ae b ax jh = food: CAB-bage
ae d er = thing: LAD-der; beast: AD-der; body: BLAD-der; bad: SAD-der MAD-der
ae d ax l = thing: PAD-dle SAD-dle; act: PAD-dle ske-DAD-dle
ae d ax m = woman: MAD-am; name: AD-am
ae d ax n t = other: Had-n't
ae d iy = man: DAD-dy LAD-die; person: CAD-dy
ae d l iy = how: BAD-ly SAD-ly MAD-ly GLAD-ly
ae d ow = thing: SHAD-ow
ae f t er = idea: LAUGH-ter~; thing: RAF-ter; other: Af-ter
ae g ax n = beast: DRAG-on; thing: WAG-on FLAG-on
ae g er = thing: DAG-ger; act: STAG-ger SWAG-ger
ae jh ax k = idea: MAG-ic~; bad: TRAG-ic
ae jh er = beast: BADG-er
ae k ax t = garb: JACK-et; thing: PACK-et BRACK-et; trouble: RACK-et
ae k ax l = act: CACK-le CRACK-le; handle: TACK-le
ae k er = food: CRACK-er; person: SLACK-er
ae k sh ax n = idea: AC-tion at-TRAC-tion Sat-is-FAC-tion dis-TRAC-tion; other: FRAC-tion
ae k t er = person: AC-tor; thing: TRAC-tor
ae l ax d = food: SAL-ad; idea: BAL-lad; odd: PAL-lid; good: VAL-id
ae l ax s = site: PAL-ace; name: AL-ice; place: DAL-las; trouble: MAL-ice~; thing: CHAL-ice
ae l iy = site: VAL-ley AL-ley; name: SAL-ly; act: DAL-ly RAL-ly
ae m ax l = beast: CAM-el MAM-mal; thing: e-NAM-el~
ae m er = thing: HAM-mer; idea: GRAM-mar~; act: STAM-mer CLAM-or
ae m ax z = garb: pa-JAM-as+ py-JAM-as+
ae n ax = food: ba-NAN-a; name: AN-na HAN-nah; place: ha-VAN-a mon-TAN-a In-di-AN-a sa-VAN-nah; garb: ban-DAN-na
ae n ax k = trouble: PAN-ic; person: me-CHAN-ic; bad: MAN-ic; odd: vol-CAN-ic
ae n ax sh = act: VAN-ish; handle: BAN-ish; language: SPAN-ish
ae n ax t = site: PLAN-et; name: JAN-et; thing: GRAN-ite~; beast: GAN-net
ae n d ax l = thing: CAN-dle HAN-dle; garb: SAN-dal; trouble: SCAN-dal; person: VAN-dal
ae n d iy = food: CAN-dy~ BRAN-dy~; good: HAN-dy DAN-dy; odd: SAN-dy; name: AN-dy MAN-dy
ae n er = thing: BAN-ner SPAN-ner; site: MAN-or; idea: MAN-ner
ae n iy = woman: GRAN-ny; person: NAN-ny; name: AN-nie DAN-ny; odd: un-CAN-ny
ae n ow = thing: pi-AN-o; person: so-PRAN-o
ae n s er = person: DAN-cer; idea: AN-swer
ae n s iy = good: FAN-cy; name: NAN-cy; bad: CHAN-cy
ae n s ax m = good: HAND-some; trouble: RAN-som
ae n t ax k = bad: FRAN-tic pe-DAN-tic; good: ro-MAN-tic; odd: gi-GAN-tic; other: at-LAN-tic
ae ng g ax l = act: DAN-gle JAN-gle; handle: STRAN-gle MAN-gle un-TAN-gle; trouble: TAN-gle; thing: BAN-gle; other: AN-gle
ae ng g ow = food: MAN-go; idea: TAN-go; act: TAN-go
ae ng g r iy = bad: AN-gry
ae ng k er = person: BANK-er; thing: AN-chor TANK-er
ae ng k ax t = thing: BLAN-ket
ae p ax l = food: AP-ple; site: CHAP-el; act: GRAP-ple
ae p ax n = other: HAP-pen
ae p iy = good: HAP-py; bad: un-HAP-py SNAP-py; garb: NAP-py
ae p t ax n = person: CAP-tain
ae sh ax n = idea: FASH-ion PAS-sion com-PAS-sion~; bad: ASH-en
ae s k ax t = thing: BAS-ket CAS-ket GAS-ket
ae s ax l = site: CAS-tle; trouble: HAS-sle; thing: TAS-sel
ae s t er = person: MAS-ter PAS-tor; trouble: dis-AS-ter; thing: PLAS-ter~; how: FAST-er
ae s t ax k = thing: PLAS-tic~ e-LAS-tic~; good: fan-TAS-tic; bad: DRAS-tic sar-CAS-tic
ae s t iy = bad: NAS-ty
ae t ax k = site: AT-tic; odd: dra-MAT-ic er-RAT-ic a-QUAT-ic; good: ec-STAT-ic; person: fa-NAT-ic
ae t ax l = beast: CAT-tle+; trouble: BAT-tle; act: RAT-tle PRAT-tle; place: se-AT-tle
ae t ax n = language: LAT-in; thing: SAT-in~; handle: FLAT-ten FAT-ten; place: man-HAT-tan
ae t er = thing: PLAT-ter; food: BAT-ter~; person: HAT-ter; act: CHAT-ter SCAT-ter MAT-ter; handle: FLAT-ter SHAT-ter; odd: FAT-ter; trouble: CLAT-ter; other: LAT-ter
ae t iy = bad: BAT-ty CAT-ty TAT-ty; odd: CHAT-ty; place: Cin-cin-NAT-i
ae dh er = other: Rath-er GATH-er; thing: LATH-er~
ae f ax k = trouble: TRAF-fic~; odd: GRAPH-ic
ae g ax jh = thing: BAG-gage~
ae g iy = odd: BAG-gy SHAG-gy; name: MAG-gie
ae k s iy = thing: TAX-i
ae k t ax s = thing: CAC-tus; act: PRAC-tice
ae k t l iy = how: ex-ACT-ly
ae l ax n = thing: GAL-lon TAL-on; name: AL-an
ae l ax n s = act: BAL-ance
ae l ow = odd: SHAL-low; food: marsh-MAL-low
ae m ax jh = trouble: DAM-age~; handle: DAM-age
ae m p ay r = person: VAM-pire
ae m p er = thing: HAM-per; person: CAMP-er; act: SCAM-per; handle: PAM-per; bad: DAMP-er
ae m s t er = beast: HAM-ster
ae n ax jh = act: MAN-age
ae n ax n = thing: CAN-non; name: SHAN-non
ae n d ax = beast: PAN-da; site: ve-RAN-da; name: a-MAN-da mi-RAN-da; place: u-GAN-da
ae n d er = beast: GAN-der Sal-a-MAN-der; person: com-MAND-er; act: me-AN-der; name: Al-ex-AN-der; good: GRAND-er
ae n d m aa = woman: GRAND-ma
ae n d p aa = man: GRAND-pa
ae n d w ax ch = food: SAND-wich
ae n jh ow = thing: BAN-jo
ae n t ax = name: SAN-ta; place: at-LAN-ta
ae n t iy = woman: AUNT-ie; site: SHAN-ty; odd: SCANT-y
ae n t r iy = site: PAN-try GAN-try
ae ng k ax l = body: AN-kle; act: RAN-kle
ae ng k iy = thing: HANK-y; bad: CRANK-y; odd: LANK-y; person: YAN-kee
ae ng k r ax p t = bad: BANK-rupt
ae p er = thing: WRAP-per; person: RAP-per; good: DAP-per
ae p t aa p = thing: LAP-top
ae s k ax = place: a-LAS-ka ne-BRAS-ka
ae s w er d = idea: PASS-word
ae t r ax s = thing: MAT-tress
ae v ax l = act: TRAV-el un-RAV-el; thing: GRAV-el~ GAV-el
ae z ax n t = other: Has-n't
aa b ax l = act: WOB-ble HOB-ble; handle: GOB-ble; trouble: SQUAB-ble
aa b er = person: ROB-ber; act: SLOB-ber; handle: CLOB-ber
aa b iy = idea: HOB-by; site: LOB-by; name: BOB-by
aa b ax n = beast: ROB-in; thing: BOB-bin
aa b l ax m = trouble: PROB-lem
aa b s t er = beast: LOB-ster; person: MOB-ster
aa d ax l = act: WAD-dle TOD-dle; person: MOD-el; idea: TWAD-dle~
aa d ax s t = good: MOD-est; odd: ODD-est
aa d iy = body: BOD-y; bad: SHOD-dy; other: NO-Bod-y
aa f iy = food: COF-fee~ TOF-fee~
aa f ax n = thing: COF-fin; how: OF-ten; handle: SOFT-en
aa f ax s = site: OF-fice
aa g iy = bad: SOG-gy GROG-gy FOG-gy; beast: DOG-gy
aa k ax t = thing: ROCK-et LOCK-et SOCK-et; garb: POCK-et
aa k t er = person: DOC-tor PROC-tor
aa l ax jh = site: COL-lege; idea: KNOWL-edge~
aa l er = thing: DOL-lar; garb: COL-lar; person: SCHOL-ar; act: HOL-ler; trouble: SQUAL-or~
aa l iy = good: JOL-ly; thing: TROL-ley HOL-ly~ DOL-ly; beast: COL-lie; name: MOL-ly POL-ly; trouble: FOL-ly; cry: GOL-ly
aa l ow = handle: SWAL-low FOL-low; act: WAL-low; odd: HOL-low; name: a-POL-lo
aa l ax t = thing: WAL-let
aa m ax = beast: LLA-ma; trouble: DRA-ma; idea: COM-ma
aa m ax t = thing: COM-et; act: VOM-it
aa n ax t = garb: BON-net; idea: SON-net
aa n d er = act: WAN-der PON-der; handle: SQUAN-der; how: YON-der
aa n s t er = beast: MON-ster
aa ng k iy = beast: DON-key; bad: WON-ky
aa p er = thing: COP-per~; good: PROP-er; bad: im-PROP-er; person: SHOP-per; trouble: WHOP-per
aa p iy = bad: SLOP-py; odd: FLOP-py; thing: POP-py; handle: COP-y
aa r b er = person: BAR-ber; site: HAR-bor
aa r d ax n = site: GAR-den; idea: PAR-don; handle: PAR-don; act: HARD-en
aa r k ax t = site: MAR-ket
aa r l ax ng = person: DAR-ling; beast: STAR-ling
aa r m er = person: FARM-er CHARM-er; garb: AR-mor~
aa r m iy = person: AR-my; bad: BAR-my
aa r p ax t = thing: CAR-pet
aa r s ax n = person: PAR-son; trouble: AR-son~
aa r t iy = idea: PAR-ty; good: HEART-y; odd: ART-y
aa r t ax s t = person: ART-ist; other: SMART-est
aa r ow = trouble: SOR-row; handle: BOR-row; how: to-MOR-row
aa r iy = bad: SOR-ry; thing: LOR-ry; idea: sa-FA-ri; odd: STAR-ry
aa s ax jh = food: SAU-sage
aa t ax l = thing: BOT-tle; handle: THROT-tle; name: Ar-is-TOT-le
aa t ax m = body: BOT-tom; other: AU-tumn
aa t ax n = bad: ROT-ten; thing: COT-ton~; done: for-GOT-ten
aa t er = beast: OT-ter; person: POT-ter; act: TOT-ter
aa t ax jh = site: COT-tage; food: POT-tage~
aa dh er = man: FA-ther; trouble: BOTH-er~; handle: BOTH-er
aa f er = handle: OF-fer; thing: COF-fer
aa f t l iy = how: SOFT-ly
aa g ow = place: chi-CA-go
aa k iy = person: JOCK-ey; idea: HOCK-ey~; bad: COCK-y; odd: ROCK-y
aa l ax v = food: OL-ive
aa m ax n = odd: COM-mon un-COM-mon
aa m ax s = idea: PROM-ise; name: THOM-as
aa m b iy = person: ZOM-bie
aa m iy = name: TOM-my; woman: MOM-my; food: sa-LA-mi~
aa n ax s t = good: HON-est; bad: dis-HON-est
aa n d l iy = how: FOND-ly
aa n er = idea: HON-or; person: GON-er
aa n sh ax s = bad: un-CON-scious
aa p ax l = act: TOP-ple
aa r b ax jh = thing: GAR-bage~
aa r b ax l = thing: MAR-ble; handle: GAR-ble
aa r d er = site: LAR-der; how: HARD-er; idea: AR-dor~
aa r d l iy = other: HARD-ly
aa r g y uw = act: AR-gue
aa r l ax k = food: GAR-lic~
aa r l iy = name: CHAR-lie; food: BAR-ley~
aa r n ax sh = handle: VAR-nish GAR-nish TAR-nish
aa r s ax l = thing: PAR-cel
aa r t er = garb: GAR-ter; person: MAR-tyr; good: SMART-er; act: BAR-ter
aa r t n er = person: PART-ner
aa r th er = name: AR-thur
aa s t ax = food: PAS-ta~
aa s t ax n = place: BOS-ton AUS-tin
aa s t r ax ch = beast: OS-trich
aa t iy = bad: DOT-ty SPOT-ty SNOT-ty; thing: POT-ty; idea: ka-RA-te~
aa t l ax n d = place: SCOT-land
aa v ax l = thing: NOV-el; act: GROV-el
aa z ax t = site: CLOS-et; idea: de-POS-it
ao f ax l = bad: AW-ful un-LAW-ful
ao k sh ax n = handle: AUC-tion
ao l er = odd: SMALL-er TALL-er; person: CALL-er
ao l r ax s = beast: WAL-rus
ao l s ow = other: Al-so
ao l t er = name: WAL-ter; act: FAL-ter; thing: AL-tar; place: gi-BRAL-tar
ao l w ey z = other: Al-ways
ao r ax = name: DO-ra NO-ra LAU-ra FLO-ra; garb: fe-DO-ra
ao r ax d = bad: HOR-rid TOR-rid; body: FORE-head
ao r ax jh = food: POR-ridge~; act: FOR-age; idea: STOR-age~
ao r ax l = trouble: QUAR-rel; act: QUAR-rel; idea: MOR-al; thing: COR-al~ LAU-rel; bad: im-MOR-al
ao r ax n jh = food: OR-ange
ao r ax s t = site: FOR-est; person: FLO-rist
ao r ax s = name: DOR-is BOR-is HOR-ace; idea: CHO-rus; thing: the-SAU-rus
ao r ch ax n = idea: FOR-tune; trouble: mis-FOR-tune
ao r d er = idea: OR-der; site: BOR-der; trouble: dis-OR-der
ao r iy = idea: STO-ry GLO-ry~; bad: GOR-y; name: ROR-y
ao r m ax l = odd: NOR-mal FOR-mal ab-NOR-mal
ao r m ax s = odd: e-NOR-mous; beast: DOR-mouse*
ao r n ax ng = idea: MORN-ing WARN-ing
ao r n er = site: COR-ner; person: MOURN-er
ao r t ax s = beast: TOR-toise
ao r t er = person: POR-ter re-PORT-er; odd: SHORT-er; thing: QUAR-ter MOR-tar~
ao r t iy = number: FOR-ty; odd: SPORT-y WART-y
ao r w ey = place: NOR-way; site: DOOR-way
ao s er = thing: SAU-cer; name: CHAU-cer
ao t er = woman: DAUGH-ter; thing: WA-ter~; handle: SLAUGH-ter
ao t iy = bad: NAUGH-ty HAUGH-ty
ao th er = person: AU-thor
ey b ax l = thing: TA-ble CA-ble LA-bel; site: STA-ble; idea: FA-ble; name: MA-bel; bad: un-STA-ble; good: A-ble; other: un-A-ble
ey b er = person: NEIGH-bor; thing: SA-ber; idea: LA-bor~
ey b iy = person: BA-by; other: May-be
ey ch er = idea: NA-ture~
ey d ax n = woman: MAID-en
ey d iy = woman: LA-dy; bad: SHA-dy; name: SA-die
ey g ax l = food: BA-gel
ey jh ax n t = person: A-gent
ey jh er = person: MA-jor; idea: WA-ger
ey k ax n = food: BA-con~; done: TAK-en SHAK-en for-SAK-en; bad: mis-TAK-en; act: a-WAK-en
ey k er = person: BAK-er Un-der-TAK-er; thing: SHAK-er; other: A-cre MAK-er
ey k iy = bad: SHAK-y FLAK-y
ey l er = person: SAIL-or TAI-lor JAIL-er; thing: TRAIL-er; bad: PAL-er
ey l y ax = place: aus-TRAL-ia; thing: a-ZAL-ea; garb: re-GAL-ia~
ey l iy = how: DAI-ly GAI-ly; thing: Uk-u-LE-le; odd: SCAL-y
ey m ax s = good: FA-mous; name: A-mos; person: Ig-no-RA-mus
ey n iy = odd: RAIN-y ZA-ny; good: BRAIN-y
ey n jh ax l = person: AN-gel
ey n jh er = trouble: DAN-ger; person: STRAN-ger RAN-ger; thing: MAN-ger
ey n ow = site: vol-CA-no*
ey n sh ax n t = odd: AN-cient
ey p er = thing: PA-per~ VA-por~; act: CA-per; person: DRA-per
ey p r ax l = date: A-pril
ey p r ax n = garb: A-pron
ey s ax n = thing: BA-sin; person: MA-son; name: JA-son; act: HAS-ten
ey s m ax n t = site: BASE-ment; idea: re-PLACE-ment
ey sh ax n = site: STA-tion; idea: va-CA-tion NA-tion o-VA-tion sen-SA-tion Ed-u-CA-tion Con-ver-SA-tion Rep-u-TA-tion Cel-e-BRA-tion Ex-pla-NA-tion Op-er-A-tion; trouble: frus-TRA-tion temp-TA-tion; beast: dal-MA-tian crus-TA-cean; person: re-LA-tion; thing: car-NA-tion
ey sh ax s = good: GRA-cious SPA-cious; bad: vo-RA-cious; odd: flir-TA-tious
ey s t iy = good: TAST-y; bad: HAST-y
ey sh ax n t = person: PA-tient; bad: im-PA-tient
ey t er = person: TRAI-tor SKAT-er WAIT-er; beast: Al-li-Gat-or; site: CRA-ter e-QUA-tor; thing: GRAT-er; how: LAT-er; other: GREAT-er
ey t iy = number: EIGHT-y; name: KA-tie; place: HAI-ti; odd: WEIGHT-y
ey t l iy = how: LATE-ly GREAT-ly se-DATE-ly; good: STATE-ly
ey t ow = food: po-TA-to* to-MA-to*; name: PLA-to
ey v ax d = name: DA-vid
ey v ax n = beast: RA-ven; site: HA-ven; odd: un-SHAV-en
ey v er = idea: FA-vor FLA-vor; act: WA-ver QUA-ver; handle: SA-vor; good: BRAV-er
ey v iy = food: GRA-vy~; site: NA-vy; odd: WAV-y; name: DA-vy
ey v r ax t = good: FA-vorite
ey z iy = bad: LA-zy CRA-zy; odd: HA-zy; thing: DAI-sy; name: MAI-sie
ey z er = thing: RA-zor LA-ser; garb: BLAZ-er
ey zh ax = place: A-sia ma-LAY-sia
ey zh ax n = idea: oc-CA-sion per-SUA-sion~; trouble: in-VA-sion
eh d ax l = thing: MED-al PED-al; act: MED-dle; handle: PED-dle
eh d ax ng = idea: WED-ding; thing: BED-ding~
eh d f ax l = bad: DREAD-ful
eh d iy = good: READ-y STEAD-y; bad: un-STEAD-y; name: ED-die FRED-dy; thing: TED-dy; how: al-READ-y
eh d r uw m = site: BED-room
eh k ax n d = other: SEC-ond
eh k f ax s t = food: BREAK-fast
eh k sh ax n = idea: af-FEC-tion~ col-LEC-tion di-REC-tion e-LEC-tion per-FEC-tion~ re-FLEC-tion; trouble: in-FEC-tion ob-JEC-tion; body: com-PLEX-ion
eh k s ax s = place: TEX-as; name: a-LEX-is
eh l ax = thing: um-BREL-la; name: STEL-la BEL-la Cin-der-EL-la; food: Moz-za-REL-la~
eh l er = site: CEL-lar; thing: pro-PEL-ler; person: TELL-er
eh l iy = body: BEL-ly; food: JEL-ly~; bad: SMELL-y; site: DEL-i; name: KEL-ly NEL-lie; place: DEL-hi
eh l ow = man: FEL-low; thing: CEL-lo; odd: YEL-low; good: MEL-low; act: BEL-low
eh l ax n = food: MEL-on; person: FEL-on; name: HEL-en EL-len
eh l th iy = good: HEALTH-y WEALTH-y; odd: STEALTH-y
eh m ax n = food: LEM-on; place: YEM-en
eh m b er = date: de-CEM-ber no-VEM-ber sep-TEM-ber; handle: re-MEM-ber; person: MEM-ber; thing: EM-ber
eh n ax s = place: VEN-ice; idea: TEN-nis~; trouble: MEN-ace; name: DEN-nis
eh n d er = thing: BLEND-er FEND-er; good: TEN-der; odd: SLEN-der; act: sur-REN-der; idea: SPLEN-dor~
eh n iy = thing: PEN-ny; name: JEN-ny BEN-ny; place: kil-KEN-ny; other: An-y Man-y
eh n sh ax n = idea: in-VEN-tion at-TEN-tion~ PEN-sion in-TEN-tion; handle: MEN-tion; trouble: TEN-sion~ de-TEN-tion~
eh n s ax l = thing: PEN-cil STEN-cil u-TEN-sil
eh n t ax l = good: GEN-tle; odd: MEN-tal DEN-tal Sen-ti-MEN-tal Ac-ci-DEN-tal; food: LEN-til
eh n t iy = number: TWEN-ty; other: PLEN-ty
eh n t ax s t = person: DEN-tist
eh ng g w ax n = beast: PEN-guin
eh p er = food: PEP-per~
eh p er d = person: SHEP-herd; beast: LEOP-ard
eh r ax t = beast: PAR-rot FER-ret; food: CAR-rot; site: GAR-ret; idea: MER-it; handle: in-HER-it
eh r ax l = thing: BAR-rel; name: CAR-ol; trouble: PER-il; odd: FER-al
eh r ax jh = idea: MAR-riage; thing: CAR-riage
eh r ax s = place: PAR-is; site: TER-race; handle: em-BAR-rass; woman: HEIR-ess
eh r er = trouble: ER-ror TER-ror
eh r iy = food: CHER-ry BER-ry SHER-ry~; beast: ca-NAR-y; person: FAIR-y; thing: FER-ry; site: DAIR-y PRAI-rie; name: MAR-y HAR-ry LAR-ry JER-ry; good: MER-ry; odd: HAIR-y; bad: SCAR-y WAR-y con-TRAR-y; handle: MAR-ry BUR-y CAR-ry; act: MAR-ry; place: KER-ry; other: Ver-y
eh r ow = beast: SPAR-row; thing: AR-row BAR-row; food: MAR-row; odd: NAR-row; person: PHAR-aoh
eh s er = person: pro-FES-sor; thing: DRESS-er; other: LESS-er
eh s ax n = idea: LES-son; act: LESS-en
eh s ch ax n = idea: QUES-tion sug-GES-tion; trouble: In-di-GES-tion~
eh s t er = person: JEST-er; handle: PES-ter; act: FES-ter; place: CHES-ter LEICES-ter; name: HES-ter
eh s iy = bad: MESS-y; name: BES-sie JES-sie
eh t ax l = thing: KET-tle PET-al NET-tle MET-al~; act: SET-tle
eh t er = thing: LET-ter; garb: SWEAT-er; beast: SET-ter; good: BET-ter; bad: WET-ter; person: DEBT-or
eh t iy = food: spa-GHET-ti~; thing: con-FET-ti~; beast: YET-i; site: JET-ty; name: BET-ty; bad: SWEAT-y PET-ty
eh dh er = thing: FEATH-er LEATH-er~ HEATH-er~; idea: WEATH-er~; how: to-GETH-er; handle: TETH-er; other: Wheth-er
eh f y uw = man: NEPH-ew
eh k ch er = idea: LEC-ture con-JEC-ture
eh k l ax s = garb: NECK-lace; bad: RECK-less
eh k s t r ax = other: EX-tra
eh k t l iy = how: di-RECT-ly cor-RECT-ly
eh l ax p = handle: de-VEL-op en-VEL-op
eh l ax s = bad: JEAL-ous; odd: ZEAL-ous; thing: TREL-lis
eh l d ax m = other: SEL-dom
eh l k ax m = good: WEL-come
eh l m ax t = garb: HEL-met
eh l t er = site: SHEL-ter; act: SWEL-ter
eh m b ax l = act: TREM-ble; handle: as-SEM-ble re-SEM-ble
eh m p er = trouble: TEM-per
eh m p t iy = odd: EMP-ty
eh n ch er = idea: ad-VEN-ture; thing: DEN-ture
eh n d ax d = good: SPLEN-did
eh n d l iy = good: FRIEND-ly; bad: un-FRIEND-ly
eh n jh ax n = thing: EN-gine
eh n jh ax n s = idea: VEN-geance~
eh n s ax v = odd: ex-PEN-sive PEN-sive; bad: of-FEN-sive
eh n t er = act: EN-ter; person: in-VEN-tor; idea: CEN-ter
eh n t l iy = how: GEN-tly in-TENT-ly
eh n v iy = trouble: EN-vy~
eh r ax n = man: BAR-on; beast: HER-on; name: KAR-en SHAR-on; bad: BAR-ren
eh r ax n t = person: PAR-ent; odd: trans-PAR-ent ap-PAR-ent
eh r ax sh = act: PER-ish; handle: CHER-ish; site: PAR-ish; bad: GAR-ish
eh r f ax l = good: CARE-ful
eh r l iy = other: BARE-ly RARE-ly FAIR-ly; how: un-FAIR-ly
eh s ax jh = idea: MES-sage
eh s k y uw = handle: RES-cue
eh sh ax l = good: SPE-cial
eh sh ax n = idea: con-FES-sion im-PRES-sion ex-PRES-sion pro-FES-sion; trouble: ob-SES-sion de-PRES-sion
eh t ax s = food: LET-tuce~
eh v ax l = person: DEV-il; odd: LEV-el; act: REV-el; name: NEV-ille
eh v ax n = number: SEV-en e-LEV-en; place: DEV-on HEAV-en; name: KEV-in
eh v er = good: CLEV-er; how: for-EV-er; name: TREV-or; handle: SEV-er; other: Nev-er Ev-er how-EV-er what-EV-er when-EV-er wher-EV-er
eh v iy = bad: HEAV-y; trouble: LEV-y
eh v r iy = other: Ev-ery
eh z ax n t = thing: PRES-ent; beast: PHEAS-ant; person: PEAS-ant; good: PLEAS-ant; bad: un-PLEAS-ant
eh zh er = thing: TREAS-ure; idea: PLEAS-ure LEI-sure~; handle: MEAS-ure
er ax jh = idea: COUR-age~; handle: en-COUR-age
er ax l = beast: SQUIR-rel
er d ax n = trouble: BUR-den
er d er = trouble: MUR-der; thing: GIRD-er
er dh er = how: FUR-ther
er f ax k t = good: PER-fect
er g er = food: BUR-ger
er g l er = person: BUR-glar
er iy = trouble: WOR-ry; food: CUR-ry; act: HUR-ry SCUR-ry WOR-ry; odd: FUR-ry BLUR-ry; place: SUR-rey
er jh ax n = person: SUR-geon; beast: STUR-geon
er k ax l = thing: CIR-cle
er k ax s = site: CIR-cus
er k iy = beast: TUR-key; odd: QUIRK-y; bad: MURK-y; good: PERK-y; place: Al-bu-QUER-que
er l iy = how: EAR-ly; odd: CURL-y BUR-ly; bad: SUR-ly; name: SHIR-ley
er m ax n = language: GER-man; idea: SER-mon; trouble: VER-min+; name: HER-man
er m ax t = person: HER-mit; thing: PER-mit
er m er = act: MUR-mur; odd: FIRM-er
er n ax p = food: TUR-nip
er n iy = idea: JOUR-ney; person: at-TOR-ney; name: ER-nie
er ow = site: BUR-row BOR-ough; good: THOR-ough
er p ax l = odd: PUR-ple
er s ax n = person: PER-son; act: WORS-en
er s t iy = bad: THIRST-y; name: KIRS-ty
er t ax l = beast: TUR-tle; name: MYR-tle; act: HUR-tle
er t ax n = thing: CUR-tain; good: CER-tain; bad: un-CER-tain
er t iy = bad: DIRT-y; number: THIR-ty; name: BER-tie GER-tie; odd: FLIRT-y
er th d ey = idea: BIRTH-day
er v ax n t = person: SERV-ant; good: ob-SERV-ant
er v ax s = bad: NERV-ous; idea: SERV-ice
ih b ax l = handle: NIB-ble; act: DRIB-ble SCRIB-ble QUIB-ble; name: SYB-il
ih b ax n = thing: RIB-bon; beast: GIB-bon
ih ch ax n = site: KITCH-en
ih d ax l = thing: FID-dle GRID-dle; idea: RID-dle; body: MID-dle; act: FID-dle
ih d ax n = done: HID-den for-BID-den RID-den
ih d ax n t = other: Did-n't
ih d iy = odd: GID-dy; person: KID-die
ih d n iy = body: KID-ney; place: SYD-ney; name: SID-ney
ih d ow = woman: WID-ow
ih f r ax n t = odd: DIF-ferent
ih f t iy = number: FIF-ty; good: THRIFT-y NIF-ty; bad: SHIFT-y
ih g ax l = act: GIG-gle WIG-gle WRIG-gle JIG-gle
ih g er = odd: BIG-ger; thing: TRIG-ger DIG-ger; idea: VIG-or~
ih g y er = idea: FIG-ure
ih jh ax n = beast: PI-geon; idea: re-LI-gion; other: SMID-gen
ih k ax l = food: PICK-le; thing: NICK-el; handle: TICK-le; bad: FICK-le; act: TRICK-le
ih k ax n = beast: CHICK-en; act: THICK-en SICK-en; done: STRICK-en
ih k ax t = thing: TICK-et WICK-et; beast: CRICK-et; site: THICK-et
ih k ax d = bad: WICK-ed
ih k ax p = trouble: HIC-cup; act: HIC-cup; thing: PICK-up
ih k er = person: VIC-ar; food: LIQ-uor~; thing: STICK-er WICK-er~; act: BICK-er SNICK-er FLICK-er; how: QUICK-er; bad: SICK-er
ih k iy = bad: STICK-y TRICK-y PICK-y; name: VICK-y
ih k l iy = how: QUICK-ly; bad: SICK-ly PRICK-ly
ih k ch er = thing: PIC-ture
ih k n ax k = idea: PIC-nic
ih l ax = beast: go-RIL-la chin-CHIL-la; food: va-NIL-la~; site: VIL-la; place: ma-NIL-a
ih l ax jh = site: VIL-lage; act: PIL-lage
ih l d r ax n = person: CHIL-dren+
ih l er = person: MILL-er KILL-er; thing: PIL-lar; beast: Cat-er-Pil-lar
ih l iy = odd: SIL-ly FRILL-y; bad: CHILL-y; thing: LIL-y; beast: FIL-ly; food: CHIL-i~; name: BIL-ly MIL-lie; place: CHIL-e
ih l n ax s = trouble: ILL-ness; idea: STILL-ness~
ih l ow = thing: PIL-low WIL-low; beast: Ar-ma-DIL-lo; act: BIL-low
ih l th iy = bad: FILTH-y
ih l v er = thing: SIL-ver~
ih l y ax n = other: MIL-lion BIL-lion; site: pa-VIL-ion
ih l y ax n t = good: BRIL-liant re-SIL-ient
ih m ax d = bad: TIM-id
ih m ax n = woman: WOM-en+
ih m n iy = thing: CHIM-ney
ih m p ax l = odd: SIM-ple; trouble: PIM-ple; body: DIM-ple
ih m p l iy = other: SIM-ply; how: LIMP-ly
ih n ax ch = food: SPIN-ach~
ih n ax sh = act: FIN-ish di-MIN-ish; language: FINN-ish
ih n ax t = idea: MIN-ute; beast: LIN-net
ih n d ow = thing: WIN-dow
ih n er = food: DIN-ner; person: WIN-ner SIN-ner be-GIN-ner; odd: THIN-ner
ih n iy = odd: SKIN-ny TIN-ny; person: NIN-ny; act: WHIN-ny; name: MIN-nie
ih n jh er = food: GIN-ger~; handle: IN-jure
ih n t er = idea: WIN-ter; trouble: SPLIN-ter; thing: PRINT-er
ih n t uw = other: In-to
ih n y uw = act: con-TIN-ue; body: SIN-ew
ih ng g er = body: FIN-ger; act: LIN-ger
ih ng g ax l = act: JIN-gle TIN-gle MIN-gle; odd: SIN-gle
ih ng g ow = beast: fla-MIN-go DIN-go; idea: BIN-go~; cry: BIN-go
ih ng er = person: SING-er; thing: WRING-er
ih ng g l ax n d = place: ENG-land
ih ng g l ax sh = language: ENG-lish
ih ng k ax l = act: TWIN-kle TIN-kle; body: WRIN-kle; handle: SPRIN-kle
ih ng k iy = bad: STINK-y; odd: INK-y; place: hel-SIN-ki
ih p er = garb: SLIP-per ZIP-per; food: KIP-per; person: SKIP-per; body: FLIP-per; good: CHIP-per
ih p iy = person: HIP-pie; odd: NIP-py; bad: DRIP-py; place: Mis-sis-SIP-pi
ih p ow = beast: HIP-po
ih r ax t = person: SPIR-it
ih r er = thing: MIR-ror; how: NEAR-er; good: DEAR-er CLEAR-er
ih r iy = bad: WEA-ry DREAR-y; odd: EE-rie; good: CHEER-y; idea: THEO-ry
ih r ow = person: HE-ro*; number: ZE-ro; name: NE-ro
ih r l iy = how: DEAR-ly YEAR-ly sin-CERE-ly; other: NEAR-ly CLEAR-ly MERE-ly
ih sh ax n = person: ma-GI-cian mu-SI-cian phy-SI-cian Pol-i-TI-cian; idea: MIS-sion am-BI-tion po-SI-tion per-MIS-sion~ tra-DI-tion; trouble: con-DI-tion sus-PI-cion
ih sh ax p = person: BISH-op
ih sh ax s = good: de-LI-cious nu-TRI-tious; bad: VI-cious sus-PI-cious; odd: am-BI-tious
ih s ax l = thing: WHIS-tle THIS-tle MIS-sile; act: WHIS-tle BRIS-tle
ih s ax n = act: LIS-ten GLIS-ten; handle: CHRIS-ten
ih s k ax t = food: BIS-cuit BRIS-ket
ih s k er = body: WHISK-er
ih s k iy = food: WHIS-key~; odd: FRISK-y; bad: RISK-y
ih s m ax s = date: CHRIST-mas; site: ISTH-mus
ih s p er = act: WHIS-per; odd: CRISP-er
ih s t ax l = thing: PIS-tol CRYS-tal; place: BRIS-tol
ih s t ax n s = idea: DIS-tance as-SIS-tance~ ex-IS-tence
ih s t er = woman: SIS-ter; man: MIS-ter; trouble: BLIS-ter
ih t ax l = odd: Lit-tle; bad: BRIT-tle; handle: WHIT-tle be-LIT-tle
ih t ax n = beast: KIT-ten; garb: MIT-ten; place: BRIT-ain; done: BIT-ten WRIT-ten; good: SMIT-ten
ih t er = bad: BIT-ter; thing: GLIT-ter~ LIT-ter~; act: TWIT-ter TIT-ter; food: FRIT-ter; good: FIT-ter
ih t iy = site: CIT-y; beast: KIT-ty; good: PRET-ty WIT-ty; idea: PIT-y~ DIT-ty; person: com-MIT-tee; bad: GRIT-ty
ih v er = site: RIV-er; body: LIV-er; act: SHIV-er QUIV-er; handle: de-LIV-er
ih v ax n = done: GIV-en for-GIV-en DRIV-en
ih z ax n = site: PRIS-on; other: RIS-en
ih z ax n t = other: Is-n't
ih z ax t = act: VIS-it; good: ex-QUIS-ite
ih z er d = person: WIZ-ard; beast: LIZ-ard; trouble: BLIZ-zard; body: GIZ-zard
ih z iy = bad: DIZ-zy; odd: BUS-y FIZZ-y FRIZZ-y; name: LIZ-zie
ih z n ax s = idea: BUSI-ness
ih zh ax n = idea: VI-sion de-CI-sion pre-CI-sion~; trouble: col-LI-sion; thing: Tel-e-Vi-sion
iy ax = idea: i-DE-a; name: ma-RI-a; place: ko-RE-a; site: Piz-ze-RI-a
iy ch er = person: TEACH-er PREACH-er; beast: CREA-ture; idea: FEA-ture
iy d ax l = thing: NEE-dle; act: WHEE-dle
iy d ax n = place: SWE-den E-den
iy d iy = bad: GREED-y NEED-y SEED-y; good: SPEED-y
iy g ax l = beast: EA-gle BEA-gle; good: LE-gal RE-gal; bad: il-LE-gal
iy l ax ng = thing: CEIL-ing; idea: FEEL-ing; place: EA-ling dar-JEE-ling; good: ap-PEAL-ing
iy l iy = other: REAL-ly; how: FREE-ly; language: swa-HI-li
iy n ax = beast: hy-E-na; woman: Bal-le-RI-na; site: a-RE-na; name: TI-na NI-na; place: Ar-gen-TI-na; thing: Con-cer-TI-na
iy n iy = garb: bi-KI-ni; person: GE-nie; food: mar-TI-ni zuc-CHI-ni; odd: TEE-ny
iy p ax l = person: PEO-ple+; thing: STEE-ple
iy p iy = bad: SLEEP-y CREEP-y WEEP-y
iy t ax l = beast: BEE-tle
iy t ax n = done: EAT-en BEAT-en; handle: SWEET-en; place: E-ton
iy t er = name: PE-ter; thing: HEAT-er ME-ter; good: SWEET-er NEAT-er; act: TEE-ter
iy t s ax = food: PIZ-za
iy v ax n = other: Ev-en; name: STE-phen; odd: un-E-ven
iy v er = beast: BEA-ver re-TRIEV-er; trouble: FE-ver; person: WEAV-er; thing: CLEAV-er
iy v n ax ng = idea: EVE-ning
iy z ax l = beast: WEA-sel; thing: EA-sel DIE-sel~
iy z ax n = idea: REA-son SEA-son; trouble: TREA-son~
iy z er = thing: FREEZ-er; man: GEE-zer; name: CAE-sar
iy z iy = good: EAS-y BREEZ-y; bad: QUEA-sy un-EAS-y WHEEZ-y; odd: CHEES-y
ay ax n = beast: LI-on; thing: Dan-de-Li-on; name: BRI-an RY-an
ay ax n s = idea: SCI-ence~ de-FI-ance~; thing: ap-PLI-ance
ay ax n t = person: GI-ant CLI-ent; odd: de-FI-ant
ay ax t = idea: DI-et; trouble: RI-ot; odd: QUI-et; act: DI-et RI-ot
ay d er = beast: SPI-der; food: CI-der~; person: RID-er; thing: GLID-er; odd: WID-er
ay d iy = good: TI-dy; bad: un-TI-dy; date: FRI-day; name: HEI-di
ay er = person: LI-ar BUY-er; man: FRI-ar; thing: DRY-er; how: HIGH-er; trouble: FI-re; act: re-TI-re ex-PI-re; idea: de-SI-re
ay er n = thing: I-ron
ay g er = beast: TI-ger; place: NI-ger
ay l ax n d = site: IS-land; place: THAI-land
ay l ax n s = idea: SI-lence~
ay l ax n t = odd: SI-lent; bad: VIO-lent
ay l ax t = person: PI-lot; thing: VIO-let
ay m ax n d = thing: DIA-mond
ay n ax = place: CHI-na Car-o-LI-na; name: DI-nah; beast: MY-nah
ay n ax l = odd: FI-nal; thing: VI-nyl~
ay n d l iy = good: KIND-ly; how: BLIND-ly un-KIND-ly
ay n er = person: MIN-er de-SIGN-er; site: DIN-er; good: FIN-er; thing: LIN-er
ay n iy = odd: TI-ny SPIN-y; good: SHIN-y; bad: WHIN-y
ay n ow = beast: RHI-no al-BI-no
ay n t iy = number: NINE-ty
ay p er = beast: VI-per; person: PIP-er; garb: DIA-per
ay r ax t = person: PI-rate
ay r l ax n d = place: IRE-land
ay r l iy = how: en-TIRE-ly DIRE-ly
ay s iy = odd: I-cy SPIC-y; bad: PRIC-ey DIC-ey
ay t ax n = handle: FRIGHT-en TIGHT-en; act: BRIGHT-en; place: BRIGH-ton
ay t er = person: WRIT-er FIGHT-er; odd: LIGHT-er TIGHT-er; good: BRIGHT-er po-LIT-er
ay t f ax l = bad: FRIGHT-ful SPITE-ful; good: de-LIGHT-ful
ay t iy = good: MIGHT-y; garb: NIGHT-ie; odd: FLIGHT-y
ay t l iy = how: NIGHT-ly po-LITE-ly BRIGHT-ly TIGHT-ly; good: SPRIGHT-ly; bad: un-SIGHT-ly; other: SLIGHT-ly
ay t n ax ng = trouble: LIGHT-ning~
ay v er = person: DRIV-er DIV-er sur-VIV-or
ay z er = person: MI-ser ad-VIS-er; good: WIS-er; garb: VI-sor
ow ax t = person: PO-et
ow ax m = idea: PO-em
ow ax ng = other: Go-ing
ow b aa t = person: RO-bot
ow f ax = thing: SO-fa
ow g ax = idea: YO-ga~; garb: TO-ga
ow g er = man: O-gre
ow k ax n = done: BRO-ken SPO-ken WO-ken; thing: TO-ken; place: ho-BO-ken
ow k ax ng = trouble: SOAK-ing
ow k er = idea: PO-ker~; person: JOK-er SMOK-er BRO-ker
ow l ax n = done: STO-len; bad: SWOL-len
ow l d er = body: SHOUL-der; thing: BOUL-der FOLD-er; odd: OLD-er; bad: COLD-er; good: BOLD-er; act: SMOL-der
ow l jh er = person: SOL-dier
ow l iy = how: SLOW-ly; good: HO-ly; food: Rav-i-O-li~ Gua-ca-MO-le~
ow m ax = thing: di-PLO-ma; idea: a-RO-ma; trouble: CO-ma; place: Ok-la-HO-ma ta-CO-ma
ow m ax n t = idea: MO-ment
ow n ax = place: Ar-i-ZO-na ve-RO-na Bar-ce-LO-na; name: MO-na fi-O-na
ow n er = person: OWN-er LON-er
ow n iy = beast: PO-ny; bad: PHO-ny; odd: BON-y; name: TO-ny; food: Mac-a-RO-ni~ ba-LO-ney~
ow n l iy = bad: LONE-ly; other: On-ly
ow p ax n = odd: O-pen; handle: O-pen
ow sh ax n = site: O-cean; thing: LO-tion PO-tion; idea: NO-tion MO-tion e-MO-tion de-VO-tion~ pro-MO-tion; trouble: com-MO-tion
ow s t er = thing: TOAST-er POST-er COAST-er
ow s t k aa r d = thing: POST-card
ow s t m ax n = man: POST-man*
ow t ax = place: da-KO-ta Min-ne-SO-ta; idea: QUO-ta
ow t ax s = handle: NO-tice; thing: LO-tus
ow v er = place: DO-ver; thing: CLO-ver~; name: RO-ver; other: Ov-er
ow z ax n = done: FRO-zen CHO-sen
ow z iy = good: CO-zy ROS-y; bad: NOS-y; name: RO-sie; thing: PO-sy
oy ax l = good: LOY-al ROY-al; bad: dis-LOY-al
oy er = person: LAW-yer em-PLOY-er; site: FOY-er
oy l ax t = thing: TOI-let
oy s t er = beast: OYS-ter; site: CLOIS-ter
oy z ax n = thing: POI-son~; handle: POI-son
oy z iy = bad: NOIS-y; place: BOI-se
aw d er = thing: POW-der~; food: CHOW-der~; how: LOUD-er; good: PROUD-er
aw d l iy = how: LOUD-ly PROUD-ly
aw er = thing: FLOW-er; site: TOW-er SHOW-er; idea: POW-er
aw n d l iy = how: SOUND-ly pro-FOUND-ly
aw n t ax n = site: MOUN-tain; thing: FOUN-tain
aw n t er = thing: COUNT-er; handle: en-COUN-ter
aw z ax n d = other: THOU-sand
aw z er z = garb: TROU-sers+
ah b ax l = trouble: TROU-ble; thing: BUB-ble RUB-ble~; body: STUB-ble~; act: DOU-ble BUB-ble
ah b ax sh = thing: RUB-bish~
ah b er = thing: RUB-ber~; act: BLUB-ber
ah b er d = site: CUP-board
ah b iy = odd: CHUB-by TUB-by; bad: GRUB-by; man: HUB-by
ah b l ax k = other: PUB-lic
ah b l ax n = place: DUB-lin
ah ch ax s = woman: DUCH-ess
ah d ax l = site: PUD-dle; trouble: MUD-dle; act: CUD-dle HUD-dle MUD-dle; handle: CUD-dle be-FUD-dle
ah d ax n = other: SUD-den
ah d iy = bad: MUD-dy BLOOD-y; person: BUD-dy; act: STUD-y
ah f ax n = food: MUF-fin; beast: PUF-fin; act: TOUGH-en
ah g ax l = act: JUG-gle STRUG-gle SNUG-gle; handle: SMUG-gle
ah g l iy = bad: UG-ly; how: SMUG-ly SNUG-ly
ah k ax t = thing: BUCK-et DUC-at; place: nan-TUCK-et paw-TUCK-et
ah k ax l = act: CHUCK-le; thing: BUCK-le; body: KNUCK-le
ah k iy = good: LUCK-y PLUCK-y; bad: un-LUCK-y MUCK-y; place: ken-TUCK-y
ah l er = idea: COL-or; bad: DULL-er
ah m ax k = body: STOM-ach; site: HUM-mock
ah m b ax l = act: GRUM-ble MUM-ble STUM-ble CRUM-ble RUM-ble TUM-ble; trouble: TUM-ble; good: HUM-ble
ah m b er = idea: NUM-ber; act: SLUM-ber; thing: LUM-ber~; food: CU-Cum-ber
ah m er = person: PLUMB-er DRUM-mer; idea: SUM-mer; bad: GLUM-mer
ah m iy = body: TUM-my; person: MUM-my DUM-my; good: YUM-my CHUM-my
ah m p ax t = thing: TRUM-pet; food: CRUM-pet
ah m p iy = bad: GRUMP-y LUMP-y JUMP-y BUMP-y
ah m th ax ng = other: Some-thing
ah n d ax n = place: LON-don
ah n d er = trouble: THUN-der~ BLUN-der; act: WON-der; handle: PLUN-der; how: a-SUN-der; other: Un-der
ah n d ey = date: MON-day SUN-day; food: SUN-dae
ah n d r ax d = other: HUN-dred
ah n iy = thing: MON-ey~; food: HON-ey~; beast: BUN-ny; odd: FUN-ny; good: SUN-ny; bad: RUN-ny
ah n y ax n = food: ON-ion; trouble: BUN-ion
ah ng g ax l = site: JUN-gle; handle: BUN-gle
ah ng g er = trouble: HUN-ger~; odd: YOUNG-er
ah ng g r iy = bad: HUN-gry
ah ng k ax l = man: UN-cle
ah ng k iy = beast: MON-key; odd: CHUNK-y FUNK-y; person: FLUN-ky
ah p er = food: SUP-per; handle: SCUP-per; other: UP-per
ah p iy = beast: PUP-py GUP-py
ah sh ax = place: RUS-sia PRUS-sia
ah s ax l = body: MUS-cle; beast: MUS-sel; trouble: TUS-sle; act: RUS-tle BUS-tle; name: RUS-sell
ah s t er d = food: CUS-tard~ MUS-tard~
ah s t iy = bad: DUST-y RUST-y MUST-y; good: TRUST-y
ah t ax n = thing: BUT-ton; food: MUT-ton~; person: GLUT-ton
ah t er = food: BUT-ter~; site: GUT-ter; thing: SHUT-ter CLUT-ter~; act: MUT-ter FLUT-ter STUT-ter SPLUT-ter; other: UT-ter
ah th ax ng = other: NOTH-ing
ah dh er = woman: MOTH-er; man: BROTH-er; handle: SMOTH-er; other: Oth-er an-OTH-er
ah f er = act: SUF-fer; odd: TOUGH-er ROUGH-er; person: DUF-fer
ah f iy = odd: FLUFF-y PUFF-y; bad: SCRUFF-y STUFF-y
ah g ax jh = thing: LUG-gage~
ah l p r ax t = person: CUL-prit
ah m p k ax n = food: PUMP-kin; person: BUMP-kin
ah m t ay m z = other: Some-times
ah m w ah n = other: Some-one
ah m w eh r = other: Some-where
ah n ax l = site: TUN-nel; thing: FUN-nel
ah n ax ng = odd: CUN-ning; good: STUN-ning
ah n er = person: RUN-ner GUN-ner
ah n jh ax n = site: DUN-geon
ah n t er = person: HUNT-er; odd: BLUNT-er
ah n t r iy = site: COUN-try
ah p ax l = person: COU-ple; odd: SUP-ple
ah s ax n t = other: Must-n't
ah v ax l = thing: SHOV-el; site: HOV-el
ah v ax n = thing: OV-en; site: COV-en
ah v er = person: LOV-er; thing: COV-er; act: HOV-er re-COV-er; handle: dis-COV-er
ah v l iy = good: LOVE-ly
ah z ax n = person: COUS-in; other: DOZ-en
ah z ax n t = other: Does-n't Was-n't
ah z b ax n d = man: HUS-band
ah z ax l = idea: PUZ-zle; handle: GUZ-zle NUZ-zle MUZ-zle
uh ch er = person: BUTCH-er
uh d ax n = odd: WOOD-en
uh d ax n t = other: Could-n't Would-n't Should-n't
uh d ax ng = food: PUD-ding
uh g er = food: SUG-ar~
uh k iy = food: COOK-ie; person: ROOK-ie BOOK-ie
uh l iy = person: BUL-ly; odd: WOOL-ly; thing: PUL-ley; other: FUL-ly
uh m ax n = woman: WOM-an
uh r ax s t = person: TOUR-ist
uh r iy = person: JU-ry; trouble: FU-ry~; place: mis-SOU-ri
uh sh ax n = thing: CUSH-ion
uw ax ng = other: Do-ing
iy ax ng = other: Be-ing
iy b r ax = beast: ZE-bra
iy dh er = other: Eith-er Neith-er; idea: BREATH-er
iy jh ax p t = place: E-gypt
iy k iy = bad: CHEEK-y SNEAK-y LEAK-y SQUEAK-y CREAK-y
iy k r ax t = idea: SE-cret; beast: E-gret
iy l er = person: DEAL-er HEAL-er; thing: PEEL-er
iy n er = person: CLEAN-er; odd: GREEN-er LEAN-er; bad: MEAN-er
iy p er = person: KEEP-er SLEEP-er; odd: DEEP-er CHEAP-er STEEP-er
iy p l iy = how: DEEP-ly CHEAP-ly STEEP-ly
iy s ax n t = good: DE-cent; bad: in-DE-cent; other: RE-cent
iy t l iy = how: com-PLETE-ly SWEET-ly NEAT-ly dis-CREET-ly
iy t ow = beast: mos-QUI-to*; food: bur-RI-to; how: In-cog-NI-to
uw b ax = thing: TU-ba; place: CU-ba a-RU-ba
uw d ax l = beast: POO-dle; food: NOO-dle STRU-del; act: DOO-dle ca-NOO-dle
uw d ax n t = person: STU-dent; good: PRU-dent
uw l ax sh = bad: FOOL-ish GHOUL-ish
uw l er = person: RUL-er; good: COOL-er
uw l y er = odd: pe-CU-liar
uw m ax n = person: HU-man
uw m er = idea: RU-mor HU-mor~
uw m iy = bad: GLOOM-y; odd: ROOM-y
uw n ax = food: TU-na~; name: LU-na; place: al-TOO-na
uw p ax d = bad: STU-pid; name: CU-pid
uw s iy = name: LU-cy; good: JUIC-y
uw s l ax s = bad: USE-less
uw s t er = beast: ROOST-er; thing: BOOST-er
uw sh ax n = idea: so-LU-tion Rev-o-LU-tion; trouble: pol-LU-tion~ Ex-e-CU-tion
uw t er = thing: com-PUT-er SCOOT-er PEW-ter~; person: TU-tor SUIT-or; good: CUT-er
uw t iy = idea: BEAU-ty~ DU-ty; bad: SNOOT-y; odd: FRUIT-y; place: dji-BOU-ti
uw v iy = idea: MOV-ie; good: GROOV-y
uw z ax k = idea: MU-sic~
uw zh ax n = idea: con-CLU-sion il-LU-sion; trouble: con-FU-sion~ de-LU-sion
uw zh w ax l = other: U-sual un-U-sual
