# Words whose rhymes have three syllables.
ae b er ax t = odd: e-LAB-o-rate
ae f r ax k ax = place: AF-ri-ca
ae k ch ax l iy = other: AC-tual-ly
ae k s ax d ax n t = trouble: AC-ci-dent
ae k t ax k ax l = good: PRAC-ti-cal TAC-ti-cal
ae m ax l iy = person: FAM-i-ly; how: CLAM-mi-ly
ae n ax d ax = place: CAN-a-da
ae n ax m ax l = beast: AN-i-mal
ae n ax t iy = idea: SAN-i-ty~ hu-MAN-i-ty~; trouble: VAN-i-ty~ in-SAN-i-ty~
ae p ax l iy = how: HAP-pi-ly un-HAP-pi-ly SNAP-pi-ly
ae t er iy = thing: BAT-ter-y; idea: FLAT-ter-y~
ae v ax t iy = idea: GRAV-i-ty~; trouble: CAV-i-ty de-PRAV-i-ty~
aa b v iy ax s = odd: OB-vi-ous
aa k ax l ax t = food: CHOC-o-late~
aa l ax jh iy = idea: a-POL-o-gy bi-OL-o-gy~ ge-OL-o-gy~ as-TROL-o-gy~
aa l ax m l iy = how: SOL-emn-ly
aa r k ax b l iy = other: re-MARK-a-bly
aa s ax b ax l = odd: POS-si-ble im-POS-si-ble
aa s ax t iy = idea: ve-LOC-i-ty Cu-ri-OS-i-ty~; trouble: mon-STROS-i-ty
aa s p ax t ax l = site: HOS-pi-tal
aa t er iy = idea: LOT-ter-y; thing: POT-ter-y~
ao r ax b ax l = bad: HOR-ri-ble de-PLOR-a-ble; good: a-DOR-a-ble
ao r ax b l iy = how: HOR-ri-bly a-DOR-a-bly
ao r ax d ax = place: FLOR-i-da
ao r iy ax s = good: GLO-ri-ous vic-TO-ri-ous; bad: no-TO-ri-ous
ao r iy ax = name: GLO-ri-a vic-TO-ri-a; place: pe-O-ri-a pre-TO-ri-a; idea: eu-PHO-ri-a~
ao r m ax s l iy = how: e-NOR-mous-ly
ao t f ax l iy = how: THOUGHT-ful-ly
ey n iy ax = place: ro-MA-ni-a al-BA-ni-a tas-MA-ni-a Penn-syl-VA-ni-a; trouble: MA-ni-a
eh d ax l iy = how: STEAD-i-ly READ-i-ly
eh d ax s ax n = thing: MED-i-cine~
eh d f ax l iy = how: DREAD-ful-ly
eh k s ax l ax n t = good: EX-cel-lent
eh l ax f ax n t = beast: EL-e-phant
eh l ax g ax n t = good: EL-e-gant; bad: in-EL-e-gant
eh l ax t ax v = person: REL-a-tive
eh l d er l iy = odd: EL-der-ly
eh n ax m iy = person: EN-e-my
eh n d er l iy = how: TEN-der-ly
eh n iy l ax s = bad: PEN-ni-less
eh n t ax l m ax n = man: GEN-tle-man*
eh r ax b ax l = bad: TER-ri-ble un-BEAR-a-ble; good: WEAR-a-ble
eh r ax b l iy = how: TER-ri-bly un-BEAR-a-bly
eh r ax k ax = place: a-MER-i-ca; name: ER-i-ca
eh r ax l iy = how: MER-ri-ly WAR-i-ly
eh r iy ax n = person: li-BRAR-i-an bar-BAR-i-an Veg-e-TAR-i-an
er f ax k t l iy = how: PER-fect-ly
er jh er iy = idea: SUR-ger-y~; trouble: PER-ju-ry~
ih d iy ax t = person: ID-i-ot
ih f ax s ax n t = good: mag-NIF-i-cent
ih k y ax l ax s = odd: ri-DIC-u-lous me-TIC-u-lous
ih k y ax l er = odd: par-TIC-u-lar Per-pen-DIC-u-lar
ih m er ax k = idea: LIM-er-ick
ih n ax s t er = person: MIN-is-ter; bad: SIN-is-ter
ih p er iy = odd: SLIP-per-y; thing: FRIP-per-y
ih r f ax l iy = how: CHEER-ful-ly TEAR-ful-ly FEAR-ful-ly
ih r iy ax s = odd: SE-ri-ous mys-TE-ri-ous; bad: de-LIR-i-ous
ih s f ax l iy = how: BLISS-ful-ly
ih s t er iy = idea: HIS-to-ry~ MYS-ter-y
ih t ax l iy = place: IT-a-ly; how: PRET-ti-ly WIT-ti-ly
ay ax t l iy = how: QUI-et-ly
ay n ax l iy = other: FI-nal-ly
ay s ax k ax l = thing: BI-cy-cle I-ci-cle TRI-cy-cle
ah d ax n l iy = how: SUD-den-ly
ah n d er f ax l = good: WON-der-ful
ah v ax ng l iy = how: LOV-ing-ly
uh r iy ax s = bad: FU-ri-ous; odd: CU-ri-ous; good: lux-U-ri-ous
uw t ax f ax l = good: BEAU-ti-ful DU-ti-ful
iy k r ax t l iy = how: SE-cret-ly
iy z ax l iy = how: EAS-i-ly BREEZ-i-ly
ow t ax l iy = how: TO-tal-ly
