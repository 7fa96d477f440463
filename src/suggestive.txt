# Words that no ending may have in a poem with a child, in any sense. When in doubt, a word is listed.
# Some aren't in the dictionary, as the player may teach them.
#
# A word stands for its regular forms too, such as "kisses" and "kissed". Any other form is listed.

# Courtship
admire adorable adorably adore affair affection affectionate aisle allure altar amorous appealing
ardent ardor attract attraction attractive beau beautiful beauty beloved betroth betrothal bewitch
boyfriend bridal bride bridegroom bridesmaid canoodle caress charm cherish couple court courtship
coy crush cuddle cuddly cupid cute dally darling date desirable desire devotion divorce elope
elopement embrace enchant engage engagement fancy fiance fiancee flirt flirtation flirtatious flirty
fond girlfriend gorgeous groom handsome heart honeymoon hubby hug husband infatuate jilt kiss
kissable lovable love marriage marry mate matrimony mistress necking newlywed nuptial nuzzle partner
passion passionate peck pet pretty proposal propose remarry romance romantic serenade smitten smooch
snog snuggle spouse stunning suitor sweetheart sweetie swoon tender tryst unmarried unwed valentine
wed wedlock wife wink wives woo

# Undress
bare bath bathe bikini blouse bra brassiere corset diaper disrobe drawers expose flash flaunt frilly
garter knickers lingerie naked nappy negligee nightgown nightie nude nudist nudity panties pants
reveal scanty shower skimpy skirt stocking streak strip striptease thong topless trousers unbutton
unclad unclothe underpants underwear undies undress unwrap unzip

# The body
anal anus arse ass backside birth boob booty bosom bottom breast bum bust busty butt buttock buxom
chest cleavage cock crotch cunt dick fanny flesh genital groin hip lap lip loin nipple penis prick
pussy rear rump thigh tit tongue vagina willy

# Sexual suggestion
abed abuse adultery arouse assault bang bawdy bed bedroom bind blown blush bonk bound brothel carnal
cavort chaste chastity climax come conceive condom consent copulate corrupt crave deflower delicious
deprave depravity dirty easy ejaculate enjoy entice erect erection erotic excite fetish fill filthy
finger firm flog fondle fornicate frisk frisky fruity fuck gag grab grind groan grope harlot hooker
horny hot hump hussy immoral improper incest indecent intercourse intimate juicy kinky lecher
lecherous leer legal lewd lick loose lure luscious lust lustful lusty madam masturbate mature minx
moan moist molest mount naughty nibble nubile obscene ogle orgasm orgy pant peek peep perky perverse
pervert pimp pinch pleasure poke porn possess pregnancy pregnant probe prostitute racy randy rape
raunchy ravish ridden ride ripe rode romp rouse rub satisfaction satisfy saucy savor screw seduce
seduction seductive semen sensual sex sexual sexy shag sin slut smack smut smutty spank sperm
squeeze squirm squirt steamy stiff stroke stud stuff suck sultry supple swallow tart taste tasty
tease tempt temptation thrill throb thrust tickle tight torrid touch tweak use vice virgin virginity
voluptuous wanton wench wet whack whip whore willing yank yummy
