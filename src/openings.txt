# The program's own first four lines, with a slash between them. (one|other) is chosen by lot.
There once was a (nun|maid|nurse) from Dundee / Who was chased by a very large bee. / She ran into a shed / With a (pot|pan|bowl) on her head,
A (baker|plumber|dentist) who lived in Peru / Had a (lobster|hamster|parrot) get stuck in his shoe. / It refused to come out, / So he gave it a shout,
A (wizard|bishop|butcher) who wanted a cat / Was delivered, by error, a bat. / It flew into his (bed|shed) / And it bit off his head,
There was an old (duke|king|monk) with a cough / Who could never quite shake the thing off. / He tried (mustard|onions|brandy) and tea, / And a (leech|frog|crab) on his knee,
A (lady|widow|duchess) who traveled by train / Lost her (hat|wig|scarf) in the wind and the rain. / It was seen on a goat / Who was rowing a boat,
A (dragon|walrus|giant) who lived all alone / Was too frightened to pick up the phone. / When it rang in the night / He turned perfectly white,
There once was a (farmer|tailor|vicar) named Fred / Who discovered a (pig|goose|sheep) in his bed. / It had stolen his socks / And the key to his box,
A (pirate|sailor|captain) was deeply in debt / To a (parrot|monkey|penguin) he kept as a pet. / When it sent him the bill / He felt terribly ill,
A (teacher|doctor|poet) went out on the ice / With a (cello|trumpet|ladder) and twenty white mice. / There was one little crack, / And she fell on her back,
There was a young (prince|knight|earl) with a spoon / Who set off in a leaking balloon. / He was hungry by ten, / So he stared at his hen,
A (ghost|witch|troll) who had moved to the coast / Set her kitchen on fire making toast. / So she sent for a (whale|snail) / Who arrived with a pail,
My (uncle|brother|grandpa) once sat on a cake / That my (aunt|niece|wife) took a whole week to bake. / She was angry, of course, / So he hid in a horse,
A (robot|badger|lawyer) who longed to be king / Had a crown made of (paper|carrots|buttons) and string. / But it broke in the night, / And he wept at the sight,
A (spider|beetle|weasel) who lived in a chair / Had a quarrel one day with a bear. / It was over a (pie|tie) / And the half of a fly,
There once was a (cook|judge|clown) from Bombay / Whose (piano|umbrella|gorilla) escaped on a tray. / It was chased by a priest / Who was heading due east,
A (barber|banker|jockey) who snored like a drill / Was sent off to a hut on a hill. / But an owl and a (sheep|jeep) / Couldn't get any sleep,
A (girl|queen|bride) with a very long nose / Had it trapped in the end of a hose. / So her (mother|sister|father) brought soap / And a very long rope,
A (hermit|shepherd|soldier) who lived by a well / Kept a (cheese|fish|sock) with a terrible smell. / All the (crows|bees|ducks) in the town / Flew above, and fell down,
