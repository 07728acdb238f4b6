INK Squid's defense
OWL Night hooter
TEA Afternoon brew
OAR Rower's blade
ELM Shade tree
ICE Rink surface
ANT Picnic pest
EEL Slippery fish
SEA Salty expanse
ART Gallery fare
NET Court divider
ORE Miner's find
SUN Nearest star
MAP Atlas page
PEN Ink dispenser
RYE Deli bread
EAR Corn unit
TOE Sock filler
AXE Log splitter
DEN Fox's home
GEM Cut stone
HAT Head topper
LID Jar topper
CAT Mouser
MAZE Hedge puzzle
CLUE Sleuth's lead
FOLD Origami step
PAGE Side of a leaf
REAM 500 sheets
ECHO Canyon reply
NEST Twiggy home
TIDE Moon's pull
ARIA Opera solo
OVEN Baker's box
ROSE Thorny bloom
STAR Night twinkler
LAKE Inland water
IRON Crease remover
DUNE Sand hill
EAST Sunrise side
KITE Flier on a string
OBOE Double reed
SALT Pepper's partner
YARN Knitter's ball
PRESS Printing machine
PLATE Dinner dish
STAMP Envelope corner
PAPER Rock beater
OTTER River swimmer
EASEL Canvas stand
ATLAS Book of maps
LEMON Sour citrus
RIVER Delta maker
TRAIN Rail ride
OCEAN Pacific, for one
ACORN Oak seed
NORTH Compass point
SNAIL Slow mover
HERON Tall wader
TIGER Striped cat
EAGLE Two under par
ONION Tearful bulb
CORAL Reef builder
DAISY Chain flower
RIDDLE Sphinx's poser
STAPLE Wire fastener
ANSWER It's in the back
EDITOR Copy chief
PENCIL Solver's tool
ERASER Mistake remover
LETTER Square filler
GARDEN Plot with beds
ISLAND Castaway's home
CASTLE Rook
ORANGE Fruit and color
TEAPOT Spouted vessel
NEEDLE Haystack find
SONNET Fourteen lines
POSTAGE Mailing cost
LANTERN Camp light
COMPASS It points north
ORCHARD Apple grove
ANAGRAM Mixed letters
PRINTER Press operator
TREASON High crime
RAINBOW Colorful arc
OSTRICH Largest bird
EMERALD Green gem
MAGAZINE Glossy read
SOLUTION Puzzle's end
ENVELOPE Letter holder
TREASURE X marks it
MINOTAUR Maze dweller
ELEPHANT Trunk owner
ALPHABET A to Z
LABYRINTH Cretan puzzle
CROSSWORD This, for one
SIGNATURE Folded batch
TELESCOPE Stargazer's aid
NEWSSTAND Magazine stall
