ACORN ACROBAT ACTION ADMIRAL ADVENTURE AGENDA AGENT AHEAD AIRSHIP AISLE AKIN ALARM ALBUM ALCOVE
ALDER ALMANAC ALMOND ALPACA ALPINE ALTITUDE AMBER AMPLE AMULET ANCHOR ANGEL ANIMAL ANKLE ANSWER
ANTENNA ANTHEM ANTIQUE ANTLER ANVIL APPLE APRICOT APRON ARCADE ARCH ARCHER ARCTIC ARENA ARMCHAIR
AROMA ARRIVAL ARROW ARTIST ASCENT ASLEEP ASPEN ATHLETE ATLAS ATTEND ATTIC AUTUMN AVENUE AVOCADO
AWAKE AWARD AWNING AXLE
BACON BADGER BALLOON BANANA BANJO BARLEY BARN BASKET BEACON BEAVER BELL BERRY BIRCH BISCUIT BISON
BLANKET BOILER BONFIRE BOULDER BOXCAR BRAMBLE BRIDGE BROOK BUFFER BUGLE BUTTON
CABIN CABLE CAIRN CALENDAR CALORIES CAMEL CAMERA CAMP CANAL CANDLE CANDLES CANISTER CANOE CANTEEN
CANYON CAPITAL CAPTAIN CAPTURED CARAMEL CARAVAN CARGO CARNIVAL CARPENTER CARPETS CARRIED CARRIER
CARROT CARROTS CARTLOAD CARTONS CARTOON CASCADE CASTLE CATALOG CATEGORY CATTAIL CAVERN CEDAR CENTRAL
CERAMIC CERTAIN CHALET CHALK CHERRY CIDER CINDER CINEMA CINEMATIC CINNAMON CIRCLE CIRCUIT CIRCULAR
CIRCUS CISTERN CITADEL CITADELS CITIZEN CITIZENS CITRUS CIVIC CLIFF CLIMB CLOUD CLOVER COACH COAL
COCOA COMET COPPER CRAG CREEK CROW
DAISY DAMAGED DAMSEL DANCER DANDELION DANGER DANGLED DARING DARKENED DARLING DAWN DAYLIGHT DAYTIME
DEBATE DEBATED DEBATER DEBATES DECADE DECADES DECANTER DECEMBER DECIDED DECIMAL DECIPHER DECLARED
DECODED DECORATED DECORATOR DECOY DEDICATED DEDUCED DEEPEN DEER DEFEATED DEFENDER DEFERRED DEFINED
DEFLECTED DEGREE DELAYED DELEGATE DELETED DELICATE DELIGHT DELIGHTED DELIVER DELIVERED DELIVERIES
DELTA DEMANDED DEMOCRAT DEMOLISHED DENIM DENOTED DENSEST DENTAL DENTIST DENTURES DEPART DEPARTED
DEPARTURES DEPENDED DEPICTED DEPOSIT DEPOSITED DEPOT DEPUTIES DERAILED DERIVED DERRICK DESCENDED
DESCENT DESCRIBED DESERT DESERTED DESERVED DESERVES DESIGN DESIGNED DESIGNER DESIRED DESIRES DESKTOP
DESSERT DESSERTS DESTINED DESTROYER DETACHED DETAIL DETAILED DETECTED DETECTIVE DETECTIVES DETECTOR
DETERGENT DETERMINED DETOUR DETOURED DEVELOP DEVELOPED DEVELOPER DEVICE DEVICES DEVISED DEVOTED
DEVOTES DEVOURED DIALECT DIAMOND DIARY DIESEL DIGITAL DINNER DINNERS DINOSAUR DIPLOMA DIPLOMAT
DIRECT DIRECTED DIRECTOR DISASTER DISCOVER DISTANCES DIVIDED DIVIDER DIVIDES DOCTOR DOLLAR DOLPHIN
DOME DOMINO DOMINOES DONATED DONKEY DONOR DOORBELL DOORSTEP DORMANT DORMOUSE DOUBLE DRAGGED DRAGON
DRAINED DRAMA DRAMATIC DRAWER DRAWINGS DREAM DREAMED DREAMER DRESSED DRESSER DRIFT DRIFTED DRIFTER
DRILLED DRIVER DRIZZLE DRIZZLED DROPLET DROPPED DROVER DRUM DRUMMER DRYER DUET DUNE DUSK DUVET
EAGLE EARTH EAST ECHO ECLAIR ECLIPSE ECOLOGY ECONOMY EDGE EDIBLE EDITION EDITOR EGGPLANT EGGSHELL
ELABORATE ELAPSED ELASTIC ELBOW ELBOWED ELBOWS ELDER ELECT ELECTED ELECTOR ELECTRIC ELECTRON ELEGANT
ELEMENT ELEPHANT ELEVATED ELEVATES ELEVATOR ELEVEN ELIXIR EMBER EMBLEM EMERALD EMERGE EMIGRATED
EMIRATE EMITTED EMOTION EMPEROR EMPIRE ENABLED ENACTED ENAMEL ENCORE ENDLESS ENERGY ENGINE ENGINEER
ENIGMA ENORMOUS ENTER ENVELOPE EPIC EPISODE EQUATOR ERASER ERECTED ERODE ERRAND ERUPT ERUPTED ESCAPE
ESCORT ESSAY ESTATE ESTEEMED ESTUARY ETERNAL ETERNITY ETHICS EVACUATED EVENING EVENT EVERGREEN
EVICTED EVIDENCE EVIDENCES EVIDENT EVOLVE EXIT EXPRESS
FABLE FALCON FARM FEATHER FERN FERRY FIDDLE FIELD FINCH FJORD FLAG FLANNEL FLINT FLOWER FOREST
FOSSIL FREIGHT FROST FROZEN FUNNEL
GALE GALLOP GARDEN GATE GATHER GAZEBO GENERAL GENERATED GENERATOR GENETIC GENTLE GENUINE GEOLOGY
GEYSER GIANT GINGER GLACIER GLEN GNARLED GNOCCHI GNOME GOAT GONDOLA GOPHER GORGE GRANITE GRAVEL
GROVE GUARD GUST
HAMLET HAMMER HAMMOCK HARBOR HARE HARVEST HAWK HAZEL HEATHER HEDGE HELMET HERALD HERMIT HERON HIKER
HILL HILLTOP HOLLOW HONEY HORIZON HORN HOTEL
IBEX ICEBERG ICECAP ICICLE IDEA IDEAL IDIOM IGLOO IMAGE IMPACT INDEX INDIGO INLET INSECT INVENT IRON
ISLAND ITALIC IVORY
KANGAROO KAYAK KEEN KEEPER KELP KENNEL KERNEL KESTREL KETTLE KEYSTONE KILN KINDLE KING KINGDOM KIOSK
KITCHEN KITE KITTEN KLAXON KNIGHT KNITTED KNOCKER KNOLL KNOT KNUCKLE KOALA KOOKABURRA KRAKEN KRILL
LABEL LABORED LACQUER LACQUERED LACROSSE LADDER LADDERS LADY LAGOON LAGOONS LAKE LAMB LAMENTED
LAMINATED LAMP LAMPLIGHT LAMPPOST LAMPSHADE LANDFORM LANDLORD LANDMARK LANDSCAPE LANDSCAPES
LANDSLIDE LANDSLIDES LANGUAGE LANGUAGES LANTERN LANTERNS LANYARD LAPWING LARCH LARGEST LARK LARKSPUR
LASAGNA LASER LASSO LASTING LATCHED LATERAL LATITUDE LATITUDES LATTICE LATTICES LAUREL LAVENDER
LAVISHED LAWYER LEADER LEAF LEATHER LECTURED LECTURER LECTURES LEDGE LEGEND LEGENDS LEGIBLE LEMMING
LEMON LEMONADE LEMONADES LENGTHEN LENIENT LENTIL LEOPARD LESSON LETTER LETTERED LETTERS LETTUCE
LETTUCES LEVEL LEVELED LEVER LEVERAGE LEVITATED LEVITATES LIBERAL LIBRARY LICENSED LICENSES LICHEN
LICORICE LIFEBOAT LILAC LIMESTONE LIMIT LIMITED LINEN LINING LITERAL LITERATE LIVERIES LIZARD LLAMA
LOBSTER LOCAL LOCATED LOCATES LOCKET LODGE LOOKOUT LOOP LOTTERIES LOTTERY LOTUS LUGGAGE LUMBER LUNAR
LYRIC
MACHINE MACHINES MAGAZINE MAGAZINES MAGIC MAGICAL MAGNET MAGNETIC MAMMAL MANAGED MANAGER MANAGES
MANDARIN MANDOLIN MANGO MANKIND MANSION MAPLE MARATHON MARBLE MARCHED MARGARINE MARIGOLD MARINER
MARITIME MARKET MARKETS MARMALADE MARMOT MARRIED MARSH MARSHAL MARVELS MASCOTS MASSIVE MASTERED
MATADOR MATCHED MATERIAL MATINEE MATTRESS MATURED MEADOW MEANDER MEDAL MEDICAL MEDICINE MEDICINES
MEDIEVAL MEDITATED MELODIC MELODIES MELODY MELON MEMORIAL MEMORIES MENTION MERCHANT MERMAID MESSAGES
MESSENGER METAL METALLIC METAPHOR METEOR METEORIC MIDDLE MILL MINERAL MINERALS MINIATURE MINISTER
MINSTREL MINT MINUTE MINUTES MIRROR MIST MITTEN MODEL MODERATE MODULES MOLECULE MOMENT MOMENTS
MONARCH MONITOR MONSTER MONUMENT MOON MOOSE MOSAIC MOSS MOTIVATED MOTOR MOTORBOAT MOTORIST MOUNTAIN
MUFFIN MULE MUSEUM MUSIC
NAMELESS NAMEPLATE NAMESAKE NAPKIN NAPKINS NARRATED NARRATES NARRATIVE NARRATOR NARROW NARROWED
NATION NATIONAL NATIVE NATIVES NATURAL NATURE NAVIGATED NAVIGATES NAVIGATOR NAVY NEBULA NECKLACE
NECKLACES NECTAR NECTARINE NEEDLE NEGATIVE NEGATIVES NEGLECTED NEGOTIATED NEPHEW NEST NESTLED
NETBALL NETTLES NETWORK NETWORKS NEUTRAL NIBBLE NICKEL NICKNAMES NIGHT NIMBLE NINETEEN NITRATE
NITROGEN NOBLE NOCTURNAL NOISELESS NOISIEST NOISILY NOMAD NOMADIC NOMINAL NOMINATED NOMINATES NOODLE
NOON NORMAL NORTH NORTHERN NORTHWARD NOTABLE NOTEBOOK NOTICE NOTICED NOTICES NOTIFIED NOVEL NOVELIST
NOVEMBER NOVICES NUGGET NUMBER NUMERAL NURSERY NUTMEG NYLON
OASIS OATMEAL OBJECT OBLONG OCEAN OCTAVE OCTOBER OCTOPUS OFFICE OFTEN OGRE OILCAN OLDEN OLIVE OMELET
ONION OPAL OPENER OPERA OPINION ORANGE ORBIT ORCHARD ORCHID ORGAN ORIGIN OSPREY OTHER OTTER OUTLET
OUTPOST OVEN OWLET OYSTER
PADDLE PALACE PANCAKES PANDA PANORAMA PANORAMIC PANTHER PANTRIES PAPER PARADE PARADES PARAGON
PARAKEET PARALLEL PARASOL PARCEL PARCELS PARENTS PARROT PARROTS PARTICLE PARTIES PARTNER PASSAGES
PASSENGER PASSPORT PASTEL PASTRIES PASTURE PASTURES PATH PATIENT PATROLLED PATTERN PEAK PEBBLE PEDAL
PEDESTAL PELICAN PENCIL PENDULUM PENGUIN PENNANT PENTAGON PEPPER PERCHED PERFORM PERFUMES PERMITTED
PERSONAL PETAL PETUNIA PICNIC PIGEON PILLOW PILOT PINE PIONEER PIRATES PISTON PLANET PLATEAU PLUM
POCKET POLAR POND POPPY PORCUPINE PORRIDGE PORTABLE PORTAL PORTER PORTRAIT POSITION POSTCARD POSTMAN
POTATO POTATOES POTENTIAL POTTERY PRETZEL PRISM PUFFIN PUMPKIN PUZZLE
RABBIT RADAR RADIATOR RADICAL RADIO RADISH RADISHES RAIL RAIN RAINBOW RAISIN RAMBLE RAMBLER RAMPART
RAMPARTS RANGER RANSACK RAPID RASCAL RATIONAL RATTLED RAVEN RAVINE RAVINES REASON REBATES REBEL
REBOUND REBUILT RECEIVED RECEIVER RECEIVES RECIPE RECIPES RECITAL RECITED RECORD RECORDED RECORDER
RECOVERED RECTANGLE REDEEMED REDESIGNED REDIRECT REDUCED REDUCES REDWOOD REED REFEREE REFINED
REFLECTED REFLECTOR REFORM REFRESHED REGAL REGARDED REGATTA REGIMENT REGION REGIONAL REGISTER
REGISTERED REGRETS REGULAR REGULATED REGULATOR REINDEER RELATED RELATES RELATIVE RELATIVES RELAXED
RELAY RELAYED RELEASED RELEASES RELIABLE RELIC RELIEVED REMAINDER REMAINED REMARK REMARKED REMEDIES
REMEDY REMEMBER REMEMBERED REMINDED REMINDER REMOTE REMOTEST REMOVAL REMOVED REMOVES RENDERED
RENEWAL RENEWED RENOVATED RENOVATES RENOWNED RENTALS REPAIR REPAIRED REPEATED REPEATS REPLACED
REPLACES REPLICA REPLIED REPORTED REPORTER REPORTS REPTILE REPTILES REPUBLIC RESCUE RESCUED RESCUER
RESEARCH RESERVED RESERVES RESERVOIR RESIDENT RESOLVED RESORT RESORTS RESOURCES RESPECTED RESPONDED
RESTART RESTORED RESTORES RETAILER RETAINED RETIRED RETIRES RETRACED RETREAT RETREATS RETRIEVED
RETRIEVER RETURN RETURNED REVEAL REVEALED REVENUE REVERSAL REVERSE REVERSED REVERSES REVIEWER
REVISED REVIVAL REVIVED REVOLVED REVOLVES REWARD RHUBARB RHYTHM RIBBON RIDDLE RIDGE RIPPLE RIVER
ROAD ROBIN ROCK ROCKET RODEO ROLLER ROMANTIC ROOF ROOSTER ROPE ROSETTES ROTATED ROTATES ROTATION
ROTOR ROWAN RUBBLE RUDDER RUNNER RUST RUSTIC
SADDLE SAFARI SALAD SALARIES SALMON SALUTED SAMPLES SAND SANDAL SANDALS SANDPIPER SANDSTONE
SANDSTORM SARDINES SATCHEL SATELLITE SATELLITES SATISFIED SAVANNA SCARF SCARLET SCENIC SCOOTER
SEASON SECLUDED SECONDS SECRET SECRETS SECTION SECURED SECURES SEDATED SEDIMENT SEESAW SELECTED
SELECTOR SEMAPHORE SEMESTER SEMINAR SENATOR SENSIBLE SENTENCE SENTENCES SENTINEL SEPARATED SEPARATES
SEPTEMBER SERENADE SERENADED SERENADES SERPENT SERVANT SERVICED SERVICES SETTLED SETTLER SEVENTEEN
SEVENTH SEVERAL SHADOW SHEEP SHELTER SHOVEL SIDING SIERRA SIGNAL SIGNALED SIGNATURE SILENCED
SILENCES SILVER SIMILAR SIMULATED SINCERE SIREN SITUATED SKATED SKATER SKELETON SKETCH SKILLET
SKIPPER SKYLINE SLALOM SLANTED SLATE SLED SLEEPER SLEEVES SLENDER SLIPPED SLIPPER SLITHER SLOGANS
SLOPE SMOKE SNAPPED SNAPSHOT SNIFFED SNORKEL SNOW SNOWDROP SNOWFLAKES SNOWMAN SNOWSTORM SODA SOFA
SOLAR SOLDIER SONATAS SONNET SPANNER SPARK SPATULA SPECIAL SPIDER SPINNER SPIRAL SPIRITS SPONGES
SPOTTED SPRING SPRUCE STABLE STABLES STADIUM STAMPEDE STAMPEDED STANDARD STAPLER STARLIT STARTED
STARTER STARTLED STATION STATIONED STATUES STEAM STEAMBOAT STEAMED STEAMER STEEPLE STEEPLES STELLAR
STENCIL STEWARD STICKER STIRRED STITCHED STOCKADE STOKER STOMPED STONE STOPPED STOPPER STORIES STORM
STORYTELLER STRAIGHTEN STRANDED STRANGER STREAM STREAMER STREETS STRETCHED STRETCHER STRIPED STRIPES
STROLLER STRONGER STRUCTURES STUDENT STUDIED STUMBLED SUGAR SUMMER SUMMIT SUNLIT SUNSET SUPERB
SUPPORTED SURFACES SURPRISES SWALLOW SWALLOWED SWAN SWEATER SWEETENED SWEETER SWIMMER SWITCH
SWITCHED SWOOPED SYRUP SYSTEM
TABLE TABLET TABLETS TACTICS TAILOR TALENT TALENTED TALISMAN TALON TANDEM TANGERINE TANGLED TANGO
TANKARD TANTRUM TAPERED TARGETS TARTLET TAVERN TEAPOT TECHNICAL TELEGRAM TELEGRAPH TELEPHONE
TELEPHONED TELEPHONES TELESCOPE TELESCOPES TELEVISED TEMPERED TEMPEST TEMPLATE TEMPLE TEMPLES
TEMPTED TENANTS TENDER TENDRIL TENNIS TENSION TENT TENTACLE TENTACLES TERMINAL TERMITES TERRACE
TERRACED TERRACES TERRAIN TERRAPIN TERRIER TERRIFIC TESTAMENT TETHERED THEATER THIMBLE THISTLE
THUNDER TICKET TICKETS TICKLED TIGER TIMBER TIMBERED TIMEPIECE TIMETABLE TIMETABLES TINKERED TINKLED
TINSEL TITANIC TOFFEE TOLERATED TOMATO TOMATOES TONIGHT TOPIC TOPICAL TOPMOST TOPPLED TORCH TORCHES
TORNADO TORNADOES TORPEDO TORRENT TORTILLA TORTOISE TORTOISES TOTALED TOTTERED TOWER TRACK TRACKER
TRACTOR TRAFFIC TRAIL TRAILER TRAIN TRAINED TRAINER TRAM TRAMCAR TRAMPLED TRANSFORM TRANSLATED
TRANSLATOR TRANSMIT TRANSPORT TRAVEL TRAVELED TRAVELER TRAVERSES TREASURED TREASURES TREATED TREETOP
TRELLIS TREMBLED TRESTLE TRESTLES TRIANGLE TRIANGLES TRIBUNAL TRIBUTES TRICKLED TRIMMED TRINKET
TRIPLET TROLLEY TROMBONE TROMBONES TROPIC TROPICAL TROTTED TROUBLED TROUT TRUMPET TRUMPETER TRUMPETS
TRUSTED TULIP TUNDRA TUNNEL TURBAN TURBINES TURNIP TURNOVER TURRETS TURTLES TUTORIAL TWISTER TYPHOON
UKULELE ULTRA UMBER UMPIRE UNCLE UNDER UNICORN UNIFORM UNION UNISON UNIT UPHILL UPLAND UPPER URBAN
URCHIN USEFUL USHER UTENSIL UTMOST
WAFFLE WAGON WALKER WALNUT WALRUS WANDER WATER WEASEL WEATHER WEDDING WELCOME WESTERN WHEEL WHISTLE
WILLOW WIND WINDOW WINTER WIZARD WOLF WOMBAT WONDER WOOD WOODLAND WORKER WREN
YACHT YARD YARN YARROW YAWNING YEAR YEARBOOK YEARLING YEAST YELLOW YESTERDAY YETI YIELDED YODEL
YOGURT YONDER YOUNG YOUTH
ZEBRA ZENITH ZEPHYR ZERO ZIGZAG ZINC ZIPPER
