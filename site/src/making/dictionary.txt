ACORN ACROBAT ACTION ADMIRAL ADVENTURE AGENDA AGENT AHEAD AIRSHIP AISLE AKIN ALARM ALBUM ALCOVE
ALDER ALMANAC ALMOND ALPACA ALPINE ALTITUDE AMBER AMPLE AMULET ANCHOR ANGEL ANIMAL ANKLE ANSWER
ANTENNA ANTHEM ANTIQUE ANTLER ANVIL APPLE APRICOT APRON ARCADE ARCH ARCHER ARCTIC ARENA ARMCHAIR
AROMA ARRIVAL ARROW ARTIST ASCENT ASLEEP ASPEN ATHLETE ATLAS ATTEND ATTIC AUTUMN AVENUE AVOCADO
AWAKE AWARD AWNING AXLE
BACON BADGER BALLOON BANANA BANJO BARLEY BARN BASKET BEACON BEAVER BELL BERRY BIRCH BISCUIT BISON
BLANKET BOILER BONFIRE BOULDER BOXCAR BRAMBLE BRIDGE BROOK BUFFER BUGLE BUTTON
CABIN CABLE CAIRN CALENDAR CALORIES CAMEL CAMERA CAMP CANAL CANDLE CANDLES CANISTER CANOE CANTEEN
CANYON CAPITAL CAPTAIN CAPTURED CARAMEL CARAVAN CARGO CARNIVAL CARPENTER CARPETS CARRIED CARRIER
CARROT CARROTS CARTLOAD CARTONS CARTOON CASCADE CASTLE CATALOG CATEGORY CATTAIL CAVERN CEDAR CENTRAL
CERAMIC CERTAIN CHALET CHALK CHERRY CIDER CINDER CINDERS CINEMA CINEMAS CINEMATIC CINNAMON CIRCLE
CIRCLES CIRCUIT CIRCUITS CIRCULAR CIRCULATED CIRCULATES CIRCUS CISTERN CITADEL CITADELS CITATION
CITATIONS CITIZEN CITIZENS CITRUS CIVIC CLIFF CLIMB CLOUD CLOVER COACH COAL COCOA COMET COPPER CRAG
CREEK CROW
DAISY DAMAGED DAMSEL DANCER DANDELION DANGER DANGLED DARING DARKENED DARLING DAWN DAYLIGHT DAYTIME
DEBATE DEBATED DEBATER DEBATES DEBONAIR DECADE DECADES DECANTER DECANTERS DECEMBER DECIDED DECIMAL
DECIMALS DECIPHER DECISION DECKCHAIR DECLARED DECLARES DECODED DECORATED DECORATES DECORATOR DECOY
DEDICATED DEDICATES DEDUCED DEEPEN DEER DEFEATED DEFENDER DEFERRED DEFINED DEFINITION DEFLECTED
DEGREE DELAYED DELEGATE DELEGATES DELETED DELICACIES DELICATE DELIGHT DELIGHTED DELIVER DELIVERED
DELIVERIES DELTA DEMANDED DEMOCRAT DEMOCRATIC DEMOLISHED DENIM DENOMINATOR DENOTED DENSEST DENTAL
DENTIST DENTURES DEPART DEPARTED DEPARTMENTS DEPARTURES DEPENDED DEPICTED DEPOSIT DEPOSITED DEPOSITS
DEPOT DEPUTIES DERAILED DERIVED DERIVES DERRICK DESCENDED DESCENT DESCRIBED DESCRIBES DESERT
DESERTED DESERVED DESERVES DESIGN DESIGNED DESIGNER DESIRED DESIRES DESKTOP DESOLATE DESSERT
DESSERTS DESTINED DESTROYER DETACHED DETAIL DETAILED DETECTED DETECTIVE DETECTIVES DETECTOR
DETERGENT DETERMINED DETERMINES DETONATOR DETOUR DETOURED DEVELOP DEVELOPED DEVELOPER DEVIATES
DEVICE DEVICES DEVISED DEVOTED DEVOTES DEVOTION DEVOURED DIALECT DIAMOND DIARY DIESEL DIGITAL DINNER
DINNERS DINOSAUR DIPLOMA DIPLOMAT DIRECT DIRECTED DIRECTOR DISASTER DISCOVER DISTANCES DIVIDED
DIVIDER DIVIDES DOCTOR DOLLAR DOLPHIN DOME DOMINO DOMINOES DONATED DONKEY DONOR DOORBELL DOORSTEP
DORMANT DORMOUSE DOUBLE DRAFTSMAN DRAGGED DRAGON DRAGONS DRAINAGE DRAINED DRAINPIPES DRAMA DRAMATIC
DRAWBRIDGES DRAWER DRAWINGS DREAM DREAMED DREAMER DRESSED DRESSER DRIBBLES DRIFT DRIFTED DRIFTER
DRIFTERS DRILLED DRIVER DRIVEWAYS DRIZZLE DRIZZLED DRIZZLES DROPLET DROPLETS DROPPED DROVER DROWSIER
DRUM DRUMMER DRYER DUET DUNE DUSK DUVET
EAGLE EARTH EAST ECHO ECLAIR ECLIPSE ECOLOGY ECONOMY EDGE EDIBLE EDITION EDITOR EGGPLANT EGGSHELL
ELABORATE ELAPSED ELASTIC ELBOW ELBOWED ELBOWS ELDER ELECT ELECTED ELECTOR ELECTRIC ELECTRON ELEGANT
ELEMENT ELEPHANT ELEVATED ELEVATES ELEVATOR ELEVEN ELIXIR EMBER EMBLEM EMERALD EMERGE EMIGRATED
EMIGRATES EMINENT EMIRATE EMISSION EMITTED EMOTION EMPEROR EMPIRE ENABLED ENACTED ENAMEL ENCORE
ENDLESS ENERGY ENGINE ENGINEER ENIGMA ENIGMATIC ENORMOUS ENTER ENVELOPE EPIC EPISODE EQUATOR ERASER
ERECTED ERODE ERRAND ERUDITE ERUPT ERUPTED ERUPTION ERUPTIONS ESCAPE ESCORT ESSAY ESTATE ESTEEMED
ESTUARY ETERNAL ETERNITY ETHICS EVACUATED EVENING EVENT EVERGREEN EVICTED EVIDENCE EVIDENCES EVIDENT
EVOLVE EXIT EXPRESS
FABLE FALCON FARM FEATHER FERN FERRY FIDDLE FIELD FINCH FJORD FLAG FLANNEL FLINT FLOWER FOREST
FOSSIL FREIGHT FROST FROZEN FUNNEL
GALE GALLOP GARDEN GATE GATHER GAZEBO GENERAL GENERATED GENERATOR GENETIC GENTLE GENUINE GEOLOGY
GEYSER GIANT GINGER GLACIER GLEN GNARLED GNOCCHI GNOME GOAT GONDOLA GOPHER GORGE GRANITE GRAVEL
GROVE GUARD GUST
HAMLET HAMMER HAMMOCK HARBOR HARE HARVEST HAWK HAZEL HEATHER HEDGE HELMET HERALD HERMIT HERON HIKER
HILL HILLTOP HOLLOW HONEY HORIZON HORN HOTEL
IBEX ICEBERG ICECAP ICICLE IDEA IDEAL IDIOM IGLOO IMAGE IMPACT INDEX INDIGO INLET INSECT INVENT IRON
ISLAND ITALIC IVORY
KANGAROO KAYAK KEEN KEEPER KELP KENNEL KERNEL KESTREL KETTLE KEYSTONE KILN KINDLE KING KINGDOM KIOSK
KITCHEN KITE KITTEN KLAXON KNIGHT KNITTED KNOCKER KNOLL KNOT KNUCKLE KOALA KOOKABURRA KRAKEN KRILL
LABEL LABORED LACEWORK LACQUER LACQUERED LACROSSE LADDER LADDERS LADY LAGOON LAGOONS LAKE LAMB
LAMENTED LAMINATED LAMP LAMPLIGHT LAMPPOST LAMPSHADE LANCETS LANDFORM LANDLADIES LANDLORD LANDMARK
LANDOWNER LANDSCAPE LANDSCAPES LANDSLIDE LANDSLIDES LANGUAGE LANGUAGES LANTERN LANTERNS LANYARD
LAPWING LARCH LARCHES LARGEST LARK LARKSPUR LASAGNA LASER LASSO LASSOED LASTING LATCHED LATECOMER
LATERAL LATERALS LATHERED LATITUDE LATITUDES LATTICE LATTICES LAUREL LAVENDER LAVISHED LAVISHES
LAWYER LEADER LEAF LEATHER LECTURED LECTURER LECTURES LEDGE LEGEND LEGENDS LEGIBLE LEMMING LEMON
LEMONADE LEMONADES LENGTHEN LENGTHENS LENIENT LENTIL LENTILS LEOPARD LESSON LETTER LETTERED LETTERS
LETTUCE LETTUCES LEVEL LEVELED LEVER LEVERAGE LEVIATHAN LEVITATED LEVITATES LIBERAL LIBRARY LICENSED
LICENSES LICHEN LICORICE LIFEBOAT LILAC LIMESTONE LIMIT LIMITED LINEN LINING LITERAL LITERATE
LIVERIES LIZARD LLAMA LOBSTER LOCAL LOCATED LOCATES LOCKET LODGE LOOKOUT LOOP LOTTERIES LOTTERY
LOTUS LUGGAGE LUMBER LUNAR LYRIC
MACHINE MACHINES MAGAZINE MAGAZINES MAGIC MAGICAL MAGNET MAGNETIC MAMMAL MANAGED MANAGER MANAGES
MANDARIN MANDOLIN MANGO MANKIND MANSION MAPLE MARATHON MARATHONS MARBLE MARBLES MARCHED MARGARINE
MARIGOLD MARIGOLDS MARINER MARIONETTES MARITIME MARKET MARKETS MARMALADE MARMALADES MARMOT MARMOTS
MARRIED MARSH MARSHAL MARSHALS MARVELS MASCOTS MASSIVE MASTERED MATADOR MATCHED MATERIAL MATINEE
MATTRESS MATURED MEADOW MEANDER MEDAL MEDICAL MEDICINE MEDICINES MEDIEVAL MEDITATED MELODIC MELODIES
MELODY MELON MEMORIAL MEMORIES MENTION MERCHANT MERMAID MESSAGES MESSENGER METAL METALLIC METAPHOR
METEOR METEORIC MIDDLE MILL MINERAL MINERALS MINIATURE MINISTER MINSTREL MINT MINUTE MINUTES MIRROR
MIST MITTEN MODEL MODERATE MODULES MOLECULE MOMENT MOMENTS MONARCH MONITOR MONSTER MONUMENT MOON
MOOSE MOSAIC MOSS MOTIVATED MOTOR MOTORBOAT MOTORIST MOUNTAIN MUFFIN MULE MURMURED MUSEUM MUSIC
NAMELESS NAMEPLATE NAMESAKE NAPKIN NAPKINS NARRATED NARRATES NARRATIVE NARRATOR NARROW NARROWED
NATION NATIONAL NATIVE NATIVES NATURAL NATURE NAVIGATED NAVIGATES NAVIGATOR NAVY NEBULA NECKLACE
NECKLACES NECTAR NECTARINE NEEDLE NEGATIVE NEGATIVES NEGLECTED NEGOTIATED NEPHEW NEST NESTLED
NETBALL NETBALLS NETTLED NETTLES NETWORK NETWORKS NEUTRAL NIBBLE NICKEL NICKNAMES NIGHT NIMBLE
NINETEEN NITRATE NITROGEN NOBLE NOCTURNAL NOISELESS NOISEMAKER NOISIER NOISIEST NOISILY NOMAD
NOMADIC NOMINAL NOMINATED NOMINATES NOMINATION NOODLE NOON NORMAL NORMALIZED NORTH NORTHERN
NORTHERNER NORTHWARD NOTABLE NOTATION NOTCHES NOTEBOOK NOTEPAD NOTICE NOTICED NOTICES NOTIFIED
NOTIONS NOVEL NOVELIST NOVEMBER NOVICES NUGGET NUMBER NUMERAL NURSERY NUTMEG NYLON
OASIS OATMEAL OBJECT OBLONG OCEAN OCTAVE OCTOBER OCTOPUS OFFICE OFTEN OGRE OILCAN OLDEN OLIVE OMELET
ONION OPAL OPENER OPERA OPINION ORANGE ORBIT ORCHARD ORCHID ORGAN ORIGIN OSPREY OTHER OTTER OUTLET
OUTPOST OVEN OWLET OYSTER
PADDLE PALACE PANCAKES PANDA PANORAMA PANORAMIC PANTHER PANTRIES PAPER PARADE PARADES PARAGON
PARAKEET PARALLEL PARASOL PARCEL PARCELS PARENTS PARROT PARROTS PARTICLE PARTIES PARTNER PASSAGES
PASSENGER PASSPORT PASTEL PASTRIES PASTURE PASTURES PATH PATIENT PATROLLED PATTERN PEAK PEBBLE PEDAL
PEDESTAL PELICAN PENCIL PENDULUM PENGUIN PENNANT PENTAGON PEPPER PERCHED PERFORM PERFUMES PERMITTED
PERSONAL PETAL PETUNIA PICNIC PIGEON PILLOW PILOT PINE PIONEER PIRATES PISTON PLANET PLATEAU PLUM
POCKET POLAR POND POPPY PORCELAIN PORCUPINE PORCUPINES PORRIDGE PORTABLE PORTAL PORTALS PORTER
PORTHOLES PORTION PORTRAIT PORTRAITS POSITION POSTCARD POSTMAN POTATO POTATOES POTENTIAL POTHOLES
POTIONS POTTERY PRETZEL PRISM PUFFIN PUMPKIN PUZZLE
RABBIT RACCOON RACCOONS RACEHORSES RACKETS RADAR RADIATES RADIATION RADIATOR RADIATORS RADICAL RADIO
RADISH RADISHES RAIL RAIN RAINBOW RAISIN RALLIES RAMBLE RAMBLER RAMPART RAMPARTS RANGER RANSACK
RAPID RASCAL RATCHET RATCHETS RATIONAL RATIONS RATTLED RATTLES RAVEN RAVINE RAVINES REASON REBATES
REBEL REBELLION REBOUND REBUILT REBUTTAL RECEIVED RECEIVER RECEIVES RECEPTION RECIPE RECIPES RECITAL
RECITALS RECITED RECLINER RECORD RECORDED RECORDER RECOVERED RECTANGLE RECYCLES REDEEMED REDEEMER
REDESIGNED REDIRECT REDOUBLES REDUCED REDUCES REDUCTION REDWOOD REED REELECTED REFEREE REFINED
REFINER REFLECTED REFLECTION REFLECTOR REFORM REFRESHED REFRESHER REFUSAL REFUTES REGAL REGARDED
REGATTA REGATTAS REGIMENT REGION REGIONAL REGIONS REGISTER REGISTERED REGRETS REGULAR REGULATED
REGULATES REGULATOR REHEARSAL REHEARSALS REHEARSES REHEATED REINDEER REINFORCES REINSTATES
REINVENTED REKINDLED REKINDLES RELATED RELATES RELATION RELATIONS RELATIVE RELATIVES RELAXED RELAY
RELAYED RELEASED RELEASES RELIABLE RELIC RELIEVED RELIEVES RELOCATES REMAINDER REMAINED REMARK
REMARKED REMEDIAL REMEDIES REMEDY REMEMBER REMEMBERED REMINDED REMINDER REMOTE REMOTEST REMOVAL
REMOVED REMOVER REMOVES RENAMES RENDERED RENEWAL RENEWED RENOUNCES RENOVATED RENOVATES RENOVATOR
RENOWNED RENTALS REPAIR REPAIRED REPAIRMAN REPEATED REPEATS REPLACED REPLACES REPLICA REPLIED
REPORTED REPORTER REPORTS REPOSES REPRODUCES REPTILE REPTILES REPUBLIC RESCUE RESCUED RESCUER
RESEARCH RESEMBLES RESERVED RESERVES RESERVOIR RESIDENT RESOLVED RESOLVES RESONATES RESORT RESORTS
RESOURCES RESPECTED RESPIRATOR RESPONDED RESTART RESTARTS RESTORED RESTORES RETAILER RETAINED
RETALIATES RETELLER RETICENT RETIRED RETIRES RETRACED RETRACES RETREAT RETREATS RETRIEVED RETRIEVER
RETURN RETURNED REVEAL REVEALED REVELATION REVELER REVENUE REVERSAL REVERSE REVERSED REVERSES
REVIEWER REVISED REVISES REVISION REVIVAL REVIVALS REVIVED REVOLVED REVOLVES REWARD REWARDED
REWRITES REWRITTEN RHUBARB RHYTHM RIBBON RIDDLE RIDGE RIPPLE RIVER ROAD ROBIN ROCK ROCKET RODEO
ROLLER ROMANTIC ROOF ROOSTER ROPE ROSETTES ROTATED ROTATES ROTATION ROTATIONS ROTOR ROTUNDA ROTUNDAS
ROWAN RUBBLE RUDDER RUNNER RUST RUSTIC
SADDLE SAFARI SALAD SALARIES SALMON SALUTED SAMPLES SAND SANDAL SANDALS SANDPIPER SANDSTONE
SANDSTORM SARDINES SATCHEL SATELLITE SATELLITES SATISFIED SAVANNA SCARF SCARLET SCENIC SCIENCES
SCIENTIFIC SCISSORS SCOOTER SEASON SECLUDED SECONDS SECRET SECRETIVE SECRETS SECTION SECTIONAL
SECURED SECURES SEDATED SEDATION SEDATIVES SEDIMENT SEESAW SEGMENT SEGMENTED SEGMENTS SEISMIC
SEIZURES SELECTED SELECTION SELECTOR SELFLESS SEMAPHORE SEMESTER SEMICIRCLES SEMIFINAL SEMINAR
SEMITONES SENATES SENATOR SENSATION SENSATIONS SENSIBLE SENTENCE SENTENCES SENTINEL SENTINELS
SEPARATED SEPARATES SEPARATOR SEPTEMBER SERENADE SERENADED SERENADES SERPENT SERPENTINE SERRATED
SERVANT SERVICED SERVICES SESSION SESSIONS SETTLED SETTLEMENT SETTLER SETTLES SEVENTEEN SEVENTH
SEVENTIES SEVERAL SEVERED SHADOW SHEEP SHELTER SHOVEL SIDING SIERRA SIGNAL SIGNALED SIGNATURE
SILENCED SILENCES SILVER SIMILAR SIMULATED SINCERE SIREN SITUATED SKATED SKATER SKELETON SKETCH
SKILLET SKIPPER SKYLINE SLACKER SLALOM SLALOMS SLAMMED SLANTED SLAPPED SLATE SLED SLEDGES SLEEPER
SLEEVELESS SLEEVES SLENDER SLIMMER SLINGSHOT SLINGSHOTS SLIPKNOT SLIPKNOTS SLIPPED SLIPPER SLITHER
SLOGANS SLOPE SLOTTED SLOWPOKES SMALLEST SMARTER SMARTEST SMASHED SMOKE SMOKESTACK SMOLDER SMOOTHED
SMOOTHER SMUGGLER SNAPDRAGON SNAPPED SNAPPER SNAPSHOT SNAPSHOTS SNATCHED SNEAKER SNEEZED SNIFFED
SNIFFLES SNIPPET SNIPPETS SNORKEL SNORKELS SNOW SNOWBOARD SNOWDROP SNOWDROPS SNOWFLAKES SNOWMAN
SNOWMOBILES SNOWPLOWS SNOWSTORM SODA SOFA SOLAR SOLDIER SOLITUDE SOLUTION SONATAS SONNET SORCERER
SPANGLES SPANIEL SPANIELS SPANNER SPARK SPARKLED SPARKLER SPARKLES SPARROWS SPATTER SPATULA SPEAKER
SPECIAL SPECIALS SPECIFIC SPECKLED SPECKLES SPECTATOR SPECTRUM SPEEDBOAT SPIDER SPINACH SPINDLES
SPINNAKER SPINNER SPIRAL SPIRALS SPIRITED SPIRITS SPLENDID SPLINTER SPOILER SPONGES SPOONFULS
SPORADIC SPORTSMAN SPOTTED SPOTTER SPRING SPRUCE STABLE STABLES STADIUM STAIRCASES STALACTITES
STALLION STALLIONS STAMPEDE STAMPEDED STAMPEDES STANDARD STAPLER STARGAZER STARLIT STARSHIPS STARTED
STARTER STARTLED STARTLES STATION STATIONED STATIONS STATUES STEAM STEAMBOAT STEAMBOATS STEAMED
STEAMER STEAMSHIPS STEEPER STEEPLE STEEPLES STELLAR STENCIL STENCILS STEPFATHER STEPLADDER
STEPMOTHER STEWARD STICKER STIMULATES STINGER STIPULATES STIRRED STIRRUPS STITCHED STITCHES STOCKADE
STOKER STOMPED STONE STONEMASON STOPPAGES STOPPED STOPPER STORAGES STORIES STORM STORYTELLER
STOVEPIPES STOWAWAYS STRADDLES STRAIGHTEN STRAINER STRANDED STRANGER STRATAGEM STRATEGIC STREAM
STREAMER STREAMLINES STREETS STRETCHED STRETCHER STRIPED STRIPES STROLLER STRONGER STRUCTURES
STRUDEL STRUGGLES STRUMMER STUDENT STUDIED STUDIOS STUMBLED STUNNER STURDIER STURGEON SUCCEEDED
SUCCESS SUCCESSES SUGAR SUMMER SUMMIT SUNBATHER SUNBEAMS SUNDIAL SUNDIALS SUNFLOWER SUNLIT SUNRISES
SUNSET SUNSETS SUNSHINE SUPERB SUPERMARKET SUPERVISES SUPPLIER SUPPORTED SUPPORTER SUPPORTS SURFACES
SURFBOARD SURGEON SURPRISED SURPRISES SURRENDER SWALLOW SWALLOWED SWAN SWEATER SWEETENED SWEETER
SWIMMER SWITCH SWITCHED SWOOPED SWORDSMAN SYRUP SYSTEM
TABLE TABLET TABLETS TACTICS TAILOR TALENT TALENTED TALISMAN TALON TAMBOURINE TAMBOURINES TANDEM
TANGERINE TANGLED TANGO TANKARD TANTRUM TAPERED TARANTULA TARGETS TARPAULIN TARPAULINS TARTLET
TAVERN TEAPOT TECHNICAL TELEGRAM TELEGRAPH TELEPHONE TELEPHONED TELEPHONES TELEPHOTO TELEPORT
TELESCOPE TELESCOPES TELEVISED TELEVISES TEMPERED TEMPEST TEMPLATE TEMPLATES TEMPLE TEMPLES TEMPORAL
TEMPTED TENANTS TENDER TENDERER TENDRIL TENEMENTS TENNIS TENSION TENT TENTACLE TENTACLES TENTATIVE
TERMINAL TERMINALS TERMINUS TERMITES TERRACE TERRACED TERRACES TERRAIN TERRAPIN TERRAPINS TERRIER
TERRIFIC TESTAMENT TETHERED THEATER THIMBLE THISTLE THUNDER TICKET TICKETS TICKLED TIGER TIMBER
TIMBERED TIMEPIECE TIMETABLE TIMETABLES TINKERED TINKLED TINSEL TITANIC TOFFEE TOLERATED TOMATO
TOMATOES TONIGHT TOPIC TOPICAL TOPMOST TOPPLED TORCH TORCHES TORNADO TORNADOES TORNADOS TORPEDO
TORRENT TORTILLA TORTOISE TORTOISES TOTALED TOTTERED TOWER TRACK TRACKER TRACTION TRACTOR TRADITION
TRAFFIC TRAIL TRAILER TRAIN TRAINED TRAINER TRAM TRAMCAR TRAMPLED TRAMPOLINES TRANSFER TRANSFORM
TRANSISTOR TRANSLATED TRANSLATES TRANSLATOR TRANSMIT TRANSPORT TRANSPORTS TRAPEZES TRAVEL TRAVELED
TRAVELER TRAVERSES TREASURED TREASURER TREASURES TREATED TREETOP TREETOPS TRELLIS TREMBLED TRENCHES
TRESPASSER TRESTLE TRESTLES TRIANGLE TRIANGLES TRIBUNAL TRIBUTES TRICKLED TRIMMED TRINKET TRIPLET
TROLLEY TROMBONE TROMBONES TROOPSHIPS TROPHIES TROPIC TROPICAL TROTTED TROTTER TROUBADOUR TROUBLED
TROUT TROWELS TRUMPET TRUMPETER TRUMPETS TRUSTED TULIP TUNDRA TUNNEL TURBAN TURBINES TURNIP TURNOVER
TURRETS TURTLES TUTORIAL TWISTER TYPHOON
UKULELE ULTRA UMBER UMPIRE UNCLE UNDER UNICORN UNIFORM UNION UNISON UNIT UPHILL UPLAND UPPER URBAN
URCHIN USEFUL USHER UTENSIL UTMOST
WAFFLE WAGON WALKER WALNUT WALRUS WANDER WATER WEASEL WEATHER WEDDING WELCOME WESTERN WHEEL WHISTLE
WILLOW WIND WINDOW WINTER WIZARD WOLF WOMBAT WONDER WOOD WOODLAND WORKER WREN
YACHT YARD YARN YARROW YAWNING YEAR YEARBOOK YEARLING YEAST YELLOW YESTERDAY YETI YIELDED YODEL
YOGURT YONDER YOUNG YOUTH
ZEBRA ZENITH ZEPHYR ZERO ZIGZAG ZINC ZIPPER
