// The seven commissions, in the order that they teach the trade.
import ./commission { Commission }
import ./geometry { Spot }
import ./journey { Influence, Journey, Notice, Stop }
import ./plan { Allowance, Guide, Plan }

pub const all: List<Commission> = [
  maiden_viaduct,
  furnace_crossing,
  sleepers_bypass,
  bridge_of_sighs,
  vandals_oculus,
  bylaw_cascade,
  grand_union,
]

pub const routes = all.map(commission => commission.route)

const maiden_viaduct = Commission {
  route: "N1",
  title: "The Maiden Viaduct",
  terminus: "Corporation Baths",
  patron: "Lady Septima Spott",
  brief: "Her Ladyship has wintered on the far sill since November, and has not been offered a drink. The Board regards this as a national disgrace.",
  advice: "Scratch one long slope, from under the bead to a little short of the ladybird. A stem grows only about 400 mm each way in a night, so dust it in two or three places.",
  dedication: "Where there was nothing but window, Industry has placed a Drink.",
  motto: "Gutta cavat fenestram",
  journey: Journey {
    mist: 1000,
    bead: Spot(100, 12),
    ladybird_x: 860,
    stops: stops([
      ("Town Hall", 30), ("Infirmary", 95), ("Gasworks", 165), ("Old Bakery", 235),
      ("Canal Head", 300),
    ]),
    influences: [
      Influence {
        name: "Sister Okafor",
        effect: :breath,
        center: Spot(400, 250),
        radius: 105,
        start: 105,
        end: 235,
        remark: "Sister Okafor comes off a double shift, and sighs for two hours.",
        hat: :nurses_cap,
      },
    ],
  },
  allowance: Allowance { specks: 3, scratch: 1000 },
  chiefs_plan: Plan {
    specks: [Spot(245, 170), Spot(595, 290)],
    guides: [Guide(Spot(70, 110), Spot(770, 350))],
  },
}

const furnace_crossing = Commission {
  route: "N9",
  title: "The Furnace Crossing",
  terminus: "Foundry Gates",
  patron: "The Dowager Duchess of Aphid",
  brief: "The heater on this vehicle has two settings, Off and Sahara. The Duchess sits on the other side of it, and declines to move.",
  advice: "Keep above the heater's ring, since it melts the ice and leaves the glass too dry to mend. Drag the diamond in the middle of a guide to arch it.",
  dedication: "Flung across the burning waste, in defiance of the Driver, who was cold.",
  motto: "Per ardua ad aquam",
  journey: Journey {
    mist: 1000,
    bead: Spot(860, 12),
    ladybird_x: 80,
    stops: stops([
      ("Coal Drops", 25), ("Anvil Street", 85), ("Cinder Hill", 150), ("Slag Lane", 225),
      ("The Smelters' Arms", 295),
    ]),
    influences: [
      Influence {
        name: "The heater",
        effect: :heater,
        center: Spot(400, 500),
        radius: 290,
        start: 165,
        end: 340,
        remark: "The driver can no longer feel his knees. On goes the heater.",
      },
      Influence {
        name: "Mr Pell",
        effect: :breath,
        center: Spot(720, 170),
        radius: 85,
        start: 35,
        end: 150,
        remark: "Mr Pell blows on his soup, which is minestrone.",
        hat: :peaked_cap,
      },
    ],
  },
  allowance: Allowance { specks: 2, scratch: 850 },
  chiefs_plan: Plan {
    specks: [Spot(712, 93), Spot(357, 183)],
    guides: [curve(Spot(890, 70), Spot(535, 130), Spot(180, 250))],
  },
}

const sleepers_bypass = Commission {
  route: "N14",
  title: "The Sleepers' Bypass",
  terminus: "Great Snoring",
  patron: "Alderman Mrs Twospot",
  brief: "Two season-ticket holders have ancient rights to rest their heads on this window. The Board has failed to buy them out.",
  advice: "A forehead leaves its meltwater behind, so the ice heals if the sleeper gets off in time. See in the timetable who does.",
  dedication: "Carried through, and around, the sleeping Public, not one of whom was consulted or woken.",
  motto: "Dum dormiunt, aedificamus",
  journey: Journey {
    mist: 1000,
    bead: Spot(110, 12),
    ladybird_x: 850,
    stops: stops([
      ("University", 20), ("Eiderdown Road", 90), ("Little Snoring", 170), ("Nod End", 240),
      ("Forty Winks", 310),
    ]),
    influences: [
      Influence {
        name: "A student of law",
        effect: :forehead,
        center: Spot(270, 250),
        radius: 105,
        start: 100,
        end: 170,
        remark: "A student of law reaches page two of Trusts, and goes under.",
        hat: :mortarboard,
      },
      Influence {
        name: "Mr Bunce",
        effect: :forehead,
        center: Spot(570, 215),
        radius: 160,
        start: 190,
        end: 360,
        remark: "Mr Bunce lowers his great brow to the glass. He is on until the terminus.",
        hat: :bowler,
      },
    ],
  },
  allowance: Allowance { specks: 3, scratch: 820 },
  chiefs_plan: Plan {
    specks: [Spot(150, 278), Spot(420, 375), Spot(660, 432)],
    guides: [curve(Spot(80, 250), Spot(420, 375), Spot(760, 450))],
  },
}

const bridge_of_sighs = Commission {
  route: "N22",
  title: "The Bridge of Sighs",
  terminus: "Cathedral Close",
  patron: "The Very Reverend Bishy Barnabee",
  brief: "A bone-dry night, with too little mist to build from. Providence has sent a jilted tenor and two of his friends.",
  advice: "Stems will grow only where somebody breathes. Build a sloping span in each patch, with a speck apiece, and let the drop leap between them.",
  dedication: "Wrought entirely from the breath of the disappointed. She did not come back, but the water got through.",
  motto: "Dum spiro, gelo",
  journey: Journey {
    mist: 240,
    bead: Spot(800, 12),
    ladybird_x: 220,
    stops: stops([
      ("Opera House", 15), ("Her Street", 100), ("Her Corner", 160), ("The Bandstand", 230),
      ("Deanery", 305),
    ]),
    influences: [
      Influence {
        name: "A jilted tenor",
        effect: :breath,
        center: Spot(750, 135),
        radius: 90,
        start: 25,
        end: 230,
        remark: "A jilted tenor boards, and begins to sigh in Italian.",
        hat: :top_hat,
      },
      Influence {
        name: "His accompanist",
        effect: :breath,
        center: Spot(545, 280),
        radius: 85,
        start: 110,
        end: 305,
        remark: "His accompanist has heard it all before, and yawns.",
      },
      Influence {
        name: "A tuba player",
        effect: :breath,
        center: Spot(365, 420),
        radius: 85,
        start: 240,
        end: 360,
        remark: "The tuba player has run for the bus, with the tuba.",
        hat: :peaked_cap,
      },
    ],
  },
  allowance: Allowance { specks: 3, scratch: 600 },
  chiefs_plan: Plan {
    specks: [Spot(750, 135), Spot(545, 280), Spot(365, 420)],
    guides: [
      curve(Spot(830, 85), Spot(750, 135), Spot(660, 170)),
      Guide(Spot(630, 250), Spot(460, 310)),
      Guide(Spot(450, 395), Spot(280, 445)),
    ],
  },
}

const vandals_oculus = Commission {
  route: "N38",
  title: "The Vandal's Oculus",
  terminus: "Magistrates' Court",
  patron: "Dame Harlequin Elytra",
  brief: "One Kev has scratched a dome over the Dame with his door key. There is grime at both its feet, and by dawn it will have frozen shut.",
  advice: "A speck on bare glass grows a thirsty decoy. Set one just clear of the dome, and Kev's stems will find nothing left to drink there. Then pour the drop through the gap.",
  dedication: "The noblest part of this Work is the part that is not there.",
  motto: "Kevinus hic erat",
  journey: Journey {
    mist: 1000,
    bead: Spot(130, 12),
    ladybird_x: 740,
    stops: stops([
      ("The Arcade", 30), ("Kebab Parade", 100), ("Skate Park", 170), ("Kev's Nan's", 235),
      ("Police Station", 300),
    ]),
    influences: [
      Influence {
        name: "Constable Dray",
        effect: :breath,
        center: Spot(340, 170),
        radius: 85,
        start: 110,
        end: 300,
        remark: "Constable Dray examines the damage, breathing heavily.",
        hat: :helmet,
      },
    ],
    old_marks: Plan {
      specks: [Spot(560, 535), Spot(920, 535)],
      guides: [curve(Spot(560, 535), Spot(740, 350), Spot(920, 535))],
    },
  },
  allowance: Allowance { specks: 3, scratch: 700 },
  chiefs_plan: Plan {
    specks: [Spot(240, 122), Spot(520, 187), Spot(740, 375)],
    guides: [Guide(Spot(100, 90), Spot(640, 215))],
  },
}

const bylaw_cascade = Commission {
  route: "N55",
  title: "The Bylaw Cascade",
  terminus: "Lost Property",
  patron: "The Comptroller of Greenfly",
  brief: "The Company has papered the window with regulations, all of them absorbent. There is no straight way down, as is usual with regulations.",
  advice: "Go out past the end of the upper notice, let the drop fall, and bring it back underneath. Leave room below a spillway, or it will dam the span beneath it.",
  dedication: "Built in full compliance with every notice, by going round it.",
  motto: "Lex sicca, sed lex",
  journey: Journey {
    mist: 1000,
    bead: Spot(470, 12),
    ladybird_x: 130,
    stops: stops([
      ("Head Office", 25), ("Audit Row", 90), ("Triplicate Square", 160), ("Complaints", 230),
      ("Appeals", 300),
    ]),
    influences: [
      Influence {
        name: "Inspector Crake",
        effect: :breath,
        center: Spot(620, 330),
        radius: 90,
        start: 100,
        end: 230,
        remark: "Inspector Crake reads every notice aloud, with feeling.",
        hat: :peaked_cap,
      },
      Influence {
        name: "The heater",
        effect: :heater,
        center: Spot(860, 520),
        radius: 150,
        start: 240,
        end: 350,
        remark: "The heater is switched on, under Bylaw 41(c).",
      },
    ],
    notices: [
      notice(
        ["PASSENGERS MUST NOT SPEAK TO, LEAN UPON", "OR IRRIGATE THE DRIVER"],
        (30, 150, 560, 56),
      ),
      notice(["NO STANDING", "WATER"], (330, 478, 170, 50)),
    ],
  },
  allowance: Allowance { specks: 3, scratch: 860 },
  chiefs_plan: Plan {
    specks: [Spot(525, 85), Spot(600, 322), Spot(340, 387)],
    guides: [Guide(Spot(440, 60), Spot(610, 110)), Guide(Spot(730, 290), Spot(210, 420))],
  },
}

const grand_union = Commission {
  route: "N99",
  title: "The Grand Union Aqueduct",
  terminus: "World's End",
  patron: "Her Majesty Coccinella VII",
  brief: "The Queen herself is thirsty. In your way are Mr Bunce, the heater, the Company and the later work of Kev. The Treasury has found four specks of dust.",
  advice: "Pass under the notice and over Mr Bunce, and starve a hole in Kev's lean-to. The allowance won't reach all the way, so let spillways and leaps do some of the work.",
  dedication: "Look on my Works, ye Mighty, before about ten to seven.",
  motto: "Sic transit omnibus",
  journey: Journey {
    mist: 900,
    bead: Spot(60, 12),
    ladybird_x: 850,
    stops: stops([
      ("Palace Gates", 20), ("Empire Mills", 85), ("Great Snoring", 150), ("Last Lamp", 220),
      ("The Marshes", 290),
    ]),
    influences: [
      Influence {
        name: "The Poet Laureate",
        effect: :breath,
        center: Spot(150, 130),
        radius: 80,
        start: 30,
        end: 150,
        remark: "The Poet Laureate tries out rhymes for aqueduct.",
        hat: :top_hat,
      },
      Influence {
        name: "Mr Bunce",
        effect: :forehead,
        center: Spot(400, 345),
        radius: 130,
        start: 160,
        end: 360,
        remark: "Mr Bunce is back. He slept through his stop on the N14.",
        hat: :bowler,
      },
      Influence {
        name: "The heater",
        effect: :heater,
        center: Spot(130, 520),
        radius: 190,
        start: 230,
        end: 350,
        remark: "The heater wakes, with a smell of hot dust.",
      },
    ],
    notices: [notice(["EMERGENCY EXIT", "NOT FOR USE BY LIQUIDS"], (400, 40, 290, 90))],
    old_marks: Plan {
      specks: [Spot(620, 535), Spot(955, 370)],
      guides: [curve(Spot(620, 535), Spot(770, 415), Spot(955, 370))],
    },
  },
  allowance: Allowance { specks: 4, scratch: 720 },
  chiefs_plan: Plan {
    specks: [Spot(190, 75), Spot(570, 215), Spot(850, 415)],
    guides: [Guide(Spot(40, 45), Spot(340, 105)), Guide(Spot(380, 175), Spot(760, 255))],
  },
}

fn stops(timetable: [(Str, Int)]) -> List<Stop> {
  timetable.map(((name, minute)) => Stop { name, minute })
}

fn notice(take words: List<Text>, box: (Int, Int, Int, Int)) -> Notice {
  (x, y, width, height) = box
  Notice { words, corner: Spot(x, y), width, height }
}

fn curve(start: Spot, middle: Spot, end: Spot) -> Guide { Guide(start, end).bent_through(middle) }
