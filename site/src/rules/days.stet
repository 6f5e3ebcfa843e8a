// The twelve days, in the order that they're played. level.stet explains the plans and the routes.
import ./level { Cost, Customer, Level, floor_plan, route }

pub const days: List<Level> = [
  Level {
    title: "Opening Time",
    brief: "Ada needs to see four bags to stay calm, but most of yours are hidden at the back. Drag that stack to her shelf, then wait.",
    floor: floor_plan("""
      ###2###4.
      ......#..
      .##...#..
      .##...##.
      .........
      ####$.###
      """),
    customers: [
      Customer { name: "Ada", route: route(0, 1, "RRRRRDDDD"), arrives: 0, needs: 4 },
      Customer { name: "Bea", route: route(0, 1, "RRRRRDDDD"), arrives: 2, needs: 4 },
    ],
    par: Cost { panics: 0, moves: 1 },
  },
  Level {
    title: "Second Helpings",
    brief: "Two aisles, and only one stack. Nobody needs to know that it’s the same one.",
    floor: floor_plan("""
      ##5###0##
      ....#....
      .##.#.##.
      .##...##.
      .........
      ###$.####
      """),
    customers: [
      Customer { name: "Ada", route: route(0, 1, "RRRDDRDD"), arrives: 0, needs: 4 },
      Customer { name: "Bea", route: route(8, 1, "LLLDDLDD"), arrives: 2, needs: 4 },
      Customer { name: "Cora", route: route(0, 1, "RRRDDRDD"), arrives: 4, needs: 3 },
    ],
    par: Cost { panics: 0, moves: 2 },
  },
  Level {
    title: "Across the Aisle",
    brief: "Shoppers count every bag in sight, near or far. But a shelf holds only six.",
    floor: floor_plan("""
      ###...###
      ..2...2..
      .........
      ###...##.
      6.#......
      ..#$..###
      """),
    customers: [
      Customer { name: "Ada", route: route(0, 2, "RRRRDDD"), arrives: 0, needs: 8 },
      Customer { name: "Bea", route: route(8, 2, "LLLDDD"), arrives: 0, needs: 8 },
      Customer { name: "Cora", route: route(0, 2, "RRRRDDD"), arrives: 2, needs: 7 },
    ],
    par: Cost { panics: 0, moves: 2 },
  },
  Level {
    title: "Behind the Screen",
    brief: "That handsome advertisement is hiding your best stack. Screens move between brass stands.",
    floor: floor_plan("""
      ##0###2##
      .........
      #.o.#.S..
      #...#....
      #.0.#.6..
      ###.###$.
      """),
    customers: [
      Customer { name: "Ada", route: route(8, 1, "LLLLLLLL"), arrives: 0, needs: 7 },
      Customer { name: "Bea", route: route(8, 1, "LLLLLLLL"), arrives: 2, needs: 7 },
      Customer { name: "Cora", route: route(0, 1, "RRRDDDD"), arrives: 3, needs: 6 },
    ],
    par: Cost { panics: 0, moves: 2 },
  },
  Level {
    title: "Elevenses",
    brief: "Every bag that’s taken makes the shelves look barer to the next one in.",
    floor: floor_plan("""
      #.4..#.2#
      .........
      .###.###.
      .........
      #.0...3.#
      ###$.####
      """),
    customers: [
      Customer { name: "Ada", route: route(0, 3, "RRRRDD"), arrives: 0, needs: 8 },
      Customer { name: "Bea", route: route(8, 1, "LLLLDDDD"), arrives: 0, needs: 6 },
      Customer { name: "Cora", route: route(8, 3, "LLLLDD"), arrives: 1, needs: 6 },
      Customer { name: "Dot", route: route(0, 1, "RRRRDDDD"), arrives: 2, needs: 5 },
    ],
    par: Cost { panics: 0, moves: 4 },
  },
  Level {
    title: "A Born Worrier",
    brief: "Ada will panic whatever you do. But a basket with just one bag in it alarms nobody.",
    floor: floor_plan("""
      ##5###0##
      .........
      .###.###.
      .#1#.###.
      .........
      ###$.####
      """),
    customers: [
      Customer { name: "Ada", route: route(0, 1, "RRRRDDDD"), arrives: 0, needs: 9 },
      Customer { name: "Bea", route: route(8, 1, "LLLLDDDD"), arrives: 1, needs: 4 },
      Customer { name: "Cora", route: route(0, 1, "RRRRDDDD"), arrives: 2, needs: 3 },
    ],
    par: Cost { panics: 1, moves: 3 },
  },
  Level {
    title: "Keeping in Step",
    brief: "Someone is going to fill her basket today. See that the others never find out.",
    floor: floor_plan("""
      ###5#0###
      ....o....
      .##.#.##.
      .5#.S.#0.
      ....#....
      ##$.#.###
      """),
    customers: [
      Customer { name: "Ada", route: route(0, 1, "RRRDDDLLL"), arrives: 0, needs: 5 },
      Customer { name: "Bea", route: route(5, 5, "UUUURRR"), arrives: 1, needs: 9 },
      Customer { name: "Cora", route: route(3, 5, "UUUULLL"), arrives: 2, needs: 4 },
      Customer { name: "Dot", route: route(0, 1, "RRRDDDD"), arrives: 2, needs: 6 },
      Customer { name: "Edie", route: route(8, 4, "LLLD"), arrives: 6, needs: 4 },
    ],
    par: Cost { panics: 1, moves: 4 },
  },
  Level {
    title: "Crossroads",
    brief: "They’re coming from three doors now, and Ada wants to see nearly all you have.",
    floor: floor_plan("""
      #2##.##0#
      .........
      .#o#.#o#.
      .#4o.S4#.
      .........
      ###$.####
      """),
    customers: [
      Customer { name: "Ada", route: route(0, 4, "RRRRD"), arrives: 0, needs: 9 },
      Customer { name: "Bea", route: route(8, 4, "LLLLLLLL"), arrives: 2, needs: 6 },
      Customer { name: "Cora", route: route(8, 4, "LLLLD"), arrives: 4, needs: 7 },
      Customer { name: "Dot", route: route(4, 0, "DRRRR"), arrives: 4, needs: 6 },
      Customer { name: "Edie", route: route(4, 0, "DLLLL"), arrives: 5, needs: 5 },
    ],
    par: Cost { panics: 0, moves: 5 },
  },
  Level {
    title: "The Roundabout",
    brief: "A calm shopper walks past an empty shelf, and tries the next one on her route.",
    floor: floor_plan("""
      ###.0.###
      #.......#
      ...#o#..5
      0..S6o...
      #.......#
      ##$...###
      """),
    customers: [
      Customer { name: "Ada", route: route(0, 2, "RDDRRRRD"), arrives: 0, needs: 8 },
      Customer { name: "Bea", route: route(5, 5, "URRUUULLLLLLDL"), arrives: 1, needs: 6 },
      Customer { name: "Cora", route: route(0, 2, "RRURRRRDDRR"), arrives: 2, needs: 8 },
      Customer { name: "Dot", route: route(3, 5, "ULLUUL"), arrives: 5, needs: 6 },
      Customer { name: "Edie", route: route(8, 3, "LUULLLLLLDL"), arrives: 6, needs: 5 },
    ],
    par: Cost { panics: 0, moves: 4 },
  },
  Level {
    title: "Two Rooms",
    brief: "A wall down the middle, two gaps, and two screens. What happens next door can stay there.",
    floor: floor_plan("""
      ....#....
      .#4.o.1#.
      .#S.#.o#.
      .#6.S.0#.
      ....#....
      ##$.#.###
      """),
    customers: [
      Customer { name: "Ada", route: route(3, 0, "LLLDDDD"), arrives: 0, needs: 8 },
      Customer { name: "Bea", route: route(8, 4, "LLLD"), arrives: 0, needs: 5 },
      Customer { name: "Cora", route: route(3, 5, "ULLL"), arrives: 1, needs: 7 },
      Customer { name: "Dot", route: route(5, 0, "RRRDDDD"), arrives: 1, needs: 6 },
      Customer { name: "Edie", route: route(5, 5, "URRR"), arrives: 3, needs: 8 },
      Customer { name: "Flo", route: route(0, 4, "RRRD"), arrives: 4, needs: 6 },
    ],
    par: Cost { panics: 1, moves: 5 },
  },
  Level {
    title: "Market Day",
    brief: "Six shoppers and eight bags. There’s enough for everybody, and not much more.",
    floor: floor_plan("""
      ##2#.#4##
      .........
      ##.o.o.##
      2..#.#..0
      #..o.S..#
      #.$#.##.#
      """),
    customers: [
      Customer { name: "Ada", route: route(0, 1, "RRDDLDD"), arrives: 0, needs: 4 },
      Customer { name: "Bea", route: route(8, 1, "LLDDRDD"), arrives: 0, needs: 3 },
      Customer { name: "Cora", route: route(4, 0, "DRRRR"), arrives: 0, needs: 5 },
      Customer { name: "Dot", route: route(7, 5, "UULUURR"), arrives: 2, needs: 4 },
      Customer { name: "Edie", route: route(8, 1, "LLDDRDD"), arrives: 6, needs: 8 },
      Customer { name: "Flo", route: route(1, 5, "UURUULL"), arrives: 6, needs: 4 },
    ],
    par: Cost { panics: 1, moves: 6 },
  },
  Level {
    title: "Saturday Rush",
    brief: "The whole street is here, and they can see nearly everything. Good luck.",
    floor: floor_plan("""
      #0#...#3#
      .........
      #.o.4.S.#
      ...#o#...
      0...o...3
      ##.$.#.##
      """),
    customers: [
      Customer { name: "Ada", route: route(8, 1, "LDDDLD"), arrives: 0, needs: 7 },
      Customer { name: "Bea", route: route(0, 1, "RRRRRRRR"), arrives: 0, needs: 4 },
      Customer { name: "Cora", route: route(0, 3, "RUURRRU"), arrives: 0, needs: 5 },
      Customer { name: "Dot", route: route(2, 5, "ULUL"), arrives: 1, needs: 5 },
      Customer { name: "Edie", route: route(8, 3, "LUULLLU"), arrives: 1, needs: 6 },
      Customer { name: "Flo", route: route(0, 1, "RDDDRD"), arrives: 3, needs: 4 },
      Customer { name: "Gwen", route: route(6, 5, "URUR"), arrives: 3, needs: 8 },
    ],
    par: Cost { panics: 1, moves: 6 },
  },
]
