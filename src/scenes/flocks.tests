// The flocks that tests of several subjects ask about.
import ../main { FakeFlock }
import ../moves { Report }
import ../samples { all_went, arrival, departure, from_market, none_stayed, october }

// Flock A is first kept at HA, B at HB, and so on.
pub fn kept(name: Str, reports: [Report]) -> FakeFlock {
  FakeFlock { name, home: "H{name}", reports }
}

pub fn to_mart_and_home(name: Str) -> FakeFlock {
  kept(name, all_went("{name}1 H{name} Mart", 2) + all_went("{name}2 Mart H{name}", 3))
}

// ## A market day

// The farm register has the whole flock leaving, and the market's has it arriving an hour later.
pub fn handed_over(route: Str, left: Moment) -> List<Report> {
  none_stayed([departure(route, left), from_market(arrival(route, left + 1h))])
}

// ARD goes to the mart and back, and the registers disagree on how many got there. It meets BAL,
// which goes on to the common, and CUL, whose arrival nobody reported. DUN comes to the common
// after BAL has left. EAS never leaves BAL's old home, and FAR never leaves CUL's new one.
pub fn market_day() -> List<FakeFlock> {
  [
    FakeFlock {
      name: "ARD",
      home: "Ardmore",
      reports: [
        Report { ..departure("M1 Ardmore Mart", october(3, 8)), some_stayed: false },
        arrival("M1 Ardmore Mart", october(3, 9)),
        from_market(arrival("M1 Ardmore Mart", october(3, 9), 38)),
        from_market(departure("M2 Mart Ardmore", october(3, 15))),
        arrival("M2 Mart Ardmore", october(3, 16)),
      ],
    },
    FakeFlock {
      name: "BAL",
      home: "Balnahard",
      reports: handed_over("M3 Balnahard Mart", october(3, 10))
        + handed_over("M4 Mart Common", october(3, 14))
        + handed_over("M5 Common 79/101/0001", october(5, 0)),
    },
    FakeFlock {
      name: "CUL",
      home: "Culaig",
      reports: handed_over("M6 Culaig Mart", october(3, 7))[..1]
        + handed_over("M7 Mart Farr&Sons", october(3, 12)),
    },
    FakeFlock {
      name: "DUN",
      home: "Dunan",
      reports: handed_over("M8 Dunan Common", october(12, 0)),
    },
    FakeFlock { name: "EAS", home: "Balnahard" },
    FakeFlock { name: "FAR", home: "Farr&Sons" },
  ]
}

pub const trace_ard = "ARD --since 2026-10-01 --window 14"
