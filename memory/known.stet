// The large plans that were chosen by hand, most of which README.md lists.

import ./plan { Plan, Shape }

// A plan that's known to return this many cells and totals, and to take a third of its sum or more.
pub data Case { plan: Plan, cells: Size = 0, totals: Size = 0 }

// Each case is tried twice: first by a program that drops its names and Members once it has made
// each axis, and then by one that keeps them all, which README.md's sum has to allow for.
pub fn known_cases() -> List<Case> {
  dropping_descriptions = cases()
  keeping_descriptions =
    cases().map(case => Case { ..case, plan: Plan { ..case.plan, keeps_description: true } })
  dropping_descriptions + keeping_descriptions
}

fn cases() -> List<Case> {
  long = Plan { axes: [Shape { counts: [1200, 1000] }] }
  months_by_products: List<Shape> = [Shape { counts: [4, 3] }, Shape { counts: [40, 25] }]
  lone = Shape { counts: [1] }
  four_lone = Plan {
    axes: months_by_products + List.filled(4, lone),
    calls: [:write_evenly(1_000_000)],
  }

  eight_lone = Plan { ..four_lone, axes: months_by_products + List.filled(8, lone) }
  wide = Plan {
    axes: [Shape { counts: [8, 3] }, Shape { counts: [40, 25] }, Shape { counts: [5, 10] }],
    calls: [:write_evenly(12_000_000)],
  }

  [
    Case { plan: long },
    Case { plan: Plan { ..long, tables: 5 } },
    Case { plan: Plan { ..long, length: 38 } },
    Case { plan: four_lone, cells: 12_000, totals: 271_151 },
    Case { plan: eight_lone, cells: 12_000, totals: 4_518_431 },
    Case { plan: wide, cells: 1_200_000, totals: 723_767 },
    Case { plan: Plan { ..wide, length: 38 }, cells: 1_200_000, totals: 723_767 },
    // For its size, an axis of about this many names takes the most in each table.
    Case { plan: Plan { axes: [Shape { counts: [1, 33] }], length: 1, tables: 30_000 } },
  ]
}
